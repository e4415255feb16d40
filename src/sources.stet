// Reads the declarations at the top of a module file:
//
//     import world
//     state hp: int = 100
//     carry hp from hero.health
//     drop hero.*
//     ---
//     the script, which only the compiler reads
import json { Json }
import ./values { Builtin }

// `initial` is the value that the field starts with in a session that doesn't have it yet.
pub data Field { type_name: Text, initial: Text }

pub Field is Json { type_name as "type" }

pub data FieldId { module: Text, field: Text }

// A `carry` line, for one field or for `*`.
pub type Carry = one(field: Text, source: FieldId) | all(source: Text)

pub fn Carry.source_module(self) -> Text {
  match self {
    :one(_, source) => source.module
    :all(source) => source
  }
}

// A `drop` line, for one field or for all of a module's.
pub type Drop = one(FieldId) | all(module: Text)

// The lines that can put a module in a group with others.
pub data Ties { imports: List<Text> = [], carries: List<Carry> = [] }

pub data Header { ties: Ties = Ties {}, fields: Map<Text, Field> = Map(), drops: List<Drop> = [] }

// `reason` is the first mistake. `ties` are from the lines that could be read, before it or after,
// since a failed module still belongs to its group.
pub data InvalidHeader { reason: Text, ties: Ties = Ties {} }

const name_characters = ascii_set_where(c => c is 'a'..='z' | 'A'..='Z' | '0'..='9' | '_' | '-')

// Whether this can name a module, a field or a type.
pub fn is_name(word: Str) -> Bool {
  not word.is_empty() and word.bytes.all(byte => name_characters.has(byte))
}

// The closing `---` is required. Without it, a file that an editor has only begun to write would
// look like a module that has dropped its fields, and sessions would lose their values.
pub fn parse_header(module: Str, source: [u8]) -> Header {
  var header = Header {}, line_number = 0, mistake: Text? = none
  var carry_line_numbers = List<Int>()
  for bytes in (source.strip_prefix("\u{feff}") else source).split('\n') {
    line_number += 1
    line = bytes.trim()
    if line == "---" {
      if mistake is none { mistake = header.undeclared_carry(carry_line_numbers) }
      reason = mistake else return header
      fail InvalidHeader { reason, ties: header.ties }
    }

    header.add_line(module, line) catch e {
      if mistake is none { mistake = "line {line_number}: {e.reason}" }
    }

    carry_line_numbers.grow_to(header.ties.carries.size, line_number)
  }

  reason = mistake else "the declarations have to end with a line of ---"
  fail InvalidHeader { reason, ties: header.ties }
}

// This has to wait for the last declaration, since a field's may come after its `carry` line.
fn Header.undeclared_carry(self, line_numbers: [Int]) -> Text? {
  for at, carry in @ties.carries {
    if carry is :one(field, _) and not @fields.has(field) {
      return "line {line_numbers[at]}: {field} isn't declared"
    }
  }

  none
}

fn Header.add_line(edit self, module: Str, bytes: [u8]) {
  line = bytes.utf8() else fail InvalidHeader { reason: "not UTF-8" }
  if line.is_empty() or line.starts_with("#") { return }

  keyword = line.words().first() else ""
  rest = line.trim_prefix(keyword).trim()
  if keyword == "import" {
    if not is_name(rest) { fail InvalidHeader { reason: "expected `import NAME`" } }
    @ties.imports.push_unique(rest)
  } else if keyword == "state" {
    (name, field) = parse_field(rest)
    if @fields.has(name) { fail InvalidHeader { reason: "{name} is declared twice" } }
    @fields[name] = field
  } else if keyword == "carry" {
    forms = "`carry FIELD from FIELD`, `carry FIELD from MODULE.FIELD` or `carry * from MODULE`"
    carry = parse_carry(module, rest) else fail InvalidHeader { reason: "expected {forms}" }
    @ties.carries.push(carry)
  } else if keyword == "drop" {
    forms = "`drop FIELD`, `drop MODULE.FIELD` or `drop MODULE.*`"
    drop = parse_drop(module, rest) else fail InvalidHeader { reason: "expected {forms}" }
    @drops.push(drop)
  } else {
    fail InvalidHeader { reason: "expected `import`, `state`, `carry`, `drop` or `---`" }
  }
}

fn parse_carry(module: Str, declaration: Str) -> Carry? {
  match declaration.words().list() {
    ["*", "from", source] if is_name(source) => :all(source)
    [field, "from", source] if is_name(field) => :one(field, try parse_field_id(module, source))
    else => none
  }
}

fn parse_drop(module: Str, declaration: Str) -> Drop? {
  if declaration.strip_suffix(".*") is some(named) and is_name(named) { return :all(named) }
  :one(try parse_field_id(module, declaration))
}

// A name with no dot is a field of `own_module`.
fn parse_field_id(own_module: Str, written: Str) -> FieldId? {
  if is_name(written) { return FieldId { module: own_module, field: written } }
  (module, some(field)) = written.cut('.') else return none
  if is_name(module) and is_name(field) { FieldId { module, field } } else { none }
}

fn parse_field(declaration: Str) -> (Text, Field) {
  malformed = InvalidHeader { reason: "expected `state NAME: TYPE = VALUE`" }
  (left, some(right)) = declaration.cut('=') else fail malformed
  (before_colon, some(after_colon)) = left.cut(':') else fail malformed
  (name, type_name, written) = (before_colon.trim(), after_colon.trim(), right.trim())
  if not is_name(name) or not is_name(type_name) or written.is_empty() { fail malformed }

  initial = parse_initial(type_name, written)
    else fail InvalidHeader { reason: "{written} isn't a value of type {type_name}" }
  (name, Field { type_name, initial })
}

fn parse_initial(type_name: Str, written: Str) -> Text? {
  builtin = Builtin.from_name(type_name) else return written
  if builtin is :text {
    return if json.has_lone_surrogate(written) { none } else { json.try_decode<Text>(written) }
  }

  if builtin.accepts(written) { written } else { none }
}
