// Reads the declarations at the top of a module file:
//
//     import world
//     state hp: int = 100
//     ---
//     the script, which only the compiler reads
import json { Json }
import ./values { Builtin }

// `initial` is the value that the field starts with in a session that doesn't have it yet.
pub data Field { type_name: Text, initial: Text }

pub Field is Json { type_name as "type" }

pub data Header { imports: List<Text> = [], fields: Map<Text, Field> = Map() }

// `reason` is the first mistake. `imports` are from the lines that could be read, before it or
// after, since a failed module still belongs to its group.
pub data InvalidHeader { reason: Text, imports: List<Text> = [] }

const name_characters = ascii_set_where(c => c is 'a'..='z' | 'A'..='Z' | '0'..='9' | '_' | '-')

// Whether this can name a module, a field or a type.
pub fn is_name(word: Str) -> Bool {
  not word.is_empty() and word.bytes.all(byte => name_characters.has(byte))
}

// The closing `---` is required. Without it, a file that an editor has only begun to write would
// look like a module that has dropped its fields, and sessions would lose their values.
pub fn parse_header(source: [u8]) -> Header {
  var header = Header {}, line_number = 0, mistake: Text? = none
  for bytes in (source.strip_prefix("\u{feff}") else source).split('\n') {
    line_number += 1
    line = bytes.trim()
    if line == "---" {
      reason = mistake else return header
      fail InvalidHeader { reason, imports: header.imports }
    }

    header.add_line(line) catch e {
      if mistake is none { mistake = "line {line_number}: {e.reason}" }
    }
  }

  reason = mistake else "the declarations have to end with a line of ---"
  fail InvalidHeader { reason, imports: header.imports }
}

fn Header.add_line(edit self, bytes: [u8]) {
  line = bytes.utf8() else fail InvalidHeader { reason: "not UTF-8" }
  if line.is_empty() or line.starts_with("#") { return }

  keyword = line.words().first() else ""
  rest = line.trim_prefix(keyword).trim()
  if keyword == "import" {
    if not is_name(rest) { fail InvalidHeader { reason: "expected `import NAME`" } }
    @imports.push_unique(rest)
  } else if keyword == "state" {
    (name, field) = parse_field(rest)
    if @fields.has(name) { fail InvalidHeader { reason: "{name} is declared twice" } }
    @fields[name] = field
  } else {
    fail InvalidHeader { reason: "expected `import`, `state` or `---`" }
  }
}

fn parse_field(declaration: Str) -> (Text, Field) {
  malformed = InvalidHeader { reason: "expected `state NAME: TYPE = VALUE`" }
  (left, some(right)) = declaration.cut('=') else fail malformed
  (before_colon, some(after_colon)) = left.cut(':') else fail malformed
  (name, type_name, written) = (before_colon.trim(), after_colon.trim(), right.trim())
  if not is_name(name) or not is_name(type_name) or written.is_empty() { fail malformed }

  initial = parse_initial(type_name, written)
    else fail InvalidHeader { reason: "{written} isn't a value of type {type_name}" }
  (name, Field { type_name, initial })
}

fn parse_initial(type_name: Str, written: Str) -> Text? {
  builtin = Builtin.from_name(type_name) else return written
  if builtin is :text {
    return if json.has_lone_surrogate(written) { none } else { json.try_decode<Text>(written) }
  }

  if builtin.accepts(written) { written } else { none }
}
