// What a game should be running, worked out from SPEC.md, NOTES.md and the tickets. It shares no
// code with the swapper. Each module has at most one import, and at most two fields, x and y.
pub type Name = a | b | c
pub type FieldType = int | float | vec

pub table Field | initial: Str {
  x             | "1"
  y             | "3"
}

// A line with no module names a field of its own.
pub type Line =
  | carry(Field, from: Name?, source: Field)
  | carry_all(from: Name)
  | drop(Name?, Field)
  | drop_all(Name)

// Where a line that isn't a declaration is put among those that are.
pub type Typo = first | last

pub data File {
  imports: Name?,
  x: FieldType? = none,
  y: FieldType? = none,
  lines: List<Line> = [],
  script: Text,
  typo: Typo? = none,
}

// A file's fields and lines, for a test to draw.
pub data Tidied { x: FieldType?, y: FieldType?, lines: Lines }
pub type Lines = List<Line> where it.size <= 3

pub type Folder = Map<Name, File>

data Running { file: File, values: Map<Field, Text> }

pub data Options { protect: Bool = false, reset_unfit: Bool = false }

// `losses` has what each update has lost, and `misfits` each field that it has started afresh for a
// value that didn't fit, as they're reported.
pub type Playtest {
  number: Int = 1,
  modules: Map<Name, Running> = Map(),
  pub readonly losses: List<Text> = [],
  pub readonly misfits: List<Text> = [],
}

pub fn Playtest.new() -> Playtest { Playtest {} }

pub fn File.declarations(self) -> Text {
  import_line = if @imports is some(target) { "import {target.name}" } else { "" }
  state_lines = Field.all.filter_map(
    field => "state {field.name}: {(try @type_of(field)).name} = {field.initial}"
  )
  lines = "{import_line}\n{(@lines.map(line => line.written()) + state_lines).join("\n")}"
  match @typo {
    none => lines
    some(:first) => "oops\n{lines}"
    some(:last) => "{lines}\noops"
  }
}

fn Line.written(self) -> Text {
  match self {
    :carry(field, from, source) => "carry {field.name} from {qualified(from, source)}"
    :carry_all(from) => "carry * from {from.name}"
    :drop(module, field) => "drop {qualified(module, field)}"
    :drop_all(module) => "drop {module.name}.*"
  }
}

fn qualified(module: Name?, field: Field) -> Text {
  if module is some(name) { "{name.name}.{field.name}" } else { field.name }
}

fn File.type_of(self, field: Field) -> FieldType? {
  if field is :x { @x } else { @y }
}

fn File.has_mistake(self) -> Bool {
  @typo is not none or @lines.any(line => line is :carry(field, _, _) and @type_of(field) is none)
}

fn File.compiles(self, folder: Folder) -> Bool {
  @script != "error"
    and not @has_mistake()
    and not (@imports is some(target) and not folder.has(target))
}

pub fn Playtest.set(edit self, name: Name, value: Str) {
  if edit @modules.get(name) is some(module) and module.file.x is not none {
    module.values[:x] = value
  }
}

// One safe pause.
pub fn Playtest.catch_up(edit self, folder: Folder, options: Options = Options {}) {
  before = copy self
  holds_losses = options.protect or folder.any((_, file) => file.has_mistake())
  var restarts = false
  for name in Name.all {
    group = before.group_of(name, folder)
    if group.any(member => before.fails_in(member, folder, options)) { continue }
    lost = before.lost_in(group, folder)
    if holds_losses and lost.any(((module, field)) => not is_dropped(module, field, folder)) {
      continue
    }

    if name == group[0] and not lost.is_empty() {
      @losses.push(lost.map(((module, field)) => qualified(module, field)).join(", "))
    }

    file = folder.get(name) else {
      @modules.swap_remove(name)
      continue
    }

    var values = Map<Field, Text>()
    for field in Field.all {
      to = file.type_of(field) else continue
      values[field] = field.initial
      (module, source) = before.origin(name, field, folder) else continue
      if before.needs_restart(module, source, to) {
        restarts = true
      } else if before.is_unfit(module, source, to) {
        types = if to is :int { "float to int" } else { "int to float" }
        @misfits.push(
          "{qualified(name, field)} starts afresh, because \"2.5\" can't go from {types}"
        )
      } else {
        values[field] = before.modules[module].values[source]
      }
    }

    @modules[name] = Running { file, values }
  }

  if restarts { @number += 1 }
}

fn Playtest.type_of(self, name: Name, field: Field) -> FieldType? {
  (try @modules.get(name)).file.type_of(field)
}

fn Playtest.has(self, name: Name, field: Field) -> Bool { @type_of(name, field) is not none }

fn Playtest.needs_restart(self, name: Name, field: Field, to: FieldType) -> Bool {
  (@type_of(name, field) is some(:vec)) != (to is :vec)
}

fn Playtest.is_unfit(self, name: Name, field: Field, to: FieldType) -> Bool {
  @modules[name].values[field] == "2.5"
    and (@type_of(name, field), to) is (some(:int), :float) | (some(:float), :int)
}

// The module that this line of `name` takes from, if it applies.
fn Playtest.taken_from(self, name: Name, line: Line) -> Name? {
  match line {
    :carry(field, from, source) if @has(from else name, source) and not @has(name, field) =>
      from else name
    :carry_all(from) if @modules.has(from) and not @modules.has(name) => from
    else => none
  }
}

// The old field that a declared one comes from, which may be itself.
fn Playtest.origin(self, name: Name, field: Field, folder: Folder) -> (Name, Field)? {
  if @has(name, field) { return (name, field) }
  for line in folder[name].lines {
    module = @taken_from(name, line) else continue
    if line is :carry(filled, _, source) and filled == field { return (module, source) }
    if line is :carry_all(_) and @has(module, field) { return (module, field) }
  }

  none
}

// The group's old fields that no new field takes its value from.
fn Playtest.lost_in(self, group: [Name], folder: Folder) -> List<(Name, Field)> {
  places = group.flat_map(name => Field.all.map(field => (name, field)))
  places.filter(
    ((module, source)) => @has(module, source) and not places.any(((name, field)) => {
      file = folder.get(name) else return false
      to = file.type_of(field) else return false
      @origin(name, field, folder) == (module, source)
        and not @needs_restart(module, source, to)
        and not @is_unfit(module, source, to)
    })
  )
}

fn is_dropped(module: Name, field: Field, folder: Folder) -> Bool {
  folder.any(
    (name, file) => file.compiles(folder) and file.lines.any(line => match line {
      :drop(named, dropped) => (named else name) == module and dropped == field
      :drop_all(named) => named == module
      else => false
    })
  )
}

fn Playtest.group_of(self, name: Name, folder: Folder) -> List<Name> {
  var group: List<Name> = [name]
  for _ in Name.all {
    group = Name.all.filter(
      other => group.any(
        member => member == other or @needs(member, other, folder) or @needs(other, member, folder)
      )
    )
  }

  group
}

fn Playtest.needs(self, from: Name, to: Name, folder: Folder) -> Bool {
  if @modules.get(from) is some(module) and module.file.imports == to { return true }
  file = folder.get(from) else return false
  file.imports == to or file.lines.any(line => @taken_from(from, line) == to)
}

// Whether the module can't be compiled, or one of its values fails the conversion.
fn Playtest.fails_in(self, name: Name, folder: Folder, options: Options) -> Bool {
  file = folder.get(name) else return false
  not file.compiles(folder) or Field.all.any(field => {
    (module, source) = @origin(name, field, folder) else return false
    to = file.type_of(field) else return false
    @is_unfit(module, source, to) and not options.reset_unfit
  })
}

// What the stand-in game prints for `show`, on one line.
pub fn Playtest.shown(self) -> Text {
  var shown = "playtest {@number}"
  for name in Name.all {
    module = @modules.get(name) else continue
    shown.add("; {name.name} runs \"{module.file.script}\"")
    for field, value in module.values { shown.add("; {field.name} = {value}") }
  }

  shown
}
