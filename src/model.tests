// What a game should be running, worked out from SPEC.md and NOTES.md. It shares no code with the
// swapper. Each module has at most one import, and at most one field, x, which starts at 1.
pub type Name = a | b | c
pub type FieldType = int | float | vec

// Where a line that isn't a declaration is put among those that are.
pub type Typo = first | last

pub data File { imports: Name?, field: FieldType?, script: Text, typo: Typo? = none }
pub type Folder = Map<Name, File>

data Running { file: File, x: Text }

pub type Playtest { number: Int = 1, modules: Map<Name, Running> = Map() }

pub fn Playtest.new() -> Playtest { Playtest {} }

pub fn File.declarations(self) -> Text {
  import_line = if @imports is some(target) { "import {target.name}" } else { "" }
  state_line = if @field is some(field) { "state x: {field.name} = 1" } else { "" }
  match @typo {
    none => "{import_line}\n{state_line}"
    some(:first) => "oops\n{import_line}\n{state_line}"
    some(:last) => "{import_line}\n{state_line}\noops"
  }
}

pub fn Playtest.set(edit self, name: Name, value: Str) {
  if edit @modules.get(name) is some(module) { module.x = value }
}

// One safe pause.
pub fn Playtest.catch_up(edit self, folder: Folder) {
  before = copy self
  var restarts = false
  for name in Name.all {
    if before.group_of(name, folder).any(member => before.fails_in(member, folder)) { continue }
    file = folder.get(name) else {
      @modules.swap_remove(name)
      continue
    }

    var x = "1"
    if before.modules.get(name) is some(was)
        and was.file.field is some(from)
        and file.field is some(to) {
      if from != to and (from is :vec or to is :vec) { restarts = true } else { x = was.x }
    }

    @modules[name] = Running { file, x }
  }

  if restarts { @number += 1 }
}

fn Playtest.group_of(self, name: Name, folder: Folder) -> List<Name> {
  var group: List<Name> = [name]
  for _ in Name.all {
    group = Name.all.filter(
      other => group.any(
        member => member == other
          or @imports(member, other, folder)
          or @imports(other, member, folder)
      )
    )
  }

  group
}

fn Playtest.imports(self, from: Name, to: Name, folder: Folder) -> Bool {
  (folder.get(from) is some(file) and file.imports == to)
    or (@modules.get(from) is some(module) and module.file.imports == to)
}

// Whether the module can't be compiled, or its x can't be converted.
fn Playtest.fails_in(self, name: Name, folder: Folder) -> Bool {
  file = folder.get(name) else return false
  if file.script == "error" or file.typo is not none { return true }
  if file.imports is some(target) and not folder.has(target) { return true }

  was = @modules.get(name) else return false
  was.x == "2.5"
    and (was.file.field, file.field) is (some(:int), some(:float)) | (some(:float), some(:int))
}

// What the stand-in game prints for `show`, on one line.
pub fn Playtest.shown(self) -> Text {
  var shown = "playtest {@number}"
  for name in Name.all {
    module = @modules.get(name) else continue
    shown.add("; {name.name} runs \"{module.file.script}\"")
    if module.file.field is not none { shown.add("; x = {module.x}") }
  }

  shown
}
