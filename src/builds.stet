// What the compiler made of the folder's modules.
import json { Json }
import ./sources { Carry, Drop, Ties }
import ./states { Fields }

// All that a session remembers about a module that it has loaded. `version` is a hash of the code.
pub data Declaration is Json { version: Text, imports: List<Text>, fields: Fields }

pub data Module {
  declaration: Declaration,
  code: List<u8>,
  carries: List<Carry>,
  drops: List<Drop>,
}

// A module with no code still has the ties that could be read from its file.
pub type Entry = compiled(Module) | unready(Ties, Holdup)

// Why a module has no code.
pub type Holdup =
  | compiling  // or waiting for its turn
  | failed_to_compile  // its script, its name or an import is wrong, but its declarations are sound
  | unreadable_declarations  // it has failed too, and may hide a `carry` line

// Every module in the folder at one time, by name.
pub type Build = Map<Text, Entry>

// What sessions go by. `known` has every module that has had a file since the swapper started.
// One save may give several snapshots, as its compiles end, and they have the same `save_number`.
pub data Snapshot { build: Build, known: Set<Text>, save_number: Int }

// Whether this can be the folder of a session that connected with these modules loaded. If not,
// catching up would unload them all.
pub fn Snapshot.recognizes(self, modules: [Text]) -> Bool {
  modules.is_empty() or modules.any(name => @known.has(name))
}

pub fn Entry.has_unreadable_declarations(self) -> Bool {
  self is :unready(_, :unreadable_declarations)
}

pub fn Entry.imports(self) -> [Text] {
  claim if self is :compiled(module) { result == module.declaration.imports }
  claim if self is :unready(ties, _) { result == ties.imports }

  match self {
    :compiled(module) => module.declaration.imports
    :unready(ties, _) => ties.imports
  }
}

pub fn Entry.carries(self) -> [Carry] {
  claim if self is :compiled(module) { result == module.carries }
  claim if self is :unready(ties, _) { result == ties.carries }

  match self {
    :compiled(module) => module.carries
    :unready(ties, _) => ties.carries
  }
}
