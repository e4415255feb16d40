// What the compiler made of the folder's modules.
import json { Json }
import ./states { Fields }

// All that a session remembers about a module that it has loaded. `version` is a hash of the code.
pub data Declaration is Json { version: Text, imports: List<Text>, fields: Fields }

pub data Module { declaration: Declaration, code: List<u8> }

// A module with no code still has the imports that could be read from its file. One that's
// `compiling` may also be waiting for its turn.
pub type Entry = compiled(Module) | broken(imports: List<Text>) | compiling(imports: List<Text>)

// Every module in the folder at one time, by name.
pub type Build = Map<Text, Entry>

// What sessions go by. `known` has every module that has had a file since the swapper started.
pub data Snapshot { build: Build, known: Set<Text> }

// Whether this can be the folder of a session that connected with these modules loaded. If not,
// catching up would unload them all.
pub fn Snapshot.recognizes(self, modules: [Text]) -> Bool {
  modules.is_empty() or modules.any(name => @known.has(name))
}

pub fn Entry.imports(self) -> [Text] {
  claim if self is :compiled(module) { result == module.declaration.imports }
  claim if self is :broken(imports) | :compiling(imports) { result == imports }

  match self {
    :compiled(module) => module.declaration.imports
    :broken(imports) | :compiling(imports) => imports
  }
}
