// Works out what a build's `carry` lines mean for one session.
import ./plans { Loaded }
import ./sources { Carry }

pub fn has_field(loaded: Loaded, module: Text, field: Text) -> Bool {
  loaded.get(module) is some(declaration) and declaration.fields.has(field)
}

// Whether the session has the source of this line of `module`, and not yet what it fills.
pub fn applies(line: Carry, module: Text, loaded: Loaded) -> Bool {
  match line {
    :one(field, source) =>
      has_field(loaded, source.module, source.field) and not has_field(loaded, module, field)
    :all(source) => loaded.has(source) and not loaded.has(module)
  }
}
