// Works out what a build's `carry` lines mean for one session.
import ./builds { Build, Module }
import ./plans { Loaded }
import ./sources { Carry, Field, FieldId }
import ./states

pub fn has_field(loaded: Loaded, module: Text, field: Text) -> Bool {
  loaded.get(module) is some(declaration) and declaration.fields.has(field)
}

// Whether the session has the source of this line of `module`, and not yet what it fills.
pub fn applies(line: Carry, module: Text, loaded: Loaded) -> Bool {
  match line {
    :one(field, source) =>
      has_field(loaded, source.module, source.field) and not has_field(loaded, module, field)
    :all(source) => loaded.has(source) and not loaded.has(module)
  }
}

// Returns the source of each of the module's fields that a line fills, by the field's name.
pub fn sources_for(name: Text, module: Module, loaded: Loaded) -> Map<Text, FieldId> {
  declared = module.declaration.fields
  var found = Map<Text, FieldId>()
  for line in module.carries {
    if not applies(line, name, loaded) { continue }
    match line {
      :one(field, source) => if declared.has(field) and not found.has(field) {
        found[field] = source
      }
      :all(source) => for field, _ in declared {
        if has_field(loaded, source, field) and not found.has(field) {
          found[field] = FieldId { module: source, field }
        }
      }
    }
  }

  found
}

// Whether the field starts afresh, because the source's value can't go to its type.
pub fn is_reset(field: Field, source: FieldId, loaded: Loaded) -> Bool {
  states.change_of(loaded[source.module].fields, source.field, field) is :reset
}

// Returns the fields whose values are carried by updating these modules.
pub fn carried(names: [Text], loaded: Loaded, build: Build) -> Set<FieldId> {
  var found = Set<FieldId>()
  for name in names {
    some(:compiled(module)) = build.get(name) else continue
    for field, source in sources_for(name, module, loaded) {
      if not is_reset(module.declaration.fields[field], source, loaded) { found.add(source) }
    }
  }

  found
}
