// Works out what a build's `carry` lines mean for one session.
import ./builds { Build, Module }
import ./misfits { Misfits }
import ./plans { Loaded }
import ./sources { Carry, Field, FieldId }
import ./states

pub spec fn is_loaded(loaded: Loaded, module: Text, field: Text) -> Bool {
  loaded.has(module) and loaded[module].fields.has(field)
}

// Whether this line of `module` applies, and takes from `other`.
pub spec fn takes_from(line: Carry, module: Text, other: Text, loaded: Loaded) -> Bool {
  match line {
    :one(field, source) => source.module == other
      and is_loaded(loaded, other, source.field)
      and not is_loaded(loaded, module, field)
    :all(source) => source == other and loaded.has(other) and not loaded.has(module)
  }
}

// The source that one line of `module` has for this field, if it applies.
spec fn offer(line: Carry, module: Text, field: Text, loaded: Loaded) -> FieldId? {
  match line {
    :one(filled, source) if filled == field and takes_from(line, module, source.module, loaded) =>
      source
    :all(source)
      if takes_from(line, module, source, loaded) and is_loaded(loaded, source, field) => FieldId {
        module: source,
        field,
      }
    else => none
  }
}

spec fn first_offer(lines: [Carry], module: Text, field: Text, loaded: Loaded) -> FieldId? {
  claim if result is some(source) {
    is_loaded(loaded, source.module, source.field) and not is_loaded(loaded, module, field)
  }

  last = lines.last() else return none
  first_offer(lines[..lines.size - 1], module, field, loaded)
    else offer(last, module, field, loaded)
}

// Where the first line that applies to one of a module's declared fields fills it from.
pub spec fn source_of(name: Text, module: Module, field: Text, loaded: Loaded) -> FieldId? {
  if not module.declaration.fields.has(field) { return none }
  first_offer(module.carries, name, field, loaded)
}

// Whether going from the source to the field is a change to or from one of the game's own types.
pub spec fn is_beyond_converting(field: Field, source: FieldId, loaded: Loaded) -> Bool {
  loaded.get(source.module) is some(was)
    and states.is_beyond_converting(was.fields, source.field, field)
}

// Whether updating this module carries the source's value to one of its fields.
pub spec fn is_carried_by(
  name: Text,
  source: FieldId,
  loaded: Loaded,
  build: Build,
  unfit: Misfits,
) -> Bool {
  build.get(name) is some(:compiled(module)) and any key, field in module.declaration.fields {
    source_of(name, module, key, loaded) == source
      and not is_beyond_converting(field, source, loaded)
      and not unfit.has(FieldId { module: name, field: key })
  }
}

// Whether the session has the source of this line of `module`, and not yet what it fills.
fn applies(line: Carry, module: Text, loaded: Loaded) -> Bool {
  claim every other: Text {
    takes_from(line, module, other, loaded) == (result and other == line.source_module())
  }

  match line {
    :one(field, source) =>
      has_field(loaded, source.module, source.field) and not has_field(loaded, module, field)
    :all(source) => loaded.has(source) and not loaded.has(module)
  }
}

// The modules that these lines of `module` take from, in a session that has `loaded`.
pub fn source_modules(module: Text, lines: [Carry], loaded: Loaded) -> List<Text> {
  claim every other: Text {
    result.has(other) == any line in lines { takes_from(line, module, other, loaded) }
  }

  lines.filter(line => applies(line, module, loaded)).map(line => line.source_module())
}

fn has_field(loaded: Loaded, module: Text, field: Text) -> Bool {
  loaded.get(module) is some(declaration) and declaration.fields.has(field)
}

// Returns the source of each of the module's fields that a line fills, by the field's name.
pub fn sources_for(name: Text, module: Module, loaded: Loaded) -> Map<Text, FieldId> {
  claim every field: Text { result.get(field) == source_of(name, module, field, loaded) }

  declared = module.declaration.fields
  var found = Map<Text, FieldId>()
  for at, line in module.carries {
    invariant every key: Text {
      found.get(key)
        == if declared.has(key) {
          first_offer(module.carries[..at], name, key, loaded)
        } else {
          none
        }
    }

    if not applies(line, name, loaded) { continue }
    match line {
      :one(field, source) => if declared.has(field) and not found.has(field) {
        found[field] = source
      }
      :all(source) => for field, _ in declared {
        invariant every key: Text {
          found.get(key)
            == if declared.has(key) {
              first_offer(
                module.carries[..if _rest.has(key) { at } else { at + 1 }],
                name,
                key,
                loaded,
              )
            } else {
              none
            }
        }

        if has_field(loaded, source, field) and not found.has(field) {
          found[field] = FieldId { module: source, field }
        }
      }
    }
  }

  found
}

pub fn is_incompatible(field: Field, source: FieldId, loaded: Loaded) -> Bool {
  claim result == is_beyond_converting(field, source, loaded)

  states.change_of(loaded[source.module].fields, source.field, field) is :incompatible
}

// Returns the fields whose values are carried by updating these modules. Nothing is carried to a
// field in `unfit`.
pub fn carried(
  names: [Text],
  loaded: Loaded,
  build: Build,
  unfit: Misfits = Misfits(),
) -> Set<FieldId> {
  claim every source: FieldId {
    result.has(source) == any name in names { is_carried_by(name, source, loaded, build, unfit) }
  }

  var found = Set<FieldId>()
  for name in names { found.extend(carried_by(name, loaded, build, unfit)) }
  found
}

fn carried_by(name: Text, loaded: Loaded, build: Build, unfit: Misfits) -> List<FieldId> {
  claim every source: FieldId {
    result.has(source) == is_carried_by(name, source, loaded, build, unfit)
  }

  some(:compiled(module)) = build.get(name) else return []
  filled = sources_for(name, module, loaded)
  var found = List<FieldId>()
  for key, field in module.declaration.fields {
    invariant every source in found { is_carried_by(name, source, loaded, build, unfit) }
    invariant every done, declared in module.declaration.fields {
      if not _rest.has(done) and filled.get(done) is some(source) {
        found.has(source)
          or is_beyond_converting(declared, source, loaded)
          or unfit.has(FieldId { module: name, field: done })
      }
    }

    if filled.get(key) is some(source)
        and not is_incompatible(field, source, loaded)
        and not unfit.has(FieldId { module: name, field: key }) {
      found.push(source)
    }
  }

  found
}
