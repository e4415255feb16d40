// Finds the values that an update loses, and those that it isn't allowed to lose. `unfit` isn't
// known until a game has saved its state, and can only add to them.
import ./builds { Build }
import ./carries
import ./misfits { Misfits }
import ./plans { Loaded }
import ./sources { Drop, FieldId }
import ./states

// Whether the session has this field, and the update discards its value. That's so if it's removed,
// if its new type is incompatible, or if it's in `unfit`.
spec fn is_discarded(id: FieldId, loaded: Loaded, build: Build, unfit: Misfits) -> Bool {
  carries.is_loaded(loaded, id.module, id.field) and match build.get(id.module) {
    some(:compiled(now)) => not now.declaration.fields.has(id.field)
      or unfit.has(id)
      or states.is_beyond_converting(
        loaded[id.module].fields,
        id.field,
        now.declaration.fields[id.field],
      )
    some(:unready(_, _)) => false
    none => true
  }
}

// Whether updating these modules discards the field's value without carrying it to another.
pub spec fn is_lost(
  id: FieldId,
  names: [Text],
  loaded: Loaded,
  build: Build,
  unfit: Misfits,
) -> Bool {
  names.has(id.module)
    and is_discarded(id, loaded, build, unfit)
    and not any name in names { carries.is_carried_by(name, id, loaded, build, unfit) }
}

// Whether a `drop` line in a module that has compiled names the field.
pub spec fn is_dropped(id: FieldId, build: Build) -> Bool {
  has_line(build, :one(id)) or has_line(build, :all(id.module))
}

spec fn has_line(build: Build, drop: Drop) -> Bool {
  any _, entry in build { entry is :compiled(module) and module.drops.has(drop) }
}

pub fn find(
  names: [Text],
  loaded: Loaded,
  build: Build,
  unfit: Misfits = Misfits(),
) -> List<FieldId> {
  claim every id: FieldId { result.has(id) == is_lost(id, names, loaded, build, unfit) }

  carried = carries.carried(names, loaded, build, unfit)
  names
    .flat_map(module => discarded(module, loaded, build, unfit))
    .filter(id => not carried.has(id))
}

fn discarded(module: Text, loaded: Loaded, build: Build, unfit: Misfits) -> List<FieldId> {
  claim every id: FieldId {
    result.has(id) == (id.module == module and is_discarded(id, loaded, build, unfit))
  }

  was = loaded.get(module) else return []
  var found = List<FieldId>()
  for field, _ in was.fields {
    invariant every id: FieldId {
      found.has(id)
        == (id.module == module
          and not _rest.has(id.field)
          and is_discarded(id, loaded, build, unfit))
    }

    if discards(module, field, was.fields, build, unfit) { found.push(FieldId { module, field }) }
  }

  found
}

// Whether the update discards the value of this field of `before`.
fn discards(
  module: Text,
  field: Text,
  before: states.Fields,
  build: Build,
  unfit: Misfits,
) -> Bool {
  some(:compiled(now)) = build.get(module) else return not build.has(module)
  declared = now.declaration.fields.get(field) else return true
  states.change_of(before, field, declared) is :incompatible or unfit.has(FieldId { module, field })
}

// Whether a loss needs a `drop` line.
pub spec fn are_held_back(is_protected: Bool, build: Build) -> Bool {
  is_protected or any _, entry in build { entry.has_unreadable_declarations() }
}

// Unless it's off, a value may only be lost if one of `drops` names it. The case says why.
pub type Protection =
  | off
  | by_option(drops: Set<Drop>)                       // --protect
  | while_unreadable(drops: Set<Drop>, module: Text)  // the first whose declarations can't be read

pub fn Protection.allows(self, id: FieldId) -> Bool {
  match self {
    :off => true
    :by_option(drops) | :while_unreadable(drops, _) => is_named(id, drops)
  }
}

pub fn Protection.new(is_protected: Bool, build: Build) -> Protection {
  claim every id: FieldId {
    result.allows(id) == (not are_held_back(is_protected, build) or is_dropped(id, build))
  }

  if is_protected { return :by_option(drop_lines(build)) }
  unreadable = build.keys().filter(name => build[name].has_unreadable_declarations())
  first = unreadable.min() else return :off
  :while_unreadable(drop_lines(build), first)
}

pub fn is_any_dropped(fields: [FieldId], build: Build) -> Bool {
  if fields.is_empty() { return false }
  drops = drop_lines(build)
  fields.any(id => is_named(id, drops))
}

fn is_named(id: FieldId, drops: Set<Drop>) -> Bool {
  drops.has(:one(id)) or drops.has(:all(id.module))
}

fn drop_lines(build: Build) -> Set<Drop> {
  claim every drop: Drop { result.has(drop) == has_line(build, drop) }

  var drops = Set<Drop>()
  for _, entry in build {
    if entry is :compiled(module) { drops.extend(module.drops) }
  }

  drops
}

// The losses that stop these modules from being updated.
pub fn Protection.forbidden(
  self,
  names: [Text],
  loaded: Loaded,
  build: Build,
  unfit: Misfits = Misfits(),
) -> List<FieldId> {
  claim every id: FieldId {
    result.has(id) == (is_lost(id, names, loaded, build, unfit) and not @allows(id))
  }

  if self is :off { return [] }
  find(names, loaded, build, unfit).filter(id => not @allows(id))
}

pub fn describe(fields: [FieldId]) -> Text {
  fields.map(id => "{id.module}.{id.field}").sorted().join(", ")
}
