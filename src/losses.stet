// Finds the values that an update loses, and those that --protect doesn't let it lose.
import ./builds { Build }
import ./carries
import ./plans { Loaded }
import ./sources { Drop, FieldId }
import ./states

// The fields whose values are lost by updating these modules.
pub fn find(names: [Text], loaded: Loaded, build: Build) -> List<FieldId> {
  var lost = List<FieldId>()
  for module in names {
    was = loaded.get(module) else continue
    for field, _ in was.fields {
      if discards(module, field, was.fields, build) { lost.push(FieldId { module, field }) }
    }
  }

  carried = carries.carried(names, loaded, build)
  lost.retain(id => not carried.has(id))
  lost
}

// Whether the build removes or resets this field of `before`.
fn discards(module: Text, field: Text, before: states.Fields, build: Build) -> Bool {
  some(:compiled(now)) = build.get(module) else return not build.has(module)
  declared = now.declaration.fields.get(field) else return true
  states.change_of(before, field, declared) is :reset
}

// With --protect, a value may only be lost if one of these lines names it.
pub type Protection = off | on(drops: Set<Drop>)

pub fn Protection.new(is_protected: Bool, build: Build) -> Protection {
  if not is_protected { return :off }
  var drops = Set<Drop>()
  for _, entry in build {
    if entry is :compiled(module) { drops.extend(module.drops) }
  }

  :on(drops)
}

// The losses that stop these modules from being updated.
pub fn Protection.forbidden(self, names: [Text], loaded: Loaded, build: Build) -> List<FieldId> {
  :on(drops) = self else return []
  find(names, loaded, build)
    .filter(id => not drops.has(:one(id)) and not drops.has(:all(id.module)))
}

pub fn describe(fields: [FieldId]) -> Text {
  fields.map(id => "{id.module}.{id.field}").sorted().join(", ")
}
