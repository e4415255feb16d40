// Finds the values that an update loses.
import ./builds { Build }
import ./carries
import ./plans { Loaded }
import ./sources { FieldId }
import ./states

// The fields whose values are lost by updating these modules.
pub fn find(names: [Text], loaded: Loaded, build: Build) -> List<FieldId> {
  var lost = List<FieldId>()
  for module in names {
    was = loaded.get(module) else continue
    for field, _ in was.fields {
      if discards(module, field, was.fields, build) { lost.push(FieldId { module, field }) }
    }
  }

  carried = carries.carried(names, loaded, build)
  lost.retain(id => not carried.has(id))
  lost
}

// Whether the build removes or resets this field of `before`.
fn discards(module: Text, field: Text, before: states.Fields, build: Build) -> Bool {
  some(:compiled(now)) = build.get(module) else return not build.has(module)
  declared = now.declaration.fields.get(field) else return true
  states.change_of(before, field, declared) is :reset
}

pub fn describe(fields: [FieldId]) -> Text {
  fields.map(id => "{id.module}.{id.field}").sorted().join(", ")
}
