// Finds the fields that --reset-unfit starts afresh, because their values don't fit their new
// types.
import json
import ./builds { Build }
import ./carries
import ./patches { Saved }
import ./plans { Loaded }
import ./sources { Field, FieldId }
import ./states
import ./values { Builtin }

pub data Misfit { value: Text, from: Builtin, to: Builtin }

// Each is under the field that it was meant for, and not the source of that field's `carry` line.
pub type Misfits = Map<FieldId, Misfit>

pub fn find(names: [Text], loaded: Loaded, build: Build, saved: Saved) -> Misfits {
  var found = Misfits()
  for name in names {
    some(:compiled(module)) = build.get(name) else continue
    filled = carries.sources_for(name, module, loaded)
    for key, field in module.declaration.fields {
      id = FieldId { module: name, field: key }
      if misfit_from(filled.get(key) else id, field, loaded, saved) is some(misfit) {
        found[id] = misfit
      }
    }
  }

  found
}

// A value that wasn't saved isn't a misfit, so it still fails the conversion.
fn misfit_from(source: FieldId, field: Field, loaded: Loaded, saved: Saved) -> Misfit? {
  was = try loaded.get(source.module)
  :converted(from, to) = states.change_of(was.fields, source.field, field) else return none
  value = try (try saved.get(source.module)).get(source.field)
  if values.convert(value, from, to) is none { Misfit { value, from, to } } else { none }
}

// Returns a report for each field, sorted as lost fields are.
pub fn describe(unfit: Misfits) -> List<Text> {
  unfit.keys().sorted_by(id => "{id.module}.{id.field}").map(id => unfit[id].describe(id))
}

pub fn Misfit.describe(self, id: FieldId) -> Text {
  reason = "{json.quote(@value)} can't go from {@from.name} to {@to.name}"
  "{id.module}.{id.field} starts afresh, because {reason}"
}
