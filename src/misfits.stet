// Values that don't fit their new built-in types. Each fails its conversion, unless --reset-unfit
// starts its field afresh. "Reset" and "afresh" mean only that, throughout the code.
import json
import ./builds { Build }
import ./carries
import ./patches { Saved }
import ./plans { Loaded }
import ./sources { Field, FieldId }
import ./states
import ./values { Builtin }

pub data Misfit { value: Text, from: Builtin, to: Builtin }

// The fields to start afresh. Each misfit is under the field that it was meant for, and not the
// source of that field's `carry` line.
pub type Misfits = Map<FieldId, Misfit>

// Whether the game saved this value for the field, or for the source that fills it, and a
// conversion between their types refuses it.
pub spec fn Misfit.is_for(self, id: FieldId, loaded: Loaded, build: Build, saved: Saved) -> Bool {
  some(:compiled(module)) = build.get(id.module) else return false
  field = module.declaration.fields.get(id.field) else return false
  source = carries.source_of(id.module, module, id.field, loaded) else id
  @is_from(source, field, loaded, saved)
}

spec fn Misfit.is_from(self, source: FieldId, field: Field, loaded: Loaded, saved: Saved) -> Bool {
  carries.is_loaded(loaded, source.module, source.field)
    and loaded[source.module].fields[source.field].type_name == @from.name
    and field.type_name == @to.name
    and @from != @to
    and saved.has(source.module)
    and saved[source.module].get(source.field) == @value
    and values.convert(@value, @from, @to) is none
}

pub fn find(names: [Text], loaded: Loaded, build: Build, saved: Saved) -> Misfits {
  claim every id, misfit in result {
    names.has(id.module) and misfit.is_for(id, loaded, build, saved)
  }

  var found = Misfits()
  for name in names {
    some(:compiled(module)) = build.get(name) else continue
    filled = carries.sources_for(name, module, loaded)
    for key, field in module.declaration.fields {
      id = FieldId { module: name, field: key }
      if misfit_from(filled.get(key) else id, field, loaded, saved) is some(misfit) {
        found[id] = misfit
      }
    }
  }

  found
}

// A value that wasn't saved isn't a misfit, so it still fails the conversion.
fn misfit_from(source: FieldId, field: Field, loaded: Loaded, saved: Saved) -> Misfit? {
  claim if result is some(misfit) { misfit.is_from(source, field, loaded, saved) }

  was = try loaded.get(source.module)
  :converted(from, to) = states.change_of(was.fields, source.field, field) else return none
  value = try (try saved.get(source.module)).get(source.field)
  if values.convert(value, from, to) is none { Misfit { value, from, to } } else { none }
}

// Returns a report for each field, sorted as lost fields are.
pub fn describe_resets(unfit: Misfits, verb: Str) -> List<Text> {
  claim every id, misfit in unfit { result.has(misfit.describe_reset(id, verb)) }

  unfit.keys()
    .sorted_by(id => "{id.module}.{id.field}")
    .map(id => unfit[id].describe_reset(id, verb))
}

pub fn Misfit.describe_reset(self, id: FieldId, verb: Str) -> Text {
  "{id.module}.{id.field} {verb} afresh, because {json.quote(@value)} {@refusal()}"
}

pub fn Misfit.describe_failure(self, id: FieldId) -> Text {
  "{id.module}.{id.field} is {json.quote(@value)}, which {@refusal()}"
}

fn Misfit.refusal(self) -> Text { "can't go from {@from.name} to {@to.name}" }
