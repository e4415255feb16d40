// Carries one module's saved state over to its new fields.
import ./misfits { Misfit, Misfits }
import ./sources { Field, FieldId }
import ./values { Builtin }

pub type Fields = Map<Text, Field>

// Each field's value, by the field's name.
pub type State = Map<Text, Text>

// What an edit does to a field that the new code declares. A change to or from one of the game's
// own types is `incompatible`, so the field takes its initial value in a restart.
pub type FieldChange = kept | added | converted(Builtin, Builtin) | incompatible

// Names the field whose saved value couldn't be used, which for a `carry` line is its source.
pub type ConversionFailed = not_saved(FieldId) | does_not_fit(FieldId, Misfit)

pub fn ConversionFailed.describe(self) -> Text {
  match self {
    :not_saved(id) => "the game didn't save {id.module}.{id.field}"
    :does_not_fit(id, misfit) => misfit.describe_failure(id)
  }
}

// Whether `before` has a field with this name and type.
pub spec fn is_unchanged(before: Fields, name: Text, field: Field) -> Bool {
  before.get(name) is some(was) and was.type_name == field.type_name
}

// Whether the field's type has changed to or from one of the game's own.
pub spec fn is_beyond_converting(before: Fields, name: Text, field: Field) -> Bool {
  before.get(name) is some(was)
    and was.type_name != field.type_name
    and not (is_built_in(was.type_name) and is_built_in(field.type_name))
}

spec fn is_built_in(type_name: Text) -> Bool { type_name is "int" | "float" | "bool" | "text" }

pub fn change_of(before: Fields, name: Text, field: Field) -> FieldChange {
  claim (result is :kept) == is_unchanged(before, name, field)
  claim (result is :incompatible) == is_beyond_converting(before, name, field)
  claim (result is :added) == not before.has(name)
  claim if result is :converted(from, to) {
    before.get(name) is some(was) and from.name == was.type_name and to.name == field.type_name
  }

  was = before.get(name) else return :added
  if was.type_name == field.type_name { return :kept }
  from = Builtin.from_name(was.type_name) else return :incompatible
  to = Builtin.from_name(field.type_name) else return :incompatible
  :converted(from, to)
}

pub spec fn is_not_rounded(
  before: Fields,
  name: Text,
  field: Field,
  saved: State,
  state: State,
) -> Bool {
  :converted(from, to) = change_of(before, name, field) else return true
  saved.get(name) is some(was)
    and state.get(name) is some(now)
    and values.is_same(was, from, now, to)
}

// Whether `value`, in this field, is what the game saved for `name`: exactly if their types are the
// same, and otherwise the same in another built-in type.
pub spec fn has_saved_value(
  before: Fields,
  name: Text,
  field: Field,
  saved: State,
  value: Text,
) -> Bool {
  was = saved.get(name) else return false
  if is_unchanged(before, name, field) { return value == was }
  change_of(before, name, field) is :converted(from, to) and values.is_same(was, from, value, to)
}

// The fields in `unfit` start afresh.
pub fn convert(
  module: Text,
  before: Fields,
  after: Fields,
  saved: State,
  unfit: Misfits = Misfits(),
) -> State {
  proved require every name, field in after {
    not (unfit.has(FieldId { module, field: name }) and is_unchanged(before, name, field))
  }

  // A field whose name and type are unchanged keeps its exact value.
  claim if succeeds {
    every name, field in after {
      if is_unchanged(before, name, field) { saved.has(name) and result.get(name) == saved[name] }
    }
  }

  // A field that has another built-in type has the same value in it, unless it starts afresh.
  claim if succeeds {
    every name, field in after {
      unfit.has(FieldId { module, field: name })
        or is_not_rounded(before, name, field, saved, result)
    }
  }

  // The new code finds exactly the fields that it declares, and a new, incompatible or reset one
  // has its initial value.
  claim if succeeds {
    every name: Text { result.has(name) == after.has(name) }
  }

  claim if succeeds {
    every name, field in after {
      if not before.has(name)
          or is_beyond_converting(before, name, field)
          or unfit.has(FieldId { module, field: name }) {
        result.get(name) == field.initial
      }
    }
  }

  // Only a changed type or a value that the game didn't save can make it fail.
  claim if fails {
    any name, field in after {
      before.has(name) and not (is_unchanged(before, name, field) and saved.has(name))
    }
  }

  var state = State()
  for name, field in after {
    id = FieldId { module, field: name }
    state[name] = if unfit.has(id) { field.initial } else { new_value(before, id, field, saved) }
  }

  state
}

// Returns what becomes of the source's value when it goes to this field. `before` and `saved` are
// those of the source's module.
pub fn new_value(before: Fields, source: FieldId, field: Field, saved: State) -> Text {
  match change_of(before, source.field, field) {
    :added | :incompatible => field.initial
    :kept => saved.get(source.field) else fail ConversionFailed.not_saved(source)
    :converted(from, to) => {
      value = saved.get(source.field) else fail ConversionFailed.not_saved(source)
      values.convert(value, from, to)
        else fail ConversionFailed.does_not_fit(source, Misfit { value, from, to })
    }
  }
}
