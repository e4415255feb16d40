// Field types and their values. A value is always held as the text that the game wrote, so one that
// is only passed on can't be rounded or reformatted.

// The types that the swapper understands. Any other type name is one of the game's own.
pub type Builtin = int | float | bool | text

pub fn Builtin.accepts(self, value: Str) -> Bool {
  match self {
    :int => value.to_int() is not none
    :float => value.to_float() is not none
    :bool => value is "true" | "false"
    :text => true
  }
}

// Returns the same value in another type, or none if that type can't hold it. A number is never
// rounded, and false and true stand for 0 and 1.
pub fn convert(value: Str, from: Builtin, to: Builtin) -> Text? {
  if not from.accepts(value) { return none }
  match (from, to) {
    (_, :text) => value
    (:text | :float, :float) => "{try value.to_float()}"
    (:text, :bool) => if to.accepts(value) { value } else { none }
    (_, :int) => "{try whole_number(value, from)}"
    (_, :float) => {
      number = try whole_number(value, from)
      if F64(number).to_int() == number { "{number}" } else { none }
    }
    (_, :bool) => match try whole_number(value, from) {
      0 => "false"
      1 => "true"
      else => none
    }
  }
}

fn whole_number(value: Str, from: Builtin) -> Int? {
  match from {
    :int | :text => value.to_int()
    :bool => if value == "true" { 1 } else { 0 }
    :float => {
      number = try value.to_float()
      if number.floor() == number { number.to_int() } else { none }
    }
  }
}
