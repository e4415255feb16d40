// Field types and their values. A value is always held as the text that the game wrote, so one that
// is only passed on can't be rounded or reformatted.
import decimal { Unbounded }

// The types that the swapper understands. Any other type name is one of the game's own.
pub type Builtin = int | float | bool | text

pub fn Builtin.accepts(self, value: Str) -> Bool {
  match self {
    :int => value.to_int() is not none
    :float => value.to_float() is not none
    :bool => value is "true" | "false"
    :text => true
  }
}

// Returns the same value in another type, or none if that type can't hold it. A number is never
// rounded, and false and true stand for 0 and 1.
pub fn convert(value: Str, from: Builtin, to: Builtin) -> Text? {
  claim if result is some(converted) { is_same(value, from, converted, to) }
  claim if to is :text { result == value }

  // Nor will a game round a whole number when it reads it as a float.
  claim if to is :float and result is not none and value.to_int() is some(number) {
    F64(number).to_int() == number
  }

  if to is not :text and not from.accepts(value) { return none }
  converted = try nearest(value, from, to)
  if is_same(value, from, converted, to) { converted } else { none }
}

// Whether two values are the same text, or else the same number down to their last digits.
pub fn is_same(value: Str, from: Builtin, converted: Str, to: Builtin) -> Bool {
  if (from, to) is (_, :text) | (:text, :bool) { return converted == value }
  exact_number(value, from) is some(number) and exact_number(converted, to) == number
}

fn exact_number(value: Str, builtin: Builtin) -> Unbounded? {
  if builtin is not :bool { return Unbounded.read(value) }
  match value {
    "false" => Unbounded.of_int(0)
    "true" => Unbounded.of_int(1)
    else => none
  }
}

// This may be a little off, since reading a float drops the digits that an F64 can't hold.
fn nearest(value: Str, from: Builtin, to: Builtin) -> Text? {
  match (from, to) {
    (_, :text) => value
    (:text | :float, :float) if value.to_int() is none => "{try value.to_float()}"
    (:text, :bool) => if to.accepts(value) { value } else { none }
    (_, :int) => "{try whole_number(value, from)}"
    (_, :float) => {
      number = value.to_int() else try whole_number(value, from)
      if F64(number).to_int() == number { "{number}" } else { none }
    }
    (_, :bool) => match try whole_number(value, from) {
      0 => "false"
      1 => "true"
      else => none
    }
  }
}

fn whole_number(value: Str, from: Builtin) -> Int? {
  match from {
    :int | :text => value.to_int()
    :bool => if value == "true" { 1 } else { 0 }
    :float => {
      number = try value.to_float()
      if number.floor() == number { number.to_int() } else { none }
    }
  }
}
