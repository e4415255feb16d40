// Field types and their values. A value is always held as the text that the game wrote, so one that
// is only passed on can't be rounded or reformatted.

// The types that the swapper understands. Any other type name is one of the game's own.
pub type Builtin = int | float | bool | text

pub fn Builtin.accepts(self, value: Str) -> Bool {
  match self {
    :int => value.to_int() is not none
    :float => value.to_float() is not none
    :bool => value is "true" | "false"
    :text => true
  }
}
