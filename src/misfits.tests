import ./samples { build_of, loaded_of, saved_of }

// The reports for the first step of the plan, if the game saves this value for a.x and no other.
fn reports_for(before: [Str], after: [Str], value: Str) -> List<Text> {
  (loaded, build) = (loaded_of(before), build_of(after))
  unfit = find(plans.plan(loaded, build)[0].changed, loaded, build, saved_of("a", [("x", value)]))
  describe_resets(unfit, "starts")
}

const float_x = "a; state x: float = 0; v1"

test "a value is a misfit only if it can't go to its new type" {
  expect reports_for([float_x], ["a; state x: int = 0; v1"], "2.50")
    == [`a.x starts afresh, because "2.50" can't go from float to int`]
  expect reports_for([float_x], ["a; state x: int = 0; v1"], "2.00").is_empty()
}

test "a field that's unchanged, new, of the game's own type or not saved has no misfit" {
  field = each("x: float", "z: int", "x: V", "y: int")
  before = "a; state x: float = 0; state y: float = 0; v1"
  expect reports_for([before], ["a; state {field} = 0; v2"], "lots").is_empty()
}

test "a carried misfit is reported for each field that it was meant for, in the order of bytes" {
  after = [
    "b; state x-y: int = 0; state x: bool = true; carry x-y from a.x; carry * from a; v1",
    "b-c; state x: int = 0; state fits: text = \"\"; carry fits from a.x; carry * from a; v1",
  ]
  expect reports_for([float_x], after, "2.5") == [
    `b-c.x starts afresh, because "2.5" can't go from float to int`,
    `b.x starts afresh, because "2.5" can't go from float to bool`,
    `b.x-y starts afresh, because "2.5" can't go from float to int`,
  ]
}

test "a report stays on one line, whatever the value" {
  expect reports_for([`a; state x: text = ""; v1`], ["a; state x: int = 0; v1"], "\"1\"\n2")
    == [`a.x starts afresh, because "\"1\"\n2" can't go from text to int`]
}
