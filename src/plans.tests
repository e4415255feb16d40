import ./samples { build_of, loaded_of }

fn planned(before: [Str], after: [Str]) -> List<Text> {
  (loaded, build) = (loaded_of(before), build_of(after))
  plan(loaded, build).map(step => {
    verb = if step.unready.is_empty() {
      action_for(step.changed, loaded, build).name
    } else {
      "hold"
    }

    "{verb} {step.changed.join(" ")}"
  })
}

test "nothing is planned for a session that's up to date, whatever the order of its fields" {
  expect planned(
    ["a; state x: int = 0; state y: int = 0; v1"],
    ["a; state y: int = 0; state x: int = 0; v1"],
  ).is_empty()
}

test "new code, a new import or a new initial value is a code swap" {
  edited =
    each("a; state x: int = 0; v2", "a; import b; state x: int = 0; v1", "a; state x: int = 5; v1")
  expect planned(["a; state x: int = 0; v1", "b; v1"], [edited, "b; v1"]) == ["swap a"]
}

test "a field that's added, dropped, renamed or given another built-in type is a conversion" {
  fields = each("state x: int = 0; state y: V = 0", "", "state y: int = 0", "state x: float = 0")
  expect planned(["a; state x: int = 0; v1"], ["a; {fields}; v1"]) == ["convert a"]
}

test "a change to or from one of the game's own types is a restart" {
  (from, to) = each(("int", "Vec2"), ("Vec2", "int"), ("Vec2", "Vec3"))
  expect planned(["a; state x: {from} = 0; v1"], ["a; state x: {to} = 0; v1"]) == ["restart a"]
}

test "a new module is a swap, and a removed one is a conversion if it had state" {
  expect planned([], ["a; state x: int = 0; v1"]) == ["swap a"]
  expect planned(["a; v1", "b; state x: int = 0; v1"], []) == ["swap a", "convert b"]
}

test "a group takes the most disruptive action of its modules" {
  before = ["a; import b; v1", "b; import c; state x: V = 0; v1", "c; import a; v1"]
  after = [
    "a; import b; v2",
    "b; import c; state x: W = 0; v1",
    "c; import a; state x: int = 0; v1",
  ]
  expect planned(before, after) == ["restart a b c"]
}

test "a module that's broken or still compiling holds back its whole group, and no other" {
  before = ["a; import b; v1", "b; import c; v1", "c; import a; v1", "d; v1"]
  after = ["a; import b; v2", "b; import c; v1", each("c; import a; !", "c; import a; ?"), "d; v2"]
  expect planned(before, after) == ["hold a c", "swap d"]
}

test "a library isn't swapped or removed under old code that still imports it" {
  before = ["a; import lib; v1", "lib; v1"]
  unready = each("a; !", "a; ?")
  expect planned(before, [unready, "lib; v2"]) == ["hold a lib"]
  expect planned(before, [unready]) == ["hold a lib"]
}

test "a carry line holds its source back while its own module is broken or still compiling" {
  line = each("carry y from a.x", "carry * from a")
  unready = "b; state y: int = 0; {line}; {each("!", "?")}"
  expect planned(["a; state x: int = 0; v1", "c; v1"], [unready, "c; v2"]) == ["hold a b", "swap c"]
}

test "a carry line joins nothing for a session that lacks its source, or has what it fills" {
  (line, had) = each(
    ("carry y from a.z", "b; v1"),
    ("carry y from a.x", "b; state y: V = 0; v1"),
    ("carry * from a", "b; v1"),
  )
  expect planned(["a; state x: int = 0; v1", had], ["b; state y: int = 0; {line}; !"])
    == ["convert a", "hold b"]
}

test "a carry line that applies joins its source even if it fills nothing" {
  expect planned(["a; v1"], ["b; state y: int = 0; carry * from a; v1"]) == ["swap a b"]
}

test "nothing is planned when only carry and drop lines have changed" {
  fields = "state x: int = 0; state y: int = 0"
  expect planned(["a; {fields}; v1"], ["a; {fields}; carry x from y; drop x; v1"]).is_empty()
}

test "carrying a value is a conversion, or a restart if its type can't be converted" {
  (from, to, action) = each(
    ("int", "int", "convert"),
    ("int", "float", "convert"),
    ("V", "V", "convert"),
    ("int", "V", "restart"),
    ("V", "W", "restart"),
  )
  source = "a; state x: {from} = 0; v1"
  line = each("carry x from a.x", "carry * from a")
  expect planned([source], [source, "b; state x: {to} = 0; {line}; v1"]) == ["{action} b"]
}
