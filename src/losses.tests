import ./samples { build_of, loaded_of, saved_of }

// What each step of the plan loses.
fn lost_by(before: [Str], after: [Str]) -> List<Text> {
  (loaded, build) = (loaded_of(before), build_of(after))
  plans.plan(loaded, build).map(step => describe(find(step.changed, loaded, build)))
}

test "a field that's removed or incompatible is lost, and one that's kept, converted or added isn't" {
  expect lost_by(
    ["a; state z: V = 0; state y: int = 0; state kept: V = 0; state hp: int = 0; v1"],
    ["a; state z: W = 0; state new: int = 0; state kept: V = 1; state hp: text = \"\"; v1"],
  ) == ["a.y, a.z"]
}

test "a removed module loses all of its fields, and each group reports its own" {
  before = [
    "b; import a; state x: int = 0; v1",
    "a; state y: int = 0; state x: int = 0; v1",
    "c; state x: int = 0; v1",
    "d; v1",
  ]
  expect lost_by(before, []) == ["a.x, a.y, b.x", "c.x", ""]
}

test "a value that's carried isn't lost, unless its new field's type is incompatible" {
  source = each("a; v1", "a; state x: V = 0; v1")
  (type_name, lost) = each(("int", ""), ("float", ""), ("V", "a.x"))
  target = "b; state y: {type_name} = 0; carry y from a.x; v1"
  expect lost_by(["a; state x: int = 0; v1"], [source, target]) == [lost]
}

test "a value that doesn't fit is lost, unless its own field keeps it or another takes it" {
  (own, other) = (each("int", "float"), each("int", "float"))
  loaded = loaded_of(["a; state x: float = 0; v1"])
  build = build_of(["a; state x: {own} = 0; state y: {other} = 0; carry y from x; v1"])
  unfit = misfits.find(["a"], loaded, build, saved_of("a", [("x", "2.5")]))
  expect describe(find(["a"], loaded, build, unfit))
    == if own == "int" and other == "int" { "a.x" } else { "" }
}

// What --protect doesn't let the first step of the plan lose.
fn forbidden_by(before: [Str], after: [Str]) -> Text {
  (loaded, build) = (loaded_of(before), build_of(after))
  step = plans.plan(loaded, build)[0]
  describe(Protection.new(true, build).forbidden(step.changed, loaded, build))
}

const two_fields = "a; state x: int = 0; state y: int = 0; v1"

test "a drop line allows the loss of just what it names" {
  (line, forbidden) = each(
    ("drop x", "a.y"),
    ("drop a.y", "a.x"),
    ("drop a.*", ""),
    ("drop b.*; drop b.x; drop z", "a.x, a.y"),
  )
  expect forbidden_by([two_fields], ["a; {line}; v1"]) == forbidden
}

test "a drop line counts in any module that has compiled, even one that's held back" {
  expect forbidden_by([two_fields], ["b; import c; drop a.x; drop y; v1", "c; !"]) == "a.y"
  expect forbidden_by([two_fields], ["b; drop a.*; {each("!", "?")}"]) == "a.x, a.y"
}
