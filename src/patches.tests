import ./misfits { Misfit }
import ./samples { build_of, loaded_of, saved_of }

fn patch_for(before: [Str], after: [Str], saved: Saved) -> Patch {
  (loaded, build) = (loaded_of(before), build_of(after))
  prepare(plans.plan(loaded, build)[0], loaded, build, saved)
}

test "a code swap carries no state" {
  patch = patch_for(["a; state x: int = 0; v1"], ["a; state x: int = 5; v2"], Saved())
  expect patch.action is :swap and patch.load["a"].code == "v2" and patch.load["a"].state is none
}

test "a new module comes with its initial state" {
  patch = patch_for([], ["a; state x: int = 5; v1"], Saved())
  expect patch.load["a"].state == Map.of_pairs([("x", "5")])
}

test "only the modules whose fields changed are saved" {
  loaded =
    loaded_of(["a; import b; import c; state x: int = 0; v1", "b; v1", "c; state x: int = 0; v1"])
  build =
    build_of(["a; import b; state x: int = 0; v2", "b; import d; state x: int = 0; v1", "d; v1"])
  expect modules_to_save(plans.plan(loaded, build)[0], loaded, build) == ["b"]
}

test "a restart keeps unchanged fields too" {
  patch = patch_for(
    ["a; state x: float = 0; state at: Vec2 = 0 0; v1"],
    ["a; state x: float = 0; state at: Vec3 = 0 0 0; v1"],
    saved_of("a", [("x", "1.50")]),
  )
  expect patch.action is :restart
  expect patch.load["a"].state == Map.of_pairs([("x", "1.50"), ("at", "0 0 0")])
}

test "one value that doesn't fit fails the whole group" {
  expect patch_for(
    ["a; import b; v1", "b; state x: float = 0; v1"],
    ["a; import b; v2", "b; state x: int = 0; v2"],
    saved_of("b", [("x", "1.5")]),
  ) fails :does_not_fit(
    FieldId { module: "b", field: "x" },
    Misfit { value: "1.5", from: :float, to: :int },
  )
}

test "a source's module is saved once, even if it's unchanged or removed, and a new module isn't" {
  source = "a; state x: int = 0; state y: int = 0; v1"
  target = "b; state x: int = 0; state y: int = 0; carry * from a; v1"
  loaded = loaded_of([source])
  build = build_of(if each(true, false) { [source, target] } else { [target] })
  expect modules_to_save(plans.plan(loaded, build)[0], loaded, build) == ["a"]
}

test "a carried value is exact, converted or left behind, as its two types allow" {
  (type_name, expected) = each(("float", "2.00"), ("int", "2"), ("V", "7"))
  patch = patch_for(
    ["a; state x: float = 0; v1"],
    ["a; state y: {type_name} = 7; carry y from x; v1"],
    saved_of("a", [("x", "2.00")]),
  )
  expect patch.load["a"].state == Map.of_pairs([("y", expected)])
}

test "a source that the game didn't save is never replaced by the initial value" {
  expect patch_for(
    ["a; state x: int = 0; v1"],
    ["b; state y: int = 0; carry y from a.x; v1"],
    Saved(),
  ) fails :not_saved(FieldId { module: "a", field: "x" })
}

// What becomes of module a, if the game saves 2.5 for its x and misfits start afresh.
fn state_after_resets(before: Str, after: Str) -> State? {
  (loaded, build, saved) = (loaded_of([before]), build_of([after]), saved_of("a", [("x", "2.5")]))
  step = plans.plan(loaded, build)[0]
  patch = prepare(step, loaded, build, saved, misfits.find(step.changed, loaded, build, saved))
  patch.load["a"].state
}

test "a misfit's field takes its new initial value, and the value still goes where it fits" {
  expect state_after_resets(
    "a; state x: float = 0; v1",
    "a; state x: int = 7; state y: int = 8; state z: float = 9; carry y from x; carry z from x; v1",
  ) == Map.of_pairs([("x", "7"), ("y", "8"), ("z", "2.5")])
}

test "a value that the game didn't save fails the conversion, even beside a misfit" {
  expect state_after_resets(
    "a; state x: float = 0; state y: float = 0; v1",
    "a; state x: int = 0; state y: int = 0; v1",
  ) fails :not_saved(FieldId { module: "a", field: "y" })
}

table Name | text: Str {
  a        | "a"
  b        | "b"
  c        | "c"
}

table Shape | line: Str {
  no_field  | ""
  int       | "state x: int = 1"
  bool      | "state x: bool = true"
  own       | "state x: V = v"
}

data Sample { name: Name, imports: Name?, shape: Shape, is_edited: Bool }

fn texts(modules: [Sample]) -> List<Text> {
  modules.map(module => {
    import_line = if module.imports is some(other) { "import {other.text}" } else { "" }
    "{module.name.text}; {import_line}; {module.shape.line}; edited={module.is_edited}"
  })
}

test "one round of patches takes a session from any version to any other" (
  before: [Sample],
  after: [Sample],
) {
  (loaded, build) = (loaded_of(texts(before)), build_of(texts(after)))
  var now = copy loaded
  for step in plans.plan(loaded, build) {
    var saved = Saved()
    for name in modules_to_save(step, loaded, build) {
      saved[name] =
        Map.of_pairs(loaded[name].fields.map((key, field) => (copy key, copy field.initial)))
    }

    prepare(step, loaded, build, saved).record_in(edit now)
  }

  expect now == loaded_of(texts(after))
}
