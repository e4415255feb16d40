import ./samples { build_of, loaded_of }

// What fills the fields of the module `new`, which declares x and y, in a session that has these.
fn filled(modules: [Str], lines: Str) -> List<Text> {
  build = build_of(["new; state x: int = 0; state y: int = 0; {lines}; v1"])
  :compiled(module) = build["new"] else panic("it compiles")
  sources_for("new", module, loaded_of(modules))
    .map((field, source) => "{field} from {source.module}.{source.field}")
    .sorted()
}

const older = [
  "a; state x: int = 0; state z: V = 0; v1",
  "b; state x: int = 0; state y: int = 0; v1",
]

test "the first line that applies wins, whatever its source's type" {
  expect filled(older, "carry x from a.w; carry x from a.z; carry x from a.x") == ["x from a.z"]
}

test "a `*` fills the declared fields that its source has, and leaves the rest to other lines" {
  expect filled(older, "carry * from a") == ["x from a.x"]
  expect filled(older, "carry * from a; carry * from b") == ["x from a.x", "y from b.y"]
  expect filled(older, "carry y from a.z; carry * from b") == ["x from b.x", "y from a.z"]
}

test "a `*` does nothing once the session has its module, even for a new field" {
  expect filled(["a; state x: int = 0; v1", "new; v1"], "carry * from a").is_empty()
}

test "a line does nothing for a field that the session has, even with another type" {
  expect filled(["new; state x: V = 0; state z: int = 0; v1"], "carry x from z").is_empty()
}

test "lines don't chain" {
  expect filled(older, "carry x from a.x; carry y from x") == ["x from a.x"]
}
