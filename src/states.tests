fn fields(lines: [Str]) -> Fields {
  header = sources.parse_header("a", "{lines.map(line => "state {line}\n").join("")}---")
  header.fields
}

test "fields are kept, converted, incompatible, added and dropped" {
  before = fields(["kept: float = 0", "hp: int = 0", "at: Vec2 = (0, 0)", "gone: int = 0"])
  after = fields(["new: int = 7", "at: Vec3 = (0, 0, 0)", "hp: text = \"\"", "kept: float = 9"])
  saved: State = Map.of_pairs([("kept", "0.10"), ("hp", "42"), ("at", "(3, 4)"), ("gone", "1")])
  expect convert("m", before, after, saved)
    == Map.of_pairs([("kept", "0.10"), ("hp", "42"), ("at", "(0, 0, 0)"), ("new", "7")])
}

test "an unchanged field keeps any value at all" (value: Text) {
  declaration = each("a: int = 0", "a: float = 0", "a: Vec2 = (0, 0)")
  state = convert(
    "m",
    fields([declaration]),
    fields([declaration, "b: int = 1"]),
    Map.of_pairs([("a", value)]),
  )
  expect state["a"] == value
}

test "a value that doesn't fit fails the conversion" {
  expect convert(
    "m",
    fields(["a: float = 0"]),
    fields(["a: int = 0"]),
    Map.of_pairs([("a", "2.5")]),
  ) fails :does_not_fit(
    FieldId { module: "m", field: "a" },
    Misfit { value: "2.5", from: :float, to: :int },
  )
}

test "a value that the game didn't save is never replaced by the initial one" {
  after = fields([each("a: int = 0", "a: float = 0")])
  expect convert("m", fields(["a: int = 0"]), after, Map()) fails :not_saved(FieldId {
    module: "m",
    field: "a",
  })
}
