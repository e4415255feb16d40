const player = """
  # The hero.
  import world
  import	items
  import world

  state hp: int = 100
  state title : text = "a = \\"b\\""
  state at: Vec2 = (0, 0)
  ---
  state ignored: int = 1
  """

fn problem(source: [u8]) -> Text {
  _ = parse_header("player", source) catch e { return e.reason }
  "accepted"
}

test "imports and fields are read, and the script is left to the compiler" {
  expect parse_header("player", player) == Header {
    ties: Ties { imports: ["world", "items"] },
    fields: Map.of_pairs([
      ("hp", Field { type_name: "int", initial: "100" }),
      ("title", Field { type_name: "text", initial: `a = "b"` }),
      ("at", Field { type_name: "Vec2", initial: "(0, 0)" }),
    ]),
  }
}

test "a byte-order mark, CR LF and a script that isn't UTF-8 are all accepted" {
  expect parse_header("player", concat(["\u{feff}import a\r\n---\r\n", [0xff]])).ties.imports
    == ["a"]
}

test "a mistake is reported with its line" {
  expect problem("\nimport\n---") == "line 2: expected `import NAME`"
  expect problem("import ../a\n---") == "line 1: expected `import NAME`"
  expect problem("hp = 3\n---") == "line 1: expected `import`, `state`, `carry`, `drop` or `---`"
  expect problem([0xff]) == "line 1: not UTF-8"
  expect problem("state a: int = 1\nstate a: int = 1\n---") == "line 2: a is declared twice"
}

test "imports are still read on both sides of a mistake, and only the first mistake is reported" {
  source = concat(["import a\n", [0xff], "\noops\nimport b\n", each("", "---\nimport c")])
  expect parse_header("player", source) fails InvalidHeader {
    reason: "line 2: not UTF-8",
    ties: Ties { imports: ["a", "b"], carries: [] },
  }
}

test "carry and drop lines are read in order, and a bare name is a field of the same module" {
  header = parse_header(
    "player",
    """
      carry coins from gold
      carry\tcoins  from  hero.money
      carry * from hero
      state coins: int = 0
      drop gold
      drop hero.hp
      drop hero.*
      ---
      """,
  )
  gold = FieldId { module: "player", field: "gold" }
  money = FieldId { module: "hero", field: "money" }
  expect header.ties.carries == [:one("coins", gold), :one("coins", money), :all("hero")]
  expect header.drops == [:one(gold), :one(FieldId { module: "hero", field: "hp" }), :all("hero")]
}

test "a carry line of the wrong form is a mistake" {
  rest = each(
    "",
    "x",
    "x y",
    "x from",
    "x to y",
    "x from y z",
    "x from *",
    "x from a.*",
    "x from a.",
    "x from .y",
    "x from a.b.c",
    "a.x from y",
    "* from a.y",
    "* from *",
  )
  expect problem("state x: int = 0\ncarry {rest}\n---").starts_with("line 2: expected `carry ")
}

test "a drop line of the wrong form is a mistake" {
  rest = each("", "*", ".*", "*.x", "*.*", "a.", ".x", "a.b.c", "a.b.*", "x y", "x, y", "a .x")
  expect problem("drop {rest}\n---").starts_with("line 1: expected `drop ")
}

test "a carry to a field that isn't declared is a mistake, unless another may be the cause" {
  lines = "carry x from a\n\ncarry * from b\ncarry y from c\n# y\nstate x: int = 0"
  expect problem("{lines}\n---") == "line 4: y isn't declared"
  expect problem("{lines}\nstate y int = 0\n---").starts_with("line 7: expected `state ")
}

test "carry lines are still read around a mistake, even one of their own" {
  source = "carry * from a\n{each("", "oops")}\ncarry x from b.y\n{each("", "---")}"
  ties = parse_header("player", source).ties catch e { e.ties }
  expect problem(source) != "accepted"
  expect ties.carries == [:all("a"), :one("x", FieldId { module: "b", field: "y" })]
}

test "a field needs a name, a type and a value" {
  line = each("state a: int", "state a = 1", "state : int = 1", "state a: = 1", "state a: V =")
  expect problem("{line}\n---") == "line 1: expected `state NAME: TYPE = VALUE`"
}

test "an initial value has to fit its type" {
  (type_name, value) = each(
    ("int", "1.5"),
    ("int", "9223372036854775808"),
    ("float", "nan"),
    ("bool", "1"),
    ("text", "unquoted"),
    ("text", `"\ud83d"`),
  )
  expect problem("state a: {type_name} = {value}\n---")
    == "line 1: {value} isn't a value of type {type_name}"
}

test "a file that's cut short in its declarations is never accepted" {
  end = player.find_bytes("---") else panic("the sample has a separator")
  for size in 0..end + 3 {
    expect parse_header("player", player.bytes[..size]) fails InvalidHeader { .. }
  }
}

test "damaged input is accepted or refused, without a panic" (position: u8, byte: u8) {
  var damaged = copy player.bytes
  damaged[Int(position) % player.size] = byte
  _ = problem(damaged)
}
