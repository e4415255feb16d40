// A game keeps its values through an update, or else its previous code (NOTES.md, rules 2 and 3).
import server/scenarios
import ../main { with_machine }
import ../protocol { Rejection, SaveRequest }
import ../samples { loaded_of, saved_of }
import ./games { enter, greet, hear, join, say, start_game, tell, tell_saved, the_patch }
import ./machine { outcomes, printed, save, start_swapper }
import ./phrases { coins, gold }

// Keeping and converting values

test "stand-in games keep their places through a swap, a conversion and a restart" with scenarios {
  with_machine(() => {
    save("a", "state hp: int = 9\nstate at: Vec2 = 0 0", "v1")
    _ = start_swapper()
    (ann, bo, cy) = (start_game("ann"), start_game("bo"), start_game("cy"))
    for game in [ann, bo, cy] { expect enter(game, "set a.hp 5") == "ok" }
    expect enter(bo, "busy") == "ok" and enter(cy, "leave") == "ok"

    expect printed(ann, () => save("a", "state hp: int = 9\nstate at: Vec2 = 0 0", "v2")).size > 0
    expect enter(ann, "show") == `playtest 1; a runs "v2"; hp = 5; at = 0 0`
    _ = printed(ann, () => save("a", "state hp: float = 9\nstate at: Vec2 = 0 0", "v3"))
    expect enter(ann, "show") == `playtest 1; a runs "v3"; hp = 5; at = 0 0`
    _ = printed(ann, () => save("a", "state hp: float = 9\nstate at: Vec3 = 0 0 0", "v4"))
    last = `playtest 2; a runs "v4"; hp = 5; at = 0 0 0`
    expect enter(ann, "show") == last

    for game in [bo, cy] {
      expect enter(game, "show") == `playtest 1; a runs "v1"; hp = 5; at = 0 0`
    }

    expect enter(bo, "free") == "ok; resumed {last}"
    expect enter(cy, "return") == "ok; connected; resumed {last}"
  })
}

test "one edit converts each session's own state, and fails only where a value doesn't fit"
    with scenarios {
  with_machine(() => {
    save("player", "state hp: float = 1\nstate x: float = 0", "v1")
    swapper = start_swapper()
    for game in ["ann", "bo"] { _ = join(game) }
    save("player", "state hp: int = 1\nstate x: float = 0", "v2")
    for game in ["ann", "bo"] {
      expect hear(game) == [:pause]
      expect tell(game, :paused) == [:save(SaveRequest { modules: ["player"] })]
    }

    patch = the_patch(tell_saved("ann", saved_of("player", [("hp", "7.0"), ("x", "0.10")])))
    expect patch.action is :convert
    expect patch.load["player"].state == Map.of_pairs([("hp", "7"), ("x", "0.10")])
    expect printed(swapper, () => {
      expect tell_saved("bo", saved_of("player", [("hp", "7.5"), ("x", "0")])) == [:resume]
    })
      == [
        `session bo: state conversion of player: failed, so the previous code stays: player.hp is "7.5", which can't go from float to int`,
        "session bo: resumed",
      ]

    // Bo is only paused again after another save.
    expect tell("ann", :applied) == [:resume] and hear("bo").is_empty()
    save("player", "state hp: int = 1\nstate x: float = 0", "v2")
    expect hear("bo") == [:pause] and hear("ann").is_empty()
  })
}

test "two sessions with the same name each keep their own values" with scenarios {
  with_machine(() => {
    save("player", gold, "v1")
    swapper = start_swapper()
    (first, second) = (start_game("ann", ["player.gold 940"]), start_game("ann", ["player.gold 7"]))
    lines = printed(swapper, () => save("player", "{coins}\ncarry coins from gold", "v1"))
    expect lines.count(line => line == "session ann: state conversion of player: done") == 2
    expect enter(first, "show") == `playtest 1; player runs "v1"; coins = 940`
    expect enter(second, "show") == `playtest 1; player runs "v1"; coins = 7`
  })
}

test "a number that the swapper can't read still becomes text, as it was written" with scenarios {
  with_machine(() => {
    written: List<(Text, Text)> = [
      ("a", "inf"),
      ("b", "-inf"),
      ("c", "NaN"),
      ("d", "18446744073709551615"),
    ]
    save("player", written.map(((name, _)) => "state {name}: text = \"\"").join("\n"), "v2")
    swapper = start_swapper(each("", "--reset-unfit"))
    numbers = "state a: float = 0; state b: float = 0; state c: float = 0; state d: int = 0"
    expect greet("ann", loaded_of(["player; {numbers}; v1"])) == [:pause]
    expect tell("ann", :paused) == [:save(SaveRequest { modules: ["player"] })]
    patch = the_patch(tell_saved("ann", saved_of("player", written)))
    expect patch.load["player"].state == Map.of_pairs(written)
    expect tell("ann", :applied) == [:resume]
    expect outcomes(swapper, "ann") == ["session ann: state conversion of player: done"]
  })
}

// State that can't be used

test "a game that can't save its state is resumed on its previous code" with scenarios {
  with_machine(() => {
    save("a", "state x: int = 0\nstate y: int = 0", "v2")
    _ = start_swapper()
    expect greet("ann", loaded_of(["a; state x: int = 0; v1"])) == [:pause]
    expect tell("ann", :paused) == [:save(SaveRequest { modules: ["a"] })]
    answer = if each(true, false) {
      tell("ann", :rejected(Rejection { reason: "no" }))
    } else {
      tell_saved("ann", each(saved_of("a", []), saved_of("b", [("x", "1")])))
    }

    expect answer == [:resume]
  })
}

test "a saved value that's cut inside an emoji fails its conversion, and the next group goes ahead"
    with scenarios {
  with_machine(() => {
    save("a", "state nick: text = \"\"\nstate hp: int = 9", "v2")
    save("b", "", "v1")
    swapper = start_swapper()
    _ = greet("ann", loaded_of([`a; state nick: text = ""; v1`]))
    expect tell("ann", :paused) == [:save(SaveRequest { modules: ["a"] })]
    answer = say("ann", `{"type":"saved","state":{"a":{"nick":"Ann \ud83d"}}}` + "\n")
    expect the_patch(answer).load.keys() == ["b"]
    expect swapper.stdout().contains("state conversion of a: failed, so the previous code stays")
  })
}

// JSON spells a string in UTF-16 units, and a game's string may hold any of them, in any order.
table Unit | hex: Str | character: Str? {
  letter   | "0041"   | "A"
  nul      | "0000"   | "\u{0}"
  quote    | "0022"   | "\""
  slash    | "005c"   | "\\"
  unknown  | "fffd"   | "\u{fffd}"
  high     | "d83d"   | none
  low      | "de00"   | none
}

// Returns none if the units aren't Unicode text.
fn text_of(units: [Unit]) -> Text? {
  match units {
    [] => ""
    [:high, :low, ..] => "\u{1f600}" + try text_of(units[2..])
    [first, ..] => "{try first.character}{try text_of(units[1..])}"
  }
}

type Units = List<Unit> where it.size <= 6

test "whatever string a game saves, it gets the same one back, or else no patch" (units: Units)
    with scenarios {
  with_machine(() => {
    save("a", "state kept: Blob = -\nstate added: int = 0", "v2")
    _ = start_swapper()
    _ = greet("ann", loaded_of(["a; state kept: Blob = -; v1"]))
    _ = tell("ann", :paused)
    escaped = units.map(unit => "\\u{unit.hex}").join("")
    answer = say("ann", `{"type":"saved","state":{"a":{"kept":"` + escaped + `"}}}` + "\n")
    if text_of(units) is some(text) {
      expect the_patch(answer).load["a"].state == Map.of_pairs([("kept", text), ("added", "0")])
    } else {
      expect answer == [:resume]
    }
  })
}
