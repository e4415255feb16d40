// `carry` lines (NOTES.md, rules 2 and 11).
import server/scenarios { wait }
import ../main { with_machine }
import ./games { enter, hear, join, start_game, tell }
import ./machine { delete, printed, save, start_swapper }
import ./phrases { coins, gold, hp }

// What a line fills

test "a renamed field keeps its value, and the line then does nothing" with scenarios {
  with_machine(() => {
    save("player", "{gold}\n{hp}", "v1")
    swapper = start_swapper()
    ann = start_game("ann", ["player.gold 940", "player.hp 62.50"])
    renamed = "{coins}\n{hp}\ncarry coins from gold"
    expect printed(swapper, () => save("player", renamed, "v1"))[1..] == [
      "session ann: state conversion of player: waiting for a safe pause",
      "session ann: state conversion of player: done",
      "session ann: resumed",
    ]
    expect enter(ann, "show") == `playtest 1; player runs "v1"; coins = 940; hp = 62.50`

    expect enter(ann, "set player.coins 5") == "ok"
    expect printed(swapper, () => save("player", renamed, "v2"))
      .has("session ann: code swap of player: done")
    expect enter(ann, "show") == `playtest 1; player runs "v2"; coins = 5; hp = 62.50`
    expect enter(start_game("bo"), "show") == `playtest 1; player runs "v2"; coins = 0; hp = 0`
  })
}

test "each returning session's value comes from the first line that applies to it" with scenarios {
  with_machine(() => {
    swapper = start_swapper()
    money = "state money: int = 0"
    older: List<(Str, Text, List<Str>)> = [
      ("ann", gold, ["player.gold 940"]),
      ("bo", money, ["player.money 7"]),
      ("cy", "{gold}\n{money}", ["player.gold 1", "player.money 2"]),
      ("di", "state gold: float = 0", ["player.gold 2.5"]),
    ]
    games = older.map(((name, fields, values)) => {
      save("player", fields, "v1")
      game = start_game(name, values)
      expect enter(game, "leave") == "ok"
      game
    })

    lines = printed(swapper, () => {
      save("player", "{coins}\ncarry coins from money\ncarry coins from gold", "v2")
      wait(1s)
      for game in games { _ = enter(game, "return") }
    })

    expect games.map(game => enter(game, "show")) == [
      `playtest 1; player runs "v2"; coins = 940`,
      `playtest 1; player runs "v2"; coins = 7`,
      `playtest 1; player runs "v2"; coins = 2`,
      `playtest 1; player runs "v1"; gold = 2.5`,
    ]
    expect lines.filter(line => line.contains("lost")) == ["session cy: lost player.gold"]
    expect lines.last_items(2) == [
      `session di: state conversion of player: failed, so the previous code stays: player.gold is "2.5", which can't go from float to int`,
      "session di: resumed",
    ]
  })
}

test "a renamed module keeps its values, and stays until its new file compiles" with scenarios {
  with_machine(() => {
    save("hero", "{hp}\n{gold}", "v1")
    swapper = start_swapper()
    ann = start_game("ann", ["hero.hp 62.50", "hero.gold 940"])
    renamed = "{hp}\n{coins}\ncarry * from hero\ncarry coins from hero.gold"
    lines = printed(swapper, () => {
      delete("hero")
      save("player", renamed, "error")
    })

    expect lines.last() == "session ann: hero, player left alone, because player didn't compile"
    expect enter(ann, "show") == `playtest 1; hero runs "v1"; hp = 62.50; gold = 940`
    expect printed(swapper, () => save("player", renamed, "v2"))[2..]
      == ["session ann: state conversion of hero (removed), player: done", "session ann: resumed"]
    expect enter(ann, "show") == `playtest 1; player runs "v2"; hp = 62.50; coins = 940`
  })
}

test "a line only carries a renamed module's values if it's there before the module arrives"
    with scenarios {
  with_machine(() => {
    is_early = each(true, false)
    with_line = "{gold}\ncarry * from hero"
    declarations = if is_early { copy with_line } else { copy gold }
    save("hero", declarations, "v1")
    swapper = start_swapper(each("", "--protect"))
    ann = start_game("ann", ["hero.gold 940"])
    delete("hero")
    _ = printed(swapper, () => save("player", declarations, "v1"))
    _ = printed(swapper, () => save("player", with_line, "v1"))
    expect enter(ann, "show")
      .ends_with("player runs \"v1\"; gold = {if is_early { 940 } else { 0 }}")
  })
}

test "a renamed file's older line only carries a value if one beside it names the old module"
    with scenarios {
  with_machine(() => {
    save("hero", gold, "v1")
    swapper = start_swapper()
    ann = start_game("ann", ["hero.gold 940"])
    expect enter(ann, "leave") == "ok"
    (line, value) = each(("", 0), ("carry coins from hero.gold", 940))
    _ = printed(swapper, () => {
      delete("hero")
      save("player", "{coins}\ncarry coins from gold\ncarry * from hero\n{line}", "v1")
    })

    lost =
      printed(swapper, () => ann.type_text("return\n")).filter(report => report.contains("lost"))
    expect lost == if line.is_empty() { ["session ann: lost hero.gold"] } else { [] }
    expect enter(ann, "show") == "playtest 1; player runs \"v1\"; coins = {value}"
  })
}

test "a source that's still declared keeps its value, and no line changes an unchanged field"
    with scenarios {
  with_machine(() => {
    fields = "{hp}\n{gold}\nstate money: int = 0"
    save("player", fields, "v1")
    swapper = start_swapper()
    ann = start_game("ann", ["player.hp 62.50", "player.gold 1", "player.money 2"])
    expect printed(swapper, () => save("ghost", "{hp}\ncarry hp from player.hp", "v1"))
      .has("session ann: state conversion of ghost: done")
    shown =
      `playtest 1; ghost runs "v1"; hp = 62.50; player runs "v1"; hp = 62.50; gold = 1; money = 2`
    expect enter(ann, "show") == shown

    crossed = "{fields}\ncarry gold from money\ncarry money from gold"
    expect printed(swapper, () => save("player", crossed, "v1"))
      == ["build: compiled player", "session ann: up to date"]
    expect enter(ann, "show") == shown
  })
}

test "a line of the wrong form fails its module, and an unknown source doesn't" with scenarios {
  with_machine(() => {
    save("player", gold, "v1")
    swapper = start_swapper()
    ann = start_game("ann", ["player.gold 940"])
    for line in ["carry coinz from gold", "carry coins gold", "carry * from hero.gold", "drop"] {
      [failure, outcome] = printed(swapper, () => save("player", "{coins}\n{line}", "v1"))
        else panic("expected two reports")
      expect failure.starts_with("build: player failed: line 2: ")
      expect outcome == "session ann: player left alone, because player didn't compile"
    }

    expect printed(swapper, () => save("player", "{coins}\ncarry coins from glod", "v1"))
      .has("session ann: lost player.gold")
    expect enter(ann, "show") == `playtest 1; player runs "v1"; coins = 0`
  })
}

test "a field that an earlier patch of the same pause loaded isn't a source" with scenarios {
  with_machine(() => {
    save("a", "state gold: int = 940", "v1")
    save("b", "{gold}\n{each("carry gold from a.gold", "carry * from a")}", "v1")
    swapper = start_swapper()
    expect enter(start_game("ann"), "show")
      == `playtest 1; a runs "v1"; gold = 940; b runs "v1"; gold = 0`
    expect swapper.stdout().contains("session ann: code swap of b: done")
  })
}

// Keeping its source

test "a carry line keeps its source from the moment that its module is waiting for the compiler"
    with scenarios {
  with_machine(() => {
    save("hero", hp, "v1")
    _ = start_swapper()
    _ = join("ann")
    delete("hero")
    expect hear("ann") == [:pause]
    save("player", "{hp}\ncarry * from hero", "slow")
    wait(each(200ms, 1s))
    expect tell("ann", :paused) == [:resume]
  })
}

test "a carry line keeps its source while its module has a mistake" with scenarios {
  with_machine(() => {
    save("hero", gold, "v1")
    swapper = start_swapper()
    _ = join("ann")
    line = "carry coins from hero.gold"
    declarations = each(line, "state coins int = 0\n{line}", "import nobody\n{coins}\n{line}")
    lines = printed(swapper, () => {
      delete("hero")
      save("player", declarations, "v1")
    })

    expect lines.last() == "session ann: hero, player left alone, because player didn't compile"
    expect tell("ann", :paused) == [:resume]
  })
}

test "a mistaken file's carry line counts at once, even if the mistake is its name" with scenarios {
  with_machine(() => {
    save("hero", hp, "v1")
    _ = start_swapper()
    _ = join("ann")
    delete("hero")
    expect hear("ann") == [:pause]
    (name, mistake) = each(("player", "oops"), ("new player", ""))
    save(name, "{hp}\ncarry * from hero\n{mistake}", "v1")
    save("boss", "", "slow")
    wait(each(200ms, 1s))
    expect tell("ann", :paused) == [:resume]
  })
}
