// --reset-unfit (NOTES.md, rules 7, 10 and 12).
import server/scenarios { close, wait }
import ../main { with_machine }
import ../protocol { FromGame, Rejection, SaveRequest, ToGame }
import ../samples { saved_of }
import ./games { enter, greet, hear, join, start_game, tell, tell_saved, the_patch }
import ./machine { delete, outcomes, printed, save, save_badly, start_swapper }
import ./phrases {
  coins, gold, gold_would_be_lost, hp, hp_starts_afresh, hp_would_be_lost, int_hp, while_unreadable,
}

// Which values start afresh

test "--reset-unfit starts a value afresh, in just the sessions where it doesn't fit"
    with scenarios {
  with_machine(() => {
    save("player", "{hp}\n{gold}", "v1")
    swapper = start_swapper("--reset-unfit")
    ann = start_game("ann", ["player.hp 62.50", "player.gold 940"])
    bo = start_game("bo", ["player.hp 80.0", "player.gold 7"])
    edited = "state hp: int = 50\n{gold}"
    _ = printed(swapper, () => save("player", edited, "v1"))
    expect outcomes(swapper, "ann") == [
      "session ann: state conversion of player: done",
      `session ann: player.hp starts afresh, because "62.50" can't go from float to int`,
      "session ann: lost player.hp",
    ]
    expect outcomes(swapper, "bo") == ["session bo: state conversion of player: done"]

    _ = printed(swapper, () => save("player", edited, "v2"))
    for name in ["ann", "bo"] {
      expect outcomes(swapper, name) == ["session {name}: code swap of player: done"]
    }

    expect enter(ann, "show") == `playtest 1; player runs "v2"; hp = 50; gold = 940`
    expect enter(bo, "show") == `playtest 1; player runs "v2"; hp = 80; gold = 7`
  })
}

test "without --reset-unfit, nothing starts afresh or is lost" with scenarios {
  with_machine(() => {
    save("player", "{hp}\n{gold}", "v1")
    swapper = start_swapper()
    ann = start_game("ann", ["player.hp 62.50", "player.gold 940"])
    _ = printed(swapper, () => save("player", "state hp: int = 50\n{gold}", "v2"))
    expect outcomes(swapper, "ann") == [
      `session ann: state conversion of player: failed, so the previous code stays: player.hp is "62.50", which can't go from float to int`,
    ]
    expect enter(ann, "show") == `playtest 1; player runs "v1"; hp = 62.50; gold = 940`
  })
}

test "the text inf doesn't fit a float" with scenarios {
  with_machine(() => {
    save("player", `state best: text = ""`, "v1")
    resets = each(false, true)
    swapper = start_swapper(if resets { "--reset-unfit" } else { "" })
    ann = start_game("ann", ["player.best inf"])
    _ = printed(swapper, () => save("player", "state best: float = 0", "v1"))
    if resets {
      expect outcomes(swapper, "ann") == [
        "session ann: state conversion of player: done",
        `session ann: player.best starts afresh, because "inf" can't go from text to float`,
        "session ann: lost player.best",
      ]
      expect enter(ann, "show") == `playtest 1; player runs "v1"; best = 0`
    } else {
      expect outcomes(swapper, "ann") == [
        `session ann: state conversion of player: failed, so the previous code stays: player.best is "inf", which can't go from text to float`,
      ]
      expect enter(ann, "show") == `playtest 1; player runs "v1"; best = inf`
    }
  })
}

test "each field of a group that starts afresh has its own report, in order" with scenarios {
  with_machine(() => {
    save("player", "{hp}\nstate level: text = \"\"", "v1")
    save("enemy", "import player\nstate mood: int = 0\nstate name: text = \"\"", "v1")
    swapper = start_swapper("--reset-unfit")
    ann = start_game("ann", ["player.hp 2.5", "player.level 12", "enemy.mood 2"])
    save("player", "{int_hp}\nstate level: int = 1", "v1")
    _ = printed(swapper, () => save("enemy", "import player\nstate mood: bool = false", "v1"))
    expect outcomes(swapper, "ann") == [
      "session ann: state conversion of enemy, player: done",
      `session ann: enemy.mood starts afresh, because "2" can't go from int to bool`,
      `session ann: player.hp starts afresh, because "2.5" can't go from float to int`,
      "session ann: lost enemy.mood, enemy.name, player.hp",
    ]
    expect enter(ann, "show")
      == `playtest 1; enemy runs "v1"; mood = false; player runs "v1"; hp = 100; level = 12`
  })
}

test "a refused update starts nothing afresh, and the next try looks at the values again"
    with scenarios {
  with_machine(() => {
    save("player", "{hp}\nstate position: Vec2 = 0 0", "v1")
    swapper = start_swapper("--reset-unfit")
    _ = join("ann")
    save("player", "{int_hp}\nstate position: Vec3 = 0 0 0", "v1")
    expect hear("ann") == [:pause]
    refusal = FromGame.rejected(Rejection { reason: "no" })
    for (value, sent, answer) in [("62.5", "100", refusal), ("3.0", "3", :applied)] {
      expect tell("ann", :paused) == [:save(SaveRequest { modules: ["player"] })]
      patch = the_patch(tell_saved("ann", saved_of("player", [("hp", value), ("position", "5 6")])))
      expect patch.action is :restart
      expect patch.load["player"].state == Map.of_pairs([("hp", sent), ("position", "0 0 0")])
      expect tell("ann", answer) == [:resume]
    }

    expect outcomes(swapper, "ann") == [
      "session ann: restart of player: the game refused, so the previous code stays: no",
      "session ann: resumed",
      "session ann: restart of player: done",
      "session ann: lost player.position",
    ]
  })
}

test "--reset-unfit doesn't reset a value for an edit that was missed, or one that wasn't saved"
    with scenarios {
  with_machine(() => {
    save("player", hp, "v1")
    swapper = start_swapper("--reset-unfit")
    loaded = join("ann")
    close("ann")
    _ = printed(swapper, () => save("player", int_hp, "v1"))
    _ = printed(swapper, () => save("player", hp, "v2"))
    expect greet("ann", loaded) == [:pause]
    patch = the_patch(tell("ann", :paused))
    expect patch.action is :swap and patch.load["player"].state is none
    expect tell("ann", :applied) == [:resume]

    save("player", int_hp, "v2")
    expect hear("ann") == [:pause]
    expect tell("ann", :paused) == [:save(SaveRequest { modules: ["player"] })]
    expect tell_saved("ann", saved_of("player", [])) == [:resume]
    expect outcomes(swapper, "ann") == [
      "session ann: state conversion of player: failed, so the previous code stays: the game didn't save player.hp",
    ]
  })
}

// With `carry` lines

test "a carried value that doesn't fit isn't carried, and later lines aren't tried" with scenarios {
  with_machine(() => {
    save("player", "state gold: float = 0\nstate money: int = 0", "v1")
    swapper = start_swapper("--reset-unfit")
    ann = start_game("ann", ["player.gold 2.5", "player.money 7"])
    _ = printed(
      swapper,
      () => save("player", "{coins}\ncarry coins from gold\ncarry coins from money", "v1"),
    )
    expect outcomes(swapper, "ann") == [
      "session ann: state conversion of player: done",
      `session ann: player.coins starts afresh, because "2.5" can't go from float to int`,
      "session ann: lost player.gold, player.money",
    ]
    expect enter(ann, "show") == `playtest 1; player runs "v1"; coins = 0`
  })
}

test "a source that keeps its value isn't lost when a field that it fills starts afresh"
    with scenarios {
  with_machine(() => {
    save("player", hp, "v1")
    swapper = start_swapper("--reset-unfit {each("", "--protect")}")
    ann = start_game("ann", ["player.hp 62.5"])
    _ = printed(swapper, () => save("ghost", "state hp: int = 1\ncarry hp from player.hp", "v1"))
    expect outcomes(swapper, "ann") == [
      "session ann: state conversion of ghost: done",
      `session ann: ghost.hp starts afresh, because "62.5" can't go from float to int`,
    ]
    expect enter(ann, "show") == `playtest 1; ghost runs "v1"; hp = 1; player runs "v1"; hp = 62.5`
  })
}

test "a field that starts afresh isn't lost if its value is carried to another" with scenarios {
  with_machine(() => {
    save("player", hp, "v1")
    swapper = start_swapper("--reset-unfit {each("", "--protect")}")
    ann = start_game("ann", ["player.hp 62.5"])
    _ = printed(
      swapper,
      () => save("player", "{int_hp}\nstate old_hp: float = 0\ncarry old_hp from hp", "v1"),
    )
    expect outcomes(swapper, "ann")
      == ["session ann: state conversion of player: done", hp_starts_afresh]
    expect enter(ann, "show") == `playtest 1; player runs "v1"; hp = 100; old_hp = 62.5`
  })
}

// While losses are held back

test "--protect holds back a reset that would lose a value, until a drop line names it"
    with scenarios {
  with_machine(() => {
    save("player", hp, "v1")
    swapper = start_swapper("--protect --reset-unfit")
    ann = start_game("ann", ["player.hp 62.5"])
    bo = start_game("bo", ["player.hp 80.0"])
    save("world", "", "v1")
    _ = printed(swapper, () => save("player", int_hp, "v2"))
    expect outcomes(swapper, "ann") == [hp_would_be_lost, "session ann: code swap of world: done"]
    expect enter(ann, "show") == `playtest 1; player runs "v1"; hp = 62.5; world runs "v1"`
    expect enter(bo, "show") == `playtest 1; player runs "v2"; hp = 80; world runs "v1"`

    _ = printed(swapper, () => save("player", "{int_hp}\ndrop hp", "v2"))
    expect outcomes(swapper, "ann") == [
      "session ann: state conversion of player: done",
      hp_starts_afresh,
      "session ann: lost player.hp",
    ]
    expect enter(ann, "show") == `playtest 1; player runs "v2"; hp = 100; world runs "v1"`
  })
}

test "--protect names a loss that the declarations show, and only then a reset's" with scenarios {
  with_machine(() => {
    save("player", "{gold}\n{hp}", "v1")
    swapper = start_swapper("--protect --reset-unfit")
    _ = join("ann")
    expect printed(swapper, () => save("player", int_hp, "v1"))
      == ["build: compiled player", gold_would_be_lost]
    expect hear("ann").is_empty()

    request = ToGame.save(SaveRequest { modules: ["player"] })
    state = saved_of("player", [("gold", "940"), ("hp", "62.5")])
    save("player", "{int_hp}\ndrop gold", "v1")
    expect hear("ann") == [:pause] and tell("ann", :paused) == [request]
    expect tell_saved("ann", state) == [:resume]
    expect outcomes(swapper, "ann") == [hp_would_be_lost]

    save("player", "{int_hp}\ndrop gold\ndrop hp", "v1")
    expect hear("ann") == [:pause] and tell("ann", :paused) == [request]
    expect the_patch(tell_saved("ann", state)).load["player"].state == Map.of_pairs([("hp", "100")])
    expect tell("ann", :applied) == [:resume]
    expect outcomes(swapper, "ann") == [
      "session ann: state conversion of player: done",
      hp_starts_afresh,
      "session ann: lost player.gold, player.hp",
    ]
  })
}

test "a reset that --protect held back is tried again once its drop line's module has compiled"
    with scenarios {
  with_machine(() => {
    save("player", hp, "v1")
    save("music", "", "slow")
    swapper = start_swapper("--protect --reset-unfit")
    wait(3s)
    ann = start_game("ann", ["player.hp 62.5"])

    // music's code doesn't change, so it asks for no pause of its own.
    is_named = each(true, false)
    save("player", int_hp, "v2")
    save("music", if is_named { "drop player.hp" } else { "drop player.gold" }, "slow")
    wait(2s)
    expect outcomes(swapper, "ann") == [hp_would_be_lost]

    lines = printed(swapper, () => wait(2s))
    if is_named {
      expect lines.has(hp_starts_afresh)
      expect enter(ann, "show").ends_with(`player runs "v2"; hp = 100`)
    } else {
      expect lines == ["build: compiled music"]
    }
  })
}

test "a reset that would lose a value waits for declarations that can't be read" with scenarios {
  with_machine(() => {
    save("player", hp, "v1")
    swapper = start_swapper("--reset-unfit")
    ann = start_game("ann", ["player.hp 62.5"])

    // bag comes first by its name, though not by its file's.
    for name in ["bag-2", "bag"] { save_badly(name, "", :empty) }
    _ = printed(swapper, () => save("player", int_hp, "v2"))
    expect outcomes(swapper, "ann").last() == hp_would_be_lost + while_unreadable("bag")
    expect enter(ann, "show") == `playtest 1; player runs "v1"; hp = 62.5`

    delete("bag")
    expect printed(swapper, () => delete("bag-2")).has(hp_starts_afresh)
  })
}
