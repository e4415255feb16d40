// Lost values are reported, or held back for a `drop` line (NOTES.md, rules 7 and 10).
import server/scenarios { close, wait, write_file }
import ../main { with_machine }
import ../protocol { Rejection }
import ../samples { loaded_of }
import ./games { enter, greet, hear, join, start_game, tell, the_patch }
import ./machine { Mishap, delete, outcomes, printed, save, save_badly, start_swapper }
import ./phrases { coins, gold, gold_would_be_lost, hp, while_unreadable }

// Reports

test "the values that an update lost are reported after its `done`" with scenarios {
  with_machine(() => {
    save("player", "{hp}\n{gold}", "v1")
    swapper = start_swapper()
    ann = start_game("ann", ["player.gold 940"])
    expect printed(swapper, () => save("player", coins, "v1")) == [
      "build: compiled player",
      "session ann: state conversion of player: waiting for a safe pause",
      "session ann: state conversion of player: done",
      "session ann: lost player.gold, player.hp",
      "session ann: resumed",
    ]
    expect enter(ann, "show") == `playtest 1; player runs "v1"; coins = 0`
  })
}

test "an update that the game refuses has lost nothing" with scenarios {
  with_machine(() => {
    save("player", gold, "v1")
    swapper = start_swapper()
    _ = join("ann")
    delete("player")
    expect hear("ann") == [:pause] and the_patch(tell("ann", :paused)).unload == ["player"]
    expect tell("ann", :rejected(Rejection { reason: "no" })) == [:resume]
    expect not swapper.stdout().contains("lost")
  })
}

// --protect

test "--protect holds back a group that would lose a value, until a line carries it"
    with scenarios {
  with_machine(() => {
    save("player", gold, "v1")
    for name in ["inventory", "music"] { save(name, "", "v1") }
    swapper = start_swapper("--protect")
    ann = start_game("ann", ["player.gold 940"])
    expect printed(swapper, () => save("player", "", "v1"))
      == ["build: compiled player", gold_would_be_lost]
    _ = printed(swapper, () => save("music", "", "v2"))
    expect enter(ann, "show")
      == `playtest 1; inventory runs "v1"; music runs "v2"; player runs "v1"; gold = 940`
    bo = start_game("bo")
    expect enter(bo, "show") == `playtest 1; inventory runs "v1"; music runs "v2"; player runs "v1"`

    moved = "{gold}\ncarry gold from player.gold"
    lines = printed(swapper, () => save("inventory", moved, "v1"))
    expect lines.has("session ann: state conversion of inventory, player: done")
    expect not lines.any(line => line.contains("lost"))

    _ = printed(swapper, () => save("inventory", moved, "error"))
    _ = printed(swapper, () => save("player", "", "v2"))
    for (game, value) in [(ann, 940), (bo, 0)] {
      expect enter(game, "show")
        == `playtest 1; inventory runs "v1"; `
          + "gold = {value}"
          + `; music runs "v2"; player runs "v2"`
    }
  })
}

test "--protect keeps a module whose file has gone, until a drop line names its fields"
    with scenarios {
  with_machine(() => {
    save("player", gold, "v1")
    save("music", "", "v1")
    swapper = start_swapper("--protect")
    ann = start_game("ann", ["player.gold 940"])
    lines = printed(swapper, () => for name in ["player", "music"] { delete(name) })

    expect lines.has(gold_would_be_lost)
    expect enter(ann, "show") == `playtest 1; player runs "v1"; gold = 940`

    // So it does for a session that has just returned, or that pauses unasked.
    expect greet("bo", loaded_of(["player; {gold}; v1"])).is_empty()
    expect tell("bo", :paused) == [:resume]
    close("bo")

    save("player", gold, "v1")
    _ = printed(swapper, () => save("music", "", "v1"))
    expect enter(ann, "show") == `playtest 1; music runs "v1"; player runs "v1"; gold = 940`

    delete("player")
    expect printed(swapper, () => save("music", "drop player.*", "v1")).last_items(3) == [
      "session ann: state conversion of player (removed): done",
      "session ann: lost player.gold",
      "session ann: resumed",
    ]
    expect enter(ann, "show") == `playtest 1; music runs "v1"`
  })
}

test "--protect holds back a restart, and a drop line only gives permission" with scenarios {
  with_machine(() => {
    save("player", "{hp}\nstate position: Vec2 = 0 0", "v1")
    swapper = start_swapper("--protect")
    ann = start_game("ann", ["player.hp 62.50", "player.position 5 6"])
    (mistyped, position) = ("state hp: flaot = 0", "state position: Vec3 = 0 0 0")
    expect printed(swapper, () => save("player", "{mistyped}\n{position}", "v1"))[1..]
      == ["session ann: player left alone, because player.hp, player.position would be lost"]
    expect printed(
      swapper,
      () => save("player", "{mistyped}\n{position}\ndrop position", "v1"),
    )[1..] == ["session ann: player left alone, because player.hp would be lost"]

    mended = "{hp}\n{position}\ndrop position\ndrop hp"
    expect printed(swapper, () => save("player", mended, "v1"))[2..] == [
      "session ann: restart of player: done",
      "session ann: lost player.position",
      "session ann: resumed",
    ]
    expect enter(ann, "show") == `playtest 2; player runs "v1"; hp = 62.50; position = 0 0 0`
  })
}

test "a drop line doesn't rescue a failed conversion" with scenarios {
  with_machine(() => {
    save("player", hp, "v1")
    swapper = start_swapper("--protect")
    ann = start_game("ann", ["player.hp 62.50"])
    _ = printed(swapper, () => save("player", "state hp: int = 0\ndrop hp", "v2"))
    expect swapper.stdout().contains("state conversion of player: failed")
    expect enter(ann, "show") == `playtest 1; player runs "v1"; hp = 62.50`
  })
}

test "a loss isn't given as a reason while a module in its group has failed or is compiling"
    with scenarios {
  with_machine(() => {
    save("enemy", "import player", "v1")
    save("player", gold, "v1")
    swapper = start_swapper("--protect")
    _ = join("ann")
    (script, reason) = each(("error", "didn't compile"), ("hang", "is still compiling"))
    save("enemy", "import player", script)
    expect printed(swapper, () => save("player", "", "v1")).filter(line => line.contains("ann"))
      == ["session ann: enemy, player left alone, because enemy {reason}"]
  })
}

test "a drop line counts once its module has compiled, and not after it's taken out"
    with scenarios {
  with_machine(() => {
    save("player", gold, "v1")
    swapper = start_swapper("--protect")
    _ = join("ann")
    delete("player")
    save("music", "drop player.gold", "slow")
    expect hear("ann").is_empty() and swapper.stdout().contains(gold_would_be_lost)
    wait(3s)
    expect hear("ann") == [:pause]

    save("music", "", "slow")
    wait(200ms)
    expect tell("ann", :paused) == [:resume]
  })
}

// Declarations that can't be read

test "a value is kept while the file that's to carry it can't be read, and other groups go ahead"
    with scenarios {
  with_machine(() => {
    save("hero", gold, "v1")
    save("music", "", "v1")
    is_protected = each(false, true)
    swapper = start_swapper(if is_protected { "--protect" } else { "" })
    ann = start_game("ann", ["hero.gold 940"])
    renamed = "{gold}\ncarry * from hero"
    lines = printed(swapper, () => {
      delete("hero")
      save_badly("player", renamed, each(Mishap.all))
      save("music", "", "v2")
    })

    expect enter(ann, "show") == `playtest 1; hero runs "v1"; gold = 940; music runs "v2"`
    held = "session ann: hero left alone, because hero.gold would be lost"
    expect lines.has(if is_protected { copy held } else { held + while_unreadable("player") })

    delete("player")
    _ = printed(swapper, () => save("player", renamed, "v1"))
    expect outcomes(swapper, "ann")
      == ["session ann: state conversion of hero (removed), player: done"]
    expect enter(ann, "show") == `playtest 1; music runs "v2"; player runs "v1"; gold = 940`
  })
}

test "a field moves to a file that's half written at first" with scenarios {
  with_machine(() => {
    save("player", gold, "v1")
    save("bag", "", "v1")
    swapper = start_swapper()
    ann = start_game("ann", ["player.gold 940"])
    moved = "{gold}\ncarry gold from player.gold"
    save("player", "", "v1")
    save_badly("bag", moved, :cut_short)
    wait(500ms)
    expect swapper.stdout().contains(gold_would_be_lost + while_unreadable("bag"))

    _ = printed(swapper, () => save("bag", moved, "v1"))
    expect outcomes(swapper, "ann") == ["session ann: state conversion of bag, player: done"]
    expect enter(ann, "show") == `playtest 1; bag runs "v1"; gold = 940; player runs "v1"`
  })
}

type Release = delete | drop_line | failed_script | missing_import

test "a loss waits until all declarations can be read, or a drop line allows it" with scenarios {
  with_machine(() => {
    save("player", gold, "v1")
    swapper = start_swapper()
    ann = start_game("ann", ["player.gold 940"])
    for name in ["zoo", "bag"] { save_badly(name, "", :empty) }
    expect printed(swapper, () => save("player", "", "v1"))
      .has(gold_would_be_lost + while_unreadable("bag"))

    match each(Release.all) {
      :delete => {
        expect printed(swapper, () => delete("bag"))
          .has(gold_would_be_lost + while_unreadable("zoo"))
        expect enter(ann, "show") == `playtest 1; player runs "v1"; gold = 940`
        delete("zoo")
      }
      :drop_line => save("player", "drop gold", "v1")
      :failed_script => for name in ["zoo", "bag"] { save(name, "", "error") }
      :missing_import => for name in ["zoo", "bag"] { save(name, "import nobody", "v1") }
    }

    wait(1s)
    expect outcomes(swapper, "ann").last_items(2)
      == ["session ann: state conversion of player: done", "session ann: lost player.gold"]
  })
}

test "a file whose name isn't allowed only holds back losses if its declarations can't be read"
    with scenarios {
  with_machine(() => {
    save("player", gold, "v1")
    swapper = start_swapper()
    ann = start_game("ann", ["player.gold 940"])
    is_sound = each(true, false)
    lines = printed(swapper, () => {
      save("player", "", "v1")
      if is_sound { save("player copy", gold, "v1") } else { save_badly("player copy", "", :empty) }
    })

    expect lines.has(
      "build: player copy failed: a module's name may only have letters, digits, _ and -"
    )
    if is_sound {
      expect outcomes(swapper, "ann").last_items(2)
        == ["session ann: state conversion of player: done", "session ann: lost player.gold"]
    } else {
      expect lines.has(gold_would_be_lost + while_unreadable("player copy"))
      expect enter(ann, "show") == `playtest 1; player runs "v1"; gold = 940`
    }
  })
}

const heir = "state coins: float = 0\ncarry coins from hero.gold\n---"

type Place = Int where 0 <= it < heir.size
type Damage = cut_at(Place) | garble(Place) | mishap(Mishap)
type Damages = List<Damage> where 1 <= it.size <= 3

// What the same save does to hero.gold.
type Fate = unloaded | removed | restarted | unfit

test "however a file is damaged on its way, it carries its value once it's whole" (
  damages: Damages,
  fate: Fate,
  has_compiled: Bool,
) with scenarios {
  with_machine(() => {
    save("hero", "state gold: float = 0", "v1")
    swapper = start_swapper("--reset-unfit")
    ann = start_game("ann", ["hero.gold 2.5"])
    if has_compiled { expect enter(ann, "leave") == "ok" }
    match fate {
      :unloaded => delete("hero")
      :removed => save("hero", "", "v1")
      :restarted => save("hero", "state gold: Purse = 0", "v1")
      :unfit => save("hero", gold, "v1")
    }

    path = "mods/player.module"
    write_file(path, "{heir}\nv1")
    if has_compiled { wait(1s) }
    for damage in damages {
      delete("player")
      match damage {
        :cut_at(at) => write_file(path, heir[..at])
        :garble(at) => write_file(path, "{heir[..at]}?{heir[at + 1..]}\nv1")
        :mishap(mishap) => save_badly("player", heir.trim_suffix("\n---"), mishap)
      }

      wait(1s)
      _ = enter(ann, "return")
    }

    delete("player")
    _ = printed(swapper, () => write_file(path, "{heir}\nv1"))
    expect enter(ann, "show").ends_with(`player runs "v1"; coins = 2.5`)
    expect not swapper.stdout().contains(": lost ")
  })
}
