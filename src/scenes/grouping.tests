// A group is updated whole, or left on its previous code (NOTES.md, rules 1 and 3).
import server/scenarios { wait }
import ../main { with_machine }
import ../protocol { Rejection }
import ../samples { loaded_of }
import ./games { greet, hear, join, start_game, tell, the_patch }
import ./machine { printed, save, start_swapper }

test "a failed compile holds back its group without a pause, until it's mended" with scenarios {
  with_machine(() => {
    save("a", "import b", "v1")
    save("b", "import a", "v1")
    swapper = start_swapper()
    _ = join("ann")
    lines = printed(swapper, () => {
      save("a", "import b", "v2")
      save("b", "import a", "error")
    })

    expect lines.last() == "session ann: a, b left alone, because b didn't compile"
    expect hear("ann").is_empty()
    save("b", "import a", "v2")
    expect hear("ann") == [:pause]
    expect the_patch(tell("ann", :paused)).load.keys() == ["a", "b"]
  })
}

test "a module with a mistake in its declarations still holds back the ones that it imports"
    with scenarios {
  with_machine(() => {
    // The field gold moves from shop to player, which begins to import shop.
    save("player", "import shop\nstate gold int = 0", "v2")
    save("shop", "", "v2")
    swapper = start_swapper()
    expect greet("ann", loaded_of(["player; v1", "shop; state gold: int = 0; v1"])).is_empty()
    expect swapper.stdout().ends_with("player, shop left alone, because player didn't compile\n")
  })
}

test "a module that's still compiling holds back its group, which then goes in one patch"
    with scenarios {
  with_machine(() => {
    save("boss", "", "v1")
    save("enemy", "import boss", "v1")
    _ = start_swapper()
    _ = join("ann")
    save("boss", "", "slow")
    save("enemy", "import boss", "v2")
    wait(1s)
    expect tell("ann", :paused) == [:resume]
    wait(2s)
    expect hear("ann") == [:pause]
    patch = the_patch(tell("ann", :paused))
    expect patch.load["boss"].code == "slow" and patch.load["enemy"].code == "v2"
  })
}

test "an import that only one session still has holds a module back for just that session"
    with scenarios {
  with_machine(() => {
    save("boss", "", "v1")
    save("enemy", "import boss", "v1")
    _ = start_swapper()
    _ = join("ann")
    save("boss", "", "slow")
    save("enemy", "", "v2")
    wait(900ms)
    expect start_game("bo").stdout().ends_with("resumed playtest 1\n  enemy runs \"v2\"\n")
    expect hear("ann").is_empty()
    expect hear("ann") == [:pause]
    patch = the_patch(tell("ann", :paused))
    expect patch.load["boss"].code == "slow" and patch.load["enemy"].code == "v2"
  })
}

test "a module holds back its group from the moment that it's waiting for the compiler"
    with scenarios {
  with_machine(() => {
    for name in ["boss", "lib"] { save(name, "", "v1") }
    swapper = start_swapper()
    save("boss", "import lib", "slow")
    wait(200ms)
    loaded = loaded_of(if each(true, false) { ["boss; v0"] } else { ["lib; v0"] })
    expect greet("ann", loaded).is_empty()
    expect swapper.stdout().ends_with("boss, lib left alone, because boss is still compiling\n")
  })
}

test "a group that the game refuses is offered again later, and the next group goes ahead"
    with scenarios {
  with_machine(() => {
    for name in ["a", "b"] { save(name, "", "v1") }
    swapper = start_swapper()
    expect greet("ann") == [:pause]
    expect the_patch(tell("ann", :paused)).load.keys() == ["a"]
    expect the_patch(tell("ann", :rejected(Rejection { reason: "no\u{1b}\nroom" }))).load.keys()
      == ["b"]
    expect tell("ann", :applied) == [:resume]
    expect swapper.stdout().contains(
      "code swap of a: the game refused, so the previous code stays: no\u{fffd}\n    room\n"
    )

    // A game may also pause without being asked.
    expect the_patch(tell("ann", :paused)).load.keys() == ["a"]
  })
}
