// A game or a network that fails is reported, and holds up nobody (NOTES.md, rules 4, 6 and 7).
import io
import unix
import server/scenarios {
  HostProcess, becomes_true, close, connect_to, heal_network, host, main_host, partition, wait,
  write_bytes,
}
import ../main { with_machine }
import ../model { File, Tidied }
import ../patches { Patch }
import ../plans { Loaded }
import ../protocol { SaveRequest, ToGame }
import ../samples { loaded_of, saved_of }
import ./games { enter, greet, hear, join, say, tell, tell_saved, the_patch }
import ./machine { on_machine, outcomes, printed, save, start_swapper }
import ./phrases { gold, hp, int_hp }

// Games that break the protocol

test "a paused game that goes quiet or talks nonsense is resumed and dropped, and holds up nobody"
    with scenarios {
  with_machine(() => {
    save("a", "", "v1")
    swapper = start_swapper()
    expect greet("never-pauses") == [:pause] and greet("ann") == [:pause]
    _ = the_patch(tell("ann", :paused))
    _ = join("bo")

    (line, reason) = each(
      ("", "it didn't answer within 10s"),
      ("\{\"type\":\"paused\"}\n", "it sent a message out of turn"),
      ("nonsense\n", "it sent a message that can't be read"),
    )
    expect write_bytes("ann", line, 11s).body == "\{\"type\":\"resume\"}\n"
    wait(1s)
    expect swapper.stdout().contains("session ann: code swap of a: interrupted")
    expect swapper.stdout().contains("session ann: disconnected, because {reason}")
  })
}

test "only `paused` begins a pause, and only `saved` is taken for a game's state" with scenarios {
  with_machine(() => {
    save("a", "state x: float = 0", "v2")
    swapper = start_swapper()
    expect greet("ann", loaded_of(["a; state x: int = 0; v1"])) == [:pause]
    if each(false, true) {
      expect tell("ann", :paused) == [:save(SaveRequest { modules: ["a"] })]
      expect tell("ann", :applied) == [:resume]
    } else {
      expect tell("ann", :applied).is_empty()
    }

    wait(1s)
    expect swapper.stdout().ends_with("disconnected, because it sent a message out of turn\n")
  })
}

test "a connection that doesn't say hello gets nothing" with scenarios {
  with_machine(() => {
    save("a", "", "v1")
    swapper = start_swapper()
    connect_to("stranger", 7340)
    reply = write_bytes("stranger", each("", "GET / HTTP/1.1\r\n", "\{\"type\":\"paused\"}\n"), 11s)
    expect reply.is_closed() and reply.body == ""
    expect swapper.stdout().contains("a connection was dropped")
  })
}

// Interrupted updates

test "stopping the swapper resumes a paused game, and reports it" with scenarios {
  with_machine(() => {
    save("a", "", "v1")
    swapper = start_swapper()
    expect greet("ann") == [:pause]
    _ = the_patch(tell("ann", :paused))
    (signal, exit_code) = each((unix.SignalKind.term, 143), (:int, 130), (:hup, 129))
    swapper.signal(signal)
    expect hear("ann") == [:resume]
    expect swapper.wait_for_exit(1s) == exit_code
    expect swapper.stdout()
      .ends_with("session ann: disconnected, because the swapper is stopping\n")
  })
}

type Interruption = silence | hang_up | nonsense | out_of_turn | sigint | lost_folder

fn interrupt(swapper: HostProcess, game: Str, how: Interruption) {
  match how {
    :silence => wait(10s)
    :hang_up => close(game)
    :nonsense => _ = say(game, "nonsense\n")
    :out_of_turn => _ = tell(game, :paused)
    :sigint => swapper.signal(:int)
    :lost_folder => on_machine(() => io.rename("mods", "moved"))
  }
}

test "an interrupted update says what it may have cost, once its patch has been sent"
    with scenarios {
  with_machine(() => {
    save("player", "{hp}\n{gold}", "v1")
    swapper = start_swapper("--reset-unfit")
    _ = join("ann")
    save("player", int_hp, "v1")
    expect hear("ann") == [:pause]
    expect tell("ann", :paused) == [:save(SaveRequest { modules: ["player"] })]
    var expected: List<Text> = [
      "session ann: state conversion of player: interrupted, and will be checked when the session returns",
    ]
    if each(true, false) {
      _ = the_patch(tell_saved("ann", saved_of("player", [("hp", "62.5"), ("gold", "940")])))
      expected += [
        `session ann: player.hp may have started afresh, because "62.5" can't go from float to int`,
        "session ann: may have lost player.gold, player.hp",
      ]
    }

    lines = printed(swapper, () => interrupt(swapper, "ann", each(Interruption.all)))
    expect lines.filter(line => not line.contains("disconnected")) == expected
  })
}

// Answers a request for this module's state, and returns the patch for it that follows.
fn patch_without_gold(module: Str, request: [ToGame]) -> Patch {
  expect request == [:save(SaveRequest { modules: [module] })]
  patch = the_patch(tell_saved("ann", saved_of(module, [("gold", "940")])))
  expect patch.load.keys() == [module]
  patch
}

test "a pause that's interrupted between its patches reports each that was sent, and no other"
    with scenarios {
  with_machine(() => {
    for name in ["a", "b", "c"] { save(name, gold, "v1") }
    swapper = start_swapper()
    var loaded = Loaded()

    expect greet("ann") == [:pause]
    var answer = tell("ann", :paused)
    for _ in 0..3 {
      the_patch(answer).record_in(edit loaded)
      answer = tell("ann", :applied)
    }

    for name in ["a", "b", "c"] { save(name, "", "v1") }
    expect hear("ann") == [:pause]
    lines = printed(swapper, () => {
      patch_without_gold("a", tell("ann", :paused)).record_in(edit loaded)
      _ = patch_without_gold("b", tell("ann", :applied))
      close("ann")
    })

    expect lines == [
      "session ann: state conversion of a: done",
      "session ann: lost a.gold",
      "session ann: state conversion of b: interrupted, and will be checked when the session returns",
      "session ann: may have lost b.gold",
      "session ann: disconnected, because it closed the connection",
    ]

    expect greet("ann", loaded) == [:pause]
    _ = patch_without_gold("b", tell("ann", :paused))
    _ = patch_without_gold("c", tell("ann", :applied))
    expect tell("ann", :applied) == [:resume]
    expect outcomes(swapper, "ann") == [
      "session ann: state conversion of b: done",
      "session ann: lost b.gold",
      "session ann: state conversion of c: done",
      "session ann: lost c.gold",
    ]
  })
}

test "however an update is interrupted, it reports all that a finished one does" (
  edited: Tidied,
  is_whole: Bool,
  how: Interruption,
) with scenarios {
  with_machine(() => {
    file = File { imports: none, x: edited.x, y: edited.y, lines: edited.lines, script: "v2" }
    save("a", file.declarations(), file.script)
    swapper = start_swapper("--reset-unfit")
    if swapper.stdout().contains("build: a failed") { return }

    // Ann and bo are sent the same patch, and only bo's game says that it has applied it.
    for game in ["ann", "bo"] {
      _ = greet(game, loaded_of(["a; state x: float = 1; state y: float = 3; v1"]))
      var answer = tell(game, :paused)
      if answer is [:save(_)] {
        answer =
          tell_saved(game, saved_of("a", [("x", if is_whole { "7" } else { "7.5" }), ("y", "2.5")]))
      }

      _ = the_patch(answer)
    }

    finished = printed(swapper, () => { _ = tell("bo", :applied) })
    interrupted = printed(swapper, () => interrupt(swapper, "ann", how))
      .filter(line => not line.contains("disconnected"))
    expect finished[0].ends_with(": done") and interrupted[0].contains(": interrupted")
    expect interrupted[1..] == finished[1..finished.size - 1].map(line => {
      hedged = line.replace("starts", "may have started").replace("lost", "may have lost")
      hedged.replace("session bo", "session ann")
    })
  })
}

// A failing network

test "whatever fails, games end on the newest code with their own values, and never mix versions"
    with scenarios {
  with_machine(() => {
    save("a", "import b\nstate hp: int = 9", "v1")
    save("b", "import a", "v1")
    _ = start_swapper(address: "0.0.0.0")
    games = ["ann", "bo"].map(name => host(name).start_command("play {name} --connect server:7340"))
    wait(1s)
    for at, game in games { expect enter(game, "set a.hp {at}") == "ok" }

    simulate(() => {
      save("a", "import b\nstate hp: int = 9\nstate mp: int = 3", "error")
      save("b", "import a", "v2")
      wait(300ms)
      save("a", "import b\nstate hp: int = 9\nstate mp: int = 3", "v2")
      wait(300ms)
    })

    // The faults may have ended the swapper, or any of the games.
    main_host().kill()
    _ = start_swapper(address: "0.0.0.0")
    wait(40s)
    for at, game in games {
      shown = game.stdout()
      expect shown.count(`a runs "v2"`) == shown.count(`b runs "v2"`)
      if game.exit_code() is none {
        expect enter(game, "show")
          == `playtest 1; a runs "v2"; hp = ` + "{at}" + `; mp = 3; b runs "v2"`
      }
    }
  })
}

test "pings keep an idle game connected, and a game that's cut off while paused resumes by itself"
    with scenarios {
  with_machine(() => {
    save("a", "", "v1")
    _ = start_swapper(address: "0.0.0.0")
    ann = host("ann").start_command("play ann --connect server:7340")
    wait(1s)
    expect printed(ann, () => wait(2m)).is_empty()

    expect enter(ann, "busy") == "ok"
    _ = printed(ann, () => save("a", "", "v2"))
    partition([host("ann")])
    expect enter(ann, "free") == "ok"
    expect enter(ann, "show") == ""  // It's paused.
    expect becomes_true(40s, () => ann.stdout().contains("not connected"))
    expect enter(ann, "show").ends_with(`a runs "v1"`)

    heal_network()
    expect becomes_true(40s, () => ann.stdout().contains(`a runs "v2"`))
  })
}
