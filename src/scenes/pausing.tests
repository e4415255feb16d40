// A game is only changed in a safe pause, and by the newest files (NOTES.md, rules 4 and 13).
import json
import server/scenarios { close, connect_to, wait, write_bytes }
import ../main { with_machine }
import ../model { Name }
import ../protocol { FromGame, Hello, SaveRequest }
import ../samples { loaded_of, saved_of }
import ./games { enter, greet, hear, join, resumed_with, start_game, tell, tell_saved, the_patch }
import ./machine { ShortScript, Ticks, delete, printed, save, start_swapper }
import ./phrases { coins, gold, gold_would_be_lost }

// The pause

test "an edit is sent only once the game has paused, and each outcome is reported" with scenarios {
  with_machine(() => {
    save("player", "state hp: int = 100", "v1")
    swapper = start_swapper()
    _ = join("ann")
    lines = printed(swapper, () => {
      save("player", "state hp: int = 100", "v2")
      expect hear("ann") == [:pause]
      wait(5m)
      expect hear("ann").is_empty()
      patch = the_patch(tell("ann", :paused))
      expect patch.action is :swap and patch.load["player"].code == "v2"
      expect patch.load["player"].state is none
      expect tell("ann", :applied) == [:resume]
      close("ann")
    })

    expect lines == [
      "build: compiled player",
      "session ann: code swap of player: waiting for a safe pause",
      "session ann: code swap of player: done",
      "session ann: resumed",
      "session ann: disconnected, because it closed the connection",
    ]
  })
}

test "a pause is used for the newest build, and just ends if that's broken or undone"
    with scenarios {
  with_machine(() => {
    save("a", "", "v1")
    _ = start_swapper()
    _ = join("ann")
    save("a", "", "v2")
    expect hear("ann") == [:pause]

    script = each("v3", "v1", "error")
    save("a", "", script)
    expect hear("ann").is_empty()
    answer = tell("ann", :paused)
    if script == "v3" {
      expect the_patch(answer).load["a"].code == "v3"
    } else {
      expect answer == [:resume]
    }
  })
}

test "an edit that's saved during a pause gets a pause of its own" with scenarios {
  with_machine(() => {
    save("a", "", "v1")
    _ = start_swapper()
    expect greet("ann") == [:pause]
    expect the_patch(tell("ann", :paused)).load["a"].code == "v1"
    save("a", "", "v2")
    expect hear("ann").is_empty()
    expect tell("ann", :applied) == [:resume, :pause]
    expect the_patch(tell("ann", :paused)).load["a"].code == "v2"
  })
}

// A pause just after a save

test "a session that arrives before the first build isn't told to unload anything" with scenarios {
  with_machine(() => {
    save("a", "", "slow")
    _ = start_swapper()
    expect greet("ann", loaded_of(["a; v0"])).is_empty()
    expect tell("ann", :paused) == [:resume]
    wait(2s)
    expect hear("ann") == [:pause]
  })
}

test "a game that returns or pauses while a save is settling doesn't get the files from before it"
    with scenarios {
  with_machine(() => {
    save("player", gold, "v1")
    swapper = start_swapper("--settle 3s")
    wait(3s)
    loaded = join("ann")
    close("ann")
    save("player", coins, "v1")
    wait(4s)

    renamed = "{coins}\ncarry coins from gold"
    save("player", renamed, "v1")
    wait(2s)
    connect_to("ann", 7340)
    hello = json.encode(FromGame.hello(Hello { name: "ann", modules: loaded }))
    expect write_bytes("ann", "{hello}\n", 500ms).body == ""
    expect hear("ann") == [:pause]
    expect tell("ann", :paused) == [:save(SaveRequest { modules: ["player"] })]
    patch = the_patch(tell_saved("ann", saved_of("player", [("gold", "940")])))
    expect patch.load["player"].state == Map.of_pairs([("coins", "940")])
    expect tell("ann", :applied) == [:resume]

    delete("player")
    wait(3s)
    expect hear("ann") == [:pause]
    save("player", renamed, "v1")
    wait(500ms)
    expect tell("ann", :paused) == [:resume]
    wait(3s)
    expect hear("ann").is_empty() and swapper.stdout().ends_with("session ann: up to date\n")
    expect not swapper.stdout().contains("lost")
  })
}

test "a drop line stops counting once its file's removal is noticed" with scenarios {
  with_machine(() => {
    save("player", gold, "v1")
    save("music", "", "v1")
    swapper = start_swapper("--protect")
    ann = start_game("ann", ["player.gold 940"])
    expect enter(ann, "busy") == "ok"
    save("player", "", "v1")
    expect printed(swapper, () => save("tidy", "drop player.gold", "v1"))
      .has("session ann: state conversion of player: waiting for a safe pause")

    delete("tidy")
    save("music", "", "slow")
    wait(500ms)
    _ = enter(ann, "free")
    wait(3s)
    expect enter(ann, "show") == `playtest 1; music runs "slow"; player runs "v1"; gold = 940`
    expect swapper.stdout().contains("{gold_would_be_lost}\n")
  })
}

// A file is given this script, or is removed. The game is free so many fifths of a second later.
type QuickSaves = List<(Name, ShortScript?, Ticks?)> where it.size <= 8

test "however soon after a save a game pauses, it's only given what the files hold" (
  saves: QuickSaves,
  is_away: Bool,
) with scenarios {
  with_machine(() => {
    var scripts = Map.of(Name.all, name => (name, Text("v0")))
    for name, script in scripts { save(name.name, "", script) }
    _ = start_swapper("--settle 500ms")
    ann = start_game("ann")
    (hold, release) = if is_away { ("leave", "return") } else { ("busy", "free") }
    for number, (saved, script, ticks) in saves {
      ann.type_text("{hold}\n")
      wait(10ms)
      before = resumed_with(ann).last() else panic("ann has had the first build")
      if script is some(written) {
        scripts[saved] = "{written.name} {number}"
        save(saved.name, "", scripts[saved])
      } else if scripts.swap_remove(saved) is not none {
        delete(saved.name)
      }

      // If it's none, this save is built while the game can't have it.
      wait(10ms + 200ms * (ticks else 20))
      if ticks is not none { ann.type_text("{release}\n") }
      wait(50ms)
      after = resumed_with(ann).last() else panic("ann has had the first build")
      for name in Name.all {
        expect after.get(name) == before.get(name) or after.get(name) == scripts.get(name)
      }
    }

    ann.type_text("{release}\n")
    wait(5s)
    expect resumed_with(ann).last() == scripts
  })
}
