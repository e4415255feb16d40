// Running the compiler, and keeping a slow compile from holding up an edit (NOTES.md, rule 9).
import server/scenarios { start_command, wait }
import ../main { with_machine }
import ../model { Name }
import ./games { enter, greet, resumed_with, start_game }
import ./machine { Script, Ticks, compiles, delete, printed, save, start_swapper }

// Failures

test "a failed compile is reported with the compiler's message" with scenarios {
  with_machine(() => {
    swapper = start_swapper()
    expect printed(swapper, () => save("a", "", "error"))
      == ["build: a failed: the compiler exited with 1", "    syntax error"]
  })
}

test "a warning isn't shown, and a failure is, with its message from either stream" with scenarios {
  with_machine(() => {
    swapper = start_swapper()
    ann = start_game("ann")
    _ = printed(swapper, () => save("a", "", "warning"))
    expect enter(ann, "show") == `playtest 1; a runs "warning"`
    expect not swapper.stdout().contains("warning") and swapper.stderr().is_empty()

    exited: List<Text> = ["build: a failed: the compiler exited with 2", "    bad token"]
    killed: List<Text> = ["build: a failed: the compiler was killed by signal 9"]
    failures = [("error_on_stdout", exited), ("error_partway", exited), ("killed", killed)]
    for (script, report) in failures {
      expect printed(swapper, () => save("a", "", script))
        == report + ["session ann: a left alone, because a didn't compile"]
      expect enter(ann, "show") == `playtest 1; a runs "warning"`
    }
  })
}

test "a compiler that hangs is stopped at its time limit" with scenarios {
  with_machine(() => {
    swapper = start_swapper("--compile-timeout 5s")
    save("a", "", "hang")
    expect printed(swapper, () => wait(7s)) == [`build: a failed: "cc": it timed out`]
  })
}

test "a failed compile is tried again after the edits, even one that's saved twice" with scenarios {
  with_machine(() => {
    save("boss", "", "hang")
    _ = start_swapper("--jobs 1 --compile-timeout 5s")
    wait(5s)
    save("music", "", "slow 1")
    wait(1s)
    save("music", "", "slow 2")
    wait(4s)
    expect compiles() == ["boss", "music", "music", "boss"]
  })
}

// Jobs, and compiles that a save stops

test "modules are compiled several at a time" with scenarios {
  with_machine(() => {
    for name in ["a", "b", "c", "d"] { save(name, "", "slow") }
    swapper = start_swapper("--jobs 2")
    expect printed(swapper, () => wait(1s)).is_empty() and compiles() == ["a", "b"]
    expect printed(swapper, () => wait(2s)) == ["build: compiled a, b"]
    expect printed(swapper, () => {}) == ["build: compiled c, d"]
  })
}

test "a newer save doesn't wait for a compile that it has made pointless" with scenarios {
  with_machine(() => {
    save("a", "", "hang")
    save("b", "", "v1")
    swapper = start_swapper()
    expect printed(swapper, () => save("a", "", "v2"))
      == ["build: starting again, after a newer save", "build: compiled a"]
    expect compiles() == ["a", "b", "a"]
  })
}

test "a save that changes nothing doesn't turn an interrupted compile into a failed one"
    with scenarios {
  with_machine(() => {
    save("a", "", "slow")
    swapper = start_swapper()
    expect printed(swapper, () => save("a", "", "slow"))
      == ["build: starting again, after a newer save"]
    expect printed(swapper, () => wait(3s)) == ["build: compiled a"]
  })
}

test "a save stops the compiles of the modules that import it, however indirectly" with scenarios {
  with_machine(() => {
    save("a", "import b", "slow")
    save("b", "import c", "v1")
    save("c", "import d", "v1")
    save("d", "", "slow")
    swapper = start_swapper()
    _ = printed(swapper, () => save("c", "import d", "v1"))
    expect compiles() == ["a", "b", "c", "d", "a"]
  })
}

// Slow compiles

const boss_is_compiling = "session ann: boss left alone, because boss is still compiling"

test "a compile that hangs holds back its own module, and no other" with scenarios {
  with_machine(() => {
    for name in ["boss", "music"] { save(name, "", "v1") }
    swapper = start_swapper("--compile-timeout 5s")
    ann = start_game("ann")
    lines = printed(swapper, () => {
      save("boss", "", "hang")
      wait(500ms)
      save("music", "", "v2")
    })

    expect lines.has(boss_is_compiling) and not lines.has("session ann: up to date")
    expect enter(ann, "show") == `playtest 1; boss runs "v1"; music runs "v2"`
    expect start_game("bo").stdout().ends_with("resumed playtest 1\n  music runs \"v2\"\n")
    expect not swapper.stdout().contains("timed out")

    wait(3s)
    expect swapper.stdout().contains("session ann: boss left alone, because boss didn't compile")
    expect printed(ann, () => save("music", "", "v3")).has(`  music runs "v3"`)
    expect compiles().count(name => name == "boss") == 3
  })
}

test "saves to one module don't stop the compile of another, or wait for it" with scenarios {
  with_machine(() => {
    for name in ["boss", "music"] { save(name, "", "v1") }
    _ = start_swapper()
    ann = start_game("ann")
    save("boss", "", "slow")
    for version in 2..8 {
      save("music", "", "v{version}")
      wait(2s)
      expect ann.stdout().ends_with("music runs \"v{version}\"\n")
      expect ann.stdout().contains(`boss runs "slow"`) == (version > 2)
    }

    expect compiles().count(name => name == "boss") == 2
  })
}

test "a save whose compiles all end within half a second takes one pause" with scenarios {
  with_machine(() => {
    for name in ["a", "b", "c", "d"] { save(name, "", "v1") }
    swapper = start_swapper()
    _ = start_game("ann")
    if each(false, true) { _ = printed(swapper, () => save("d", "", "hang")) }
    lines = printed(swapper, () => {
      save("a", "", "v2")
      save("b", "", "brief")
      delete("c")
    })

    expect lines.count(line => line.ends_with(": done")) == 3
    expect lines.count(line => line == "session ann: resumed") == 1
  })
}

test "a session isn't up to date while a new module is compiling" with scenarios {
  with_machine(() => {
    swapper = start_swapper()
    save("boss", "", "slow")
    wait(200ms)
    expect greet("ann").is_empty()
    expect swapper.stdout().contains(boss_is_compiling)
    expect not swapper.stdout().contains("up to date")
  })
}

test "a save's later builds don't repeat its reports, or pause a game again for what has failed"
    with scenarios {
  with_machine(() => {
    save("a", "state x: float = 0", "v1")
    swapper = start_swapper()
    ann = start_game("ann")
    expect enter(ann, "set a.x 2.5") == "ok"
    lines = printed(swapper, () => {
      save("a", "state x: int = 0", "v2")
      save("b", "oops", "v1")
      save("boss", "", "hang")
      save("c", "import b", "slow")
      wait(4s)
    })

    expect lines.has(boss_is_compiling) and lines.has("build: compiled c")
    expect lines.any(line => line.contains("state conversion of a: failed"))
    expect lines.count(line => line == "session ann: resumed") == 1
    expect Set.of(lines).size == lines.size
  })
}

test "the first build's groups go as they're ready, to games that come early or late"
    with scenarios {
  with_machine(() => {
    save("boss", "", "hang")
    save("music", "", "v1")
    swapper = start_command("watch mods --compiler cc --listen 127.0.0.1:7340")
    wait(each(10ms, 500ms, 5s))
    expect start_game("ann").stdout().ends_with("resumed playtest 1\n  music runs \"v1\"\n")
    expect swapper.stdout().contains(boss_is_compiling)
  })
}

// Each is followed by a wait of so many fifths of a second.
type TimedSaves = List<(Name, Script, Ticks)> where it.size <= 8

test "whatever is saved or compiling, a group arrives whole, within a second of its own compiles" (
  a_imports_b: Bool,
  saves: TimedSaves,
) with scenarios {
  with_machine(() => {
    declarations = [if a_imports_b { "import b" } else { "" }, "", ""]
    groups: List<List<Int>> = if a_imports_b { [[0, 1], [2]] } else { [[0], [1], [2]] }
    var scripts = List.filled(3, Text("v0")), history = List.filled(1, scripts)
    for at, name in Name.all { save(name.name, declarations[at], "v0") }
    _ = start_swapper()
    ann = start_game("ann")

    // There are more jobs than modules, so each compile starts as soon as --settle has passed.
    var now = 0ms, times = [0ms; 3], ends = [0ms; 3], max_compiles = [1; 3]
    for number, (name, script, ticks) in saves {
      saved_at = Int(name)
      scripts[saved_at] = "{script.name} {number}"
      times[saved_at] = script.time
      history.push(copy scripts)
      save(name.name, declarations[saved_at], scripts[saved_at])
      for at in 0..3 {
        if at == saved_at or (a_imports_b and at == 0 and name is :b) {
          ends[at] = now + 100ms + times[at]
          max_compiles[at] += 1
        }
      }

      for _ in 0..(if number == saves.size - 1 { 21 } else { ticks }) {
        wait(200ms)
        now += 200ms
        running = resumed_with(ann).last() else panic("ann has had the first build")
        for group in groups {
          if group.all(at => ends[at] + 1s <= now) {
            expect group.all(at => running[Name.all[at]] == scripts[at])
          }
        }
      }
    }

    for running in resumed_with(ann) {
      for group in groups {
        expect history.any(held => group.all(at => running[Name.all[at]] == held[at]))
      }
    }

    for at, name in Name.all {
      expect 1 <= compiles().count(compiled => compiled == name.name) <= max_compiles[at]
    }
  })
}
