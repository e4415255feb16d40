// What counts as a save, and when the watcher notices one.
import file_details
import io
import system
import unix
import server/scenarios { becomes_true, main_host, remove_file, wait, write_file }
import ../main { with_machine }
import ../model { Name }
import ../patches { Patch }
import ../samples { loaded_of }
import ./games { enter, greet, hear, join, start_game, tell, the_patch }
import ./machine {
  Script, ShortScript, Ticks, compiles, delete, make_link, on_machine, printed, save, start_swapper,
}

// Saves, and what isn't one

test "modules are compiled at the start, and again when they or their imports are saved"
    with scenarios {
  with_machine(() => {
    save("player", "import world", "v1")
    save("world", "", "v1")
    swapper = start_swapper()
    expect swapper.stdout().ends_with("build: compiled player, world\n")
    expect printed(swapper, () => save("player", "import world", "v2"))
      == ["build: compiled player"]
    expect printed(swapper, () => save("world", "", "v2")) == ["build: compiled player, world"]
    expect printed(swapper, () => delete("player")) == ["build: nothing to compile"]
  })
}

test "other files, hidden files and subfolders are ignored" with scenarios {
  with_machine(() => {
    swapper = start_swapper()
    name = each("notes.txt", ".#a.module", "a.module~", "old/a.module")
    expect printed(swapper, () => write_file("mods/{name}", "---")).is_empty()
  })
}

table Touch       | is_save: Bool {
  open_to_read    | false
  open_to_write   | false
  write_same_text | true
  write_new_text  | true
  set_time        | true
}

type Touches = List<(Name, Touch)> where it.size <= 8

fn touch(name: Name, how: Touch, number: Int) {
  path: Path = "mods/{name.name}.module"
  on_machine(() => match how {
    :open_to_read => _ = io.open(path)
    :open_to_write => _ = io.open_to_write(path)
    :write_same_text => io.open_to_write(path).write_at(0, io.read(path))
    :write_new_text => io.open_to_write(path).add(" {number}")
    :set_time => {
      time = system.FileTime.from_seconds(number)
      file_details.set_times(path, time, time)
    }
  })
}

test "whatever is done to a file, it's a save only if it's written or its time changes" (
  touches: Touches,
) with scenarios {
  with_machine(() => {
    // Every save tries b again, and one of c starts its compile again.
    for (name, script) in [("a", "v1"), ("b", "error 1"), ("c", "hang 1")] {
      save(name, "", script)
    }

    _ = start_swapper()
    for number, (name, how) in touches {
      before = compiles().size
      touch(name, how, number)
      wait(1s)
      started = compiles()[before..]
      expect started.has("b") == how.is_save
      expect started.has("c") == (how.is_save and name is :c)
    }
  })
}

test "changing a file's mode is a save, which retries a failure and compiles nothing else"
    with scenarios {
  with_machine(() => {
    save("a", "", "v1")
    save("b", "", "error")
    swapper = start_swapper()
    expect printed(swapper, () => on_machine(() => file_details.chmod("mods/a.module", 0o600)))
      == ["build: b failed: the compiler exited with 1", "    syntax error"]
    expect compiles() == ["a", "b", "b"]
  })
}

test "opening a file for writing doesn't start the --settle wait again" with scenarios {
  with_machine(() => {
    save("a", "", "v1")
    swapper = start_swapper("--settle 1500ms")
    for number in 0..10 {
      touch(:a, :open_to_write, number)
      wait(100ms)
    }

    expect swapper.stdout().ends_with("build: compiled a\n")
  })
}

// A busy folder

// This is what the watcher hears when files are written faster than it can be told of them.
fn lose_events() {
  main_host().run_function(() => unix.FakeWatch.new().emit(-1, :events_lost, false, 0, []))
}

type Noise = log | hidden_file | subfolder | removal | lost_events
type Noises = List<Noise> where 1 <= it.size <= 4

// Goes on for half a second, and is never quiet for as long as the default --settle.
fn make_noise(noises: [Noise]) {
  for number in 0..10 {
    for noise in noises {
      match noise {
        :log => write_file("mods/a.module.log", "{number}")
        :hidden_file => write_file("mods/.a.module", "{number}")
        :subfolder => write_file("mods/{number}/a.module", "")
        :removal => {
          write_file("mods/a.tmp", "")
          remove_file("mods/a.tmp")
        }
        :lost_events => lose_events()
      }
    }

    wait(50ms)
  }
}

test "whatever else goes on in the folder, an edit is built on time, and nothing else is" (
  noises: Noises,
) with scenarios {
  with_machine(() => {
    // Every save tries b again.
    for (name, script) in [("a", "v1"), ("b", "error"), ("c", "hang")] { save(name, "", script) }
    swapper = start_swapper()
    expect printed(swapper, () => make_noise(noises)).is_empty()

    before = swapper.stdout().size
    save("a", "", "v2")
    make_noise(noises)
    expect swapper.stdout()[before..].starts_with("build: compiled a\n")
    wait(1s)
    expect compiles() == ["a", "b", "c", "a", "b"]
  })
}

test "a save whose events were lost is found at once" with scenarios {
  with_machine(() => {
    write_file("mods/a.module", "---\nv1")
    swapper = start_swapper()
    name = each("a", "new")
    main_host().edit_disk(disk => { disk.files["mods/{name}.module"] = "---\nv2".bytes })
    lose_events()
    wait(150ms)
    expect compiles() == ["a", name] and swapper.stdout().ends_with("build: compiled {name}\n")
  })
}

// --settle, and files that come and go

test "each save starts the --settle wait again, so files that are saved together make one build"
    with scenarios {
  with_machine(() => {
    // The first save may come while the swapper is idle, or while it's compiling.
    is_compiling = each(false, true)
    save("a", "", if is_compiling { "hang" } else { "v1" })
    swapper = start_swapper("--settle 500ms")
    lines = printed(
      swapper,
      () => for name in ["a", "b", "c", "d"] {
        save(name, "", "v2")
        wait(400ms)
      },
    )

    expect lines.last() == "build: compiled a, b, c, d"
    expect lines.size == if is_compiling { 2 } else { 1 }
  })
}

test "a file that an editor removes and writes again within --settle keeps its module's state"
    with scenarios {
  with_machine(() => {
    save("a", "state x: int = 0", "v1")
    swapper = start_swapper("--settle 500ms")
    _ = join("ann")
    lines = printed(swapper, () => {
      delete("a")
      wait(400ms)
      save("a", "state x: int = 0", "v2")
    })

    expect lines == ["build: compiled a", "session ann: code swap of a: waiting for a safe pause"]
    expect hear("ann") == [:pause]
    patch = the_patch(tell("ann", :paused))
    expect patch.unload.is_empty() and patch.load["a"].code == "v2"
    expect patch.load["a"].state is none
  })
}

test "a file that's removed just as the --settle wait ends still has --settle to come back"
    with scenarios {
  with_machine(() => {
    save("a", "state x: int = 0", "v1")
    swapper = start_swapper("--settle 500ms")
    _ = join("ann")
    lines = printed(swapper, () => {
      save("a", "state x: int = 0", "v1")
      wait(Duration.from_ms(each(499, 500, 501)))
      delete("a")
      wait(30ms)
      save("a", "state x: int = 0", "v1")
    })

    expect not lines.any(line => line.contains("removed"))
    expect hear("ann").is_empty()
  })
}

test "a file that's missing as the swapper starts is given --settle to come back too"
    with scenarios {
  with_machine(() => {
    _ = start_swapper("--settle 5s")
    expect greet("ann", loaded_of(["a; state x: int = 0; v1"])).is_empty()
    save("a", "state x: int = 0", "v2")
    wait(5s)
    expect hear("ann") == [:pause]
    patch = the_patch(tell("ann", :paused))
    expect patch.unload.is_empty() and patch.load["a"].state is none
  })
}

test "a file that's missing for longer than --settle is unloaded" with scenarios {
  with_machine(() => {
    save("a", "state x: int = 0", "v1")
    swapper = start_swapper("--settle 500ms")
    _ = join("ann")
    delete("a")
    wait(600ms)
    expect swapper.stdout().ends_with("state conversion of a (removed): waiting for a safe pause\n")
    expect hear("ann") == [:pause]
    expect tell("ann", :paused) == [:apply(Patch { action: :convert, load: Map(), unload: ["a"] })]
    expect tell("ann", :applied) == [:resume]

    // The swapper knows that it's gone, so it comes back as a new module.
    save("a", "state x: int = 7", "v1")
    expect hear("ann") == [:pause]
    expect the_patch(tell("ann", :paused)).load["a"].state == Map.of_pairs([("x", "7")])
  })
}

// A tick is a tenth of a second, against a --settle of five.
type Moves = List<(Name, Ticks)> where it.size <= 12

test "however files come and go, a module is only unloaded after its file was gone for --settle" (
  moves: Moves,
) with scenarios {
  with_machine(() => {
    for name in Name.all { save(name.name, "", "v1") }
    swapper = start_swapper("--settle 500ms")
    _ = greet("ann", loaded_of(["a; v0", "b; v0", "c; v0"]))

    // Each move removes a file or brings it back.
    var gone_for = Map<Name, Int>(), deleted = Set<Name>()
    for (moved, ticks) in moves {
      if gone_for.swap_remove(moved) is none {
        delete(moved.name)
        gone_for[moved] = 0
      } else {
        save(moved.name, "", "v1")
      }

      if ticks > 0 { wait(100ms * ticks) }
      for name in gone_for.keys() {
        gone_for[name] += ticks
        if gone_for[name] >= 5 { deleted.add(name) }
      }

      for name in Name.all {
        expect deleted.has(name) or not swapper.stdout().contains("{name.name} (removed)")
      }
    }

    wait(1s)
    for name, _ in gone_for { expect swapper.stdout().contains("{name.name} (removed)") }
  })
}

// Links

test "an edit to the file behind a link is built, though the watch doesn't report it"
    with scenarios {
  with_machine(() => {
    write_file("mods/a.txt", "---\nv1")
    make_link("a.txt", "mods/a.module")
    _ = start_swapper()
    _ = join("ann")
    write_file("mods/a.txt", "---\nv2")
    wait(1s)
    expect hear("ann") == [:pause]
    expect the_patch(tell("ann", :paused)).load["a"].code == "v2"
  })
}

test "an edit behind a link is noticed while another module is compiling" with scenarios {
  with_machine(() => {
    write_file("mods/a.txt", "---\nv1")
    make_link("a.txt", "mods/a.module")
    save("boss", "", "hang")
    _ = start_swapper()
    ann = start_game("ann")
    write_file("mods/a.txt", "---\nv2")
    expect becomes_true(2s, () => ann.stdout().contains(`a runs "v2"`))
  })
}

test "one save's declarations are never sent with another save's code, even if the watch misses it"
    with scenarios {
  with_machine(() => {
    // The watch doesn't report a save to the file behind a link.
    write_file("mods/b.txt", "state x: int = 1\n---\nv1")
    make_link("b.txt", "mods/b.module")

    // By now the swapper has read b, but the compiler is still on a.
    save("a", "import b", "slow")
    swapper = start_swapper("--jobs 1")
    expect greet("ann").is_empty()
    write_file("mods/b.txt", "state y: int = 2\n---\nv2")
    wait(10s)

    expect hear("ann") == [:pause]
    load = the_patch(tell("ann", :paused)).load["b"]
    expect load.code == "v2" and load.declaration.fields.keys() == ["y"]
    expect swapper.stdout().contains("build: starting again, after a newer save")
  })
}

test "an edit behind a link that's undone during the compiles doesn't leave its code in the build"
    with scenarios {
  with_machine(() => {
    write_file("mods/b.txt", "---\nv1")
    make_link("b.txt", "mods/b.module")

    // The compiler gets to b after three seconds, and the build takes three more.
    for name in ["a", "c"] { save(name, "import b", "slow") }
    _ = start_swapper("--jobs 1")
    write_file("mods/b.txt", "---\nv2")
    wait(3s)
    write_file("mods/b.txt", "---\nv1")
    wait(10s)

    expect greet("ann") == [:pause]
    expect the_patch(tell("ann", :paused)).load["b"].code == "v1"
  })
}

test "a file that can't be read, such as a link out of the folder, isn't taken for a deleted one"
    with scenarios {
  with_machine(() => {
    write_file("outside", "---\nv2")
    make_link("../outside", "mods/a.module")
    swapper = start_swapper()
    expect greet("ann", loaded_of(["a; state x: int = 0; v1"])).is_empty()
    expect tell("ann", :paused) == [:resume]
    expect swapper.stdout().contains("session ann: a left alone, because a didn't compile")
  })
}

type Seconds = Int where 0 <= it <= 4
type Saves = List<(Name, ShortScript, Seconds)> where it.size <= 8

test "whenever files are saved, directly or behind links, a game ends up running what they hold" (
  saves: Saves,
) with scenarios {
  with_machine(() => {
    paths = ["mods/a.module", "mods/b.txt", "mods/shared/c.module"]
    var scripts = [Script.v1; 3]
    for path in paths { write_file(path, "---\nv1") }
    make_link("b.txt", "mods/b.module")
    make_link("shared/c.module", "mods/c.module")
    _ = start_swapper("--jobs 1")
    ann = start_game("ann")
    for (name, script, seconds) in saves {
      write_file(paths[Int(name)], "---\n{script.name}")
      scripts[Int(name)] = script
      wait(1s * seconds)
    }

    wait(20s)
    running = Name.all.map(name => "{name.name} runs \"{scripts[Int(name)].name}\"")
    expect enter(ann, "show") == "playtest 1; {running.join("; ")}"
  })
}
