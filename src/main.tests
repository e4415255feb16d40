// These tests run the real main on a simulated machine.
import io
import unix
import server/scenarios {
  HostProcess, becomes_true, close, connect_to, heal_network, host, main_host, partition,
  run_command, start_command, wait, write_bytes,
}
import ./model { FieldType, File, Folder, Line, Name, Options, Playtest, Typo }
import ./protocol { FromGame, Rejection, SaveRequest }
import ./samples { loaded_of, saved_of }
import ./scenes/games { enter, greet, hear, join, say, start_game, tell, tell_saved, the_patch }
import ./scenes/machine {
  ShortScript, Ticks, delete, fake_compiler, on_machine, outcomes, printed, save, save_badly,
  start_swapper,
}
import ./scenes/phrases {
  coins, gold, hp, hp_starts_afresh, hp_would_be_lost, int_hp, while_unreadable,
}

pub fn with_machine(scene: fn()) {
  scenarios.run(
    main,
    autostart: false,
    files: [("mods/README", "")],
    other_programs: _ => fake_compiler(),
    scene,
  )
}

test "a missing folder and a bad option end the program" with scenarios {
  with_machine(() => {
    missing = run_command("watch nowhere --compiler cc --listen 127.0.0.1:7340")
    expect missing.exit_code == 1 and missing.stderr.contains("no such file or folder")
    expect run_command("watch mods").exit_code == 2
    expect run_command("watch mods --compiler cc --listen 127.0.0.1:7340 --jobs 0").exit_code == 2
  })
}

test "a paused game that goes quiet or talks nonsense is resumed and dropped, and holds up nobody"
    with scenarios {
  with_machine(() => {
    save("a", "", "v1")
    swapper = start_swapper()
    expect greet("never-pauses") == [:pause] and greet("ann") == [:pause]
    _ = the_patch(tell("ann", :paused))
    _ = join("bo")

    (line, reason) = each(
      ("", "it didn't answer within 10s"),
      ("\{\"type\":\"paused\"}\n", "it sent a message out of turn"),
      ("nonsense\n", "it sent a message that can't be read"),
    )
    expect write_bytes("ann", line, 11s).body == "\{\"type\":\"resume\"}\n"
    wait(1s)
    expect swapper.stdout().contains("session ann: code swap of a: interrupted")
    expect swapper.stdout().contains("session ann: disconnected, because {reason}")
  })
}

test "only `paused` begins a pause, and only `saved` is taken for a game's state" with scenarios {
  with_machine(() => {
    save("a", "state x: float = 0", "v2")
    swapper = start_swapper()
    expect greet("ann", loaded_of(["a; state x: int = 0; v1"])) == [:pause]
    if each(false, true) {
      expect tell("ann", :paused) == [:save(SaveRequest { modules: ["a"] })]
      expect tell("ann", :applied) == [:resume]
    } else {
      expect tell("ann", :applied).is_empty()
    }

    wait(1s)
    expect swapper.stdout().ends_with("disconnected, because it sent a message out of turn\n")
  })
}

test "a connection that doesn't say hello gets nothing" with scenarios {
  with_machine(() => {
    save("a", "", "v1")
    swapper = start_swapper()
    connect_to("stranger", 7340)
    reply = write_bytes("stranger", each("", "GET / HTTP/1.1\r\n", "\{\"type\":\"paused\"}\n"), 11s)
    expect reply.is_closed() and reply.body == ""
    expect swapper.stdout().contains("a connection was dropped")
  })
}

test "stopping the swapper resumes a paused game, and reports it" with scenarios {
  with_machine(() => {
    save("a", "", "v1")
    swapper = start_swapper()
    expect greet("ann") == [:pause]
    _ = the_patch(tell("ann", :paused))
    (signal, exit_code) = each((unix.SignalKind.term, 143), (:int, 130), (:hup, 129))
    swapper.signal(signal)
    expect hear("ann") == [:resume]
    expect swapper.wait_for_exit(1s) == exit_code
    expect swapper.stdout()
      .ends_with("session ann: disconnected, because the swapper is stopping\n")
  })
}

test "--reset-unfit starts a value afresh, in just the sessions where it doesn't fit"
    with scenarios {
  with_machine(() => {
    save("player", "{hp}\n{gold}", "v1")
    swapper = start_swapper("--reset-unfit")
    ann = start_game("ann", ["player.hp 62.50", "player.gold 940"])
    bo = start_game("bo", ["player.hp 80.0", "player.gold 7"])
    edited = "state hp: int = 50\n{gold}"
    _ = printed(swapper, () => save("player", edited, "v1"))
    expect outcomes(swapper, "ann") == [
      "session ann: state conversion of player: done",
      `session ann: player.hp starts afresh, because "62.50" can't go from float to int`,
      "session ann: lost player.hp",
    ]
    expect outcomes(swapper, "bo") == ["session bo: state conversion of player: done"]

    _ = printed(swapper, () => save("player", edited, "v2"))
    for name in ["ann", "bo"] {
      expect outcomes(swapper, name) == ["session {name}: code swap of player: done"]
    }

    expect enter(ann, "show") == `playtest 1; player runs "v2"; hp = 50; gold = 940`
    expect enter(bo, "show") == `playtest 1; player runs "v2"; hp = 80; gold = 7`
  })
}

test "without --reset-unfit, nothing starts afresh or is lost" with scenarios {
  with_machine(() => {
    save("player", "{hp}\n{gold}", "v1")
    swapper = start_swapper()
    ann = start_game("ann", ["player.hp 62.50", "player.gold 940"])
    _ = printed(swapper, () => save("player", "state hp: int = 50\n{gold}", "v2"))
    expect outcomes(swapper, "ann") == [
      `session ann: state conversion of player: failed, so the previous code stays: player.hp is "62.50", which can't go from float to int`,
    ]
    expect enter(ann, "show") == `playtest 1; player runs "v1"; hp = 62.50; gold = 940`
  })
}

test "each field of a group that starts afresh has its own report, in order" with scenarios {
  with_machine(() => {
    save("player", "{hp}\nstate level: text = \"\"", "v1")
    save("enemy", "import player\nstate mood: int = 0\nstate name: text = \"\"", "v1")
    swapper = start_swapper("--reset-unfit")
    ann = start_game("ann", ["player.hp 2.5", "player.level 12", "enemy.mood 2"])
    save("player", "{int_hp}\nstate level: int = 1", "v1")
    _ = printed(swapper, () => save("enemy", "import player\nstate mood: bool = false", "v1"))
    expect outcomes(swapper, "ann") == [
      "session ann: state conversion of enemy, player: done",
      `session ann: enemy.mood starts afresh, because "2" can't go from int to bool`,
      `session ann: player.hp starts afresh, because "2.5" can't go from float to int`,
      "session ann: lost enemy.mood, enemy.name, player.hp",
    ]
    expect enter(ann, "show")
      == `playtest 1; enemy runs "v1"; mood = false; player runs "v1"; hp = 100; level = 12`
  })
}

test "a carried value that doesn't fit isn't carried, and later lines aren't tried" with scenarios {
  with_machine(() => {
    save("player", "state gold: float = 0\nstate money: int = 0", "v1")
    swapper = start_swapper("--reset-unfit")
    ann = start_game("ann", ["player.gold 2.5", "player.money 7"])
    _ = printed(
      swapper,
      () => save("player", "{coins}\ncarry coins from gold\ncarry coins from money", "v1"),
    )
    expect outcomes(swapper, "ann") == [
      "session ann: state conversion of player: done",
      `session ann: player.coins starts afresh, because "2.5" can't go from float to int`,
      "session ann: lost player.gold, player.money",
    ]
    expect enter(ann, "show") == `playtest 1; player runs "v1"; coins = 0`
  })
}

test "a source that keeps its value isn't lost when a field that it fills starts afresh"
    with scenarios {
  with_machine(() => {
    save("player", hp, "v1")
    swapper = start_swapper("--reset-unfit {each("", "--protect")}")
    ann = start_game("ann", ["player.hp 62.5"])
    _ = printed(swapper, () => save("ghost", "state hp: int = 1\ncarry hp from player.hp", "v1"))
    expect outcomes(swapper, "ann") == [
      "session ann: state conversion of ghost: done",
      `session ann: ghost.hp starts afresh, because "62.5" can't go from float to int`,
    ]
    expect enter(ann, "show") == `playtest 1; ghost runs "v1"; hp = 1; player runs "v1"; hp = 62.5`
  })
}

test "a field that starts afresh isn't lost if its value is carried to another" with scenarios {
  with_machine(() => {
    save("player", hp, "v1")
    swapper = start_swapper("--reset-unfit {each("", "--protect")}")
    ann = start_game("ann", ["player.hp 62.5"])
    _ = printed(
      swapper,
      () => save("player", "{int_hp}\nstate old_hp: float = 0\ncarry old_hp from hp", "v1"),
    )
    expect outcomes(swapper, "ann")
      == ["session ann: state conversion of player: done", hp_starts_afresh]
    expect enter(ann, "show") == `playtest 1; player runs "v1"; hp = 100; old_hp = 62.5`
  })
}

test "a refused update starts nothing afresh, and the next try looks at the values again"
    with scenarios {
  with_machine(() => {
    save("player", "{hp}\nstate position: Vec2 = 0 0", "v1")
    swapper = start_swapper("--reset-unfit")
    _ = join("ann")
    save("player", "{int_hp}\nstate position: Vec3 = 0 0 0", "v1")
    expect hear("ann") == [:pause]
    refusal = FromGame.rejected(Rejection { reason: "no" })
    for (value, sent, answer) in [("62.5", "100", refusal), ("3.0", "3", :applied)] {
      expect tell("ann", :paused) == [:save(SaveRequest { modules: ["player"] })]
      patch = the_patch(tell_saved("ann", saved_of("player", [("hp", value), ("position", "5 6")])))
      expect patch.action is :restart
      expect patch.load["player"].state == Map.of_pairs([("hp", sent), ("position", "0 0 0")])
      expect tell("ann", answer) == [:resume]
    }

    expect outcomes(swapper, "ann") == [
      "session ann: restart of player: the game refused, so the previous code stays: no",
      "session ann: resumed",
      "session ann: restart of player: done",
      "session ann: lost player.position",
    ]
  })
}

test "--reset-unfit doesn't reset a value for an edit that was missed, or one that wasn't saved"
    with scenarios {
  with_machine(() => {
    save("player", hp, "v1")
    swapper = start_swapper("--reset-unfit")
    loaded = join("ann")
    close("ann")
    _ = printed(swapper, () => save("player", int_hp, "v1"))
    _ = printed(swapper, () => save("player", hp, "v2"))
    expect greet("ann", loaded) == [:pause]
    patch = the_patch(tell("ann", :paused))
    expect patch.action is :swap and patch.load["player"].state is none
    expect tell("ann", :applied) == [:resume]

    save("player", int_hp, "v2")
    expect hear("ann") == [:pause]
    expect tell("ann", :paused) == [:save(SaveRequest { modules: ["player"] })]
    expect tell_saved("ann", saved_of("player", [])) == [:resume]
    expect outcomes(swapper, "ann") == [
      "session ann: state conversion of player: failed, so the previous code stays: the game didn't save player.hp",
    ]
  })
}

test "--protect holds back a reset that would lose a value, until a drop line names it"
    with scenarios {
  with_machine(() => {
    save("player", hp, "v1")
    swapper = start_swapper("--protect --reset-unfit")
    ann = start_game("ann", ["player.hp 62.5"])
    bo = start_game("bo", ["player.hp 80.0"])
    save("world", "", "v1")
    _ = printed(swapper, () => save("player", int_hp, "v2"))
    expect outcomes(swapper, "ann") == [hp_would_be_lost, "session ann: code swap of world: done"]
    expect enter(ann, "show") == `playtest 1; player runs "v1"; hp = 62.5; world runs "v1"`
    expect enter(bo, "show") == `playtest 1; player runs "v2"; hp = 80; world runs "v1"`

    _ = printed(swapper, () => save("player", "{int_hp}\ndrop hp", "v2"))
    expect outcomes(swapper, "ann") == [
      "session ann: state conversion of player: done",
      hp_starts_afresh,
      "session ann: lost player.hp",
    ]
    expect enter(ann, "show") == `playtest 1; player runs "v2"; hp = 100; world runs "v1"`
  })
}

test "a reset that --protect held back is tried again once its drop line's module has compiled"
    with scenarios {
  with_machine(() => {
    save("player", hp, "v1")
    save("music", "", "slow")
    swapper = start_swapper("--protect --reset-unfit")
    wait(3s)
    ann = start_game("ann", ["player.hp 62.5"])

    // music's code doesn't change, so it asks for no pause of its own.
    is_named = each(true, false)
    save("player", int_hp, "v2")
    save("music", if is_named { "drop player.hp" } else { "drop player.gold" }, "slow")
    wait(2s)
    expect outcomes(swapper, "ann") == [hp_would_be_lost]

    lines = printed(swapper, () => wait(2s))
    if is_named {
      expect lines.has(hp_starts_afresh)
      expect enter(ann, "show").ends_with(`player runs "v2"; hp = 100`)
    } else {
      expect lines == ["build: compiled music"]
    }
  })
}

test "a reset that would lose a value waits for declarations that can't be read" with scenarios {
  with_machine(() => {
    save("player", hp, "v1")
    swapper = start_swapper("--reset-unfit")
    ann = start_game("ann", ["player.hp 62.5"])

    // bag comes first by its name, though not by its file's.
    for name in ["bag-2", "bag"] { save_badly(name, "", :empty) }
    _ = printed(swapper, () => save("player", int_hp, "v2"))
    expect outcomes(swapper, "ann").last() == hp_would_be_lost + while_unreadable("bag")
    expect enter(ann, "show") == `playtest 1; player runs "v1"; hp = 62.5`

    delete("bag")
    expect printed(swapper, () => delete("bag-2")).has(hp_starts_afresh)
  })
}

type Interruption = silence | hang_up | nonsense | out_of_turn | sigint | lost_folder

fn interrupt(swapper: HostProcess, game: Str, how: Interruption) {
  match how {
    :silence => wait(10s)
    :hang_up => close(game)
    :nonsense => _ = say(game, "nonsense\n")
    :out_of_turn => _ = tell(game, :paused)
    :sigint => swapper.signal(:int)
    :lost_folder => on_machine(() => io.rename("mods", "moved"))
  }
}

test "an interrupted update says what it may have cost, once its patch has been sent"
    with scenarios {
  with_machine(() => {
    save("player", "{hp}\n{gold}", "v1")
    swapper = start_swapper("--reset-unfit")
    _ = join("ann")
    save("player", int_hp, "v1")
    expect hear("ann") == [:pause]
    expect tell("ann", :paused) == [:save(SaveRequest { modules: ["player"] })]
    var expected: List<Text> = [
      "session ann: state conversion of player: interrupted, and will be checked when the session returns",
    ]
    if each(true, false) {
      _ = the_patch(tell_saved("ann", saved_of("player", [("hp", "62.5"), ("gold", "940")])))
      expected += [
        `session ann: player.hp may have started afresh, because "62.5" can't go from float to int`,
        "session ann: may have lost player.gold, player.hp",
      ]
    }

    lines = printed(swapper, () => interrupt(swapper, "ann", each(Interruption.all)))
    expect lines.filter(line => not line.contains("disconnected")) == expected
  })
}

test "however an update is interrupted, it reports all that a finished one does" (
  edited: Tidied,
  is_whole: Bool,
  how: Interruption,
) with scenarios {
  with_machine(() => {
    file = File { imports: none, x: edited.x, y: edited.y, lines: edited.lines, script: "v2" }
    save("a", file.declarations(), file.script)
    swapper = start_swapper("--reset-unfit")
    if swapper.stdout().contains("build: a failed") { return }

    // Ann and bo are sent the same patch, and only bo's game says that it has applied it.
    for game in ["ann", "bo"] {
      _ = greet(game, loaded_of(["a; state x: float = 1; state y: float = 3; v1"]))
      var answer = tell(game, :paused)
      if answer is [:save(_)] {
        answer =
          tell_saved(game, saved_of("a", [("x", if is_whole { "7" } else { "7.5" }), ("y", "2.5")]))
      }

      _ = the_patch(answer)
    }

    finished = printed(swapper, () => { _ = tell("bo", :applied) })
    interrupted = printed(swapper, () => interrupt(swapper, "ann", how))
      .filter(line => not line.contains("disconnected"))
    expect finished[0].ends_with(": done") and interrupted[0].contains(": interrupted")
    expect interrupted[1..] == finished[1..finished.size - 1].map(line => {
      hedged = line.replace("starts", "may have started").replace("lost", "may have lost")
      hedged.replace("session bo", "session ann")
    })
  })
}

// The events that write, spoil or delete a module that may have an import.
type ImportEdit = Event where it is :write(_, _, _) | :spoil(_, _) | :delete(_)
type TimedEdits = List<(ImportEdit, ShortScript, Ticks)> where it.size <= 10

test "however imports change while compiles run, the last build is what the model makes of the folder" (
  edits: TimedEdits,
  has_one_job: Bool,
) with scenarios {
  with_machine(() => {
    _ = start_swapper(if has_one_job { "--jobs 1" } else { "" })
    var folder = Folder()
    for number, (event, script, ticks) in edits {
      _ = edit_folder(event, "{script.name} {number}", edit folder)
      wait(300ms * ticks)
    }

    wait(11s)
    var playtest = Playtest.new()
    playtest.catch_up(folder)
    expect enter(start_game("ann"), "show") == playtest.shown()
  })
}

type Player = Int where 0 <= it < 2

type Lines = List<Line> where it.size <= 3
data Tidied { x: FieldType?, y: FieldType?, lines: Lines }

type Event =
  | write(Name, imports: Name?, field: FieldType?)
  | spoil(Name, imports: Name?)
  | mistype(Name, imports: Name?, Typo)
  | tidy(Name, Tidied)
  | delete(Name)
  | set(Player, Name, is_whole: Bool)
  | toggle_busy(Player)
  | toggle_away(Player)

type Events = List<Event> where it.size <= 16

data Expected {
  playtest: Playtest = Playtest.new(),
  is_due: Bool = true,  // whether it has yet to try the newest build
  is_busy: Bool = false,
  is_away: Bool = false,
}

// Makes the event's edit, in the real folder and in the model's. Returns whether that was a save.
fn edit_folder(event: Event, script: Str, edit folder: Folder) -> Bool {
  (name, file) = match event {
    :write(name, imports, x) => (name, File { imports, x, script })
    :spoil(name, imports) => (name, File { imports, script: "error" })
    :mistype(name, imports, typo) => (name, File { imports, script, typo })
    :tidy(name, Tidied { x, y, lines }) => (name, File { imports: none, x, y, lines, script })
    :delete(name) => {
      delete(name.name)
      return folder.swap_remove(name) is not none
    }
    :set(_, _, _) | :toggle_busy(_) | :toggle_away(_) => return false
  }

  save(name.name, file.declarations(), file.script)
  folder[name] = file
  true
}

// Makes the event happen, and notes it in the model. `script` is new each time.
fn act(
  event: Event,
  script: Str,
  games: [HostProcess],
  edit folder: Folder,
  edit expected: List<Expected>,
) {
  match event {
    :set(player, name, is_whole) => {
      value = if is_whole { "7" } else { "2.5" }
      games[player].type_text("set {name.name}.x {value}\n")
      expected[player].playtest.set(name, value)
    }
    :toggle_busy(player) => {
      games[player].type_text(if expected[player].is_busy { "free\n" } else { "busy\n" })
      expected[player].is_busy = not expected[player].is_busy
    }
    :toggle_away(player) => {
      games[player].type_text(if expected[player].is_away { "return\n" } else { "leave\n" })
      expected[player].is_away = not expected[player].is_away
      expected[player].is_due = true
    }
    else => if edit_folder(event, script, edit folder) {
      for edit game in expected { game.is_due = true }
    }
  }
}

// Plays the events out, and compares two games with the model after each.
fn compare_with_model(events: [Event], options: Options) {
  protect = if options.protect { "--protect" } else { "" }
  swapper = start_swapper("{protect} {if options.reset_unfit { "--reset-unfit" } else { "" }}")
  names = ["ann", "bo"]
  games = names.map(name => start_game(name))
  var folder = Folder(), expected = List.filled(2, Expected {})
  for at, event in events {
    act(event, "v{at}", games, edit folder, edit expected)
    wait(1s)
    for player, edit game in expected {
      if game.is_due and not game.is_busy and not game.is_away {
        game.playtest.catch_up(folder, options)
        game.is_due = false
      }

      expect enter(games[player], "show") == game.playtest.shown()
      prefix = "session {names[player]}: lost "
      reported = swapper.stdout().lines().filter_map(line => { copy try line.strip_prefix(prefix) })
      expect reported.sorted() == game.playtest.losses.sorted()

      session = "session {names[player]}: "
      reports = swapper.stdout().lines().filter_map(line => { copy try line.strip_prefix(session) })
      expect reports.filter(line => line.contains("afresh")).sorted()
        == game.playtest.misfits.sorted()
    }
  }
}

test "through any edits, cutscenes and absences, each game runs what a plain model says" (
  events: Events,
  reset_unfit: Bool,
) with scenarios {
  // The games begin with a group of two, a module on its own, and values of their own.
  opening: List<Event> = [
    :write(:b, none, :float),
    :write(:a, :b, :int),
    :write(:c, none, :vec),
    :set(0, :b, false),
    :set(1, :a, true),
  ]
  with_machine(() => compare_with_model(opening + events, Options { reset_unfit }))
}

// Each is a file that's written, or deleted if it's none, and then perhaps some other event.
type Tidyings = List<(Name, Tidied?, Event?)> where it.size <= 8

test "whatever is carried, dropped or protected, each game has and loses what the model says" (
  tidyings: Tidyings,
  options: Options,
) with scenarios {
  // No import joins the modules at first, and bo comes back late.
  var events: List<Event> = [
    :write(:a, none, :int),
    :write(:b, none, :float),
    :set(0, :a, true),
    :set(0, :b, false),
    :set(1, :b, true),
    :toggle_away(1),
  ]
  for (name, tidied, other) in tidyings {
    events.push(if tidied is some(file) { :tidy(name, file) } else { :delete(name) })
    if other is some(event) { events.push(event) }
  }

  events.push(:toggle_away(1))
  with_machine(() => compare_with_model(events, options))
}

// Drawn lines seldom compete for a field or rescue a value, so this tries every pair of these.
const rival_lines: List<Line> = [
  :carry(:y, none, :x),
  :carry(:y, :a, :x),
  :carry(:y, :b, :x),
  :carry(:y, :b, :y),
  :carry_all(:b),
  :drop_all(:b),
]

test "whichever two lines meet, each game has and loses what the model says" with scenarios {
  lines = [rival_lines[each(0..rival_lines.size)], rival_lines[each(0..rival_lines.size)]]
  options = Options { protect: each(false, true) }

  // Bo returns to all of the edits at once, in which a is new, b has gone and c has the lines.
  events: List<Event> = [
    :tidy(:b, Tidied { x: :float, y: :vec, lines: [] }),
    :set(0, :b, false),
    :set(1, :b, true),
    :toggle_away(1),
    :write(:a, none, :int),
    :set(0, :a, true),
    :tidy(:c, Tidied { x: :int, y: :float, lines }),
    :delete(:b),
    :toggle_away(1),
  ]
  with_machine(() => compare_with_model(events, options))
}

test "wherever a value that doesn't fit goes, each game has and loses what the model says"
    with scenarios {
  types: List<FieldType?> = [none, :int, :float]
  (own, other) = (types[each(0..types.size)], each(FieldType.all))
  var lines: List<Line> = [:carry(:y, :b, :x), :carry(:y, :a, :x)]
  if each(false, true) { lines.push(:drop(:b, :x)) }
  options = Options { protect: each(false, true), reset_unfit: true }

  // Both games have 2.5 in b.x. Ann gets the two edits in turn, and bo returns to both at once.
  events: List<Event> = [
    :write(:a, none, :int),
    :write(:b, none, :float),
    :set(0, :b, false),
    :set(1, :b, false),
    :toggle_away(1),
    :tidy(:c, Tidied { x: none, y: other, lines }),
    :write(:b, none, own),
    :toggle_away(1),
  ]
  with_machine(() => compare_with_model(events, options))
}

test "a stand-in game explains a wrong command, and ends with its input" with scenarios {
  with_machine(() => {
    save("a", "", "v1")
    swapper = start_swapper()
    ann = start_game("ann")
    expect enter(ann, "jump").starts_with("commands:")
    expect enter(ann, "set b.x 1") == "there's no module b"
    expect enter(ann, "set a.x 1") == "there's no field a.x"
    expect printed(swapper, () => ann.close_input())
      == ["session ann: disconnected, because it closed the connection"]
    expect ann.wait_for_exit(1s) == 0
  })
}

test "whatever fails, games end on the newest code with their own values, and never mix versions"
    with scenarios {
  with_machine(() => {
    save("a", "import b\nstate hp: int = 9", "v1")
    save("b", "import a", "v1")
    _ = start_swapper(address: "0.0.0.0")
    games = ["ann", "bo"].map(name => host(name).start_command("play {name} --connect server:7340"))
    wait(1s)
    for at, game in games { expect enter(game, "set a.hp {at}") == "ok" }

    simulate(() => {
      save("a", "import b\nstate hp: int = 9\nstate mp: int = 3", "error")
      save("b", "import a", "v2")
      wait(300ms)
      save("a", "import b\nstate hp: int = 9\nstate mp: int = 3", "v2")
      wait(300ms)
    })

    // The faults may have ended the swapper, or any of the games.
    main_host().kill()
    _ = start_swapper(address: "0.0.0.0")
    wait(40s)
    for at, game in games {
      shown = game.stdout()
      expect shown.count(`a runs "v2"`) == shown.count(`b runs "v2"`)
      if game.exit_code() is none {
        expect enter(game, "show")
          == `playtest 1; a runs "v2"; hp = ` + "{at}" + `; mp = 3; b runs "v2"`
      }
    }
  })
}

test "pings keep an idle game connected, and a game that's cut off while paused resumes by itself"
    with scenarios {
  with_machine(() => {
    save("a", "", "v1")
    _ = start_swapper(address: "0.0.0.0")
    ann = host("ann").start_command("play ann --connect server:7340")
    wait(1s)
    expect printed(ann, () => wait(2m)).is_empty()

    expect enter(ann, "busy") == "ok"
    _ = printed(ann, () => save("a", "", "v2"))
    partition([host("ann")])
    expect enter(ann, "free") == "ok"
    expect enter(ann, "show") == ""  // It's paused.
    expect becomes_true(40s, () => ann.stdout().contains("not connected"))
    expect enter(ann, "show").ends_with(`a runs "v1"`)

    heal_network()
    expect becomes_true(40s, () => ann.stdout().contains(`a runs "v2"`))
  })
}

test "with port 0, it says which port the system chose" with scenarios {
  with_machine(() => {
    swapper = start_command("watch mods --compiler cc --listen 127.0.0.1:0")
    wait(1s)
    port = swapper.stdout().lines()[0].trim_prefix("watching mods, and listening on 127.0.0.1:")
    ann = start_command("play ann --connect 127.0.0.1:{port}")
    expect becomes_true(1s, () => ann.stdout().ends_with("\nconnected\n"))
  })
}
