// Compares whole playtests with the plain model in model.tests.
import server/scenarios { HostProcess, wait }
import ../main { with_machine }
import ../model { FieldType, File, Folder, Line, Name, Options, Playtest, Tidied, Typo }
import ./games { enter, start_game }
import ./machine { ShortScript, Ticks, delete, save, start_swapper }

// Playing events out

type Player = Int where 0 <= it < 2

type Event =
  | write(Name, imports: Name?, field: FieldType?)
  | spoil(Name, imports: Name?)
  | mistype(Name, imports: Name?, Typo)
  | tidy(Name, Tidied)
  | delete(Name)
  | set(Player, Name, is_whole: Bool)
  | toggle_busy(Player)
  | toggle_away(Player)

data Expected {
  playtest: Playtest = Playtest.new(),
  is_due: Bool = true,  // whether it has yet to try the newest build
  is_busy: Bool = false,
  is_away: Bool = false,
}

// Makes the event's edit, in the real folder and in the model's. Returns whether that was a save.
fn edit_folder(event: Event, script: Str, edit folder: Folder) -> Bool {
  (name, file) = match event {
    :write(name, imports, x) => (name, File { imports, x, script })
    :spoil(name, imports) => (name, File { imports, script: "error" })
    :mistype(name, imports, typo) => (name, File { imports, script, typo })
    :tidy(name, Tidied { x, y, lines }) => (name, File { imports: none, x, y, lines, script })
    :delete(name) => {
      delete(name.name)
      return folder.swap_remove(name) is not none
    }
    :set(_, _, _) | :toggle_busy(_) | :toggle_away(_) => return false
  }

  save(name.name, file.declarations(), file.script)
  folder[name] = file
  true
}

// Makes the event happen, and notes it in the model. `script` is new each time.
fn act(
  event: Event,
  script: Str,
  games: [HostProcess],
  edit folder: Folder,
  edit expected: List<Expected>,
) {
  match event {
    :set(player, name, is_whole) => {
      value = if is_whole { "7" } else { "2.5" }
      games[player].type_text("set {name.name}.x {value}\n")
      expected[player].playtest.set(name, value)
    }
    :toggle_busy(player) => {
      games[player].type_text(if expected[player].is_busy { "free\n" } else { "busy\n" })
      expected[player].is_busy = not expected[player].is_busy
    }
    :toggle_away(player) => {
      games[player].type_text(if expected[player].is_away { "return\n" } else { "leave\n" })
      expected[player].is_away = not expected[player].is_away
      expected[player].is_due = true
    }
    else => if edit_folder(event, script, edit folder) {
      for edit game in expected { game.is_due = true }
    }
  }
}

// Plays the events out, and compares two games with the model after each.
fn compare_with_model(events: [Event], options: Options) {
  protect = if options.protect { "--protect" } else { "" }
  swapper = start_swapper("{protect} {if options.reset_unfit { "--reset-unfit" } else { "" }}")
  names = ["ann", "bo"]
  games = names.map(name => start_game(name))
  var folder = Folder(), expected = List.filled(2, Expected {})
  for at, event in events {
    act(event, "v{at}", games, edit folder, edit expected)
    wait(1s)
    for player, edit game in expected {
      if game.is_due and not game.is_busy and not game.is_away {
        game.playtest.catch_up(folder, options)
        game.is_due = false
      }

      expect enter(games[player], "show") == game.playtest.shown()
      prefix = "session {names[player]}: lost "
      reported = swapper.stdout().lines().filter_map(line => { copy try line.strip_prefix(prefix) })
      expect reported.sorted() == game.playtest.losses.sorted()

      session = "session {names[player]}: "
      reports = swapper.stdout().lines().filter_map(line => { copy try line.strip_prefix(session) })
      expect reports.filter(line => line.contains("afresh")).sorted()
        == game.playtest.misfits.sorted()
    }
  }
}

// Drawn events

// The events that write, spoil or delete a module that may have an import.
type ImportEdit = Event where it is :write(_, _, _) | :spoil(_, _) | :delete(_)
type TimedEdits = List<(ImportEdit, ShortScript, Ticks)> where it.size <= 10

test "however imports change while compiles run, the last build is what the model makes of the folder" (
  edits: TimedEdits,
  has_one_job: Bool,
) with scenarios {
  with_machine(() => {
    _ = start_swapper(if has_one_job { "--jobs 1" } else { "" })
    var folder = Folder()
    for number, (event, script, ticks) in edits {
      _ = edit_folder(event, "{script.name} {number}", edit folder)
      wait(300ms * ticks)
    }

    wait(11s)
    var playtest = Playtest.new()
    playtest.catch_up(folder)
    expect enter(start_game("ann"), "show") == playtest.shown()
  })
}

type Events = List<Event> where it.size <= 16

test "through any edits, cutscenes and absences, each game runs what a plain model says" (
  events: Events,
  reset_unfit: Bool,
) with scenarios {
  // The games begin with a group of two, a module on its own, and values of their own.
  opening: List<Event> = [
    :write(:b, none, :float),
    :write(:a, :b, :int),
    :write(:c, none, :vec),
    :set(0, :b, false),
    :set(1, :a, true),
  ]
  with_machine(() => compare_with_model(opening + events, Options { reset_unfit }))
}

// Each is a file that's written, or deleted if it's none, and then perhaps some other event.
type Tidyings = List<(Name, Tidied?, Event?)> where it.size <= 8

test "whatever is carried, dropped or protected, each game has and loses what the model says" (
  tidyings: Tidyings,
  options: Options,
) with scenarios {
  // No import joins the modules at first, and bo comes back late.
  var events: List<Event> = [
    :write(:a, none, :int),
    :write(:b, none, :float),
    :set(0, :a, true),
    :set(0, :b, false),
    :set(1, :b, true),
    :toggle_away(1),
  ]
  for (name, tidied, other) in tidyings {
    events.push(if tidied is some(file) { :tidy(name, file) } else { :delete(name) })
    if other is some(event) { events.push(event) }
  }

  events.push(:toggle_away(1))
  with_machine(() => compare_with_model(events, options))
}

// Every combination of a few

// Drawn lines seldom compete for a field or rescue a value, so this tries every pair of these.
const rival_lines: List<Line> = [
  :carry(:y, none, :x),
  :carry(:y, :a, :x),
  :carry(:y, :b, :x),
  :carry(:y, :b, :y),
  :carry_all(:b),
  :drop_all(:b),
]

test "whichever two lines meet, each game has and loses what the model says" with scenarios {
  lines = [rival_lines[each(0..rival_lines.size)], rival_lines[each(0..rival_lines.size)]]
  options = Options { protect: each(false, true) }

  // Bo returns to all of the edits at once, in which a is new, b has gone and c has the lines.
  events: List<Event> = [
    :tidy(:b, Tidied { x: :float, y: :vec, lines: [] }),
    :set(0, :b, false),
    :set(1, :b, true),
    :toggle_away(1),
    :write(:a, none, :int),
    :set(0, :a, true),
    :tidy(:c, Tidied { x: :int, y: :float, lines }),
    :delete(:b),
    :toggle_away(1),
  ]
  with_machine(() => compare_with_model(events, options))
}

test "wherever a value that doesn't fit goes, each game has and loses what the model says"
    with scenarios {
  types: List<FieldType?> = [none, :int, :float]
  (own, other) = (types[each(0..types.size)], each(FieldType.all))
  var lines: List<Line> = [:carry(:y, :b, :x), :carry(:y, :a, :x)]
  if each(false, true) { lines.push(:drop(:b, :x)) }
  options = Options { protect: each(false, true), reset_unfit: true }

  // Both games have 2.5 in b.x. Ann gets the two edits in turn, and bo returns to both at once.
  events: List<Event> = [
    :write(:a, none, :int),
    :write(:b, none, :float),
    :set(0, :b, false),
    :set(1, :b, false),
    :toggle_away(1),
    :tidy(:c, Tidied { x: none, y: other, lines }),
    :write(:b, none, own),
    :toggle_away(1),
  ]
  with_machine(() => compare_with_model(events, options))
}
