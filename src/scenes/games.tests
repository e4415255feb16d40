// Helpers for two kinds of game: one whose messages a test sends itself, and the stand-in.
import json
import server/scenarios { HostProcess, connect_to, start_command, wait, write_bytes }
import ../model { Name }
import ../patches { Patch }
import ../plans { Loaded }
import ../protocol { FromGame, Hello, SavedState, ToGame }
import ./machine { printed }

// A game whose messages a test sends

// Sends a line as the game with this name, and returns what the swapper sends next, apart from
// pings.
pub fn say(game: Str, line: Str) -> List<ToGame> {
  messages = write_bytes(game, line, 1s).body.lines().map(message => json.decode<ToGame>(message))
  messages.filter(message => message is not :ping)
}

pub fn hear(game: Str) -> List<ToGame> { say(game, "") }

pub fn tell(game: Str, message: FromGame) -> List<ToGame> { say(game, "{json.encode(message)}\n") }

pub fn greet(game: Str, loaded: Loaded = Loaded()) -> List<ToGame> {
  connect_to(game, 7340)
  tell(game, :hello(Hello { name: game, modules: loaded }))
}

// Connects a new game, loads the one group that there is, and returns what the game then has.
pub fn join(game: Str) -> Loaded {
  expect greet(game) == [:pause]
  var loaded = Loaded()
  the_patch(tell(game, :paused)).record_in(edit loaded)
  expect tell(game, :applied) == [:resume]
  loaded
}

pub fn the_patch(messages: [ToGame]) -> Patch {
  [:apply(patch)] = messages else panic("expected one patch, and got {messages}")
  patch
}

pub fn saved(module: Str, values: List<(Text, Text)>) -> FromGame {
  :saved(SavedState { state: Map.of_pairs([(module, Map.of_pairs(values))]) })
}

// The stand-in game

pub fn start_game(name: Str) -> HostProcess {
  game = start_command("play {name} --connect 127.0.0.1:7340")
  wait(1s)
  game
}

// Starts a game, and sets each "MODULE.FIELD VALUE" in it.
pub fn start_game_with(name: Str, values: [Str]) -> HostProcess {
  game = start_game(name)
  for value in values { expect enter(game, "set {value}") == "ok" }
  game
}

pub fn enter(game: HostProcess, line: Str) -> Text {
  printed(game, () => game.type_text("{line}\n")).map(shown => shown.trim()).join("; ")
}

// The script of each module, each time that the game has resumed.
pub fn resumed_with(game: HostProcess) -> List<List<Text>> {
  game.stdout().split_text("resumed ").list()[1..].map(shown => shown.lines()
    .filter_map(line => { copy (try line.cut_text(" runs ").1).trim_chars("\"") }))
}

// The module's script when the game last resumed.
pub fn script_in(game: HostProcess, name: Name) -> Text? {
  output = game.stdout()
  shown = try output.split_text("resumed ").last()
  copy (try shown.cut_text("{name.name} runs \"").1).cut('"').0
}
