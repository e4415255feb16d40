// Helpers for two kinds of game: one whose messages a test sends itself, and the stand-in.
import json
import server/scenarios { HostProcess, connect_to, start_command, wait, write_bytes }
import ../model { Name }
import ../patches { Patch, Saved }
import ../plans { Loaded }
import ../protocol { FromGame, Hello, SavedState, ToGame }
import ./machine { printed }

// A game whose messages a test sends

// Sends a line as the game with this name, and returns what the swapper sends next, apart from
// pings.
pub fn say(game: Str, line: Str) -> List<ToGame> {
  messages = write_bytes(game, line, 1s).body.lines().map(message => json.decode<ToGame>(message))
  messages.filter(message => message is not :ping)
}

pub fn hear(game: Str) -> List<ToGame> { say(game, "") }

pub fn tell(game: Str, message: FromGame) -> List<ToGame> { say(game, "{json.encode(message)}\n") }

pub fn tell_saved(game: Str, state: Saved) -> List<ToGame> {
  tell(game, :saved(SavedState { state }))
}

pub fn greet(game: Str, loaded: Loaded = Loaded()) -> List<ToGame> {
  connect_to(game, 7340)
  tell(game, :hello(Hello { name: game, modules: loaded }))
}

// Connects a new game, loads the one group that there is, and returns what the game then has.
pub fn join(game: Str) -> Loaded {
  expect greet(game) == [:pause]
  var loaded = Loaded()
  the_patch(tell(game, :paused)).record_in(edit loaded)
  expect tell(game, :applied) == [:resume]
  loaded
}

pub fn the_patch(messages: [ToGame]) -> Patch {
  [:apply(patch)] = messages else panic("expected one patch, and got {messages}")
  patch
}

// The stand-in game

// Starts a game, and sets each "MODULE.FIELD VALUE" in it.
pub fn start_game(name: Str, values: [Str] = []) -> HostProcess {
  game = start_command("play {name} --connect 127.0.0.1:7340")
  wait(1s)
  for value in values { expect enter(game, "set {value}") == "ok" }
  game
}

// Types a line into the game, and returns what it prints, on one line.
pub fn enter(game: HostProcess, line: Str) -> Text {
  printed(game, () => game.type_text("{line}\n")).map(shown => shown.trim()).join("; ")
}

// The script of each module, each time that the game has resumed.
pub fn resumed_with(game: HostProcess) -> List<Map<Name, Text>> {
  game.stdout().split_text("resumed ").list()[1..].map(shown => {
    var scripts = Map<Name, Text>()
    for name in Name.all {
      if shown.cut_text("{name.name} runs \"").1 is some(rest) { scripts[name] = rest.cut('"').0 }
    }

    scripts
  })
}
