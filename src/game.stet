// A stand-in for a game. It holds code and state as a real one would, but doesn't run the code.
import json
import ./builds { Declaration }
import ./patches { Patch, Saved }
import ./plans { Loaded }
import ./protocol { FromGame, Rejection, SavedState, ToGame }
import ./states { State }

data Running { declaration: Declaration, code: List<u8>, state: State }

pub type Game {
  modules: Map<Text, Running> = Map(),
  playtest: Int = 1,  // Each restart begins another.
  needs_restart: Bool = false,
  pub readonly status: Status = Status {},
}

pub data Status {
  is_paused: Bool = false,
  is_busy: Bool = false,  // A busy game, as in a cutscene, has no safe place to pause.
  is_away: Bool = false,
}

pub fn Game.new() -> Game { Game {} }

pub fn Game.loaded(self) -> Loaded {
  Map.of_pairs(@modules.map((name, module) => (copy name, copy module.declaration)))
}

// Carries out a message from the swapper, and returns the reply if it has one.
pub fn Game.answer(edit self, message: ToGame) -> FromGame? {
  match message {
    :pause => {
      @status.is_paused = true
      :paused
    }
    :resume => {
      @resume()
      none
    }
    :ping => none
    _ if not @status.is_paused => :rejected(Rejection { reason: "the game isn't paused" })
    :save(request) => :saved(SavedState { state: @save(request.modules) })
    :apply(patch) => @apply(patch)
  }
}

pub fn Game.resume(edit self) {
  @status.is_paused = false
  if replace(edit @needs_restart, false) { @playtest += 1 }
}

fn Game.save(self, names: [Text]) -> Saved {
  var saved = Saved()
  for name in names {
    if @modules.get(name) is some(module) { saved[name] = module.state }
  }

  saved
}

fn Game.apply(edit self, patch: Patch) -> FromGame {
  claim result is :applied or identical(self, old self)

  // Everything is checked before anything is changed.
  if patch.load.any((name, load) => load.state is none and not @modules.has(name)) {
    return :rejected(Rejection { reason: "a new module came with no state" })
  }

  for name, load in patch.load {
    state = load.state else @modules[name].state
    @modules[name] = Running { declaration: load.declaration, code: load.code, state: copy state }
  }

  for name in patch.unload { @modules.swap_remove(name) }
  if patch.action is :restart { @needs_restart = true }
  :applied
}

pub const commands = "commands: show, set MODULE.FIELD VALUE, busy, free, leave, return"

// Carries out a line that the player typed, and returns what to print.
pub fn Game.obey(edit self, line: Str) -> Text {
  match line.trim() {
    "show" => return @describe()
    "busy" => @status.is_busy = true
    "free" => @status.is_busy = false
    "leave" => @status.is_away = true
    "return" => @status.is_away = false
    else => return @set(line.strip_prefix("set ") else return commands)
  }

  "ok"
}

fn Game.set(edit self, arguments: Str) -> Text {
  (target, some(value)) = arguments.cut(' ') else return commands
  (name, some(field)) = target.cut('.') else return commands
  edit module = @modules.get(name) else return "there's no module {name}"
  if not module.state.has(field) { return "there's no field {target}" }
  module.state[field] = value
  "ok"
}

pub fn Game.describe(self) -> Text {
  var lines: List<Text> = ["playtest {@playtest}"]
  for name in @modules.keys().sorted() {
    module = @modules[name]
    lines.push("  {name} runs {json.quote(module.code.utf8_lossy())}")
    for field, value in module.state { lines.push("    {field} = {value}") }
  }

  lines.join("\n")
}
