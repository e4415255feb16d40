// Helpers for the simulated machine's compiler, its folder of modules and its swapper.
import file_details
import io
import tasks
import server/scenarios {
  HostProcess, main_host, read_file, remove_file, start_command, wait, write_file,
}

// The compiler

// A script that begins with one of these words takes that long to compile.
pub table Script | time: Duration {
  v1             | 0ms
  v2             | 0ms
  brief          | 400ms
  slow           | 3s
  hang           | 1h
}

// What a test draws if it has to wait for every compile to end.
pub type ShortScript = Script where it is :v1 | :v2 | :slow

// Stands in for a compiler. A module's code is its script, whose first word may make it fail, warn
// or take a while.
pub fn fake_compiler() -> u8 {
  [file] = Env.args() else panic("the compiler is given one file")
  source = io.read_text("{file}") catch e { return io.report(2, "{e}") }
  script = (source.cut_text("---\n").1 else "").trim()
  name = (file.cut_last('/').1 else "").trim_suffix(".module")
  io.append_lines("compiles", "{name}\n") catch e { return io.report(2, "{e}") }
  word = script.cut(' ').0
  match word {
    "error" => return io.report(1, "syntax error")
    "warning" => io.print_error("warning")
    "error_on_stdout" => {
      Console.print("bad token")
      return 2
    }
    "error_partway" => {
      Console.print("partial")
      return io.report(2, "bad token")
    }
    "killed" => {
      Signals.exit_with_signal(:kill)  // It takes effect on returning.
      return 0
    }
    else => if Script.from_name(word) is some(known) { _ = tasks.sleep(known.time) }
  }

  io.write_stdout(script) catch _ { return 3 }
  0
}

// The module of each compile that has started, in order.
pub fn compiles() -> List<Text> {
  (read_file("compiles") else "").lines().map(name => copy name)
}

// The folder

pub fn save(name: Str, declarations: Str, script: Str) {
  write_file("mods/{name}.module", "{declarations}\n---\n{script}\n")
}

// Ways to save a module so that its declarations can't be read.
pub type Mishap = typo | cut_short | empty | utf16 | link_out

pub fn save_badly(name: Str, declarations: Str, mishap: Mishap) {
  (path, whole) = ("mods/{name}.module", "{declarations}\n---\nv1\n")
  match mishap {
    :typo => write_file(path, whole.replace(" from ", " form "))
    :cut_short => write_file(path, whole.cut('\n').0)
    :empty => write_file(path, "")
    :utf16 => write_file(path, [0xff, 0xfe] + whole.bytes.flat_map(byte => [byte, 0]))
    :link_out => {
      write_file("outside", whole)
      make_link("../outside", "mods/{name}.module")
    }
  }
}

// Removes the module's file or link, if it has one. Only a link needs a real file call, which takes
// a few milliseconds that a test of --settle can't spare.
pub fn delete(name: Str) {
  path = "mods/{name}.module"
  if main_host().edit_disk(disk => disk.files.has(path)) { return remove_file(path) }
  on_machine(() => io.remove("mods/{name}.module"))
}

pub fn make_link(target: Path, at: Path) { on_machine(() => file_details.make_symlink(target, at)) }

// Makes real file calls, for what `write_file` can't do.
pub fn on_machine(calls: fn() fails io.Error) {
  main_host().run_function(() => calls() catch e { panic("{e}") })
}

// A drawn wait between two changes to the folder. Each test says how long a tick is.
pub type Ticks = Int where 0 <= it <= 6

// The swapper

pub fn start_swapper(options: Str = "", address: Str = "127.0.0.1") -> HostProcess {
  swapper = start_command("watch mods --compiler cc --listen {address}:7340 {options}")
  wait(1s)
  swapper
}

// Returns what the process prints while `steps` runs, and in the second after that.
pub fn printed(process: HostProcess, steps: fn()) -> List<Text> {
  before = process.stdout().size
  steps()
  wait(1s)
  process.stdout()[before..].lines().map(line => copy line)
}

// The session's reports from its last pause that was asked for, up to its last `resumed`.
pub fn outcomes(swapper: HostProcess, session: Str) -> List<Text> {
  lines = swapper.stdout()
    .lines()
    .map(line => copy line)
    .filter(line => line.starts_with("session {session}: "))
  asked = lines.find_last_where(line => line.ends_with("waiting for a safe pause"))
    else panic("it wasn't asked to pause")
  expect lines.last() == "session {session}: resumed"
  copy lines[asked + 1..lines.size - 1]
}
