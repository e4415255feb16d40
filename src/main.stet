// swapper watch FOLDER --compiler PROGRAM --listen HOST:PORT
// swapper play NAME --connect HOST:PORT
import cli
import io
import net
import settings
import sockets
import system
import tasks
import ./compiler { Compiler }
import ./connections
import ./latest { Builds, Latest }
import ./links
import ./play
import ./policies { Policy }
import ./reports { Backlog, Reports }
import ./updates
import ./watcher { Watcher }

// Every patch goes through the function whose claims say what a game may be sent.
claim never uses links.Link.apply except [updates.carry_out]

// A game's state and code are only reached from the function whose claims say when.
claim never uses links.Link.apply except [connections.follow_builds]
claim never uses links.Link.save except [connections.follow_builds]

// Pushes edited scripts into running games.
type Command =
  | watch(folder: cli.File, Watch)  // compile a folder's modules, and push them to games
  | play(name: Text, Play)          // stand in for a game, to try the swapper out

data Play {
  connect: settings.Peer,  // the address that the swapper listens on
}

data Watch {
  compiler: cli.Setting,          // is given a module's file, and prints its code
  listen: net.Address,            // where games connect, such as 127.0.0.1:7340
  jobs: Jobs = 4,                 // how many modules to compile at once
  settle: Timeout = 100ms,        // how long the folder has to be quiet before a build
  compile_timeout: Timeout = 1m,  // the time limit for compiling one module
  reply_timeout: Timeout = 10s,   // how long a paused game may take to answer
  protect: Bool,                  // lose no value unless a `drop` line names it
  reset_unfit: Bool,              // start a value afresh if it doesn't fit its new type
}

Command is cli.Cli
Play is cli.Cli { connect as "--connect HOST:PORT" }

Watch is cli.Cli {
  compiler as "--compiler PROGRAM", listen as "--listen HOST:PORT"
}

type Jobs = Int where 1 <= it
type Timeout = Duration where it >= 1ms

fn watch(folder: Path, options: Watch) {
  compiler = Compiler { program: options.compiler, timeout: options.compile_timeout }
  watcher = Watcher { folder, compiler, jobs: options.jobs, settle: options.settle }
  policy = Policy { is_protected: options.protect, resets_unfit: options.reset_unfit }
  listener = net.listen(options.listen.host, options.listen.port)
  port = LocalPort.of_conn(listener) else panic("a TCP listener has a port")
  with Reports = Backlog.new(), Builds = Latest.new() {
    Reports.add(
      "watching {folder.display()}, and listening on {options.listen.line_with_port(port)}"
    )
    _ = tasks.all(
      () => watcher.run(() => Builds.withdraw(), snapshot => Builds.publish(Frozen.of(snapshot))),
      () => connections.serve(listener, options.reply_timeout, policy),
      reports.keep_printing,
    ) catch e {
      reports.flush()
      fail e
    }

    reports.flush()
  }
}

fn run(command: Command) -> u8 {
  match command {
    :watch(folder, options) => watch(folder.path(), options)
    :play(name, options) => play.run(name, options.connect)
  } catch e {
    // A signal also makes waits and file calls fail, which isn't worth reporting.
    if not tasks.is_canceled() { return io.report(1, "swapper: {e}") }
  }

  0
}

fn main() -> u8 {
  command = cli.read<Command>("swapper") catch e { return cli.report(e) }
  (exit_code, received) = sockets.until_signal([:int, :term, :hup], 10s, () => run(command))
  if received is some(signal) { Signals.exit_with_signal(signal) }
  exit_code
}
