// Connects the stand-in game to a swapper and to the keyboard. This is also a model of what a real
// game has to do.
import io
import json
import net
import printf
import settings
import streams
import system
import tasks
import ./game { Game, Status }
import ./plans { Loaded }
import ./protocol { FromGame, Hello, ToGame, ping_interval }

shared port Stage = Holder { status, loaded, describe, answer, resume, obey }

type Holder { game: Game }

// How long the swapper may be silent before the connection counts as dead.
const patience = ping_interval * 3

const changed = tasks.Notify.new()

fn Holder.status(self) -> Status { @game.status }

fn Holder.loaded(self) -> Loaded { @game.loaded() }

fn Holder.describe(self) -> Text { @game.describe() }

fn Holder.answer(edit self, message: ToGame) -> FromGame? {
  changed.wake_all()
  @game.answer(message)
}

fn Holder.resume(edit self) {
  changed.wake_all()
  @game.resume()
}

fn Holder.obey(edit self, line: Str) -> Text {
  changed.wake_all()
  @game.obey(line)
}

// Plays until standard input ends.
pub fn run(name: Str, swapper: settings.Peer) {
  with Stage = Holder { game: Game.new() } {
    show(game.commands)
    tasks.cancel_when(read_commands, () => stay_connected(name, swapper))
  }
}

fn read_commands() {
  io.each_stdin_line(line => {
    // A value that was set during a pause would be overwritten by the converted state.
    if wait_until(now => not now.is_paused) { show(Stage.obey(line.utf8_lossy())) }
  })
}

fn stay_connected(name: Str, swapper: settings.Peer) {
  var last_problem = ""
  while wait_until(now => not now.is_away) {
    problem = tasks.cancel_when(
      () => {
        talk(name, net.connect(swapper.host, swapper.port), edit last_problem)
        Text("the swapper closed the connection")
      } catch e {
        "{e}"
      },
      () => { _ = wait_until(now => now.is_away) },
    )

    // A game mustn't stay paused for a swapper that has gone.
    Stage.resume()
    if tasks.is_canceled() or Stage.status().is_away { continue }
    if problem != last_problem { show("not connected: {problem}") }
    last_problem = problem
    _ = tasks.sleep(1s)
  }
}

fn talk(name: Str, connection: net.Conn, edit last_problem: Text) {
  send(connection, :hello(Hello { name, modules: Stage.loaded() }))
  show("connected")
  last_problem.clear()

  var lines = streams.LineReader.new(system.no_limit), last_heard = Clock.monotonic()
  while tasks.limit_waits(
    last_heard + patience - Clock.monotonic(),
    () => connection.next_line(edit lines),
  ) {
    message = json.decode<ToGame>(lines.line())

    // A ping during a pause doesn't show that the swapper has heard about that pause.
    if message is :ping and Stage.status().is_paused { continue }
    if message is :pause and not wait_until(now => not now.is_busy) { return }
    last_heard = Clock.monotonic()
    if Stage.answer(message) is some(reply) { send(connection, reply) }
    if message is :resume { show("resumed {Stage.describe()}") }
  }
}

fn send(connection: net.Conn, message: FromGame) { connection.add("{json.encode(message)}\n") }

// Returns false if the task is canceled.
fn wait_until(test: nonblocking fn(Status) -> Bool) -> Bool {
  not tasks.is_canceled() and changed.wait_until(forever, () => test(Stage.status()))
}

fn show(text: Str) {
  for line in text.lines() { Console.print(printf.replace_control_chars(line)) }
}
