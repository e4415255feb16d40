// The swapper's end of its connection to one game, and its record of what that game has loaded.
import error
import json
import net
import streams
import tasks
import ./patches { Patch, Saved }
import ./plans { Loaded }
import ./protocol { FromGame, Rejection, SaveRequest, ToGame }

// This only stops a peer that never ends its line from taking all the memory.
const max_message_bytes = 256 << 20

// How long a game is given to close its own end.
const linger = 500ms

pub type Link {
  connection: net.Conn,
  lines: streams.LineReader,
  reply_timeout: Duration,
  pub readonly loaded: Loaded = Loaded(),
}
  // Every patch is planned from this record, so only the game's own word may change it.
  claim every method except [hello, apply] { identical(@loaded, old @loaded) }

// The connection can't be used any more. The reason completes a sentence that begins "because".
pub data Lost { reason: Text }

// The game saved half of a surrogate pair. A Text can't hold that, so it couldn't be sent back.
pub data NotUnicode {}

pub fn Link.new(take connection: net.Conn, reply_timeout: Duration) -> Link {
  Link { connection, lines: streams.LineReader.new_fail_fast(max_message_bytes), reply_timeout }
}

// Returns the session's name.
pub fn Link.hello(edit self) -> Text {
  claim if succeeds {
    last Link.reply returned :hello(said) and identical(@loaded, said.modules)
  }

  :hello(hello) = @reply() else fail Lost { reason: "it didn't begin with hello" }
  @loaded = hello.modules
  hello.name
}

// The game may take as long as it likes to reach a safe pause, so this doesn't wait for it.
pub fn Link.request_pause(self) { @send(:pause) }

pub fn Link.ping(self) { @send(:ping) }

// Returns true once the game has paused, or false if the task is canceled first.
pub fn Link.wait_for_pause(edit self) -> Bool {
  claim Link.receive.calls.size <= 1
  claim (succeeds and result) == (Link.receive returned some(:paused))

  message = @receive() else return false
  if message is not :paused { fail out_of_turn() }
  true
}

// Fails with a Rejection if the game can't save, or with NotUnicode if reading changed a value.
pub fn Link.save(edit self, modules: [Text]) -> Saved {
  claim if succeeds and not modules.is_empty() {
    last Link.reply returned :saved(answer) and identical(result, answer.state)
  }

  if modules.is_empty() { return Saved() }
  @send(:save(SaveRequest { modules }))
  match @reply() {
    :saved(_) if json.has_lone_surrogate(@lines.line()) => fail NotUnicode {}
    :saved(saved) => saved.state
    :rejected(rejection) => fail rejection
    else => fail out_of_turn()
  }
}

// Fails with a Rejection if the game has kept its previous code.
pub fn Link.apply(edit self, patch: Patch) {
  // The game is sent this patch, once, and is then asked for one answer.
  claim before Link.send(_, message) { message is :apply(sent) and identical(sent, patch) }
  claim before Link.reply(_) { Link.send returned _ }
  claim Link.send.calls.size <= 1 and Link.reply.calls.size <= 1

  // The record takes in the patch if the game says that it applied it, and otherwise nothing.
  claim succeeds == (Link.reply returned :applied)
  claim if succeeds { patch.leads(old @loaded, @loaded) } else { identical(@loaded, old @loaded) }

  @send(:apply(patch))
  match @reply() {
    :applied => patch.record_in(edit @loaded)
    :rejected(rejection) => fail rejection
    else => fail out_of_turn()
  }
}

// This works even while the swapper is shutting down.
pub fn Link.resume(self) {
  claim Link.send called
  claim before Link.send(_, message) { message is :resume }

  as_cleanup(() => @send(:resume))
}

// Just dropping the connection could reset it, and the game would lose a resume that's on its way.
pub fn Link.close(take self) {
  as_cleanup(() => tasks.limit_waits(linger, () => {
    Net.shutdown(@connection)
    while (@connection.next() catch _ { none }) is not none {}
  }))
}

fn Link.send(self, message: ToGame) {
  line = json.encode(message) + "\n"
  tasks.limit_waits(@reply_timeout, () => @connection.add(line)) catch e { fail lost(e) }
}

fn Link.reply(edit self) -> FromGame {
  timeout = @reply_timeout
  tasks.limit_waits(timeout, () => @receive()) else fail too_slow(timeout)
}

// Returns none if the task is canceled or out of time, which loses no input.
fn Link.receive(edit self) -> FromGame? {
  has_line = @connection.next_line(edit @lines) catch e {
    if e.cause is :stopped | :timed_out { return none }
    fail lost(e)
  }

  if not has_line { fail Lost { reason: "it closed the connection" } }
  json.decode<FromGame>(@lines.line()) catch e {
    fail Lost { reason: "it sent a message that can't be read: {e}" }
  }
}

fn out_of_turn() -> Lost { Lost { reason: "it sent a message out of turn" } }

pub fn stopping() -> Lost { Lost { reason: "the swapper is stopping" } }

fn too_slow(timeout: Duration) -> Lost {
  if tasks.is_canceled() {
    stopping()
  } else {
    Lost { reason: "it didn't answer within {timeout}" }
  }
}

fn lost(failure: error.Error) -> Lost {
  if tasks.is_canceled() { return stopping() }
  if failure.cause is :gone { return Lost { reason: "the connection was lost" } }
  Lost { reason: "the connection failed: {failure}" }
}
