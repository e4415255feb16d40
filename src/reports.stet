// Tells the scripter what happened. Reports are queued, so that a terminal that isn't being read
// can't keep a game paused.
import io
import printf
import tasks

pub shared port Reports = Backlog { add, is_empty, take_all }

pub type Backlog { text: Text = "" }

const added = tasks.Notify.new()

pub fn Backlog.new() -> Backlog { Backlog {} }

// A report's later lines are indented, so that a game's or a compiler's text can't pass for a
// report of its own.
pub fn Backlog.add(edit self, report: Str) {
  lines =
    report.trim_end().lines().map(line => printf.replace_control_chars(line.replace("\t", "  ")))
  @text.add("{lines.join("\n    ")}\n")
  added.wake_all()
}

pub fn Backlog.is_empty(self) -> Bool { @text.is_empty() }

pub fn Backlog.take_all(edit self) -> Text { replace(edit @text, "") }

// Prints reports as they come, until the task is canceled.
pub fn keep_printing() {
  while not tasks.is_canceled() and added.wait_until(forever, () => not Reports.is_empty()) {
    flush()
  }
}

pub fn flush() {
  if not Reports.is_empty() { as_cleanup(() => io.write_stdout(Reports.take_all())) }
}
