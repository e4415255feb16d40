// Runs the user's compiler.
import cli
import exec
import system
import ./units { Compiled }

// These only stop a compiler that's stuck in a loop from taking all the memory, or the terminal.
const max_output_bytes = 256 << 20
const max_reason_bytes = 64 << 10

pub data Compiler { program: cli.Setting, timeout: Duration }

pub fn Compiler.compile(self, file: Path) -> Compiled {
  // What a compiler printed is only taken for code if it exited with 0.
  claim if result is :code(code) {
    any exec.run(_, _, _, _, _, _) returned run {
      run.status is :exited(0) and run.unchecked_output == code
    }
  }

  // However much it prints, only so much is read, and only so much is kept to report.
  claim before exec.run(max_output_bytes: limit) { limit <= max_output_bytes }
  claim if result is :failed(reason) { reason.size <= max_reason_bytes }

  program = @program.setting()
  run = exec.run(
    "{program} {exec.any_argument(file)}",
    timeout: @timeout,
    max_output_bytes: max_output_bytes,
  ) catch e {
    return :failed(explanation("{e}", e.result.error))
  }

  if run.output_if_ok() is some(code) { return :code(code) }
  ending = if run.status is :killed(signal) {
    "was killed by signal {signal}"
  } else {
    "exited with {run.code()}"
  }

  // Some compilers print their errors on standard output.
  message = if run.error.is_empty() { run.unchecked_output } else { run.error }
  :failed(explanation("the compiler {ending}", message))
}

// The start of a long message is kept, since later errors tend to follow from the first.
fn explanation(summary: Str, message: [u8]) -> Text {
  claim result.size <= max_reason_bytes

  cut_short = "\n(the rest is left out)"
  text = "{summary}\n{message.first_items(max_reason_bytes).utf8_lossy()}"
  if text.size <= max_reason_bytes { return text }
  text.first_bytes(max_reason_bytes - cut_short.size) + cut_short
}
