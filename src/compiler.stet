// Runs the user's compiler.
import cli
import exec
import system
import ./builder { Compiled }

pub data Compiler { program: cli.Setting, timeout: Duration }

pub fn Compiler.compile(self, file: Path) -> Compiled {
  // What a compiler printed is only taken for code if it exited with 0.
  claim if result is :code(code) {
    any exec.run(_, _, _, _, _, _) returned run {
      run.status is :exited(0) and run.unchecked_output == code
    }
  }

  program = @program.setting()
  run = exec.run("{program} {exec.any_argument(file)}", timeout: @timeout) catch e {
    return :failed("{e}\n{e.result.error.utf8_lossy()}")
  }

  if run.output_if_ok() is some(code) { return :code(code) }
  ending = if run.status is :killed(signal) {
    "was killed by signal {signal}"
  } else {
    "exited with {run.code()}"
  }

  // Some compilers print their errors on standard output.
  message = if run.error.is_empty() { run.unchecked_output } else { run.error }
  :failed("the compiler {ending}\n{message.utf8_lossy()}")
}
