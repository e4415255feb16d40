// Runs compiles a few at a time, and stops some of them while the others run on.
import tasks
import ./units { Compiled }

pub shared port Compiles = Pool {
  add,
  stop,
  start_next,
  is_wanted,
  finish,
  has_answers,
  take_answers,
}

// The last of `edits` or `retries` starts first. `running` says whether each compile is still
// wanted, or is being stopped.
pub type Pool {
  edits: List<Text> = [],
  retries: List<Text> = [],
  is_settling: Bool = false,
  running: Map<Text, Bool> = Map(),
  answers: Map<Text, Compiled> = Map(),
}

const changed = tasks.Notify.new()
const answered = tasks.Notify.new()

pub fn Pool.new() -> Pool { Pool {} }

// These edits get the next free jobs, ahead of any backlog. Retries start last.
pub fn Pool.add(edit self, edits: [Text], retries: [Text]) {
  @edits.append(edits.reversed())
  @retries = retries.reversed() + @retries
  @is_settling = false
  changed.wake_all()
}

// Forgets these modules' compiles, however far they've got. No retry starts until the next `add`,
// or it could take the job that one of these is about to need again.
pub fn Pool.stop(edit self, names: Set<Text>) {
  claim every name: Text {
    @is_wanted(name) == ((old self).is_wanted(name) and not names.has(name))
  }

  claim every name: Text {
    @answers.get(name) == if names.has(name) { none } else { (old @answers).get(name) }
  }

  @edits.retain(name => not names.has(name))
  @retries.retain(name => not names.has(name))
  for name, edit is_wanted in @running {
    if names.has(name) { is_wanted = false }
  }

  @answers.retain((name, _) => not names.has(name))
  @is_settling = true
  changed.wake_all()
}

pub fn Pool.start_next(edit self) -> Text? {
  // A retry never starts ahead of an edit.
  claim if result is some(name) { (old @edits).is_empty() or (old @edits).has(name) }

  // A module's compile waits for its last one to end, since the two might use the same files.
  claim if result is some(name) { not (old @running).has(name) }

  edit queue = if @edits.is_empty() and not @is_settling { @retries } else { @edits }
  name = queue.remove(try queue.find_last_where(name => not @running.has(name)))
  @running[name] = true
  name
}

pub fn Pool.is_wanted(self, name: Text) -> Bool { @running.get(name) == true }

pub fn Pool.finish(edit self, name: Text, take compiled: Compiled) {
  // An answer is only kept if its compile hasn't been stopped.
  claim every other: Text {
    @answers.get(other)
      == if other == name and (old self).is_wanted(name) {
        some(old compiled)
      } else {
        (old @answers).get(other)
      }
  }

  if @running.swap_remove(name) == true {
    @answers[name] = compiled
    answered.wake_all()
  } else {
    changed.wake_all()
  }
}

pub fn Pool.has_answers(self) -> Bool { not @answers.is_empty() }

pub fn Pool.take_answers(edit self) -> Map<Text, Compiled> { replace(edit @answers, Map()) }

// Compiles what's added, until the task is canceled. A compiler that's being stopped keeps its job
// until it has ended.
pub fn work(jobs: Int, compile: concurrent fn(Str) -> Compiled) {
  tasks.workers(
    max_tasks: jobs,
    () => changed.wait_for_item(() => Compiles.start_next()),
    name => {
      compiled = tasks.cancel_when(
        () => compile(name),
        () => {
          _ = changed.wait_until(forever, () => not Compiles.is_wanted(name))
        },
      )
      Compiles.finish(name, compiled)
    },
  )
}

pub fn wait_for_answers(timeout: Duration) {
  _ = answered.wait_until(timeout, () => Compiles.has_answers())
}
