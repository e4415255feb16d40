// Runs compiles a few at a time, and stops some of them while the others run on.
import tasks
import ./builder { Compiled }

pub shared port Compiles = Pool {
  add,
  stop,
  start_next,
  is_wanted,
  finish,
  has_answers,
  take_answers,
}

// `number` tells a module's compile from an earlier one that's still being stopped.
pub data Job { name: Text, number: Int }

pub type Pool {
  edits: Deque<Text> = Deque(),
  retries: Deque<Text> = Deque(),
  is_settling: Bool = false,
  running: Map<Text, Int> = Map(),
  started: Int = 0,
  answers: Map<Text, Compiled> = Map(),
}

const changed = tasks.Notify.new()
const answered = tasks.Notify.new()

pub fn Pool.new() -> Pool { Pool {} }

// These edits get the next free jobs, ahead of any backlog. Retries start last.
pub fn Pool.add(edit self, edits: [Text], retries: [Text]) {
  for _, name in reverse edits { @edits.push_front(name) }
  for name in retries { @retries.push_back(name) }
  @is_settling = false
  changed.wake_all()
}

// Forgets these modules' compiles, however far they've got. No retry starts until the next `add`,
// or it could take the job that one of these is about to need again.
pub fn Pool.stop(edit self, names: Set<Text>) {
  claim every name: Text {
    @running.get(name) == if names.has(name) { none } else { (old @running).get(name) }
  }

  claim every name: Text {
    @answers.get(name) == if names.has(name) { none } else { (old @answers).get(name) }
  }

  @edits.retain(name => not names.has(name))
  @retries.retain(name => not names.has(name))
  @running.retain((name, _) => not names.has(name))
  @answers.retain((name, _) => not names.has(name))
  @is_settling = true
  changed.wake_all()
}

pub fn Pool.start_next(edit self) -> Job? {
  // A retry never starts ahead of an edit.
  claim if not (old @edits).is_empty() { result is some(job) and job.name == (old @edits)[0] }

  name = try (@edits.pop_front() else if @is_settling { none } else { @retries.pop_front() })
  @started += 1
  @running[name] = @started
  Job { name, number: @started }
}

pub fn Pool.is_wanted(self, job: Job) -> Bool { @running.get(job.name) == job.number }

pub fn Pool.finish(edit self, job: Job, take compiled: Compiled) {
  // An answer goes to its own module, and only if its compile hasn't been stopped.
  claim every name: Text {
    @answers.get(name)
      == if name == job.name and (old @running).get(name) == job.number {
        some(old compiled)
      } else {
        (old @answers).get(name)
      }
  }

  if not @is_wanted(job) { return }
  @running.swap_remove(job.name)
  @answers[job.name] = compiled
  answered.wake_all()
}

pub fn Pool.has_answers(self) -> Bool { not @answers.is_empty() }

pub fn Pool.take_answers(edit self) -> Map<Text, Compiled> { replace(edit @answers, Map()) }

// Compiles what's added, until the task is canceled. A compiler that's being stopped keeps its job
// until it has ended.
pub fn work(jobs: Int, compile: concurrent fn(Str) -> Compiled) {
  tasks.workers(
    max_tasks: jobs,
    () => changed.wait_for_item(() => Compiles.start_next()),
    job => {
      compiled = tasks.cancel_when(
        () => compile(job.name),
        () => {
          _ = changed.wait_until(forever, () => not Compiles.is_wanted(job))
        },
      )
      Compiles.finish(job, compiled)
    },
  )
}

pub fn wait_for_answers(timeout: Duration) {
  _ = answered.wait_until(timeout, () => Compiles.has_answers())
}
