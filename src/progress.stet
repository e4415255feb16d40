// Follows each save's compiles, from the pool to the build that sessions are sent.
import ./batches { Batches }
import ./builder { Builder }
import ./units { Source }
import ./builds { Snapshot }
import ./pool { Compiles }
import ./reports { Reports }

// A module is in a batch from when its compile is queued until the builder has the answer.
pub type Progress {
  pub readonly builder: Builder = Builder.new(),
  batches: Batches = Batches.new(),
  known: Set<Text> = Set(),
  save_number: Int = 0,
  reported_failures: Set<Text> = Set(),  // since the last save
}

pub fn Progress.new() -> Progress { Progress {} }

// Notes that these modules have files.
pub fn Progress.note_files(edit self, names: [Text]) { @known.extend(names) }

// Stops or discards the compiles that may have read these modules' files as they were being saved.
pub fn Progress.discard(edit self, saved: [Text]) {
  // The pool stops just those, and no batch keeps an answer for one.
  claim every name in @builder.with_importers(saved) { not @batches.has(name) }
  claim any Compiles.stop(stopped) returned _ { stopped == @builder.with_importers(saved) }

  affected = @builder.with_importers(saved)
  if affected.any(name => @batches.has(name)) {
    Reports.add("build: starting again, after a newer save")
  }

  Compiles.stop(affected)
  @batches.discard(affected)
}

// Queues the compiles that these files need, apart from those that are already under way.
pub fn Progress.start(edit self, files: Map<Text, Source>) {
  @discard(@builder.edited_in(files))
  @builder.set_sources(files)
  @save_number += 1
  @reported_failures.clear()

  names = @builder.pending().filter(name => not @batches.has(name))
  @batches.add(names, Clock.monotonic())
  Compiles.add(
    names.filter(name => not @builder.is_retry(name)),
    names.filter(name => @builder.is_retry(name)),
  )
}

// Takes in the pool's answers, and returns when there will next be something to publish.
pub fn Progress.collect(edit self, now: MonotonicTime) -> MonotonicTime? {
  for name, compiled in Compiles.take_answers() { @batches.answer(name, compiled, now) }
  @batches.next_due(now)
}

// Gives the builder the answers that are ready, and reports them.
pub fn Progress.advance(edit self, now: MonotonicTime) -> Snapshot {
  ready = @batches.take_ready(now)
  answered = @builder.pending().filter(name => ready.has(name))
  for name in answered { @builder.record(name, ready[name]) }
  @report(answered)
  Snapshot { build: @builder.build(), known: @known, save_number: @save_number }
}

fn Progress.report(edit self, answered: [Text]) {
  failures = Map.of_pairs(@builder.failures())
  compiled = answered.filter(name => not failures.has(name))
  if not compiled.is_empty() { Reports.add("build: compiled {compiled.join(", ")}") }
  for name, reason in failures {
    if @reported_failures.add(name) { Reports.add("build: {name} failed: {reason}") }
  }

  if compiled.is_empty() and failures.is_empty() and @builder.pending().is_empty() {
    Reports.add("build: nothing to compile")
  }
}
