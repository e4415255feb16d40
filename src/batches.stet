// Decides when the compiler's answers go to sessions. Each save's compiles make a batch, whose
// answers wait a little for each other, so that a quick save takes one pause.
import ./units { Compiled }

// Compiles that end within half a second have to go together, and each outcome within a second.
const patience = 700ms

// `due` is when the batch goes ahead without the `unanswered`. It's none while it has no news.
type Batch { unanswered: Set<Text>, answers: Map<Text, Compiled>, due: MonotonicTime? }

// From the oldest to the newest.
pub type Batches { all: List<Batch> }

pub fn Batches.new() -> Batches { Batches { all: [] } }

// A save is news even before any answer, since it may have removed or broken a module.
pub fn Batches.add(edit self, names: [Text], now: MonotonicTime) {
  @all.push(Batch { unanswered: Set.of(names), answers: Map(), due: now + patience })
}

pub fn Batches.has(self, name: Text) -> Bool {
  @all.any(batch => batch.unanswered.has(name) or batch.answers.has(name))
}

pub fn Batches.discard(edit self, names: Set<Text>) {
  claim every name in names { not @has(name) }

  for edit batch in @all {
    batch.unanswered.retain(name => not names.has(name))
    batch.answers.retain((name, _) => not names.has(name))
  }
}

pub fn Batches.answer(edit self, name: Text, take compiled: Compiled, now: MonotonicTime) {
  edit batch = @all.first_where(batch => batch.unanswered.has(name))
    else panic("only a module in a batch is compiled")
  batch.unanswered.swap_remove(name)
  batch.answers[name] = compiled
  if batch.due is none { batch.due = now + patience }
}

// When `take_ready` should be called, if no more answers come. An older batch isn't hurried when
// it's complete, since a newer save may just have taken its last compile over.
pub fn Batches.next_due(self, now: MonotonicTime) -> MonotonicTime? {
  if @all.last() is some(newest) and newest.unanswered.is_empty() { return now }
  @all.filter_map(batch => batch.due).min()
}

// Takes the answers of each batch that's complete, or has waited long enough.
pub fn Batches.take_ready(edit self, now: MonotonicTime) -> Map<Text, Compiled> {
  var ready = Map<Text, Compiled>()
  for edit batch in @all {
    if batch.unanswered.is_empty() or (batch.due is some(due) and due <= now) {
      for name, compiled in replace(edit batch.answers, Map()) { ready[name] = compiled }
      batch.due = none
    }
  }

  @all.retain(batch => not batch.unanswered.is_empty())
  ready
}
