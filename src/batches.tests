// Returns the modules whose answers go to sessions at this time, or none if nothing is due.
fn Batches.sent_at(edit self, now: MonotonicTime) -> List<Text>? {
  if try @next_due(now) <= now { @take_ready(now).keys() } else { none }
}

test "a save's answers go together as soon as the last is in" {
  var batches = Batches.new()
  start = Clock.monotonic()
  batches.add(["a", "b"], start)
  batches.answer("a", :code([]), start)
  expect batches.sent_at(start + 500ms) is none
  batches.answer("b", :failed("no"), start + 500ms)
  expect batches.sent_at(start + 500ms) == ["a", "b"]
  expect batches.sent_at(start + 1h) is none
}

test "a compile that hangs delays each other answer by less than a second" {
  var batches = Batches.new()
  start = Clock.monotonic()
  batches.add(["a", "b", "hangs"], start)
  batches.answer("a", :code([]), start)
  expect batches.sent_at(start + 900ms) == ["a"]
  expect batches.sent_at(start + 5s) is none
  batches.answer("b", :code([]), start + 5s)
  expect batches.sent_at(start + 5900ms) == ["b"]
  expect batches.has("hangs") and not batches.has("b")
}

test "a newer save neither waits for an older one, nor splits it" {
  var batches = Batches.new()
  start = Clock.monotonic()
  batches.add(["a", "b"], start)
  batches.answer("a", :code([]), start)
  batches.add(["c"], start + 200ms)
  batches.answer("c", :code([]), start + 200ms)
  expect batches.sent_at(start + 200ms) == ["c"]
  batches.answer("b", :code([]), start + 400ms)
  expect batches.sent_at(start + 400ms) == ["a", "b"]
}

test "what's left of a batch goes with the save that took over its other compiles" {
  var batches = Batches.new()
  start = Clock.monotonic()
  batches.add(["a", "b", "c"], start)
  for name in ["a", "b"] { batches.answer(name, :code([]), start) }
  batches.discard(Set.of(["b", "c"]))
  batches.add(["c"], start + 200ms)
  expect batches.sent_at(start + 200ms) is none
  batches.answer("c", :code([]), start + 300ms)
  expect batches.sent_at(start + 300ms) == ["a", "c"]
}
