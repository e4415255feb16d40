fn start_all(edit pool: Pool) -> List<Text> {
  var names = List<Text>()
  while pool.start_next() is some(name) { names.push(name) }
  names
}

test "the newest edits start first, and retries start last" {
  var pool = Pool.new()
  pool.add(["a", "b"], ["x"])
  pool.add(["c", "d"], ["y"])
  expect start_all(edit pool) == ["c", "d", "a", "b", "x", "y"]
}

test "while a save settles, the other edits still start, and retries don't" {
  var pool = Pool.new()
  pool.add(["a", "b"], ["x", "y"])
  pool.stop(Set.of(["a", "x"]))
  expect start_all(edit pool) == ["b"]
  pool.add(["a"], [])
  expect start_all(edit pool) == ["a", "y"]
}

test "a compile that was stopped ends before its module's next, and its answer is dropped" {
  var pool = Pool.new()
  pool.add(["a"], [])
  expect start_all(edit pool) == ["a"]
  pool.stop(Set.of(["a"]))
  pool.add(["a", "b"], ["x"])
  expect start_all(edit pool) == ["b"]
  pool.finish("a", :failed("it was stopped"))
  expect not pool.has_answers() and start_all(edit pool) == ["a", "x"]
  pool.finish("a", :code("v2"))
  expect pool.take_answers() == Map.of_pairs([("a", Compiled.code("v2"))])
}

test "stopping one compile frees its job, and the others run on" with Compiles = Pool.new() {
  Compiles.add(["a", "b", "c", "d"], [])
  tasks.cancel_when(
    () => {
      _ = tasks.sleep(1s)
      Compiles.stop(Set.of(["a"]))
      _ = tasks.sleep(2500ms)
      expect Compiles.take_answers().keys() == ["b"]
      _ = tasks.sleep(1s)
      expect Compiles.take_answers().keys() == ["c"]
    },
    () => work(2, name => {
      _ = tasks.sleep(3s)
      :code(copy name.bytes)
    }),
  )
}
