import ./sources { Ties }

const chain = [("a", "import b\n---"), ("b", "import c\n---"), ("c", "---"), ("d", "---")]

fn files_of(files: [(Str, Str)]) -> Map<Text, Source> {
  Map.of(files, ((name, text)) => (copy name, Source.contents(copy text.bytes)))
}

fn built(files: [(Str, Str)]) -> Builder {
  var builder = Builder.new()
  builder.set_sources(files_of(files))
  for name in builder.pending() { builder.record(name, :code(copy name.bytes)) }
  builder
}

fn pending_after(name: Str, text: Str) -> List<Text> {
  var builder = built(chain), files = files_of(chain)
  files[name] = :contents(copy text.bytes)
  builder.set_sources(files)
  builder.pending()
}

test "an edit recompiles the module and all that import it, and nothing else" {
  expect pending_after("c", "---\nedited") == ["a", "b", "c"]
  expect pending_after("a", "import b\n---\nedited") == ["a"]
  expect pending_after("c", "---").is_empty()
  expect pending_after("new", "import c\n---") == ["new"]
}

test "a module is in the build as compiling until it has a result" {
  var builder = Builder.new()
  builder.set_sources(files_of([("a", "---"), ("b", "import a\n---")]))
  builder.record("a", :code([]))
  expect builder.build()["a"] is :compiled(_)
    and builder.build()["b"] == :unready(Ties { imports: ["a"] }, :compiling)
  builder.record("b", :failed("no"))
  expect builder.build()["a"] is :compiled(_)
    and builder.build()["b"] == :unready(Ties { imports: ["a"] }, :failed_to_compile)
}

test "a failed compile is tried again at the next save" {
  var builder = built(chain[..3])
  builder.set_sources(files_of(chain))
  builder.record("d", :failed("it timed out"))
  builder.set_sources(files_of(chain))
  expect builder.pending() == ["d"] and builder.is_retry("d")
  builder.set_sources(files_of(chain))
  expect builder.is_retry("d")
  builder.set_sources(files_of([("d", "---\nedited")]))
  expect builder.pending() == ["d"] and not builder.is_retry("d")
}

test "removing a module breaks the one that imports it, until it's back" {
  var builder = built(chain)
  builder.set_sources(files_of(chain[..2]))
  expect builder.failures() == [("b", "it imports c, which doesn't exist")]
  builder.set_sources(files_of(chain[..3]))
  expect builder.failures().is_empty() and builder.pending() == ["a", "b", "c"]
}

test "a bad name, bad declarations and an unreadable file fail without the compiler" {
  var builder = Builder.new(), files = files_of([("a copy", "---"), ("b", "")])
  files["c"] = :read_failed("permission denied")
  builder.set_sources(files)
  expect builder.pending().is_empty()
  expect builder.failures() == [
    ("a copy", "a module's name may only have letters, digits, _ and -"),
    ("b", "the declarations have to end with a line of ---"),
    ("c", "permission denied"),
  ]
  expect builder.build().map((_, entry) => entry.has_unreadable_declarations())
    == [false, true, true]
}

type Node = Int where 0 <= it < 4
type Edit = save(Node, imports: Node?, body: Bool) | damage(Node) | remove(Node)

// Stands in for a compiler whose output depends on everything that the module imports.
fn compile_pending(edit builder: Builder, files: Map<Text, Source>) {
  for name in builder.pending() {
    var code = List<u8>(), next = copy name
    for _ in 0..4 {
      some(:contents(bytes)) = files.get(next) else break
      code.extend(bytes)
      header = sources.parse_header(next, bytes) catch _ { break }
      next = header.ties.imports.first() else break
    }

    builder.record(name, :code(code))
  }
}

test "any series of edits, some of them interrupted, builds as a fresh start would" (
  edits: [(Edit, Bool)],
) {
  var builder = Builder.new(), files = Map<Text, Source>()
  for (change, is_interrupted) in edits {
    match change {
      :save(node, imports, body) => {
        line = if imports is some(target) { "import {target}" } else { "" }
        files["{node}"] = :contents(concat(["{line}\n---\n{body}"]))
      }
      :damage(node) => files["{node}"] = :contents([])
      :remove(node) => files.swap_remove("{node}")
    }

    builder.set_sources(files)
    if is_interrupted { continue }
    compile_pending(edit builder, files)

    var fresh = Builder.new()
    fresh.set_sources(files)
    compile_pending(edit fresh, files)
    expect builder.build() == fresh.build()
  }
}
