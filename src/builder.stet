// Keeps track of which modules have to be compiled, as their files change.
import codec
import graph
import sha256
import ./builds { Build, Declaration, Entry, Holdup, Module }
import ./sources { Header, Ties }

// What reading one module's file gave.
pub type Source = contents(List<u8>) | read_failed(reason: Text)

pub type Compiled = code(List<u8>) | failed(reason: Text)

type Unit { source: Source, header: Header, result: Compiled? }

// `retries` has the modules that have failed, and whose files and imports haven't changed since.
pub type Builder { units: Map<Text, Unit>, retries: Set<Text> }
  claim every name, unit in @units { is_faithful(name, unit) }

// Whether the unit's declarations are its file's, or it has failed because they can't be read.
spec fn is_faithful(name: Text, unit: Unit) -> Bool {
  unit.header.ties == ties_of(name, unit.source) and match declared(name, unit.source) {
    some(header) => identical(unit.header, header)
    none => unit.result is some(:failed(_))
  }
}

// Whether the builder has just these files, as they are here.
pub spec fn Builder.has_sources(self, files: Map<Text, Source>) -> Bool {
  (every name, source in files { @units.has(name) and @units[name].source == source })
    and (every name, _ in @units { files.has(name) })
}

// What a file declares, or none if that can't be read.
fn declared(name: Text, source: Source) -> Header? {
  read_header(name, source) catch _ { none }
}

// What a file imports and carries, even if its other declarations can't be read.
fn ties_of(name: Text, source: Source) -> Ties {
  read_header(name, source).ties catch e { e.ties }
}

// A name that isn't allowed doesn't stop a file's declarations from being read.
fn flaw_of(name: Text, source: Source) -> Holdup {
  if can_parse(name, source) { :failed_to_compile } else { :unreadable_declarations }
}

fn can_parse(name: Text, source: Source) -> Bool {
  _ = parse(name, source) catch _ { return false }
  true
}

pub fn Builder.new() -> Builder { Builder { units: Map(), retries: Set() } }

// Replaces all the sources. A module's code is kept only if neither it nor anything that it
// imports, however indirectly, has changed. A failure isn't kept, so saving again is a way to
// retry.
pub fn Builder.set_sources(edit self, files: Map<Text, Source>) {
  claim @has_sources(files)

  // Code is only kept for a file that hasn't changed.
  claim every name, unit in @units {
    if unit.result is some(:code(_)) {
      (old @units).get(name) is some(was)
        and was.source == unit.source
        and was.result == unit.result
    }
  }

  var units = Map<Text, Unit>()
  for name, _ in files {
    invariant every key: Text { units.has(key) == (files.has(key) and not _rest.has(key)) }
    invariant every key, done in units {
      done.source == files[key] and is_faithful(key, done) and done.result is not some(:code(_))
    }

    units[name] = read_unit(name, files)
  }

  stale = @with_importers(@edited_in(files))
  prove every name, unit in @units { stale.has(name) or files.get(name) == unit.source }

  for name, unit in @units {
    invariant every key: Text { units.has(key) == files.has(key) }
    invariant every key, now in units { now.source == files[key] and is_faithful(key, now) }
    invariant every key, now in units {
      if now.result is some(:code(_)) {
        @units.get(key) is some(was) and was.source == now.source and was.result == now.result
      }
    }

    if not stale.has(name) and unit.result is some(:code(_)) { units[name].result = unit.result }
  }

  for (name, _) in @failures() { @retries.add(name) }
  @retries.retain(name => not stale.has(name))
  @units = units
}

pub fn Builder.has_source(self, name: Text, source: Source) -> Bool {
  @units.get(name) is some(unit) and unit.source == source
}

// The modules that these files add, remove or change.
pub fn Builder.edited_in(self, files: Map<Text, Source>) -> List<Text> {
  claim every name: Text {
    result.has(name) == (@units.get(name)?.source != files.get(name))
  }

  files.keys().filter(name => not @has_source(name, files[name]))
    + @units.keys().filter(name => not files.has(name))
}

// These modules, and all that import them, however indirectly.
pub fn Builder.with_importers(self, names: [Text]) -> Set<Text> {
  claim every name in names { result.has(name) }
  claim every name, unit in @units {
    every target in unit.header.ties.imports {
      if result.has(target) { result.has(name) }
    }
  }

  importers = @importers()
  graph.reachable(names, name => importers.get(name) else [])
}

fn Builder.importers(self) -> Map<Text, List<Text>> {
  claim every name, unit in @units {
    every target in unit.header.ties.imports { result.get(target) is some(all) and all.has(name) }
  }

  var importers = Map<Text, List<Text>>()
  for name, unit in @units {
    for target in unit.header.ties.imports { importers.get_or_insert(target, []).push(name) }
  }

  importers
}

// A module with a mistake that we can see for ourselves isn't sent to the compiler.
fn read_unit(name: Text, files: Map<Text, Source>) -> Unit {
  claim files.get(name) == result.source and is_faithful(name, result)
  claim result.result is not some(:code(_))

  source = files[name]
  header = read_header(name, source) catch e {
    return Unit { source, header: Header { ties: e.ties }, result: :failed(e.reason) }
  }

  if header.ties.imports.first_where(target => not files.has(target)) is some(missing) {
    return Unit { source, header, result: :failed("it imports {missing}, which doesn't exist") }
  }

  Unit { source, header, result: none }
}

fn read_header(name: Text, source: Source) -> Header {
  if sources.is_name(name) { return parse(name, source) }

  // This may be a module that was renamed, so its sources have to be kept.
  ties = parse(name, source).ties catch e { e.ties }
  reason = "a module's name may only have letters, digits, _ and -"
  fail sources.InvalidHeader { reason, ties: Ties { carries: ties.carries } }
}

fn parse(name: Text, source: Source) -> Header {
  match source {
    :contents(bytes) => sources.parse_header(name, bytes)
    :read_failed(reason) => fail sources.InvalidHeader { reason }
  }
}

// The modules that are waiting for the compiler.
pub fn Builder.pending(self) -> List<Text> {
  @units.filter_map((name, unit) => if unit.result is none { copy name } else { none })
}

// Whether a pending module is only being tried again.
pub fn Builder.is_retry(self, name: Text) -> Bool { @retries.has(name) }

// Takes the compiler's answer for a pending module.
pub fn Builder.record(edit self, name: Text, take compiled: Compiled) {
  require @units.has(name) and @units[name].result is none
  claim every other: Text { @units.get(other)?.source == (old @units).get(other)?.source }
  claim @units[name].result == compiled
  claim every other: Text {
    other == name or identical(@units.get(other), (old @units).get(other))
  }

  @units[name].result = compiled
}

// Each module that failed, with the reason.
pub fn Builder.failures(self) -> List<(Text, Text)> {
  @units.filter_map((name, unit) => if unit.result is some(:failed(reason)) {
    (copy name, copy reason)
  } else {
    none
  })
}

// Returns the modules as they stand, whether or not any is pending.
pub fn Builder.build(self) -> Build {
  // Sessions unload a module that a build leaves out, so it has every file's, even a failed one's.
  claim every name: Text { result.has(name) == @units.has(name) }

  claim every name, entry in result {
    @units.get(name) is some(unit) and is_entry_of(entry, name, unit)
  }

  // These are the modules that hold back losses.
  claim every name, entry in result {
    @units.get(name) is some(unit)
      and entry.has_unreadable_declarations() == not can_parse(name, unit.source)
  }

  var build = Build()
  for name, unit in @units {
    Header { ties, fields, drops } = unit.header
    build[name] = match unit.result {
      some(:code(code)) => {
        declaration = Declaration { version: version_of(code), imports: ties.imports, fields }
        :compiled(Module { declaration, code, carries: ties.carries, drops })
      }
      some(:failed(_)) => :unready(ties, flaw_of(name, unit.source))
      none => :unready(ties, :compiling)
    }
  }

  build
}

// Whether the entry has the compiler's verdict and code, and the declarations of the file.
spec fn is_entry_of(entry: Entry, name: Text, unit: Unit) -> Bool {
  match entry {
    :compiled(module) => unit.result is some(:code(code))
      and module.code == code
      and module.declaration.version == version_of(code)
      and declared(name, unit.source) is some(header)
      and module.declaration.imports == header.ties.imports
      and identical(module.declaration.fields, header.fields)
      and module.carries == header.ties.carries
      and module.drops == header.drops
    :unready(ties, :compiling) => unit.result is none and ties == ties_of(name, unit.source)
    :unready(ties, _) => unit.result is some(:failed(_)) and ties == ties_of(name, unit.source)
  }
}

fn version_of(code: [u8]) -> Text { codec.hex(sha256.sha256(code)) }
