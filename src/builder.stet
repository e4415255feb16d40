// Keeps track of which modules have to be compiled, as their files change.
import codec
import graph
import sha256
import ./builds { Build, Declaration, Module }
import ./sources { Header }

// What reading one module's file gave.
pub type Source = contents(List<u8>) | unreadable(reason: Text)

pub type Compiled = code(List<u8>) | failed(reason: Text)

type Unit { source: Source, header: Header, result: Compiled? }

pub type Builder { units: Map<Text, Unit> }

pub fn Builder.new() -> Builder { Builder { units: Map() } }

// Replaces all the sources. A module's code is kept only if neither it nor anything that it
// imports, however indirectly, has changed. A failure isn't kept, so saving again is a way to
// retry.
pub fn Builder.set_sources(edit self, files: Map<Text, Source>) {
  var units = Map<Text, Unit>(), importers = Map<Text, List<Text>>()
  for name, _ in files {
    unit = read_unit(name, files)
    for target in unit.header.imports { importers.get_or_insert(target, []).push(name) }
    units[name] = unit
  }

  edited =
    (units.keys() + @units.keys()).filter(name => @units.get(name)?.source != files.get(name))
  stale = graph.reachable(edited, name => importers.get(name) else [])
  for name, unit in @units {
    if not stale.has(name) and unit.result is some(:code(_)) { units[name].result = unit.result }
  }

  @units = units
}

// A module with a mistake that we can see for ourselves isn't sent to the compiler.
fn read_unit(name: Text, files: Map<Text, Source>) -> Unit {
  source = files[name]
  header = read_header(name, source) catch e {
    return Unit { source, header: Header {}, result: :failed(e.reason) }
  }

  if header.imports.first_where(target => not files.has(target)) is some(missing) {
    return Unit { source, header, result: :failed("it imports {missing}, which doesn't exist") }
  }

  Unit { source, header, result: none }
}

fn read_header(name: Text, source: Source) -> Header {
  if not sources.is_name(name) {
    fail sources.InvalidHeader { reason: "a module's name may only have letters, digits, _ and -" }
  }

  match source {
    :contents(bytes) => sources.parse_header(bytes)
    :unreadable(reason) => fail sources.InvalidHeader { reason }
  }
}

// The modules that are waiting for the compiler.
pub fn Builder.pending(self) -> List<Text> {
  @units.filter_map((name, unit) => if unit.result is none { copy name } else { none })
}

pub fn Builder.record(edit self, name: Text, take result: Compiled) { @units[name].result = result }

// Each module that failed, with the reason.
pub fn Builder.failures(self) -> List<(Text, Text)> {
  @units.filter_map((name, unit) => if unit.result is some(:failed(reason)) {
    (copy name, copy reason)
  } else {
    none
  })
}

// Returns none while any module is pending.
pub fn Builder.finish(self) -> Build? {
  // Sessions are only ever offered code that the compiler accepted.
  claim if result is some(build) {
    every name, entry in build {
      if entry is :compiled(module) {
        @units.has(name) and @units[name].result is some(:code(code)) and module.code == code
      }
    }
  }

  var build = Build()
  for name, unit in @units {
    Header { imports, fields } = unit.header
    build[name] = match try unit.result {
      :code(code) => {
        version = codec.hex(sha256.sha256(code))
        :compiled(Module { declaration: Declaration { version, imports, fields }, code })
      }
      :failed(_) => :broken(imports)
    }
  }

  build
}
