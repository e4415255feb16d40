// Keeps track of which modules have to be compiled, as their files change.
import graph
import ./builds { Build }
import ./units { Compiled, Source, Unit, is_faithful }

// `retries` has the modules that have failed, and whose files and imports haven't changed since.
pub type Builder { units: Map<Text, Unit>, retries: Set<Text> }
  claim every name, unit in @units { is_faithful(name, unit) }

// Whether the builder has just these files, as they are here.
pub spec fn Builder.has_sources(self, files: Map<Text, Source>) -> Bool {
  (every name, source in files { @units.has(name) and @units[name].source == source })
    and (every name, _ in @units { files.has(name) })
}

pub fn Builder.new() -> Builder { Builder { units: Map(), retries: Set() } }

// Replaces all the sources. A module's code is kept only if neither it nor anything that it
// imports, however indirectly, has changed. A failure isn't kept, so saving again is a way to
// retry.
pub fn Builder.set_sources(edit self, files: Map<Text, Source>) {
  claim @has_sources(files)

  // Code is only kept for a file that hasn't changed.
  claim every name, unit in @units {
    if unit.result is some(:code(_)) {
      (old @units).get(name) is some(was)
        and was.source == unit.source
        and was.result == unit.result
    }
  }

  var next = Map<Text, Unit>()
  for name, _ in files {
    invariant every key: Text { next.has(key) == (files.has(key) and not _rest.has(key)) }
    invariant every key, done in next {
      done.source == files[key] and is_faithful(key, done) and done.result is not some(:code(_))
    }

    next[name] = units.read(name, files)
  }

  stale = @with_importers(@edited_in(files))
  prove every name, unit in @units { stale.has(name) or files.get(name) == unit.source }

  for name, unit in @units {
    invariant every key: Text { next.has(key) == files.has(key) }
    invariant every key, now in next { now.source == files[key] and is_faithful(key, now) }
    invariant every key, now in next {
      if now.result is some(:code(_)) {
        @units.get(key) is some(was) and was.source == now.source and was.result == now.result
      }
    }

    if not stale.has(name) and unit.result is some(:code(_)) { next[name].result = unit.result }
  }

  for (name, _) in @failures() { @retries.add(name) }
  @retries.retain(name => not stale.has(name))
  @units = next
}

pub fn Builder.has_source(self, name: Text, source: Source) -> Bool {
  @units.get(name) is some(unit) and unit.source == source
}

// The modules that these files add, remove or change.
pub fn Builder.edited_in(self, files: Map<Text, Source>) -> List<Text> {
  claim every name: Text {
    result.has(name) == (@units.get(name)?.source != files.get(name))
  }

  files.keys().filter(name => not @has_source(name, files[name]))
    + @units.keys().filter(name => not files.has(name))
}

// These modules, and all that import them, however indirectly.
pub fn Builder.with_importers(self, names: [Text]) -> Set<Text> {
  claim every name in names { result.has(name) }
  claim every name, unit in @units {
    every target in unit.header.ties.imports {
      if result.has(target) { result.has(name) }
    }
  }

  importers = @importers()
  graph.reachable(names, name => importers.get(name) else [])
}

fn Builder.importers(self) -> Map<Text, List<Text>> {
  claim every name, unit in @units {
    every target in unit.header.ties.imports { result.get(target) is some(all) and all.has(name) }
  }

  var importers = Map<Text, List<Text>>()
  for name, unit in @units {
    for target in unit.header.ties.imports { importers.get_or_insert(target, []).push(name) }
  }

  importers
}

// The modules that are waiting for the compiler.
pub fn Builder.pending(self) -> List<Text> {
  @units.filter_map((name, unit) => if unit.result is none { copy name } else { none })
}

// Whether a pending module is only being tried again.
pub fn Builder.is_retry(self, name: Text) -> Bool { @retries.has(name) }

// Takes the compiler's answer for a pending module.
pub fn Builder.record(edit self, name: Text, take compiled: Compiled) {
  require @units.has(name) and @units[name].result is none
  claim every other: Text { @units.get(other)?.source == (old @units).get(other)?.source }
  claim @units[name].result == compiled
  claim every other: Text {
    other == name or identical(@units.get(other), (old @units).get(other))
  }

  @units[name].result = compiled
}

// Each module that failed, with the reason.
pub fn Builder.failures(self) -> List<(Text, Text)> {
  @units.filter_map((name, unit) => if unit.result is some(:failed(reason)) {
    (copy name, copy reason)
  } else {
    none
  })
}

// Returns the modules as they stand, whether or not any is pending.
pub fn Builder.build(self) -> Build {
  // Sessions unload a module that a build leaves out, so it has every file's, even a failed one's.
  claim every name: Text { result.has(name) == @units.has(name) }

  claim every name, entry in result {
    @units.get(name) is some(unit) and units.is_entry_of(entry, name, unit)
  }

  // These are the modules that hold back losses.
  claim every name, entry in result {
    @units.get(name) is some(unit)
      and entry.has_unreadable_declarations() == not units.can_parse(name, unit.source)
  }

  var build = Build()
  for name, unit in @units { build[name] = unit.entry() }
  build
}
