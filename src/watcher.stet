// Watches the folder of modules, and makes a new build after each save.
import file_watch { TreeWatch }
import io
import system
import tasks
import ./builder { Builder, Compiled, Source }
import ./builds { Build }
import ./compiler { Compiler }
import ./reports { Reports }

const extension = ".module"

pub data Watcher { folder: Path, compiler: Compiler, jobs: Int, settle: Duration }

// Passes each build to `publish`, until the task is canceled. It fails if the folder can't be read.
pub fn Watcher.run(self, publish: fn(take Build)) {
  // A build only starts after a wait in which nothing was saved.
  claim before Builder.set_sources(_, _) { last Watcher.wait_for_save returned false }

  // It has the modules that were listed before that wait, so one that it leaves out has been gone
  // for all of it.
  claim before Builder.set_sources(_, files) {
    last Watcher.list_modules returned listed
      and every name: Text { files.has(name) == listed.has(name) }
  }

  claim before Builder.set_sources(_, _) {
    after Watcher.list_modules returned _ { Watcher.wait_for_save returned false }
  }

  // The compiler's answers are only used if no save was seen while it ran.
  claim before Builder.record(_, _, _) { last Watcher.wait_for_save returned false }

  // A build is only finished if the files, read again after its compiles, are still the same.
  claim before Builder.finish(finished) {
    last Watcher.read_sources returned latest and finished.has_sources(latest)
  }

  claim before Builder.finish(_) {
    last Watcher.list_modules returned listed
      and last Watcher.read_sources returned latest
      and every name: Text { latest.has(name) == listed.has(name) }
  }

  claim before Builder.finish(_) {
    after Watcher.compile_all returned _ {
      Watcher.list_modules returned _ and Watcher.read_sources returned _
    }
  }

  // The watch begins before the first read, so that no save can fall between the two.
  var watch = file_watch.watch_tree_filtered(@folder, [], is_ignored), builder = Builder.new()
  loop {
    // Saving may take several steps, or several files. Those make one build. The first build waits
    // too, since a save may be under way as we start.
    listed = @list_modules()
    if tasks.limit_waits(@settle, () => @wait_for_save(edit watch)) { continue }

    files = @read_sources(listed)
    builder.set_sources(files)
    pending = builder.pending()
    var results = List<Compiled>()
    was_saved = tasks.cancel_when_with(
      edit results,
      () => @wait_for_save(edit watch),
      (edit compiled) => { compiled = @compile_all(pending) },
    )
    if tasks.is_canceled() { return }

    // After a newer save, the compiler may have read other declarations than we did, so none of its
    // results can be trusted. Reading again catches a save that the watch hasn't reported yet.
    if was_saved or @list_modules() != listed or @read_sources(listed) != files {
      Reports.add("build: starting again, after a newer save")
    } else {
      for at, result in take results { builder.record(pending[at], result) }
      report_build(builder, pending)
      publish(builder.finish() else panic("every pending module has a result"))
      if not @wait_for_save(edit watch) { return }
    }
  }
}

fn Watcher.compile_all(self, names: [Text]) -> List<Compiled> {
  tasks.map(names, max_tasks: @jobs, name => @compiler.compile(@file_of(name)))
}

// Subfolders aren't watched. Editors keep their locks and drafts in hidden files.
fn is_ignored(name: [u8], is_folder: Bool) -> Bool {
  is_folder or name.starts_with(".") or not name.ends_with(extension)
}

// Returns false if the task is canceled or runs out of time first.
fn Watcher.wait_for_save(self, edit watch: TreeWatch) -> Bool {
  changes = watch.next_skipping(is_ignored) else return false
  if changes.any(change => change.kind is :watch_ended) { fail io.error(@folder, :missing) }
  true
}

fn Watcher.list_modules(self) -> List<Text> {
  entries = io.list(@folder).filter(entry => not is_ignored(entry.name, entry.stat.kind is :folder))
  entries.map(entry => copy entry.name.trim_suffix(extension))
}

fn Watcher.read_sources(self, listed: [Text]) -> Map<Text, Source> {
  // A file that can't be read, or has only just gone, is still a module that sessions should keep.
  claim every name: Text { result.has(name) == listed.has(name) }

  var files = Map<Text, Source>()
  for name in listed {
    files[name] = Source.contents(io.read(@file_of(name))) catch e { Source.unreadable("{e}") }
  }

  files
}

fn Watcher.file_of(self, name: Str) -> Path { "{@folder}/{name}{extension}" }

fn report_build(builder: Builder, attempted: [Text]) {
  failures = Map.of_pairs(builder.failures())
  compiled = attempted.filter(name => not failures.has(name))
  if not compiled.is_empty() { Reports.add("build: compiled {compiled.join(", ")}") }
  for name, reason in failures { Reports.add("build: {name} failed: {reason}") }
  if compiled.is_empty() and failures.is_empty() { Reports.add("build: nothing to compile") }
}
