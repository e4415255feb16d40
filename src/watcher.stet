// Watches the folder of modules, and makes a new build after each save.
import file_watch { TreeWatch }
import io
import system
import tasks
import ./builder { Builder, Compiled, Source }
import ./builds { Snapshot }
import ./compiler { Compiler }
import ./reports { Reports }

const extension = ".module"

// How often an idle watcher looks for changes that the system doesn't report.
const poll_interval = 1s

// Each module, with its file's size and time. A link has those of the file behind it, if any.
type Listing = Map<Text, io.Stat?>

pub data Watcher { folder: Path, compiler: Compiler, jobs: Int, settle: Duration }

// Passes each build to `publish`, until the task is canceled. It fails if it loses the folder.
pub fn Watcher.run(self, publish: fn(take Snapshot)) {
  // A build only starts after a wait in which nothing was saved.
  claim before Builder.set_sources(_, _) { last Watcher.wait_for_save returned false }

  // It has the modules that were listed before that wait, so one that it leaves out has been gone
  // for all of it.
  claim before Builder.set_sources(_, files) {
    last Watcher.list_modules returned listed
      and every name: Text { files.has(name) == listed.has(name) }
  }

  claim before Builder.set_sources(_, _) {
    after Watcher.list_modules returned _ { Watcher.wait_for_save returned false }
  }

  // The compiler's answers are only used if no save was seen while it ran.
  claim before Builder.record(_, _, _) { last Watcher.wait_for_save returned false }

  // A build is only finished if the files, read again after its compiles, are still the same.
  claim before Builder.build(finished) {
    last Watcher.read_sources returned latest and finished.has_sources(latest)
  }

  claim before Builder.build(_) {
    last Watcher.list_modules returned listed
      and last Watcher.read_sources returned latest
      and every name: Text { latest.has(name) == listed.has(name) }
  }

  claim before Builder.build(_) {
    after Watcher.compile_all returned _ {
      Watcher.list_modules returned _ and Watcher.read_sources returned _
    }
  }

  // The watch begins before the first read, so that no save can fall between the two.
  var watch = file_watch.watch_tree_filtered(@folder, [], is_ignored), builder = Builder.new()
  original = io.stat(@folder) else fail io.error(@folder, :missing)
  var known = Set<Text>()
  loop {
    // Saving may take several steps, or several files. Those make one build. The first build waits
    // too, since a save may be under way as we start.
    listed = @list_modules(original)
    known.extend(listed.keys())
    if tasks.limit_waits(@settle, () => @wait_for_save(edit watch)) { continue }

    files = @read_sources(listed)
    builder.set_sources(files)
    pending = builder.pending()
    var results = List<Compiled>()
    was_saved = tasks.cancel_when_with(
      edit results,
      () => @wait_for_save(edit watch),
      (edit compiled) => { compiled = @compile_all(pending) },
    )
    if tasks.is_canceled() { return }

    // After a newer save, the compiler may have read other declarations than we did, so none of its
    // results can be trusted. Looking again catches a save that the watch hasn't reported.
    if was_saved or @list_modules(original) != listed or @read_sources(listed) != files {
      Reports.add("build: starting again, after a newer save")
    } else {
      for at, result in take results { builder.record(pending[at], result) }
      report_build(builder, pending)
      publish(Snapshot { build: builder.build(), known: copy known })
      if not @wait_for_change(edit watch, original, listed) { return }
    }
  }
}

fn Watcher.compile_all(self, names: [Text]) -> List<Compiled> {
  tasks.map(names, max_tasks: @jobs, name => @compiler.compile(@file_of(name)))
}

// Subfolders aren't watched. Editors keep their locks and drafts in hidden files.
fn is_ignored(name: [u8], is_folder: Bool) -> Bool {
  is_folder or name.starts_with(".") or not name.ends_with(extension)
}

// Returns false if the task is canceled or runs out of time first.
fn Watcher.wait_for_save(self, edit watch: TreeWatch) -> Bool {
  changes = watch.next_skipping(is_ignored) else return false
  if changes.any(change => change.kind is :watch_ended) { fail io.error(@folder, :missing) }
  true
}

// Waits for a save, or for a change that the watch misses, such as one to the file behind a link.
// Returns false if the task is canceled first.
fn Watcher.wait_for_change(
  self,
  edit watch: TreeWatch,
  original: io.Stat,
  listed: Listing,
) -> Bool {
  while not tasks.limit_waits(poll_interval, () => @wait_for_save(edit watch)) {
    if tasks.is_canceled() { return false }
    if @list_modules(original) != listed { break }
  }

  true
}

// Fails unless the path still leads to the `original` folder, which is the one that's watched.
fn Watcher.list_modules(self, original: io.Stat) -> Listing {
  var listing = Listing()
  for entry in io.list(@folder) {
    if is_ignored(entry.name, entry.stat.kind is :folder) { continue }
    name = entry.name.trim_suffix(extension)
    listing[name] = if entry.stat.kind is :link {
      io.stat(@file_of(name)) catch _ { none }  // Reading it will say what's wrong.
    } else {
      entry.stat
    }
  }

  if io.stat(@folder) is some(now) and now.is_same_file(original) { return listing }
  fail io.error(@folder, :changed)
}

fn Watcher.read_sources(self, listed: Listing) -> Map<Text, Source> {
  // A file that can't be read, or has only just gone, is still a module that sessions should keep.
  claim every name: Text { result.has(name) == listed.has(name) }

  var files = Map<Text, Source>()
  for name, _ in listed {
    files[name] = Source.contents(io.read(@file_of(name))) catch e { Source.unreadable("{e}") }
  }

  files
}

fn Watcher.file_of(self, name: Str) -> Path { "{@folder}/{name}{extension}" }

fn report_build(builder: Builder, attempted: [Text]) {
  failures = Map.of_pairs(builder.failures())
  compiled = attempted.filter(name => not failures.has(name))
  if not compiled.is_empty() { Reports.add("build: compiled {compiled.join(", ")}") }
  for name, reason in failures { Reports.add("build: {name} failed: {reason}") }
  if compiled.is_empty() and failures.is_empty() { Reports.add("build: nothing to compile") }
}
