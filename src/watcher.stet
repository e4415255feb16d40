// Watches the folder of modules, and makes a new build after each save.
import file_watch { TreeWatch }
import io
import system
import tasks
import ./builder { Builder }
import ./units { Source }
import ./builds { Snapshot }
import ./compiler { Compiler }
import ./pool { Compiles, Pool }
import ./progress { Progress }

const extension = ".module"

// How often the watcher looks for changes that the system doesn't report.
const poll_interval = 1s

// How long the watch is left unread once it has lost events. One read of a flood can take longer
// than this, and no session or compile is served during it.
const flood_rest = 100ms

// Each module, with its file's size and time. A link has those of the file behind it, if any.
type Listing = Map<Text, io.Stat?>

pub data Watcher { folder: Path, compiler: Compiler, jobs: Int, settle: Duration }

// Passes each build to `publish`, until the task is canceled, and calls `withdraw` as soon as a
// save makes the last one out of date. It fails if it loses the folder.
pub fn Watcher.run(self, withdraw: fn(), publish: fn(take Snapshot)) {
  with Compiles = Pool.new() {
    tasks.cancel_when(
      () => @follow_saves(withdraw, publish),
      () => pool.work(@jobs, name => @compiler.compile(@file_of(name))),
    )
  }
}

fn Watcher.follow_saves(self, withdraw: fn(), publish: fn(take Snapshot)) {
  // A build only starts after a wait in which nothing was saved.
  claim before Builder.set_sources(_, _) { last Watcher.wait_for_save returned none }

  // It has the modules that were listed before that wait, so one that it leaves out has been gone
  // for all of it.
  claim before Builder.set_sources(_, files) {
    last Watcher.list_modules returned listed
      and every name: Text { files.has(name) == listed.has(name) }
  }

  claim before Builder.set_sources(_, _) {
    after Watcher.list_modules returned _ { Watcher.wait_for_save returned none }
  }

  // The compiler's answers are only used if no save is waiting to settle.
  claim before Builder.record(_, _, _) { last Watcher.wait_for_save returned none }

  // Each save that's seen has its compiles discarded before the watcher goes on.
  claim before Watcher.list_modules(_, _) {
    if last Watcher.wait_for_save returned some(names) {
      last Progress.discard(_, discarded) returned _ and discarded == names
    }
  }

  // A build is only published if the files, read again after its compiles, are still the same.
  claim before Builder.build(finished) {
    last Watcher.read_sources returned latest and finished.has_sources(latest)
  }

  claim before Builder.build(_) {
    last Watcher.list_modules returned listed
      and last Watcher.read_sources returned latest
      and every name: Text { latest.has(name) == listed.has(name) }
  }

  claim before Builder.build(_) {
    after Progress.collect returned _ {
      Watcher.list_modules returned _ and Watcher.read_sources returned _
    }
  }

  // The watch begins before the first read, so that no save can fall between the two.
  var watch = file_watch.watch_tree_filtered(@folder, [], is_ignored), progress = Progress.new()
  original = io.stat(@folder) else fail io.error(@folder, :missing)
  var listed = Listing()
  loop {
    // Each round after the first follows a save, with no wait in which a pause could begin.
    withdraw()
    earlier = replace(edit listed, @list_modules(original))
    progress.note_files(listed.keys())
    progress.discard(differences(earlier, listed))

    // Saving may take several steps, or several files. Those make one build. The first build waits
    // too, since a save may be under way as we start.
    next_save = @wait_for_save(
      edit watch,
      listed,
      name => not @is_as_listed(name, listed),
      Clock.monotonic() + @settle,
      timeout => { _ = tasks.sleep(timeout) },
    )
    if next_save is some(saved) {
      progress.discard(saved)
      continue
    }

    files = @read_sources(listed)
    if tasks.is_canceled() { return }
    progress.start(files)
    saved = @follow_compiles(edit watch, edit progress, original, listed, publish) else return
    progress.discard(saved)
  }
}

// Publishes builds as the compiles end, and returns the modules of the next save. Returns none if
// the task is canceled first.
fn Watcher.follow_compiles(
  self,
  edit watch: TreeWatch,
  edit progress: Progress,
  original: io.Stat,
  listed: Listing,
  publish: fn(take Snapshot),
) -> List<Text>? {
  var next_poll = Clock.monotonic() + poll_interval, due = progress.collect(Clock.monotonic())
  loop {
    saved = @wait_for_save(
      edit watch,
      listed,
      name => not (@is_as_listed(name, listed)
        and progress.builder.has_source(name, @source_of(name))),
      min(due else next_poll, next_poll),
      pool.wait_for_answers,
    )
    if saved is not none { return saved }
    if tasks.is_canceled() { return none }

    now = Clock.monotonic()
    due = progress.collect(now)
    is_due = due is some(time) and time <= now
    if not is_due and now < next_poll { continue }

    // Looking again catches a save that the watch hasn't reported, such as one to the file behind a
    // link. After one, the compiler may have read other declarations than we did.
    changed = differences(listed, @list_modules(original))
    if not changed.is_empty() { return changed }
    next_poll = now + poll_interval
    if not is_due { continue }

    edited = progress.builder.edited_in(@read_sources(listed))
    if tasks.is_canceled() { return none }
    if not edited.is_empty() { return edited }
    publish(progress.advance(now))
    due = progress.collect(Clock.monotonic())
  }
}

// Subfolders aren't watched. Editors keep their locks and drafts in hidden files.
fn is_ignored(name: [u8], is_folder: Bool) -> Bool {
  is_folder or name.starts_with(".") or not name.ends_with(extension)
}

// Returns the modules that were saved, or none if the deadline passes, `stop` returns or the task
// is canceled first. `stop` is given the time that's left.
fn Watcher.wait_for_save(
  self,
  edit watch: TreeWatch,
  listed: Listing,
  has_changed: fn(Text) -> Bool,
  deadline: MonotonicTime,
  stop: concurrent fn(Duration),
) -> List<Text>? {
  loop {
    changes = try tasks.cancel_when(
      () => watch.next_skipping(is_ignored),
      () => stop(deadline - Clock.monotonic()),
    )
    var saved = List<Text>()
    for change in changes {
      name = copy change.name.utf8_lossy().trim_suffix(extension)
      match change.kind {
        :watch_ended => fail io.error(@folder, :missing)

        // Writes to any file can cause this, so only the modules' own files say if one was saved.
        :events_lost => for module in @old_and_new_modules(listed) {
          if has_changed(module) { saved.push(module) }
        }

        // This usually follows a write that has been reported, but one through a memory map isn't.
        :closed_after_write => if has_changed(name) { saved.push(name) }
        else => saved.push(name)
      }
    }

    if not saved.is_empty() { return saved }
    if changes.any(change => change.kind is :events_lost) { _ = tasks.sleep(flood_rest) }
    if Clock.monotonic() >= deadline { return none }
  }
}

fn Watcher.old_and_new_modules(self, listed: Listing) -> Set<Text> {
  entries = io.list(@folder).filter(entry => not is_ignored(entry.name, entry.stat.kind is :folder))
  Set.of(listed.keys() + entries.map(entry => copy entry.name.trim_suffix(extension)))
}

fn Watcher.is_as_listed(self, name: Text, listed: Listing) -> Bool {
  listed.get(name) is some(stat) and stat == @stat_of(name)
}

// The modules whose files have come, gone or changed.
fn differences(before: Listing, after: Listing) -> List<Text> {
  (before.keys() + after.keys()).filter(name => before.get(name) != after.get(name))
}

// Fails unless the path still leads to the `original` folder, which is the one that's watched.
fn Watcher.list_modules(self, original: io.Stat) -> Listing {
  var listing = Listing()
  for entry in io.list(@folder) {
    if is_ignored(entry.name, entry.stat.kind is :folder) { continue }
    name = entry.name.trim_suffix(extension)
    listing[name] = if entry.stat.kind is :link { @stat_of(name) } else { entry.stat }
  }

  if io.stat(@folder) is some(now) and now.is_same_file(original) { return listing }
  fail io.error(@folder, :changed)
}

fn Watcher.read_sources(self, listed: Listing) -> Map<Text, Source> {
  // A file that can't be read, or has only just gone, is still a module that sessions should keep.
  claim every name: Text { result.has(name) == listed.has(name) }

  var files = Map<Text, Source>()
  for name, _ in listed { files[name] = @source_of(name) }
  files
}

fn Watcher.stat_of(self, name: Str) -> io.Stat? {
  io.stat(@file_of(name)) catch _ { none }  // Reading it will say what's wrong.
}

fn Watcher.source_of(self, name: Str) -> Source {
  Source.contents(io.read(@file_of(name))) catch e { Source.read_failed("{e}") }
}

fn Watcher.file_of(self, name: Str) -> Path { "{@folder}/{name}{extension}" }
