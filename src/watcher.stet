// Watches the folder of modules, and makes a new build after each save.
import tasks
import ./builder { Builder }
import ./builds { Snapshot }
import ./compiler { Compiler }
import ./folders { Event, Folder }
import ./pool { Compiles, Pool }
import ./progress { Progress }

// How often the watcher looks for changes that the system doesn't report.
const poll_interval = 1s

// How long the watch is left unread once it has lost events. One read of a flood can take longer
// than this, and no session or compile is served during it.
const flood_rest = 100ms

pub data Watcher { folder: Path, compiler: Compiler, jobs: Int, settle: Duration }

// Passes each build to `publish`, until the task is canceled, and calls `withdraw` as soon as a
// save makes the last one out of date. It fails if it loses the folder.
pub fn Watcher.run(self, withdraw: fn(), publish: fn(take Snapshot)) {
  with Compiles = Pool.new() {
    tasks.cancel_when(
      () => @follow_saves(withdraw, publish),
      () => pool.work(@jobs, name => @compiler.compile(folders.file_in(@folder, name))),
    )
  }
}

fn Watcher.follow_saves(self, withdraw: fn(), publish: fn(take Snapshot)) {
  // A build only starts after a wait in which nothing was saved.
  claim before Builder.set_sources(_, _) { last wait_for_save returned none }

  // It has the modules that were listed before that wait, so one that it leaves out has been gone
  // for all of it.
  claim before Builder.set_sources(_, files) {
    last Folder.list_modules returned listed
      and every name: Text { files.has(name) == listed.has(name) }
  }

  claim before Builder.set_sources(_, _) {
    after Folder.list_modules returned _ { wait_for_save returned none }
  }

  // The compiler's answers are only used if no save is waiting to settle.
  claim before Builder.record(_, _, _) { last wait_for_save returned none }

  // Each save that's seen has its compiles discarded before the watcher goes on.
  claim before Folder.list_modules(_) {
    if last wait_for_save returned some(names) {
      last Progress.discard(_, discarded) returned _ and discarded == names
    }
  }

  // A build is only published if the files, read again after its compiles, are still the same.
  claim before Builder.build(finished) {
    last Folder.read_sources returned latest and finished.has_sources(latest)
  }

  claim before Builder.build(_) {
    last Folder.list_modules returned listed
      and last Folder.read_sources returned latest
      and every name: Text { latest.has(name) == listed.has(name) }
  }

  claim before Builder.build(_) {
    after Progress.collect returned _ {
      Folder.list_modules returned _ and Folder.read_sources returned _
    }
  }

  var folder = Folder.open(@folder), progress = Progress.new()
  loop {
    // Each round after the first follows a save, with no wait in which a pause could begin.
    withdraw()
    changed = folder.relist()
    progress.note_files(folder.listed.keys())
    progress.discard(changed)

    // Saving may take several steps, or several files. Those make one build. The first build waits
    // too, since a save may be under way as we start.
    if wait_for_save(edit folder, :settling, Clock.monotonic() + @settle) is some(saved) {
      progress.discard(saved)
      continue
    }

    files = folder.read_sources()
    if tasks.is_canceled() { return }
    progress.start(files)
    saved = follow_compiles(edit folder, edit progress, publish) else return
    progress.discard(saved)
  }
}

// Publishes builds as the compiles end, and returns the modules of the next save. Returns none if
// the task is canceled first.
fn follow_compiles(
  edit folder: Folder,
  edit progress: Progress,
  publish: fn(take Snapshot),
) -> List<Text>? {
  var next_poll = Clock.monotonic() + poll_interval, due = progress.collect(Clock.monotonic())
  loop {
    deadline = min(due else next_poll, next_poll)
    saved = wait_for_save(edit folder, :compiling(progress.builder), deadline)
    if saved is not none { return saved }
    if tasks.is_canceled() { return none }

    now = Clock.monotonic()
    due = progress.collect(now)
    is_due = due is some(time) and time <= now
    if not is_due and now < next_poll { continue }

    // Looking again catches a save that the watch hasn't reported, such as one to the file behind a
    // link. After one, the compiler may have read other declarations than we did.
    changed = folder.changed_since_listed()
    if not changed.is_empty() { return changed }
    next_poll = now + poll_interval
    if not is_due { continue }

    edited = progress.builder.edited_in(folder.read_sources())
    if tasks.is_canceled() { return none }
    if not edited.is_empty() { return edited }
    publish(progress.advance(now))
    due = progress.collect(Clock.monotonic())
  }
}

// The listed files are read once the folder has settled. From then on, the builder has their text.
type Phase = settling | compiling(read Builder)

// Returns the modules that were saved, or none if the deadline passes, a compile has an answer to
// use or the task is canceled first.
fn wait_for_save(edit folder: Folder, phase: Phase, deadline: MonotonicTime) -> List<Text>? {
  loop {
    events = try tasks.cancel_when(() => folder.next_events(), () => phase.wait_until(deadline))
    saved = look_into(events, folder, phase)
    if not saved.is_empty() { return saved }
    if Clock.monotonic() >= deadline { return none }
  }
}

fn Phase.wait_until(self, deadline: MonotonicTime) {
  timeout = deadline - Clock.monotonic()
  match self {
    :settling => _ = tasks.sleep(timeout)
    :compiling(_) => pool.wait_for_answers(timeout)
  }
}

// Returns the modules that were saved. Where an event leaves that in doubt, their files decide.
fn look_into(events: [Event], folder: Folder, phase: Phase) -> List<Text> {
  saved: List<Text> = events.flat_map(event => match event {
    :saved(name) => [name]
    :closed(name) => if has_changed(name, folder, phase) { [name] } else { [] }
    :flood => folder.candidates().filter(name => has_changed(name, folder, phase))
  })

  if saved.is_empty() and events.has(:flood) { _ = tasks.sleep(flood_rest) }
  saved
}

fn has_changed(name: Text, folder: Folder, phase: Phase) -> Bool {
  not folder.is_as_listed(name)
    or (phase is :compiling(builder) and not builder.has_source(name, folder.source_of(name)))
}
