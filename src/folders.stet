// The folder of modules: which files it has, what they hold, and what the system says about them.
import file_watch { TreeWatch }
import io
import system
import ./units { Source }

const extension = ".module"

// Each module, with its file's size and time. A link has those of the file behind it, if any.
type Listing = Map<Text, io.Stat?>

// `original` is the folder that's watched, and `listed` is what it had when it was last listed.
pub type Folder {
  path: Path,
  original: io.Stat,
  watch: TreeWatch,
  pub readonly listed: Listing = Listing(),
}

// What the system has reported. Only `saved` is sure to be a save.
pub type Event =
  | saved(module: Text)
  | closed(module: Text)  // after being open for writing
  | flood                 // events were lost, which writes to any file can cause

// The watch begins before the first listing, so that no save can fall between the two.
pub fn Folder.open(take path: Path) -> Folder {
  watch = file_watch.watch_tree_filtered(path, [], is_ignored)
  original = io.stat(path) else fail io.error(path, :missing)
  Folder { path, original, watch }
}

// Returns none if the task is canceled first, which loses no event.
pub fn Folder.next_events(edit self) -> List<Event>? {
  changes = try @watch.next_skipping(is_ignored)
  changes.map(change => {
    name = copy change.name.utf8_lossy().trim_suffix(extension)
    match change.kind {
      :watch_ended => fail io.error(@path, :missing)
      :events_lost => Event.flood

      // This usually follows a write that has been reported, but one through a memory map isn't.
      :closed_after_write => :closed(name)
      else => :saved(name)
    }
  })
}

// Lists the folder again, and returns the modules whose files have come, gone or changed.
pub fn Folder.relist(edit self) -> List<Text> {
  earlier = replace(edit @listed, @list_modules())
  differences(earlier, @listed)
}

// Returns what `relist` would, but keeps the last listing.
pub fn Folder.changed_since_listed(self) -> List<Text> { differences(@listed, @list_modules()) }

// The modules that were listed, and any that have come since.
pub fn Folder.candidates(self) -> List<Text> {
  Set.of(@listed.keys() + @module_files().keys()).keys()
}

pub fn Folder.is_as_listed(self, name: Text) -> Bool {
  @listed.get(name) is some(stat) and stat == @stat_of(name)
}

pub fn Folder.read_sources(self) -> Map<Text, Source> {
  // A file that can't be read, or has only just gone, is still a module that sessions should keep.
  claim every name: Text { result.has(name) == @listed.has(name) }

  var files = Map<Text, Source>()
  for name, _ in @listed { files[name] = @source_of(name) }
  files
}

pub fn Folder.source_of(self, name: Str) -> Source {
  Source.contents(io.read(file_in(@path, name))) catch e { Source.read_failed("{e}") }
}

pub fn file_in(folder: Path, module: Str) -> Path { "{folder}/{module}{extension}" }

// Fails unless the path still leads to the original folder.
fn Folder.list_modules(self) -> Listing {
  var listing = @module_files()
  for name, edit stat in listing {
    if stat?.kind is some(:link) { stat = @stat_of(name) }
  }

  if io.stat(@path) is some(now) and now.is_same_file(@original) { return listing }
  fail io.error(@path, :changed)
}

// This follows no link.
fn Folder.module_files(self) -> Listing {
  var listing = Listing()
  for entry in io.list(@path) {
    if is_ignored(entry.name, entry.stat.kind is :folder) { continue }
    listing[entry.name.trim_suffix(extension)] = entry.stat
  }

  listing
}

fn Folder.stat_of(self, name: Str) -> io.Stat? {
  io.stat(file_in(@path, name)) catch _ { none }  // Reading it will say what's wrong.
}

fn differences(before: Listing, after: Listing) -> List<Text> {
  (before.keys() + after.keys()).filter(name => before.get(name) != after.get(name))
}

// Subfolders aren't watched. Editors keep their locks and drafts in hidden files.
fn is_ignored(name: [u8], is_folder: Bool) -> Bool {
  is_folder or name.starts_with(".") or not name.ends_with(extension)
}
