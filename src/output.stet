// Looks after DIR, so that the folder DIR/shards appears whole or not at all.
import file_details
import io
import ./boundaries { ShardCount }
import ./routes
import ./shard_files { Writer }

const draft_name = ".unfinished-shards"
const finished_name = "shards"

// The bit of a mode that lets the owner write.
const owner_write = 0o200

// Why a save failed, where a file's error wouldn't say enough.
pub type SaveError =
  | not_asked(io.Error)
  | write_protected(folder: Text)
  | cant_swap(io.Error)
  | not_removed(io.Error)
  | moved(folder: Text)
  | draft_left(cause: LogLine, draft: Text)

pub SaveError is Shown {
  fn text(self) -> LogLine {
    match self {
      :not_asked(e) => "{e}, and --replace would replace it"
      :write_protected(folder) => "{quoted_line(folder)} is write-protected, so it isn't replaced"
      :cant_swap(e) => "the earlier shards stay, since this disk can't swap two folders: {e}"
      :not_removed(e) => "the shards are finished, but the earlier ones weren't all removed: {e}"
      :moved(folder) => "{quoted_line(folder)} was removed or moved during the run"
      :draft_left(cause, draft) => "{cause}; remove {quoted_line(draft)} by hand"
    }
  }
}

// Makes `path`/shards from what `fill` writes. The buffers take at most `memory_bytes` in all.
// An earlier folder of that name stays as it is until the new one is finished.
pub fn save_with<T: Owned>(
  path: Path,
  shards: ShardCount,
  memory_bytes: Int,
  may_replace: Bool = false,
  fill: fn(edit Writer) -> T fails io.Error,
) -> T {
  require memory_bytes >= shards

  // The shards get their name only once they're all written and synced.
  claim before io.Folder.rename_new(_, _, _) { Writer.finish returned _ }
  claim before io.Folder.swap(_, _, _) { Writer.finish returned _ }
  claim if succeeds {
    io.Folder.rename_new returned _ or io.Folder.swap returned true
  }

  // Only a folder that its owner may write is swapped out, and only if that was asked for.
  claim before io.Folder.swap(folder, from, to) {
    may_replace
      and is_locked(folder)
      and from == draft_name
      and to == finished_name
      and last file_details.metadata_in(seen_in, seen) returned some(earlier)
      and identical(seen_in, folder)
      and seen == to
      and earlier.kind is :folder
      and (earlier.mode & 0o200) != 0
  }

  // Earlier shards are removed only once the swap is synced, and always if the save succeeds.
  claim before io.Folder.remove_tree(_, _) {
    io.Folder.swap never returned true
      or after io.Folder.swap(_, _, _) returned true { io.Folder.sync returned _ }
  }

  claim if succeeds {
    after io.Folder.swap(_, _, _) returned true { io.Folder.remove_tree returned _ }
  }

  // It renames and removes only in the folder that it has locked, and removes just the draft.
  claim before io.Folder.open_or_create(opened) { opened.display() == path.display() }
  claim before io.Folder.rename_new(folder, _, _) { is_locked(folder) }
  claim before io.Folder.remove_tree(folder, name) { name == draft_name and is_locked(folder) }

  // The shards are found whole and in their place before they're named, and again afterward.
  claim before io.Folder.rename_new(_, _, _) { is_checked() }
  claim before io.Folder.swap(_, _, _) { is_checked() }
  claim if succeeds {
    after io.Folder.rename_new(_, _, _) returned _ { is_checked() }
  }

  claim if succeeds {
    after io.Folder.swap(_, _, _) returned true { is_checked() }
  }

  parent = io.Folder.open_or_create(path)
  _lock = parent.lock(0s)
  var place = path
  if needs_replacing(parent, may_replace) {
    parent.sync()  // A killed run may have swapped out its draft, and not yet synced that.
    place = routes.avoiding(path, finished_in(path))
  }

  filled = save_in(parent, place, shards, memory_bytes, may_replace, fill) catch failure {
    // If the folder has gone, that's the cause. "." leads even to one that has been removed.
    check_in_place(parent, place)
    if file_details.metadata_of(parent).links == 0 { fail SaveError.moved(parent.name) }
    if not parent.exists(draft_name) { fail failure }
    fail SaveError.draft_left("{failure}", parent.name_of(draft_name))
  }

  check_in_place(parent, place)
  filled
}

// `parent` is locked, and should stay at `place`.
fn save_in<T: Owned>(
  parent: io.Folder,
  place: Path,
  shards: ShardCount,
  memory_bytes: Int,
  may_replace: Bool,
  fill: fn(edit Writer) -> T fails io.Error,
) -> T {
  require memory_bytes >= shards

  parent.remove_tree(draft_name)  // A killed run may have left one.
  (finished, filled, is_swapped) = {
    parent.make_folders(draft_name, durable: false)
    var writer = Writer(parent.subfolder(draft_name), shards, memory_bytes)
    written = fill(edit writer)
    writer.finish()
    writer.check_named(parent, draft_name)
    check_in_place(parent, place)
    (writer, written, publish(parent, may_replace))
  } catch failure {
    // The first failure is the one to report.
    parent.remove_tree(draft_name) catch _ {}
    fail failure
  }

  if is_swapped { remove_earlier(parent) }
  finished.check_named(parent, finished_name)
  filled
}

// Whether this is the very folder that the save opened and locked.
spec fn is_locked(folder: io.Folder) -> Bool {
  any io.Folder.open_or_create(_) returned opened { identical(opened, folder) }
    and any io.Folder.lock(locked, _, is_shared) returned _ {
      identical(locked, folder) and not is_shared
    }
}

spec fn is_checked() -> Bool { Writer.check_named returned _ and check_in_place returned _ }

fn check_in_place(folder: io.Folder, place: Path) {
  is_there =
    folder.stat() is some(own) and io.stat(place) is some(found) and found.is_same_file(own)
  if not is_there { fail SaveError.moved(folder.name) }
}

// Whether there's an earlier folder to replace. Fails if the name is taken and has to stay so.
fn needs_replacing(parent: io.Folder, may_replace: Bool) -> Bool {
  earlier = file_details.metadata_in(parent, finished_name) else return false
  if earlier.kind is not :folder { fail parent.error(finished_name, :exists) }
  if not may_replace {
    fail SaveError.not_asked(parent.error(finished_name, :exists))
  }

  if (earlier.mode & owner_write) == 0 {
    fail SaveError.write_protected(parent.name_of(finished_name))
  }

  true
}

// Gives the draft its name in one step, after another look at what has it, since a run can take
// minutes. Returns whether that was a swap, which isn't synced yet.
fn publish(parent: io.Folder, may_replace: Bool) -> Bool {
  if not needs_replacing(parent, may_replace) {
    parent.rename_new(draft_name, finished_name)
    return false
  }

  if not parent.swap(draft_name, finished_name, durable: false) {
    fail SaveError.cant_swap(parent.error(finished_name, :unsupported))
  }

  true
}

// The draft is now the earlier shards. Until the sync, a power loss could bring back their name.
fn remove_earlier(parent: io.Folder) {
  {
    parent.sync()
    parent.remove_tree(draft_name)
  } catch e {
    fail SaveError.not_removed(e)
  }
}

pub fn finished_in(parent: Path) -> Path { "{parent}/{finished_name}" }

// The folder that holds unfinished or replaced shards. Anything in it is removed by the next run.
pub fn draft_in(parent: Path) -> Path { "{parent}/{draft_name}" }
