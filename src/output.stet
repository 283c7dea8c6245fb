// Looks after DIR, so that the folder DIR/shards appears whole or not at all. The shards are
// written in another folder, the *draft*, which then gets that name in one step. main.stet has the
// claims that span the whole run.
import file_details
import io
import unix { Metadata }
import ./boundaries { ShardCount }
import ./routes
import ./shard_files { Writer }

const draft_name = ".unfinished-shards"
const finished_name = "shards"

// The bit of a mode that lets the owner write.
const owner_write = 0o200

// Why a save failed, where a file's error wouldn't say enough.
pub type SaveError =
  | not_asked(io.Error)
  | write_protected(folder: Text)
  | cant_swap(io.Error)
  | not_removed(io.Error)
  | moved(folder: Text)
  | draft_left(cause: LogLine, draft: Text)

pub SaveError is Shown {
  fn text(self) -> LogLine {
    match self {
      :not_asked(e) => "{e}, and --replace would replace it"
      :write_protected(folder) => "{quoted_line(folder)} is write-protected, so it isn't replaced"
      :cant_swap(e) => "the earlier shards stay, since this disk can't swap two folders: {e}"
      :not_removed(e) => "the shards are finished, but the earlier ones weren't all removed: {e}"
      :moved(folder) => "{quoted_line(folder)} was removed or moved during the run"
      :draft_left(cause, draft) => "{cause}; remove {quoted_line(draft)} by hand"
    }
  }
}

// Why FILE can't be cut into DIR.
pub table InputAtRisk | message: LogLine {
  in_draft            | "FILE is among a killed run's unfinished shards, which would be removed"
  in_earlier          | "FILE is in DIR/shards, so --replace would remove it"
}

// Fails if a save in `path` would remove the input. It goes by paths, since DIR isn't open yet.
pub fn check_input_is_safe(input: Path, path: Path, may_replace: Bool) {
  // What may be replaced isn't yet a folder, or else doesn't hold the input.
  claim if succeeds and may_replace {
    any file_details.metadata(seen, follows) returned found {
      seen.display() == finished_in(path).display() and not follows and found?.kind != :folder
    }
      or any routes.is_lost_with(file, folder) returned false {
        file.display() == input.display() and folder.display() == finished_in(path).display()
      }
  }

  if routes.is_lost_with(input, draft_in(path)) { fail InputAtRisk.in_draft }
  if not may_replace { return }

  earlier = earlier_from(file_details.metadata(finished_in(path), follow: false))
  if earlier is :protected_folder | :writable_folder
      and routes.is_lost_with(input, finished_in(path)) {
    fail InputAtRisk.in_earlier
  }
}

// Makes `path`/shards from what `fill` writes. The buffers take at most `memory_bytes` in all.
// An earlier folder of that name stays as it is until the new one is finished.
pub fn save_with<T: Owned>(
  path: Path,
  shards: ShardCount,
  memory_bytes: Int,
  may_replace: Bool = false,
  fill: fn(edit Writer) -> T fails io.Error,
) -> T {
  require memory_bytes >= shards

  // A save that succeeds has named its shards, checked them again and removed any earlier ones.
  claim if succeeds {
    Dir.publish returned _ and after Dir.publish returned _ { is_checked() }
  }

  claim if succeeds {
    after Dir.publish returned true { Dir.remove_earlier returned _ }
  }

  dir = Dir.open(path, may_replace)
  var is_draft_ours = false  // If it isn't, it has a killed run's shards or the replaced ones.
  filled = {
    dir.remove_draft()
    is_draft_ours = true
    var writer = Writer(dir.make_draft(), shards, memory_bytes)
    written = fill(edit writer)
    is_swapped = dir.publish(edit writer)
    is_draft_ours = false
    if is_swapped { dir.remove_earlier() }
    writer.check_named(dir.folder, finished_name)
    written
  } catch failure {
    if is_draft_ours {
      dir.remove_draft() catch _ {}  // The first failure is the one to report.
    }

    dir.check_not_gone()
    if not dir.folder.exists(draft_name) { fail failure }
    fail SaveError.draft_left("{failure}", dir.folder.name_of(draft_name))
  }

  dir.check_in_place()
  filled
}

// Whether the shards have been found whole, and DIR in its place.
spec fn is_checked() -> Bool {
  Writer.check_named returned _ and Dir.check_in_place returned _
}

// DIR, which stays open and locked until this is dropped. `place` is a path that should lead to it
// for all of that time.
type Dir { folder: io.Folder, lock: io.Lock, place: Path, may_replace: Bool }

fn Dir.open(path: Path, may_replace: Bool) -> Dir {
  claim before io.Folder.open_or_create(opened) { opened.display() == path.display() }

  folder = io.Folder.open_or_create(path)
  lock = folder.lock(0s)
  earlier = earlier_in(folder)
  refuse_if_it_stays(earlier, folder, may_replace)
  if earlier is :nothing { return Dir { folder, lock, place: path, may_replace } }

  folder.sync()  // A killed run may have swapped out its draft, and not yet synced that.

  // A path such as out/shards/sorted/../.. will lead nowhere once the earlier shards have gone.
  Dir { folder, lock, place: routes.avoiding(path, finished_in(path)), may_replace }
}

fn Dir.make_draft(self) -> io.Folder {
  @folder.make_folders(draft_name, durable: false)
  @folder.subfolder(draft_name)
}

fn Dir.remove_draft(self) {
  claim before io.Folder.remove_tree(_, name) { name == draft_name }

  @folder.remove_tree(draft_name)
}

// Finishes the draft and names it. Returns whether that was a swap, which isn't synced yet.
fn Dir.publish(self, edit writer: Writer) -> Bool {
  claim if succeeds {
    io.Folder.rename_new returned _ or io.Folder.swap returned true
  }

  claim io.Folder.swap never returned true or (succeeds and result)

  // The shards get their name only once they're all written, synced and checked.
  claim before io.Folder.rename_new(_, _, _) { Writer.finish returned _ and is_checked() }
  claim before io.Folder.swap(_, _, _) { Writer.finish returned _ and is_checked() }

  // Only a folder that its owner may write is swapped out, and only if that was asked for.
  claim before io.Folder.swap(folder, from, to) {
    @may_replace
      and from == draft_name
      and to == finished_name
      and last file_details.metadata_in(seen_in, seen) returned some(found)
      and identical(seen_in, folder)
      and seen == to
      and found.kind is :folder
      and (found.mode & 0o200) != 0
  }

  writer.finish()
  writer.check_named(@folder, draft_name)
  @check_in_place()

  // It looks again, since a run can take minutes.
  earlier = earlier_in(@folder)
  refuse_if_it_stays(earlier, @folder, @may_replace)
  if earlier is :nothing {
    @folder.rename_new(draft_name, finished_name)
    return false
  }

  if not @folder.swap(draft_name, finished_name, durable: false) {
    fail SaveError.cant_swap(@folder.error(finished_name, :unsupported))
  }

  true
}

// The draft is now the earlier shards. Until the sync, a power loss could bring back their name.
fn Dir.remove_earlier(self) {
  claim if succeeds { io.Folder.remove_tree returned _ }

  {
    @folder.sync()
    @remove_draft()
  } catch e {
    fail SaveError.not_removed(e)
  }
}

fn Dir.check_in_place(self) {
  is_there =
    @folder.stat() is some(own) and io.stat(@place) is some(found) and found.is_same_file(own)
  if not is_there { fail SaveError.moved(@folder.name) }
}

// After a failure: if DIR has gone, that's the cause. "." leads even to a folder that's removed.
fn Dir.check_not_gone(self) {
  @check_in_place()
  if file_details.metadata_of(@folder).links == 0 { fail SaveError.moved(@folder.name) }
}

// What has the name DIR/shards before this run's shards get it. A link isn't a folder here.
type Earlier = nothing | not_folder | protected_folder | writable_folder

fn earlier_from(found: Metadata?) -> Earlier {
  some(entry) = found else return :nothing
  if entry.kind is not :folder { return :not_folder }
  if (entry.mode & owner_write) == 0 { :protected_folder } else { :writable_folder }
}

fn earlier_in(dir: io.Folder) -> Earlier {
  earlier_from(file_details.metadata_in(dir, finished_name))
}

fn refuse_if_it_stays(earlier: Earlier, dir: io.Folder, may_replace: Bool) {
  match (earlier, may_replace) {
    (:nothing, _) | (:writable_folder, true) => {}
    (:not_folder, _) => fail dir.error(finished_name, :exists)
    (:protected_folder, true) => fail SaveError.write_protected(dir.name_of(finished_name))
    (:protected_folder | :writable_folder, false) =>
      fail SaveError.not_asked(dir.error(finished_name, :exists))
  }
}

fn finished_in(parent: Path) -> Path { "{parent}/{finished_name}" }

// The folder that holds unfinished or replaced shards. Anything in it is removed by the next run.
fn draft_in(parent: Path) -> Path { "{parent}/{draft_name}" }
