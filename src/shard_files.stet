// Writes the shards through buffers of a fixed size, into a folder that appears whole or not at
// all.
import io
import ./boundaries { ShardCount }

// Larger buffers than this fall out of the processor's cache, and save very few writes.
const max_buffer_bytes = 256 * 1024

pub data ShardSize { records: Size = 0, bytes: Size = 0 }

pub type Writer {
  folder: Path,
  buffer_bytes: Size,
  buffers: List<u8>,  // Each shard's buffer in turn.
  shards: List<Shard>,
} where buffer_bytes > 0

data Shard { records: Size = 0, written: Size = 0, held: Size = 0 }

// The names are all of one width, so that a shell lists them in order.
pub fn name_of(shard: Size, shards: Size) -> Text { "part-{shard.zero_pad("{shards - 1}".size)}" }

// Makes `parent`/shards from what `fill` writes, and never replaces an earlier one. The buffers
// take at most `memory_bytes` in all.
pub fn save_with<T: Owned, E>(
  parent: Path,
  shards: ShardCount,
  memory_bytes: Int,
  fill: fn(edit Writer) -> T fails E | io.Error,
) -> T {
  require memory_bytes >= shards

  finished: Path = "{parent}/shards"
  draft = draft_in(parent)
  io.make_folders(parent)
  _lock = io.lock("{parent}/", 0s)
  if io.stat_no_follow(finished) is not none { fail io.error(finished, :exists) }
  io.remove_tree(draft)  // A killed run may have left one.

  {
    var writer = Writer(draft, shards, memory_bytes)
    filled = fill(edit writer)
    writer.finish()
    io.rename_new(draft, finished)
    filled
  } catch failure {
    // The first failure is the one to report, and the next run removes whatever is left.
    io.remove_tree(draft) catch _ {}
    fail failure
  }
}

// The folder that holds unfinished shards. Anything in it is removed by the next run.
pub fn draft_in(parent: Path) -> Path { "{parent}/.unfinished-shards" }

fn Writer.new(folder: Path, shards: ShardCount, memory_bytes: Int) -> Writer {
  require memory_bytes >= shards
  claim if succeeds { result.buffers.size <= memory_bytes }

  io.make_folders(folder, durable: false)
  buffer_bytes = min(memory_bytes / shards, max_buffer_bytes)
  buffers = List.filled(buffer_bytes * shards, u8(0))
  Writer { folder, buffer_bytes, buffers, shards: List.filled(shards, Shard {}) }
}

pub inline fn Writer.add(edit self, shard: Size, record: [u8]) {
  claim @buffers.size == old @buffers.size

  @shards[shard].records += 1
  if record.size <= @buffer_bytes - @shards[shard].held {
    @hold(shard, record)
  } else {
    @add_in_pieces(shard, record)
  }
}

// Only full buffers are written, so with the usual sizes each write covers whole pages.
fn Writer.add_in_pieces(edit self, shard: Size, record: [u8]) {
  var rest = record
  while not rest.is_empty() {
    if @shards[shard].held == @buffer_bytes { @flush(shard) }
    piece = rest.first_items(@buffer_bytes - @shards[shard].held)
    @hold(shard, piece)
    rest = rest[piece.size..]
  }
}

inline fn Writer.hold(edit self, shard: Size, bytes: [u8]) {
  at = shard * @buffer_bytes + @shards[shard].held
  @buffers[at..at + bytes.size].copy_from(bytes)
  @shards[shard].held += bytes.size
}

// The file is open only for this write, since there may be more shards than a process can have
// open.
fn Writer.flush(edit self, shard: Size) {
  Shard { records, written, held } = @shards[shard]
  start = shard * @buffer_bytes
  file = io.open_to_write(@path_of(shard), create: written == 0, durable: false)
  file.write_at(written, @buffers[start..start + held])
  file.close()
  @shards[shard] = Shard { records, written: written + held, held: 0 }
}

pub fn Writer.sizes(self) -> List<ShardSize> {
  @shards.map(shard => ShardSize { records: shard.records, bytes: shard.written + shard.held })
}

fn Writer.finish(edit self) {
  for shard in 0..@shards.size { @flush(shard) }
  io.sync_all(List.filled_by(@shards.size, shard => @path_of(shard)) + [@folder])
}

fn Writer.path_of(self, shard: Size) -> Path { "{@folder}/{name_of(shard, @shards.size)}" }
