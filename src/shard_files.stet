// Writes the shards' files through buffers of a fixed size. output.stet puts them in their place.
part proofs/buffers

import io
import system { Disk }
import unix { Process }
import cpu/simd512
import ./boundaries { ShardCount }

// Larger buffers than this fall out of the processor's cache, and save very little in writes.
const max_buffer_bytes = 32 * 1024

// With more shards than a process can have open, a write has to open its file, and so costs more.
const max_reopened_buffer_bytes = 256 * 1024

// This many more files can always be opened beside the shards'.
const spare_files = 8

pub data ShardSize { records: Size = 0, bytes: Size = 0 }

pub type Writer {
  pub readonly folder: io.Folder,  // It stays the same folder, whatever is renamed.
  buffer_bytes: Size,
  buffers: List<u8>,  // Each shard's buffer in turn.
  shards: List<Shard>,
  files: List<io.File>,             // The first shards' files, as many as can stay open.
  sent: ProofOnly<List<List<u8>>>,  // What `flush` has written for each shard.
} where buffer_bytes > 0
  claim are_laid_out(@shards, @buffer_bytes, @buffers.size), @sent.size == @shards.size
  claim every i, shard in @shards { shard.written == @sent[i].size }

pub fn Writer.count(self) -> Size { @shards.size }

// What a shard's file will hold, if nothing more is added.
pub spec fn Writer.contents(self, shard: Int) -> [u8] {
  if 0 <= shard < @shards.size {
    @sent[shard] + held_in(@shards[shard], @buffer_bytes, @buffers)
  } else {
    []
  }
}

pub spec fn Writer.records(self, shard: Int) -> Int { @shards.get(shard)?.records else 0 }

// Those of the records first..end that `to` sends to this shard, one after another.
pub spec fn text_for(
  text: [u8],
  starts: [Size],
  to: [Size],
  first: Int,
  end: Int,
  shard: Int,
) -> [u8] {
  decreases end

  if not (0 <= first < end <= to.size and end < starts.size) { return [] }
  is_ours = to[end - 1] == shard and starts[end - 1] <= starts[end] <= text.size
  text_for(text, starts, to, first, end - 1, shard)
    + if is_ours { text[starts[end - 1]..starts[end]] } else { [] }
}

// The free part of its buffer is buffers[next..end].
data Shard { next: Size, end: Size, records: Int = 0, written: Size = 0 }

// The names are all of one width, so that a shell lists them in order.
pub fn name_of(shard: Size, shards: Size) -> Text { "part-{shard.zero_pad("{shards - 1}".size)}" }

// Starts the shards in this empty folder. Their buffers take at most `memory_bytes` in all.
pub fn Writer.new(take folder: io.Folder, shards: ShardCount, memory_bytes: Int) -> Writer {
  require memory_bytes >= shards
  claim if succeeds { result.buffers.size <= memory_bytes }
  claim if succeeds {
    result.count() == shards
      and every shard in 0..shards { result.contents(shard) == [] and result.records(shard) == 0 }
  }

  files = open_files(folder, shards)
  most = if files.size == shards { max_buffer_bytes } else { max_reopened_buffer_bytes }
  buffer_bytes = min(memory_bytes / shards, most)
  Writer {
    folder,
    buffer_bytes,
    buffers: List.filled(buffer_bytes * shards, u8(0)),
    shards: List.filled_by(shards, i => Shard {
      next: i * buffer_bytes,
      end: (i + 1) * buffer_bytes,
    }),
    files,
    sent: proof_only(range_list(0, shards).map(_ => [])),
  }
}

fn open_files(folder: io.Folder, shards: ShardCount) -> List<io.File> {
  var files = List<io.File>()
  for shard in 0..min(shards, open_file_limit() / 2 - spare_files) {
    file = folder.open_to_write(
      name_of(shard, shards),
      durable: false,
    ) catch io.Error { reason: :too_many, .. } {
      files.truncate(max(files.size - spare_files, 0))
      break
    }

    files.push(file)
  }

  files
}

// Reaching the limit would be harmless, but the runtime prints a warning then.
fn open_file_limit() -> Int {
  :ok(limit, _) = Process.resource_limit(:files) else return 0
  min(limit, 1 << 16)
}

// Asks for the disk space of shards that will end at about these positions, since it's quicker to
// write into. If that's refused, the writes find out whether there's room.
pub fn Writer.reserve(self, ends: [Size]) {
  for shard, file in @files {
    bytes = ends[shard] - if shard == 0 { 0 } else { ends[shard - 1] }
    if bytes > @buffer_bytes and Disk.reserve(file.handle, 0, bytes) is :failed(_) { return }
  }
}

// Adds each record text[starts[i]..starts[i + 1]] to shards[i].
pub fn Writer.add_all(edit self, text: [u8], starts: [Size], shards: [Size]) {
  require starts.size == shards.size + 1
  claim @buffers.size == old @buffers.size, @count() == (old self).count()
  claim if succeeds {
    every shard in 0..@count() {
      @contents(shard)
          == (old self).contents(shard) + text_for(text, starts, shards, 0, shards.size, shard)
        and @records(shard) == (old self).records(shard) + shards.count(to => to == shard)
    }
  }

  longest = longest_record(starts)
  var done: Size = 0
  while done < shards.size {
    invariant done <= shards.size,
      @buffers.size == old @buffers.size,
      @count() == (old self).count()
    invariant every shard in 0..@count() {
      @contents(shard)
          == (old self).contents(shard) + text_for(text, starts, shards, 0, done, shard)
        and @records(shard) == (old self).records(shard) + shards[..done].count(to => to == shard)
    }

    spec first = done
    size: ProofOnly<Int> = proof_only(@buffer_bytes)
    done = match longest {
      0..=16 => hold_short<16>(text, starts, shards, done, edit @shards, edit @buffers, size)
      17..=32 => hold_short<32>(text, starts, shards, done, edit @shards, edit @buffers, size)
      33..=64 => hold_short<64>(text, starts, shards, done, edit @shards, edit @buffers, size)
      65..=96 => hold_short<96>(text, starts, shards, done, edit @shards, edit @buffers, size)
      97..=128 => hold_short<128>(text, starts, shards, done, edit @shards, edit @buffers, size)
      else => hold_short<160>(text, starts, shards, done, edit @shards, edit @buffers, size)
    }

    prove every shard in 0..@count() {
      @contents(shard)
        == (old self).contents(shard) + text_for(text, starts, shards, 0, done, shard)
    } by {
      texts_join(text, starts, shards, first, done, shard)
    }

    if done < shards.size {
      @add(shards[done], text[starts[done]..starts[done + 1]])
      done += 1
    }
  }
}

simd fn longest_record(starts: [Size]) -> Int {
  var longest = 0
  for i in 1..starts.size { longest = max(longest, starts[i] - starts[i - 1]) }
  longest
}

// Copies n bytes for each record from `first` on whatever its size, so that no branch depends on
// that. It stops at a record for which that won't do, and returns its number.
simd fn hold_short<n>(
  text: [u8],
  starts: [Size],
  to: [Size],
  first: Size,
  edit shards: [Shard],
  edit buffers: [u8],
  buffer_bytes: ProofOnly<Int>,
) -> Size {
  require starts.size == to.size + 1, first <= to.size
  proved require are_laid_out(shards, buffer_bytes, buffers.size)
  claim first <= result <= to.size, are_laid_out(shards, buffer_bytes, buffers.size)
  claim every number, shard in shards {
    shard.written == (old shards)[number].written
      and shard.records
        == (old shards)[number].records + to[first..result].count(other => other == number)
      and held_in(shard, buffer_bytes, buffers)
        == held_in((old shards)[number], buffer_bytes, old buffers)
          + text_for(text, starts, to, first, result, number)
  }

  simd512.enable()
  for i in first..to.size {
    edit shard = shards[to[i]]
    (from, at, bytes) = (starts[i], shard.next, starts[i + 1] - starts[i])
    if not (0 <= bytes <= n) or at + n > shard.end or from + n > text.size { return i }
    buffers[at..at + n].copy_from(text[from..from + n])
    for line in 0..(n + 63) / 64 { buffers.prefetch(at + n + 64 * (line + 1)) }
    shard.next = at + bytes
    shard.records += 1
  }

  to.size
}

// Only full buffers are written, so with the usual sizes each write covers whole pages.
fn Writer.add(edit self, shard: Size, record: [u8]) {
  claim @buffers.size == old @buffers.size, @count() == (old self).count()
  claim if succeeds {
    every other in 0..@count() {
      @contents(other) == (old self).contents(other) + (if other == shard { record } else { [] })
        and @records(other) == (old self).records(other) + Int(other == shard)
    }
  }

  @shards[shard].records += 1
  var rest = record
  while not rest.is_empty() {
    invariant rest.size <= record.size, rest == record[record.size - rest.size..]
    invariant every other in 0..@count() {
      @contents(other)
          == (old self).contents(other)
            + (if other == shard { record[..record.size - rest.size] } else { [] })
        and @records(other) == (old self).records(other) + Int(other == shard)
    }

    if @held(shard) == @buffer_bytes { @flush(shard) }
    Shard { next, end, .. } = @shards[shard]
    piece = rest.first_items(end - next)
    @buffers[next..next + piece.size].copy_from(piece)
    @shards[shard].next += piece.size
    rest = rest[piece.size..]
  }
}

fn Writer.held(self, shard: Size) -> Size {
  @buffer_bytes - (@shards[shard].end - @shards[shard].next)
}

fn Writer.flush(edit self, shard: Size) {
  claim @buffers.size == old @buffers.size, @count() == (old self).count()
  claim every other in 0..@count() {
    @contents(other) == (old self).contents(other) and @records(other) == (old self).records(other)
  }

  claim if succeeds { @sent == (old @sent).with_item_at(shard, @contents(shard)) }

  // What's noted as sent is what was written, just after what had been.
  claim if succeeds { io.File.write_at returned _ }
  claim before io.File.write_at(file, at, bytes) {
    shard < old @shards.size
      and at == old @sent[shard].size
      and old @sent[shard] + bytes == (old self).contents(shard)
      and if (old @files).get(shard) is some(own) { file.name == own.name }
  }

  Shard { next, end, written, .. } = @shards[shard]
  start = end - @buffer_bytes
  if @files.get(shard) is some(file) {
    file.write_at(written, @buffers[start..next])
  } else {
    file = @folder.open_to_write(@name_of(shard), create: written == 0, durable: false)
    file.write_at(written, @buffers[start..next])
    file.close()
  }

  @sent = proof_only(@sent.with_item_at(shard, @sent[shard] + @buffers[start..next]))
  @shards[shard].written += next - start
  @shards[shard].next = start
}

pub fn Writer.sizes(self) -> List<ShardSize> {
  claim result.size == @count()
  claim every shard, size in result {
    size.bytes == @contents(shard).size and size.records == @records(shard)
  }

  List.filled_by(@shards.size, i => ShardSize {
    records: @shards[i].records,
    bytes: @shards[i].written + @held(i),
  })
}

// Writes out the buffers, and closes and syncs the files.
pub fn Writer.finish(edit self) {
  claim if succeeds {
    any io.Folder.sync_all(_, names) returned _ { names.size == old @shards.size + 1 }
  }

  claim before Writer.flush(_, _) { io.Folder.sync_all never called }
  claim if succeeds {
    @count() == (old self).count()
      and every shard in 0..@count() { @sent[shard] == (old self).contents(shard) }
  }

  for shard in 0..@shards.size {
    invariant every other in 0..@count() { @contents(other) == (old self).contents(other) }

    @flush(shard)
  }

  while @files.pop() is some(file) {
    shard = @files.size

    // Beside a divided key, a little too much may have been reserved.
    if file.size() > @shards[shard].written { file.resize(@shards[shard].written) }
    file.close()
  }

  @folder.sync_all(List.filled_by(@shards.size, shard => @name_of(shard)) + [""])
}

// Fails unless this writer's folder has this name in `parent`, and has all of every shard. What's
// open takes writes even after someone has removed it.
pub fn Writer.check_named(self, parent: io.Folder, name: Str) {
  (some(own), some(found)) =
    (@folder.stat(), parent.stat(name)) else fail parent.error(name, :missing)
  if not found.is_same_file(own) { fail parent.error(name, :changed) }

  for number, shard in @shards {
    path = "{name}/{@name_of(number)}"
    file = @folder.stat(@name_of(number)) else fail parent.error(path, :missing)
    if file.size != shard.written { fail parent.error(path, :changed) }
  }
}

fn Writer.name_of(self, shard: Size) -> Text { name_of(shard, @shards.size) }
