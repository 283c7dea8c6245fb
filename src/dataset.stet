// Reads the input file, in whole passes or a record at a time, without holding it in memory.
import io

// This is small enough that a block is still in the processor's cache when it's parsed.
const default_block_bytes = 128 * 1024

// A block is followed by this many spare bytes, so that a vector can be loaded at any of its own.
// None of them is a line feed.
pub const padding = 192

// Most records are found by one read of this many bytes on each side of an offset.
const first_reach = 256

pub type Dataset {
  file: io.File,
  stat: io.Stat,
  pub readonly block_bytes: Size,

  // This counts the line feed that's added if the last line has none.
  pub readonly total_bytes: Size,
}

// `line` has no line feed, and `end` is the offset of the next record.
pub data Record { line: List<u8>, end: Size }

pub fn open(path: Path, block_bytes: Size = default_block_bytes) -> Dataset {
  of(io.open(path), block_bytes)
}

pub fn of(take file: io.File, block_bytes: Size) -> Dataset {
  require block_bytes > 0

  // A line feed is added exactly when the last line has none.
  claim every contents: List<u8> {
    if succeeds and result.holds(contents) and contents.size == result.stat.size {
      result.total_bytes
        == contents.size + if contents.size == 0 or contents.last() == '\n' { 0 } else { 1 }
    }
  }

  stat = file.stat()
  if stat.kind is :folder { fail file.error(:is_folder) }
  if stat.kind is not :file { fail file.error(:not_file) }

  var total_bytes = Size.of(stat.size) else fail file.error(:too_large)
  if total_bytes > 0 {
    last = file.read_exact(total_bytes - 1, 1) else fail file.error(:changed)
    if last[0] != '\n' { total_bytes += 1 }
  } else if file.read_exact(0, 1) is not none {
    // Files such as those in /proc give their size as 0, whatever they hold.
    fail file.error(:not_file)
  }

  Dataset { file, stat, block_bytes, total_bytes }
}

// The failure for when two passes disagree.
pub fn Dataset.changed(self) -> io.Error { @file.error(:changed) }

// One pass over the file. A block is the first `size` bytes of the buffer, which are whole records.
pub type Blocks {
  buffer: List<u8>,
  pub readonly offset: Size = 0,  // Where the buffer's first byte is in the file.
  pub readonly size: Size = 0,
  filled: Size = 0,  // The block, and then the start of an unfinished record.
}

pub fn Blocks.new(data: Dataset) -> Blocks {
  claim result.offset == 0, result.size == 0, result.is_whole()
  claim every contents: List<u8> { result.are_from(data, contents) }

  Blocks { buffer: List.filled(min(data.block_bytes, data.total_bytes) + padding, u8(0)) }
}

// The block and its padding.
pub fn Blocks.text(self) -> [u8] { @buffer[..@size + padding] }

// Whether the block stops at the end of a record, and its padding has no line feed.
pub spec fn Blocks.is_whole(self) -> Bool {
  @size <= @filled
    and @size + padding <= @buffer.size
    and (@size == 0 or @buffer[@size - 1] == '\n')
    and every at in @size..@size + padding { @buffer[at] != '\n' }
}

// Moves on to the next block, or returns false if there's none.
pub fn Blocks.next(edit self, data: Dataset) -> Bool {
  claim never uses files except [files.read]

  // The blocks follow one another to the file's end.
  claim if succeeds {
    @offset == old @offset + old @size and result == (@offset < data.total_bytes)
  }

  claim if succeeds and result { 0 < @size <= data.total_bytes - @offset and @is_whole() }
  claim every contents: List<u8> {
    if succeeds and data.holds(contents) and (old self).are_from(data, contents) {
      @are_from(data, contents)
    }
  }

  var held: Size = @filled - @size  // The bytes of an unfinished record.
  @buffer.copy_items(@size, 0, held)
  (@offset, @size, @filled) = (@offset + @size, 0, held)
  while @offset < data.total_bytes {
    invariant @offset == old @offset + old @size, @filled == held
    invariant every contents: List<u8> {
      if data.holds(contents) and (old self).are_from(data, contents) { @are_from(data, contents) }
    }

    left = data.total_bytes - @offset
    if held == left { fail data.changed() }  // The last line feed has gone.
    @filled = min(held + data.block_bytes, left)
    @buffer.grow_to(@filled + padding, 0)
    data.read(@offset + held, edit @buffer[held..@filled])
    @buffer[@filled..@filled + padding].fill(0)
    if @buffer[held..@filled].find_last('\n') is some(last) {
      @size = held + last + 1
      return true
    }

    held = @filled
  }

  if data.file.stat() != data.stat { fail data.changed() }
  false
}

pub spec fn Blocks.are_from(self, data: Dataset, contents: [u8]) -> Bool {
  @filled <= @buffer.size
    and every at in 0..@filled { data.has_byte(contents, @offset + at, @buffer[at]) }
}

// Whether all that has been read from the file agrees with these contents.
pub spec fn Dataset.holds(self, contents: [u8]) -> Bool { io.holds(@file.name, contents) }

pub spec fn Dataset.starts_with(self, contents: [u8], text: [u8]) -> Bool {
  every at, byte in text { @has_byte(contents, at, byte) }
}

// Whether a file with these contents has this byte, if a line feed is added at its end.
pub spec fn Dataset.has_byte(self, contents: [u8], offset: Int, byte: u8) -> Bool {
  if offset < @stat.size { contents.get(offset) == byte } else { byte == '\n' }
}

// Returns the record that the byte at this offset belongs to.
pub fn Dataset.record_at(self, offset: Size) -> Record {
  require offset < @total_bytes

  // This holds even if the file is being rewritten, and the key index relies on it.
  claim if succeeds { not result.line.has('\n') }

  from = max(offset - first_reach, 0)
  near = @bytes_in(from, min(offset + first_reach, @total_bytes))
  to = from + near.size
  previous = near[..offset - from].find_last('\n')
  start = if previous is some(at) { from + at + 1 } else { @line_start(from) }
  end = if near[offset - from..].find('\n') is some(at) { offset + at } else { @line_end(to) }
  if from <= start and end <= to {
    return Record { line: near[start - from..end - from], end: end + 1 }
  }

  line = @bytes_in(start, end)
  if line.has('\n') { fail @changed() }
  Record { line, end: end + 1 }
}

// These two read twice as much each time, up to a block, so a long line's neighbors aren't held.
fn Dataset.line_start(self, offset: Size) -> Size {
  var to = offset
  while to > 0 {
    from = max(to - min(first_reach + offset - to, @block_bytes), 0)
    if @bytes_in(from, to).find_last('\n') is some(at) { return from + at + 1 }
    to = from
  }

  0
}

fn Dataset.line_end(self, offset: Size) -> Size {
  var from = offset
  while from < @total_bytes {
    to = min(from + min(first_reach + from - offset, @block_bytes), @total_bytes)
    if @bytes_in(from, to).find('\n') is some(at) { return from + at }
    from = to
  }

  fail @changed()  // The last line feed has gone.
}

fn Dataset.bytes_in(self, from: Size, to: Size) -> List<u8> {
  var bytes = List.filled(to - from, u8(0))
  @read(from, edit bytes)
  bytes
}

// Fills `into`, as if the file ended with a line feed.
pub fn Dataset.read(self, offset: Size, edit into: [u8]) {
  require offset + into.size <= @total_bytes
  claim every contents: List<u8> {
    if succeeds and @holds(contents) {
      every at in 0..into.size { @has_byte(contents, offset + at, into[at]) }
    }
  }

  stored = min(into.size, @stat.size - offset)
  if @file.read_at(offset, edit into[..stored]) < stored { fail @changed() }
  into[stored..].fill('\n')
}
