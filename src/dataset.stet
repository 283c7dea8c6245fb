// Reads the input file, in whole passes or a record at a time, without holding it in memory.
import io

// This is small enough that a block is still in the processor's cache when it's parsed.
const default_block_bytes = 128 * 1024

// A block is followed by this many spare bytes, so that a vector can be loaded at any of its own.
// None of them is a line feed.
pub const padding = 192

// Most records are found by one read of this many bytes on each side of an offset.
const first_reach = 256

pub type Dataset {
  file: io.File,
  stat: io.Stat,
  pub readonly block_bytes: Size,

  // This counts the line feed that's added if the last line has none.
  pub readonly total_bytes: Size,
}

// `line` has no line feed, and `end` is the offset of the next record.
pub data Record { line: List<u8>, end: Size }

pub fn open(path: Path, block_bytes: Size = default_block_bytes) -> Dataset {
  of(io.open(path), block_bytes)
}

pub fn of(take file: io.File, block_bytes: Size) -> Dataset {
  require block_bytes > 0

  stat = file.stat()
  if stat.kind is :folder { fail file.error(:is_folder) }
  if stat.kind is not :file { fail file.error(:not_file) }

  var total_bytes = Size.of(stat.size) else fail file.error(:too_large)
  if total_bytes > 0 {
    last = file.read_exact(total_bytes - 1, 1) else fail file.error(:changed)
    if last[0] != '\n' { total_bytes += 1 }
  } else if file.read_exact(0, 1) is not none {
    // Files such as those in /proc give their size as 0, whatever they hold.
    fail file.error(:not_file)
  }

  Dataset { file, stat, block_bytes, total_bytes }
}

// The failure for when two passes disagree.
pub fn Dataset.changed(self) -> io.Error { @file.error(:changed) }

// Makes one pass over the file. Each block holds whole records and then padding. It comes with the
// size of those records, and their offset.
pub fn Dataset.each_block<E>(self, visit: fn([u8], Size, Size) fails E | io.Error) {
  var blocks = Blocks { buffer: List.filled(min(@block_bytes, @total_bytes) + padding, u8(0)) }
  while blocks.next(self) {
    visit(blocks.buffer[..blocks.whole + padding], blocks.whole, blocks.offset)
  }

  if @file.stat() != @stat { fail @changed() }
}

// The buffer has `filled` bytes from `offset` on, and the first `whole` of them make a block.
data Blocks { buffer: List<u8>, offset: Size = 0, whole: Size = 0, filled: Size = 0 }

// Moves on to the next block, or returns false if there's none.
fn Blocks.next(edit self, data: Dataset) -> Bool {
  claim never uses files except [files.read]

  // The blocks follow one another to the file's end, and each stops at the end of a record.
  claim if succeeds {
    @offset == old @offset + old @whole and result == (@offset < data.total_bytes)
  }

  claim if succeeds and result {
    0 < @whole
      and @whole + padding <= @buffer.size
      and @buffer[@whole - 1] == '\n'
      and every at in @whole..@whole + padding { @buffer[at] != '\n' }
  }

  claim every contents: List<u8> {
    if succeeds and io.holds(data.file.name, contents) and (old self).are_from(data, contents) {
      @are_from(data, contents)
    }
  }

  var held: Size = @filled - @whole  // The bytes of an unfinished record.
  @buffer.copy_items(@whole, 0, held)
  (@offset, @whole, @filled) = (@offset + @whole, 0, held)
  while @offset < data.total_bytes {
    invariant @offset == old @offset + old @whole, @filled == held
    invariant every contents: List<u8> {
      if io.holds(data.file.name, contents) and (old self).are_from(data, contents) {
        @are_from(data, contents)
      }
    }

    left = data.total_bytes - @offset
    if held == left { fail data.changed() }  // The last line feed has gone.
    @filled = min(held + data.block_bytes, left)
    @buffer.grow_to(@filled + padding, 0)
    data.read(@offset + held, edit @buffer[held..@filled])
    @buffer[@filled..@filled + padding].fill(0)
    if @buffer[held..@filled].find_last('\n') is some(last) {
      @whole = held + last + 1
      return true
    }

    held = @filled
  }

  false
}

spec fn Blocks.are_from(self, data: Dataset, contents: [u8]) -> Bool {
  @filled <= @buffer.size
    and every at in 0..@filled { data.has_byte(contents, @offset + at, @buffer[at]) }
}

// Whether a file with these contents has this byte, if a line feed is added at its end.
spec fn Dataset.has_byte(self, contents: [u8], offset: Int, byte: u8) -> Bool {
  if offset < @stat.size { contents.get(offset) == byte } else { byte == '\n' }
}

// Returns the record that the byte at this offset belongs to.
pub fn Dataset.record_at(self, offset: Size) -> Record {
  require offset < @total_bytes

  var reach: Size = first_reach
  loop {
    from = max(offset - reach, 0)
    to = min(offset + reach, @total_bytes)
    var window = List.filled(to - from, u8(0))
    @read(from, edit window)

    previous = window[..offset - from].find_last('\n')
    if window[offset - from..].find('\n') is some(distance) {
      if previous is not none or from == 0 {
        start = if previous is some(at) { at + 1 } else { 0 }
        end = offset + distance
        return Record { line: window[start..end - from], end: end + 1 }
      }
    } else if to == @total_bytes {
      fail @changed()
    }

    reach *= 2
  }
}

// Fills `into`, as if the file ended with a line feed.
pub fn Dataset.read(self, offset: Size, edit into: [u8]) {
  require offset + into.size <= @total_bytes
  claim every contents: List<u8> {
    if succeeds and io.holds(@file.name, contents) {
      every at in 0..into.size { @has_byte(contents, offset + at, into[at]) }
    }
  }

  stored = min(into.size, @stat.size - offset)
  if @file.read_at(offset, edit into[..stored]) < stored { fail @changed() }
  into[stored..].fill('\n')
}
