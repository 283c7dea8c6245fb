// The loop that counting and scattering share.
//
// It takes a batch of records through one stage at a time. Each stage is then a short loop whose
// turns don't wait for each other, and seldom branch on the data. Even a stage with no vectors is
// marked `simd`, which keeps it from being inlined, so that it has the registers to itself.
import masks
import cpu/simd512
import ./dataset { Blocks, Dataset }
import ./key_index { KeyIndex }
import ./records { KeyField, field_start, is_record }
import ./slots { Entry, are_in_order, is_slot }
import ./splitters { LongIndex, Splitter }
import ./columns { Column, Count, max_batch }

// Some records that follow one another. Record i is text[starts[i]..starts[i + 1]].
pub type Batch {
  pub readonly text: [u8],    // This has `dataset.padding` spare bytes after the records.
  pub readonly offset: Size,  // Where `text` is in the file.
  pub readonly starts: [Size],
  pub readonly slots: [Size],
  pub readonly field: ProofOnly<KeyField>,
  pub readonly keys: ProofOnly<List<Splitter>>,
} where starts.size == slots.size + 1
  claim are_records(@text, @starts, @slots.size)
  claim if @keys.all(key => not key.is_long()) {
    have_slots(@text, @starts, @field, @keys.map(key => key.head), @slots)
  }

pub spec fn Batch.entries(self) -> [Entry] {
  opaque

  claim result.size == @slots.size
  claim every i, entry in result {
    entry.slot == @slots[i]
      and entry.text == @text[@starts[i]..@starts[i + 1]]
      and entry.text.size > 0
  }

  range_list(0, @slots.size)
    .map(i => Entry { slot: @slots[i], text: @text[@starts[i]..@starts[i + 1]] })
}

pub proof fn entries_add_up(batch: Batch, count: Int) {
  require 0 <= count <= batch.slots.size
  decreases count
  claim slots.bytes_of(batch.entries()[..count]) == batch.starts[count] - batch.starts[0]
  claim count == 0
    or (batch.starts[0] <= batch.starts[count] <= batch.text.size
      and slots.text_of(batch.entries()[..count])
        == batch.text[batch.starts[0]..batch.starts[count]])

  if count > 0 { entries_add_up(batch, count - 1) }
}

// A pass's batch carries on from the records before it.
pub proof fn text_with_batch(pass: Pass, data: Dataset, earlier: [Entry]) {
  require pass.has_batch(),
    pass.start() == slots.text_of(earlier).size,
    pass.is_at(pass.end(), data)

  spec text = slots.text_of(earlier + pass.batch().entries())
  claim text.size == pass.end()
  claim every contents: List<u8> {
    if pass.is_from(data, contents) and data.starts_with(contents, slots.text_of(earlier)) {
      data.starts_with(contents, text)
    }
  }

  batch = pass.batch()
  entries_add_up(batch, batch.slots.size)
}

pub proof fn entries_have_slots(batch: Batch) {
  claim every entry in batch.entries() { entry.is_one_line() }
  claim every i, entry in batch.entries() {
    if batch.keys.all(key => not key.is_long()) {
      is_slot(batch.keys.map(key => key.head), entry.key(batch.field), entry.slot)
    }
  } by {
    prove entry.text[..entry.text.size - 1] == batch.text[batch.starts[i]..batch.starts[i + 1] - 1]
  }
}

// Whether these are the starts of `count` records in a row, and then the end of the last.
pub spec fn are_records(text: [u8], starts: [Size], count: Int) -> Bool {
  0 <= count < starts.size and every i in 0..count { is_record(text, starts[i], starts[i + 1]) }
}

spec fn have_slots(
  text: [u8],
  starts: [Size],
  field: KeyField,
  keys: [List<u8>],
  slots: [Size],
) -> Bool {
  are_records(text, starts, slots.size) and every i in 0..slots.size {
    is_slot(keys, field.key_of(text[starts[i]..starts[i + 1] - 1]), slots[i])
  }
}

// Goes through the records in the input's order, and finds their slots among some sorted keys.
pub type Pass { blocks: Blocks, lines: Lines = Lines {}, finder: Finder }

pub fn Pass.new(data: Dataset, field: KeyField, keys: [Splitter]) -> Pass {
  claim if succeeds { result.is_at(0, data) and result.is_for(field, keys) }
  claim if succeeds and keys.all(key => not key.is_long()) {
    are_in_order(keys.map(key => key.head))
  }

  claim every contents: List<u8> {
    if succeeds { result.is_from(data, contents) }
  }

  Pass { blocks: Blocks(data), finder: Finder(data, field, keys) }
}

// Moves on to the next batch, or returns false if there's none.
pub fn Pass.next(edit self, data: Dataset) -> Bool {
  spec start = (old self).end()
  proved require @is_at(start, data)
  claim @finder.field == old @finder.field, @finder.keys == old @finder.keys

  // No record is skipped or repeated.
  claim if succeeds { result == (start < data.total_bytes) }
  claim if succeeds and result { @has_batch() and @start() == start and @is_at(@end(), data) }
  claim every contents: List<u8> {
    if succeeds and data.holds(contents) and (old self).is_from(data, contents) {
      @is_from(data, contents)
    }
  }

  if @lines.next_batch(@blocks.text(), @blocks.size) == 0 {
    if not @blocks.next(data) { return false }
    @lines.start_block()
    _ = @lines.next_batch(@blocks.text(), @blocks.size)
  }

  @finder.find(@blocks.text(), @lines.starts[..@lines.count() + 1], data)
  true
}

pub fn Pass.batch(self) -> Batch {
  proved require @has_batch()
  claim result.offset + result.starts[0] == @start(),
    result.offset + result.starts[result.slots.size] == @end()
  claim @is_for(result.field, result.keys)

  count = @lines.count()
  Batch {
    text: @blocks.text(),
    offset: @blocks.offset,
    starts: @lines.starts[..count + 1],
    slots: @finder.slots[..count],
    field: proof_only(@finder.field),
    keys: @finder.keys,
  }
}

// Where the batch starts and ends in the file.
pub spec fn Pass.start(self) -> Int { @blocks.offset + @lines.starts[0] }
pub spec fn Pass.end(self) -> Int { @blocks.offset + @lines.starts[@lines.count()] }

// Whether it's ready to go on from this offset.
pub spec fn Pass.is_at(self, offset: Int, data: Dataset) -> Bool {
  @blocks.is_whole()
    and @lines.are_in(@blocks.text())
    and @end() == offset
    and offset <= @blocks.offset + @blocks.size <= data.total_bytes
}

pub spec fn Pass.has_batch(self) -> Bool {
  @blocks.is_whole() and @finder.has_found(@blocks.text(), @lines.starts[..@lines.count() + 1])
}

pub spec fn Pass.is_for(self, field: KeyField, keys: [Splitter]) -> Bool {
  @finder.field == field and @finder.keys == keys
}

pub spec fn Pass.is_from(self, data: Dataset, contents: [u8]) -> Bool {
  @blocks.are_from(data, contents)
}

// Finds the slots of a batch's records.
type Finder {
  field: KeyField,
  keys: ProofOnly<List<Splitter>>,
  index: KeyIndex,
  long_index: LongIndex,
  scratch: key_index.Scratch,
  key_starts: Column = [0; max_batch],
  slots: Column = [0; max_batch],
}
  claim @index.delimiter() == @field.terminator()
  claim if @keys.all(key => not key.is_long()) {
    @long_index.is_empty() and @index.keys() == @keys.map(key => key.head)
  }

fn Finder.new(data: Dataset, field: KeyField, keys: [Splitter]) -> Finder {
  claim if succeeds { result.field == field and result.keys == keys }

  held: List<[u8]> = keys.filter(key => not key.is_long()).map(key => key.head[..])
  Finder {
    field,
    keys: proof_only(keys),
    index: KeyIndex(held, field.terminator()),
    long_index: LongIndex(keys, data),
    scratch: key_index.Scratch(),
  }
}

fn Finder.find(edit self, text: [u8], starts: [Size], data: Dataset) {
  proved require are_records(text, starts, starts.size - 1)
  claim @field == old @field, @keys == old @keys
  claim if succeeds { @has_found(text, starts) }

  count = starts.size - 1
  find_keys(text, starts, @field, edit @key_starts[..count])
  @key_starts[count..].fill(0)
  @index.find_slots(text, @key_starts, count, edit @slots, edit @scratch)
  prove every i in 0..count {
    is_slot(@index.keys(), @field.key_of(text[starts[i]..starts[i + 1] - 1]), @slots[i])
  } by {
    // The index stops at the next terminator, which is where the field ends.
    records.start_gives_key(@field, text, starts[i], starts[i + 1])
  }

  if not @long_index.is_empty() {
    // Each key adds 2 to the slots above it and 1 to its own, so the two kinds' slots add up.
    for i in 0..count {
      @slots[i] += @long_index.slot_of(@field.key(text[starts[i]..starts[i + 1] - 1]), data)
    }
  }
}

spec fn Finder.has_found(self, text: [u8], starts: [Size]) -> Bool {
  opaque

  are_records(text, starts, starts.size - 1)
    and starts.size - 1 <= max_batch
    and if @keys.all(key => not key.is_long()) {
      have_slots(text, starts, @field, @keys.map(key => key.head), @slots[..starts.size - 1])
    }
}

// Finds a block's lines, 64 bytes at a time. Those beyond a full batch are kept for the next.
data Lines {
  starts: [Size; max_batch + 64] = [0; max_batch + 64],
  found: Size = 0,    // `starts` has this many lines' starts, and the end of the last.
  scanned: Size = 0,  // How many of the block's bytes have been looked at.
  are_short: Bool = false,
}

spec fn Lines.are_in(self, text: [u8]) -> Bool { has_all_lines(text, @starts, @found, @scanned) }

// Whether no line feed before `scanned` comes after these records.
spec fn has_all_lines(text: [u8], starts: [Size], found: Int, scanned: Int) -> Bool {
  are_records(text, starts, found)
    and starts[found] <= scanned <= text.size
    and every at in starts[found]..scanned { text[at] != '\n' }
}

fn Lines.count(self) -> Count { min(@found, max_batch) }

fn Lines.start_block(edit self) { (@starts[0], @found, @scanned) = (0, 0, 0) }

// Drops the last batch's lines, and returns how many the next one has.
fn Lines.next_batch(edit self, text: [u8], size: Size) -> Count {
  proved require @are_in(text)
  claim @are_in(text), result == @count()

  // No record is skipped or repeated, between two batches or at the block's end.
  claim @starts[0] == (old @starts)[(old self).count()]
  claim if result == 0 {
    every at in @starts[0]..size { text[at] != '\n' }
  }

  taken = @count()
  if taken > 0 { @are_short = @starts[taken] - @starts[0] < 32 * taken }
  @found -= taken
  @starts.copy_items(taken, 0, @found + 1)
  if @are_short { scan<8>(edit self, text, size) } else { scan<2>(edit self, text, size) }
  @count()
}

// It stores n starts at a time, wanted or not, which saves a branch that can't be predicted.
simd fn scan<n>(edit lines: Lines, text: [u8], size: Size) {
  require size + 64 <= text.size
  proved require lines.are_in(text)
  claim lines.are_in(text), lines.starts[0] == old lines.starts[0]
  claim lines.scanned >= size or lines.found >= max_batch

  simd512.enable()
  var found: Int = lines.found, at: Size = lines.scanned
  while at < size and found < max_batch {
    invariant has_all_lines(text, lines.starts, found, at), lines.starts[0] == old lines.starts[0]

    var mask = masks.bitmask_x64(lane => text[at + lane] == '\n')
    next = found + 1
    found += mask.count_ones()
    for k in 0..n {
      invariant lines.starts[0] == old lines.starts[0],
        found - mask.count_ones() == min(next - 1 + k, found)

      take_line(edit mask, edit lines.starts, next + k, at, proof_only(text), proof_only(found))
    }

    var more = next + n
    while mask != 0 {
      invariant lines.starts[0] == old lines.starts[0],
        found - mask.count_ones() == min(more - 1, found)
      invariant has_lines_up_to(mask, text, lines.starts, found - mask.count_ones(), at)

      take_line(edit mask, edit lines.starts, more, at, proof_only(text), proof_only(found))
      more += 1
    }

    at += 64
  }

  (lines.found, lines.scanned) = (found, at)
}

// Whether the mask has the line feeds that come after these records, in the 64 bytes from `at` on.
spec fn has_lines_up_to(mask: u64, text: [u8], starts: [Size], found: Int, at: Int) -> Bool {
  are_records(text, starts, found)
    and 0 <= at
    and starts[found] <= at + 64 <= text.size
    and (every before in starts[found]..at { text[before] != '\n' })
    and every k in 0..64 {
      has_bit(mask, k) == (at + k >= starts[found] and text[at + k] == '\n')
    }
}

// Moves the mask's first line feed to starts[place]. If it has none, that's beyond those found.
inline fn take_line(
  edit mask: u64,
  edit starts: [Size; max_batch + 64],
  place: Int,
  at: Size,
  text: ProofOnly<List<u8>>,
  found: ProofOnly<Int>,
) {
  proved require found - mask.count_ones() == min(place - 1, found)
  proved require has_lines_up_to(mask, text, starts, found - mask.count_ones(), at)
  claim found - mask.count_ones() == min(place, found), starts[0] == old starts[0]
  claim has_lines_up_to(mask, text, starts, found - mask.count_ones(), at)

  spec first = masks.first_set_bit(mask)
  prove masks.clear_first_set_bit(mask).count_ones() == max(mask.count_ones() - 1, 0)
  prove (mask == 0) == (mask.count_ones() == 0)
  prove every other in at..at + first {
    other < starts[found - mask.count_ones()] or text[other] != '\n'
  } by {
    prove not has_bit(mask, other - at)
  }

  starts[place] = at + 1 + masks.first_set_bit(mask)
  prove if mask != 0 { is_record(text, starts[place - 1], starts[place]) }
  mask = masks.clear_first_set_bit(mask)
}

// Finds where each line's key starts. For a line with too few fields, that's its line feed.
simd fn find_keys(text: [u8], starts: [Size], field: KeyField, edit keys: [Size]) {
  require starts.size == keys.size + 1
  proved require are_records(text, starts, keys.size)
  claim every i in 0..keys.size {
    keys[i] == key_start(text, starts[i], starts[i + 1] - 1, field)
  }

  simd512.enable()
  if field.number <= 1 {
    keys.copy_from(starts[..keys.size])
    return
  }

  for i in 0..keys.size {
    keys[i] = find_key(text, starts[i], starts[i + 1] - 1, field)
  }
}

spec fn key_start(text: [u8], start: Int, end: Int, field: KeyField) -> Int {
  require 0 <= start <= end <= text.size

  start + field_start(text[start..end], field.delimiter, field.number)
}

inline fn find_key(text: [u8], start: Size, end: Int, field: KeyField) -> Size {
  proved require start <= end <= text.size, field.number > 1
  claim result == key_start(text, start, end, field)

  KeyField { number, delimiter } = field
  near = text[start..start + 64]
  spec rest = text[start..]
  var mask = masks.bitmask_x64(lane => near[lane] == delimiter)
  for next in 2..min(number, 66) {
    proof first_bit_ends_field(mask, rest, delimiter, next - 1)
    mask = masks.clear_first_set_bit(mask)
  }

  proof {
    first_bit_ends_field(mask, rest, delimiter, min(number, 66) - 1)
    records.field_start_in_prefix(rest, end - start, delimiter, number)
  }

  if mask != 0 {
    min(start + masks.first_set_bit(mask) + 1, end)
  } else {
    start + field.bounds(text[start..end]).0
  }
}

// Whether the mask has those of a text's first 64 bytes that end this field or a later one.
spec fn has_delimiters(mask: u64, text: [u8], delimiter: u8, number: Int) -> Bool {
  text.size >= 64 and every k in 0..64 {
    has_bit(mask, k) == (k >= field_start(text, delimiter, number) and text[k] == delimiter)
  }
}

proof fn first_bit_ends_field(mask: u64, text: [u8], delimiter: u8, number: Int) {
  require has_delimiters(mask, text, delimiter, number), number >= 1
  claim if mask != 0 {
    number <= 64 and field_start(text, delimiter, number + 1) == masks.first_set_bit(mask) + 1
  }

  claim has_delimiters(masks.clear_first_set_bit(mask), text, delimiter, number + 1)
}
