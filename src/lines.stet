// Finds where a block's lines start, and where their keys do, in vectors.
import masks
import cpu/simd512
import ./columns { Count, max_batch }
import ./records { KeyField, are_records, field_start, is_record }

// Finds a block's lines, 64 bytes at a time. Those beyond a full batch are kept for the next.
pub data Lines {
  starts: [Size; max_batch + 64] = [0; max_batch + 64],
  found: Size = 0,    // `starts` has this many lines' starts, and the end of the last.
  scanned: Size = 0,  // How many of the block's bytes have been looked at.
  are_short: Bool = false,
}

pub spec fn Lines.are_in(self, text: [u8]) -> Bool {
  has_all_lines(text, @starts, @found, @scanned)
}

// Whether no line feed before `scanned` comes after these records.
spec fn has_all_lines(text: [u8], starts: [Size], found: Int, scanned: Int) -> Bool {
  are_records(text, starts, found)
    and starts[found] <= scanned <= text.size
    and every at in starts[found]..scanned { text[at] != '\n' }
}

pub fn Lines.count(self) -> Count { min(@found, max_batch) }

pub fn Lines.start_block(edit self) { (@starts[0], @found, @scanned) = (0, 0, 0) }

// Drops the last batch's lines, and returns how many the next one has.
pub fn Lines.next_batch(edit self, text: [u8], size: Size) -> Count {
  proved require @are_in(text)
  claim @are_in(text), result == @count()

  // No record is skipped or repeated, between two batches or at the block's end.
  claim @starts[0] == (old @starts)[(old self).count()]
  claim if result == 0 {
    every at in @starts[0]..size { text[at] != '\n' }
  }

  taken = @count()
  if taken > 0 { @are_short = @starts[taken] - @starts[0] < 32 * taken }
  @found -= taken
  @starts.copy_items(taken, 0, @found + 1)
  if @are_short { scan<8>(edit self, text, size) } else { scan<2>(edit self, text, size) }
  @count()
}

// It stores n starts at a time, wanted or not, which saves a branch that can't be predicted.
simd fn scan<n>(edit lines: Lines, text: [u8], size: Size) {
  require size + 64 <= text.size
  proved require lines.are_in(text)
  claim lines.are_in(text), lines.starts[0] == old lines.starts[0]
  claim lines.scanned >= size or lines.found >= max_batch

  simd512.enable()
  var found: Int = lines.found, at: Size = lines.scanned
  while at < size and found < max_batch {
    invariant has_all_lines(text, lines.starts, found, at), lines.starts[0] == old lines.starts[0]

    var mask = masks.bitmask_x64(lane => text[at + lane] == '\n')
    next = found + 1
    found += mask.count_ones()
    for k in 0..n {
      invariant lines.starts[0] == old lines.starts[0],
        found - mask.count_ones() == min(next - 1 + k, found)

      take_line(edit mask, edit lines.starts, next + k, at, proof_only(text), proof_only(found))
    }

    var more = next + n
    while mask != 0 {
      invariant lines.starts[0] == old lines.starts[0],
        found - mask.count_ones() == min(more - 1, found)
      invariant has_lines_up_to(mask, text, lines.starts, found - mask.count_ones(), at)

      take_line(edit mask, edit lines.starts, more, at, proof_only(text), proof_only(found))
      more += 1
    }

    at += 64
  }

  (lines.found, lines.scanned) = (found, at)
}

// Whether the mask has the line feeds that come after these records, in the 64 bytes from `at` on.
spec fn has_lines_up_to(mask: u64, text: [u8], starts: [Size], found: Int, at: Int) -> Bool {
  are_records(text, starts, found)
    and 0 <= at
    and starts[found] <= at + 64 <= text.size
    and (every before in starts[found]..at { text[before] != '\n' })
    and every k in 0..64 {
      has_bit(mask, k) == (at + k >= starts[found] and text[at + k] == '\n')
    }
}

// Moves the mask's first line feed to starts[place]. If it has none, that's beyond those found.
inline fn take_line(
  edit mask: u64,
  edit starts: [Size; max_batch + 64],
  place: Int,
  at: Size,
  text: ProofOnly<List<u8>>,
  found: ProofOnly<Int>,
) {
  proved require found - mask.count_ones() == min(place - 1, found)
  proved require has_lines_up_to(mask, text, starts, found - mask.count_ones(), at)
  claim found - mask.count_ones() == min(place, found), starts[0] == old starts[0]
  claim has_lines_up_to(mask, text, starts, found - mask.count_ones(), at)

  spec first = masks.first_set_bit(mask)
  prove masks.clear_first_set_bit(mask).count_ones() == max(mask.count_ones() - 1, 0)
  prove (mask == 0) == (mask.count_ones() == 0)
  prove every other in at..at + first {
    other < starts[found - mask.count_ones()] or text[other] != '\n'
  } by {
    prove not has_bit(mask, other - at)
  }

  starts[place] = at + 1 + masks.first_set_bit(mask)
  prove if mask != 0 { is_record(text, starts[place - 1], starts[place]) }
  mask = masks.clear_first_set_bit(mask)
}

// Finds where each line's key starts. For a line with too few fields, that's its line feed.
pub simd fn find_keys(text: [u8], starts: [Size], field: KeyField, edit keys: [Size]) {
  require starts.size == keys.size + 1
  proved require are_records(text, starts, keys.size)
  claim every i in 0..keys.size {
    keys[i] == key_start(text, starts[i], starts[i + 1] - 1, field)
  }

  simd512.enable()
  if field.number <= 1 {
    keys.copy_from(starts[..keys.size])
    return
  }

  for i in 0..keys.size {
    keys[i] = find_key(text, starts[i], starts[i + 1] - 1, field)
  }
}

spec fn key_start(text: [u8], start: Int, end: Int, field: KeyField) -> Int {
  require 0 <= start <= end <= text.size

  start + field_start(text[start..end], field.delimiter, field.number)
}

inline fn find_key(text: [u8], start: Size, end: Int, field: KeyField) -> Size {
  proved require start <= end <= text.size, field.number > 1
  claim result == key_start(text, start, end, field)

  KeyField { number, delimiter } = field
  near = text[start..start + 64]
  spec rest = text[start..]
  var mask = masks.bitmask_x64(lane => near[lane] == delimiter)
  for next in 2..min(number, 66) {
    proof first_bit_ends_field(mask, rest, delimiter, next - 1)
    mask = masks.clear_first_set_bit(mask)
  }

  proof {
    first_bit_ends_field(mask, rest, delimiter, min(number, 66) - 1)
    records.field_start_in_prefix(rest, end - start, delimiter, number)
  }

  if mask != 0 {
    min(start + masks.first_set_bit(mask) + 1, end)
  } else {
    start + field.bounds(text[start..end]).0
  }
}

// Whether the mask has those of a text's first 64 bytes that end this field or a later one.
spec fn has_delimiters(mask: u64, text: [u8], delimiter: u8, number: Int) -> Bool {
  text.size >= 64 and every k in 0..64 {
    has_bit(mask, k) == (k >= field_start(text, delimiter, number) and text[k] == delimiter)
  }
}

proof fn first_bit_ends_field(mask: u64, text: [u8], delimiter: u8, number: Int) {
  require has_delimiters(mask, text, delimiter, number), number >= 1
  claim if mask != 0 {
    number <= 64 and field_start(text, delimiter, number + 1) == masks.first_set_bit(mask) + 1
  }

  claim has_delimiters(masks.clear_first_set_bit(mask), text, delimiter, number + 1)
}
