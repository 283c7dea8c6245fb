// The loop that counting and scattering share.
//
// It takes a batch of records through one stage at a time. Each stage is then a short loop whose
// turns don't wait for each other, and seldom branch on the data. Even a stage with no vectors is
// marked `simd`, which keeps it from being inlined, so that it has the registers to itself.
import io
import masks
import cpu/simd512
import ./dataset { Dataset }
import ./key_index { KeyIndex }
import ./records { KeyField }
import ./splitters { LongIndex, Splitter }
import ./columns { Column, Count, max_batch }

// Some records that follow one another. Record i is text[starts[i]..starts[i + 1]].
pub data Batch {
  text: [u8],    // This has `dataset.padding` spare bytes after the records.
  offset: Size,  // Where `text` is in the file.
  starts: [Size],
  slots: [Size],
} where starts.size == slots.size + 1

// Visits the records in the input's order, with their slots among these sorted keys.
pub fn each_batch<E>(
  data: Dataset,
  field: KeyField,
  keys: [Splitter],
  visit: fn(Batch) fails E | io.Error,
) {
  held: List<[u8]> = keys.filter(key => not key.is_long()).map(key => key.head[..])
  index = KeyIndex(held, if field.number == 0 { '\n' } else { field.delimiter })
  long_index = LongIndex(keys, data)
  var lines = Lines {}, scratch = key_index.Scratch()
  var key_starts: Column = [0; max_batch], slots: Column = [0; max_batch]
  data.each_block((text, size, offset) => {
    lines.start_block()
    loop {
      count = lines.next_batch(text, size)
      if count == 0 { break }
      starts = lines.starts[..count + 1]
      find_keys(text, starts, field, edit key_starts[..count])
      key_starts[count..].fill(0)
      index.find_slots(text, key_starts, count, edit slots, edit scratch)
      if not long_index.is_empty() {
        // Each key adds 2 to the slots above it and 1 to its own, so the two kinds' slots add up.
        for i in 0..count {
          slots[i] += long_index.slot_of(field.key(text[starts[i]..starts[i + 1] - 1]), data)
        }
      }

      visit(Batch { text, offset, starts, slots: slots[..count] })
    }
  })
}

// Finds a block's lines, 64 bytes at a time. Those beyond a full batch are kept for the next.
data Lines {
  starts: [Size; max_batch + 64] = [0; max_batch + 64],
  found: Size = 0,    // `starts` has this many lines' starts, and the end of the last.
  scanned: Size = 0,  // How many of the block's bytes have been looked at.
  are_short: Bool = false,
}

fn Lines.start_block(edit self) { (@starts[0], @found, @scanned) = (0, 0, 0) }

// Drops the last batch's lines, and returns how many the next one has.
fn Lines.next_batch(edit self, text: [u8], size: Size) -> Count {
  taken = min(@found, max_batch)
  if taken > 0 { @are_short = @starts[taken] - @starts[0] < 32 * taken }
  @found -= taken
  @starts.copy_items(taken, 0, @found + 1)
  if @are_short { scan<8>(edit self, text, size) } else { scan<2>(edit self, text, size) }
  min(@found, max_batch)
}

// It stores n starts at a time, wanted or not, which saves a branch that can't be predicted.
simd fn scan<n>(edit lines: Lines, text: [u8], size: Size) {
  require size + 64 <= text.size

  simd512.enable()
  var found: Int = lines.found, at: Size = lines.scanned
  while at < size and found < max_batch {
    var mask = masks.bitmask_x64(lane => text[at + lane] == '\n')
    next = found + 1
    found += mask.count_ones()
    for k in 0..n {
      lines.starts[next + k] = at + 1 + masks.first_set_bit(mask)
      mask = masks.clear_first_set_bit(mask)
    }

    var more = next + n
    while mask != 0 {
      lines.starts[more] = at + 1 + masks.first_set_bit(mask)
      mask = masks.clear_first_set_bit(mask)
      more += 1
    }

    at += 64
  }

  (lines.found, lines.scanned) = (found, at)
}

// Finds where each line's key starts. For a line with too few fields, that's its line feed.
simd fn find_keys(text: [u8], starts: [Size], field: KeyField, edit keys: [Size]) {
  require starts.size == keys.size + 1

  simd512.enable()
  if field.number <= 1 {
    keys.copy_from(starts[..keys.size])
    return
  }

  KeyField { number, delimiter } = field
  for i in 0..keys.size {
    (start, end) = (starts[i], starts[i + 1] - 1)
    near = text[start..start + 64]
    var mask = masks.bitmask_x64(lane => near[lane] == delimiter)
    for _ in 2..min(number, 66) { mask = masks.clear_first_set_bit(mask) }
    keys[i] = if mask != 0 {
      min(start + masks.first_set_bit(mask) + 1, end)
    } else {
      start + field.bounds(text[start..end]).0
    }
  }
}
