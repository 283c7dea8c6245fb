// The loop that counting and scattering share.
//
// It takes a batch of records through one stage at a time. Each stage is then a short loop whose
// turns don't wait for each other, and seldom branch on the data.
import io
import masks
import ./dataset { Dataset }
import ./key_index { Extent, KeyIndex }
import ./records { KeyField }

// A batch is looked for in this many bytes, so it's still in the nearest cache for its last stage.
const batch_bytes = 8192

// Visits each record in the input's order, with its offset and its slot among these sorted keys.
pub fn each_record<E>(
  data: Dataset,
  field: KeyField,
  keys: [List<u8>],
  visit: fn([u8], Size, Size) fails E | io.Error,
) {
  index = KeyIndex(keys)
  var line_ends: List<Size> = List.filled(batch_bytes + spare_ends, 0)
  var extents = List.filled(batch_bytes, Extent {})
  var slots: List<Size> = List.filled(batch_bytes, 0)
  data.each_block((block, offset) => {
    var start: Size = 0
    for from in 0..block.size by batch_bytes {
      count = find_line_ends(block[..min(from + batch_bytes, block.size)], from, edit line_ends)
      find_keys(block, start, line_ends[..count], field, edit extents[..count])
      index.find_slots(block, extents[..count], edit slots[..count])
      for i, end in line_ends[..count] {
        visit(block[start..end + 1], offset + start, slots[i])
        start = end + 1
      }
    }
  })
}

const spare_ends = 4

// Stores the position of each line feed from `from` on, and returns how many there are. It may
// write `spare_ends` more.
simd fn find_line_ends(text: [u8], from: Size, edit ends: [Size]) -> Size {
  var count: Size = 0, at = from
  while at + 64 <= text.size {
    var mask = masks.bitmask_x64(lane => text[at + lane] == '\n')
    var next = count
    count += mask.count_ones()

    // Storing a fixed number at a time, wanted or not, saves a branch that can't be predicted.
    loop {
      for k in 0..spare_ends {
        ends[next + k] = at + masks.first_set_bit(mask)
        mask = masks.clear_first_set_bit(mask)
      }

      next += spare_ends
      if mask == 0 { break }
    }

    at += 64
  }

  for position in at..text.size {
    ends[count] = position
    count += Int(text[position] == '\n')
  }

  count
}

// Finds the keys of some lines that follow one another from `first_start`.
simd fn find_keys(
  text: [u8],
  first_start: Size,
  line_ends: [Size],
  field: KeyField,
  edit keys: [Extent],
) {
  require keys.size == line_ends.size

  var start = first_start
  for i, end in line_ends {
    keys[i] = short_first_field(text, start, end, field) else {
      (key_start, key_end) = field.bounds(text[start..end])
      Extent { start: start + key_start, end: start + key_end }
    }

    start = end + 1
  }
}

// The usual key is found by one comparison of 64 bytes. Returns none for any other.
inline fn short_first_field(text: [u8], start: Size, end: Size, field: KeyField) -> Extent? {
  if field.number != 1 or start + 64 > text.size { return none }
  mask = masks.bitmask_x64(lane => text[start + lane] == field.delimiter)
  size = min(masks.first_set_bit(mask), end - start)
  if size < 64 { Extent { start, end: start + size } } else { none }
}
