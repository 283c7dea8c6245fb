// Samples keys by seeking to bytes. A long record is likelier to be drawn than a short one, which
// is right, since it's bytes that have to be balanced.
import random { Rng }
import ./dataset { Dataset }
import ./records { KeyField }

pub data Drawn { key: List<u8>, times: Size }

// Cuts the file into equal slices, and picks one byte in each.
pub fn random_offsets(total_bytes: Size, count: Size, edit rng: Rng) -> List<Size> {
  require count <= total_bytes

  var offsets = List<Size>(), start: Size = 0
  for slice in 1..=count {
    end = total_bytes.mul_div(slice, count, :floor) else never
    offsets.push(start + rng.below(end - start))
    start = end
  }

  offsets
}

// Returns the distinct keys of the records at these offsets, in order.
pub fn draw(data: Dataset, field: KeyField, offsets: [Size]) -> List<Drawn> {
  require offsets.is_sorted()

  var times = Map<List<u8>, Size>(), next: Size = 0
  while next < offsets.size {
    // A huge record is read once, however many of the offsets are in it.
    record = data.record_at(offsets[next])
    hits = offsets[next..].partition_point(offset => offset < record.end)
    times.get_or_insert(field.key(record.line), 0) += hits
    next += hits
  }

  var sample = times.map((key, count) => Drawn { key, times: count })
  sample.sort_with((a, b) => a.key < b.key)
  sample
}
