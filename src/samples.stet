// Samples keys by seeking to bytes. A long record is likelier to be drawn than a short one, which
// is right, since it's bytes that have to be balanced.
import random { Rng }
import ./dataset { Dataset }
import ./records { KeyField }

// A start of a key makes as good a boundary as all of it, unless other keys share that start. So a
// sampled key is cut to this many bytes at first, and long keys don't fill the memory.
const first_key_bytes = 1024

pub data Drawn { key: List<u8>, times: Size }

// Cuts the file into equal slices, and picks one byte in each.
pub fn random_offsets(total_bytes: Size, count: Size, edit rng: Rng) -> List<Size> {
  require count <= total_bytes

  var offsets = List<Size>(), start: Size = 0
  for slice in 1..=count {
    end = total_bytes.mul_div(slice, count, :floor) else never
    offsets.push(start + rng.below(end - start))
    start = end
  }

  offsets
}

// Returns the distinct keys of the records at these offsets, in order. `counted` has the sorted
// keys of earlier rounds.
pub fn draw(data: Dataset, field: KeyField, offsets: [Size], counted: [List<u8>]) -> List<Drawn> {
  require offsets.is_sorted()

  var times = Map<List<u8>, Size>(), next: Size = 0
  while next < offsets.size {
    // A huge record is read once, however many of the offsets are in it.
    record = data.record_at(offsets[next])
    hits = offsets[next..].partition_point(offset => offset < record.end)
    times.get_or_insert(shortened(field.key(record.line), counted), 0) += hits
    next += hits
  }

  var sample = times.map((key, count) => Drawn { key, times: count })
  sample.sort_with((a, b) => a.key < b.key)
  sample
}

// Keeps more of a key than it shares with the counted key below it, so that it stays in its gap.
// That grows quickly from round to round, until the whole key is counted and can be divided.
fn shortened(key: [u8], counted: [List<u8>]) -> [u8] {
  below = counted[..counted.partition_point(other => not key.less(other))]
  shared = if below.last() is some(nearest) { key.common_prefix(nearest).size } else { 0 }
  key.first_items(first_key_bytes + 32 * shared)
}
