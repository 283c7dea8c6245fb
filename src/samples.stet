// Samples keys by seeking to bytes. A long record is likelier to be drawn than a short one, which
// is right, since it's bytes that have to be balanced.
import random { Rng }
import ./dataset { Dataset }
import ./orders { Order }
import ./sort_keys { SortKey }
import ./splitters { Splitter }

// A start of a key makes as good a boundary as all of it, unless other keys share that start. So a
// sampled key is cut to this many bytes at first, and long keys don't fill the memory.
pub const first_key_bytes = 1024

pub data Drawn { key: List<u8>, times: Size }

// Cuts the file into equal slices, and picks one byte in each.
pub fn random_offsets(total_bytes: Size, count: Size, edit rng: Rng) -> List<Size> {
  require count <= total_bytes

  var offsets = List<Size>(), start: Size = 0
  for slice in 1..=count {
    end = total_bytes.mul_div(slice, count, :floor) else never
    offsets.push(start + rng.below(end - start))
    start = end
  }

  offsets
}

// The first sample: the distinct keys of the records at these offsets, in order.
pub fn draw(data: Dataset, order: Order, offsets: [Size]) -> List<Drawn> {
  var times = Map<List<u8>, Size>()
  each_line(data, offsets, (line, _, hits) => {
    times.get_or_insert(start_of_key(order, line), 0) += hits
  })

  var sample = times.map((key, count) => Drawn { key, times: count })
  sample.sort_with((a, b) => a.key < b.key)
  sample
}

fn start_of_key(order: Order, line: [u8]) -> List<u8> {
  field = order.plain_field() else return SortKey(order, line).read(0, first_key_bytes)
  field.key(line).first_items(first_key_bytes)
}

// What the first round counts, given the first sample and its offsets.
pub fn first_splitters(
  data: Dataset,
  order: Order,
  offsets: [Size],
  sample: [Drawn],
) -> List<Splitter> {
  if order.is_plain() or sample.all(drawn => drawn.key.size < first_key_bytes) {
    sample.map(drawn => splitters.held(drawn.key))
  } else {
    draw_again(data, order, offsets, [])  // Sort keys are counted whole.
  }
}

// A later sample, which is sorted and distinct too. `counted` has the splitters of earlier rounds.
pub fn draw_again(
  data: Dataset,
  order: Order,
  offsets: [Size],
  counted: [Splitter],
) -> List<Splitter> {
  var sample = List<Splitter>()
  each_line(data, offsets, (line, offset, _) => {
    if order.plain_field() is some(field) {
      (start, end) = field.bounds(line)
      sample.push(shortened(line[start..end], offset + start, counted))
    } else {
      // A start of a sort key wouldn't do, as the report names a boundary by all of its fields.
      sample.push(splitters.of_sort_key(SortKey(order, line), offset))
    }
  })

  splitters.sorted(sample, data)
}

// Visits each line that has some of these offsets, with its own offset and how many.
fn each_line(data: Dataset, offsets: [Size], visit: fn([u8], Size, Size)) {
  require offsets.is_sorted()

  var next: Size = 0
  while next < offsets.size {
    // A huge record is read once, however many of the offsets are in it.
    record = data.record_at(offsets[next])
    hits = offsets[next..].partition_point(offset => offset < record.end)
    visit(record.line, record.end - 1 - record.line.size, hits)
    next += hits
  }
}

// A start of a key stays in that key's gap if no counted splitter has the same start. Otherwise it
// takes the whole key.
fn shortened(key: [u8], offset: Size, counted: [Splitter]) -> Splitter {
  for size in [first_key_bytes, splitters.head_bytes] {
    start = key.first_items(size)
    nearest = counted.get(counted.partition_point(other => other.head.less(start)))
    if not (nearest is some(other) and other.head.starts_with(start)) {
      return splitters.held(start)
    }
  }

  splitters.stored(key, offset)
}

// Whether the sample that follows a count of these may have a long splitter.
pub fn may_draw_long(counted: [Splitter]) -> Bool {
  counted.any(splitter => splitter.head.size >= splitters.head_bytes)
}
