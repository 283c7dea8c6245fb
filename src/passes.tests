import random
import system { FakeDisk }
import ./helpers { order_of, plain_slot }
import ./order_model

with Fs, Disk, FileInfo, FileControl = FakeDisk.new()

// Each record with its offset and slot, found one at a time.
fn plain_pass(text: [u8], number: Size, keys: [List<u8>]) -> List<(List<u8>, Int, Int)> {
  var visits = List<(List<u8>, Int, Int)>(), offset = 0
  for record in text.split_inclusive('\n') {
    line = record[..record.size - 1]
    key = if number == 0 { line } else { line.split(',').get(number - 1) else [] }
    visits.push((record, offset, plain_slot(keys, key)))
    offset += record.size
  }

  visits
}

fn check_pass(text: [u8], number: Size, block_bytes: Size) {
  keys = [0, 1, 7, 8, 63, 64, 65].map(size => copy "a".repeat(size).bytes)
  Fs.files["in"] = text
  var visits = List<(List<u8>, Int, Int)>()
  data = dataset.open("in", block_bytes)
  var pass = Pass(data, order_of("{number}", ','), keys.map(splitters.held))
  while pass.next(data) {
    batch = pass.batch()
    for i, slot in batch.slots {
      (start, end) = (batch.starts[i], batch.starts[i + 1])
      visits.push((batch.text[start..end], batch.offset + start, slot))
    }
  }

  expect visits == plain_pass(text, number, keys)
}

test "a pass agrees with a plain one" (seed: u16) {
  var rng = random.new(seed), text = List<u8>()
  for _ in 0..rng.below(400) {
    text.grow_by([0, 0, 1, 6, 7, 8, 62, 63, 64, 65, 66, 200][rng.below(12)], 'a')
    text.push(if rng.chance(0.5) { ',' } else { '\n' })
  }

  text.push('\n')
  check_pass(text, rng.below(5), [1, 100, 9000, 100_000][rng.below(4)])
}

test "a batch may be all line feeds, or have none" {
  check_pass("\n".repeat(2 * 8192 + 1), 1, 100_000)
  check_pass("a\n" + "a".repeat(3 * 8192) + "\na,b\n", each(0..3), 100_000)
}

test "a key may come after more delimiters than a vector holds" {
  for number in 63..69 { check_pass(",".repeat(64) + "a,aa,,a\n,a\n", number, 100) }
}

test "a pass finds slots by sort keys, long or short" (seed: u16) {
  set_time_limit(120s)
  var rng = random.new(seed), text = List<u8>(), drawn = List<Splitter>(), keys = List<List<u8>>()
  order = order_of(order_model.make_order(edit rng))
  if order.is_plain() { return }

  long_share = [0.0, 0.3][rng.below(2)]
  for _ in 0..60 {
    line = if rng.chance(long_share) {
      order_model.make_long_line(edit rng)
    } else {
      order_model.make_line(edit rng)
    }

    keys.push(SortKey(order, line).read(0, 1 << 20))
    if rng.chance(0.3) {
      drawn.push(splitters.of_sort_key(SortKey(order, line), text.size))
    }

    text.extend(concat([line, "\n"]))
  }

  Fs.files["in"] = text
  data = dataset.open("in", [100, 100_000][rng.below(2)])
  counted = splitters.sorted(drawn, data)
  var pass = Pass(data, order, counted), found = List<Size>()
  while pass.next(data) { found.extend(pass.batch().slots) }

  whole = counted.map(splitter => splitter.read(data, 0, 1 << 20))
  expect found == keys.map(key => plain_slot(whole, key))
}
