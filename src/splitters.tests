import random
import system { FakeDisk }
import ./helpers { order_of, plain_slot }
import ./order_model

with Fs, Disk, FileInfo, FileControl = FakeDisk.new()

// Keys that are made of these often share a start, and part near the end of a head or a piece.
table Piece   | bytes: List<u8> {
  zero        | [0]
  letter      | [97]
  top         | [255]
  nearly_head | List.filled(head_bytes - 1, 97)
  two_heads   | List.filled(2 * head_bytes, 97)
}

type Pieces = List<Piece> where it.size <= 4
type Keys = List<Pieces> where it.size <= 12

fn key_of(pieces: [Piece]) -> List<u8> { pieces.flat_map(piece => piece.bytes) }

// Writes the keys to a file, and returns a splitter for each.
fn store(keys: [List<u8>]) -> (Dataset, List<Splitter>) {
  var text = List<u8>(), splitters = List<Splitter>()
  for key in keys {
    splitters.push(stored(key, text.size))
    text.extend(concat([key, "\n"]))
  }

  Fs.files["in"] = text
  (dataset.open("in"), splitters)
}

test "splitters sort as their keys do, however little of them is held" (pieces: Keys) {
  var keys = pieces.map(key_of)
  (data, splitters) = store(keys)
  expect splitters.all(splitter => splitter.head.size <= head_bytes)

  keys.sort()
  keys.dedup()
  expect sorted(splitters, data).map(splitter => splitter.read(data, 0, 1 << 20)) == keys
}

test "keys may differ first after many pieces" {
  start = "x".repeat(3 * piece_bytes)
  (data, splitters) = store([start + "b", start, start + "a", start].map(key => copy key.bytes))
  expect sorted(splitters, data).map(splitter => splitter.read(data, start.size, 9).utf8_lossy())
    == ["", "a", "b"]
}

test "the long index agrees with counting the smaller keys" (pieces: Keys) {
  set_time_limit(120s)
  start = List.filled(head_bytes + 1, u8(97))
  var keys = pieces.map(key_of) + pieces.map(rest => start + key_of(rest)) + [start]
  keys.sort()
  keys.dedup()
  (data, splitters) = store(keys)
  index = LongIndex(splitters, data)

  long = keys.filter(key => key.size > head_bytes)
  for near in keys {
    for kept in [max(near.size - 1, 0), near.size] {
      for ending in ["", "\0", "a", "b"] {
        key = concat([near[..kept], ending])
        expect index.slot_of(key, data) == plain_slot(long, key)
      }
    }
  }
}

test "the long index finds slots where many splitters part at one depth" (ends: List<(u8, Bool)>) {
  start = List.filled(head_bytes, u8(97))
  var keys = ends.map(((byte, more)) => start + [byte, u8(more)]) + [start + [128]]
  keys.sort()
  keys.dedup()
  (data, splitters) = store(keys)
  index = LongIndex(splitters, data)

  for key in keys + List.filled_by(256, byte => start + [u8(byte)]) {
    expect index.slot_of(key, data) == plain_slot(keys, key)
  }
}

test "long sort keys are sorted and found as if they were held whole" (seed: u16) {
  set_time_limit(120s)
  var rng = random.new(seed), text = List<u8>(), drawn = List<Splitter>()
  order = order_of(order_model.make_order(edit rng))
  lines = List.filled_by(20, _ => order_model.make_long_line(edit rng))
  for line in lines[..12] {
    drawn.push(of_sort_key(SortKey(order, line), text.size))
    text.extend(concat([line, "\n"]))
  }

  Fs.files["in"] = text
  data = dataset.open("in")
  splitters = sorted(drawn, data)
  var keys = lines[..12].map(line => SortKey(order, line).read(0, 1 << 20)).sorted()
  keys.dedup()
  expect splitters.all(splitter => splitter.head.size <= head_bytes)
  expect splitters.map(splitter => splitter.read(data, 0, 1 << 20)) == keys

  long = keys.filter(key => key.size > head_bytes)
  if long.is_empty() { return }
  index = LongIndex(splitters, data)
  for line in lines {
    key = SortKey(order, line).read(0, 1 << 20)
    expect index.slot_of_long(SortKey(order, line), data) == plain_slot(long, key)
  }
}
