// Keys that are made of these often share a start, and end near the edge of a step.
table Piece | bytes: List<u8> {
  zero      | [0]
  letter    | [97]
  top       | [255]
  six       | [97, 97, 97, 97, 97, 97]
  zeros     | [0, 0, 0, 0, 0, 0, 0]
  tops      | [255, 255, 255, 255, 255, 255, 255, 255]
}

fn key_of(pieces: [Piece]) -> List<u8> { pieces.flat_map(piece => piece.bytes) }

fn plain_slot(keys: [List<u8>], key: [u8]) -> Int {
  2 * keys.count(other => other.less(key)) + keys.count(other => other[..] == key)
}

fn slots_of(index: KeyIndex, keys: [List<u8>]) -> List<Size> {
  var text = List<u8>(), extents = List<Extent>()
  for key in keys {
    extents.push(Extent { start: text.size, end: text.size + key.size })
    text.extend(key)
  }

  var slots: List<Size> = List.filled(keys.size, 0)
  index.find_slots(text, extents, edit slots)
  slots
}

test "the index agrees with counting the smaller keys" (pieces: List<List<Piece>>) {
  var keys = pieces.map(key_of).sorted()
  keys.dedup()
  index = KeyIndex(keys)

  // Try each key, each start of one, and the ways to go on from there.
  for key in keys + [[]] {
    var tries = List<List<u8>>()
    for size in 0..=min(key.size, 30) {
      tries.push(key[..size])
      for piece in Piece.all { tries.push(concat([key[..size], piece.bytes])) }
    }

    tries.push(key)
    expect slots_of(index, tries) == tries.map(other => plain_slot(keys, other))
  }
}

test "thousands of keys with a long common start" {
  urls = List.filled_by(6001, n => copy "https://example.org/{n.zero_pad(9)}".bytes)
  index = KeyIndex(List.filled_by(3000, i => urls[2 * i + 1]))
  expect slots_of(index, urls) == List.filled_by(6001, n => n)
  expect slots_of(index, ["http".bytes, "z".bytes]) == [0, 6000]
}
