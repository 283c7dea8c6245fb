// Keys that are made of these often share a start, and end near the edge of a step.
table Piece | bytes: List<u8> {
  zero      | [0]
  letter    | [97]
  top       | [255]
  six       | [97, 97, 97, 97, 97, 97]
  zeros     | [0, 0, 0, 0, 0, 0, 0]
  tops      | [255, 255, 255, 255, 255, 255, 255, 255]
}

fn key_of(pieces: [Piece]) -> List<u8> { pieces.flat_map(piece => piece.bytes) }

fn plain_slot(keys: [List<u8>], key: [u8]) -> Int {
  2 * keys.count(other => other.less(key)) + keys.count(other => other[..] == key)
}

test "the index agrees with counting the smaller keys" (pieces: List<List<Piece>>) {
  var keys = pieces.map(key_of).sorted()
  keys.dedup()
  index = KeyIndex(keys)

  // Try each key, each start of one, and the ways to go on from there.
  for key in keys + [[]] {
    for size in 0..=min(key.size, 30) {
      expect index.slot_of(key[..size]) == plain_slot(keys, key[..size])
      for piece in Piece.all {
        longer = concat([key[..size], piece.bytes])
        expect index.slot_of(longer) == plain_slot(keys, longer)
      }
    }

    expect index.slot_of(key) == plain_slot(keys, key)
  }
}

test "thousands of keys with a long common start" {
  keys = List.filled_by(3000, i => copy "https://example.org/{(2 * i + 1).zero_pad(9)}".bytes)
  index = KeyIndex(keys)
  for n in 0..=6000 {
    expect index.slot_of("https://example.org/{n.zero_pad(9)}") == n
  }

  expect index.slot_of("http") == 0 and index.slot_of("z") == 6000
}
