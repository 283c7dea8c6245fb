import ./helpers { plain_slot }

// Keys that are made of these often share a start, and end near the edge of a step.
table Piece | bytes: List<u8> {
  zero      | [0]
  letter    | [97]
  top       | [255]
  six       | [97, 97, 97, 97, 97, 97]
  zeros     | [0, 0, 0, 0, 0, 0, 0]
  tops      | [255, 255, 255, 255, 255, 255, 255, 255]
}

fn key_of(pieces: [Piece]) -> List<u8> { pieces.flat_map(piece => piece.bytes) }

fn index_of(keys: [List<u8>]) -> KeyIndex { KeyIndex(keys.map(key => key[..]), '\t') }

fn slots_of(index: KeyIndex, keys: [List<u8>]) -> List<Size> {
  var found = List<Size>(), scratch = Scratch(), slots: Column = [0; max_batch]
  for batch in keys.chunks(max_batch) {
    var text = List<u8>(), starts: Column = [0; max_batch]
    for i, key in batch {
      starts[i] = text.size
      text.extend(key)
      text.push(if i % 2 == 0 { '\t' } else { '\n' })
    }

    text.grow_by(padding, 'a')
    index.find_slots(text, starts, batch.size, edit slots, edit scratch)
    found.extend(slots[..batch.size])
  }

  found
}

test "the index agrees with counting the smaller keys" (pieces: List<List<Piece>>) {
  var keys = pieces.map(key_of).sorted()
  keys.dedup()
  index = index_of(keys)

  // Try each key, each start of one, and the ways to go on from there.
  for key in keys + [[]] {
    var tries = List<List<u8>>()
    for size in 0..=min(key.size, 30) {
      tries.push(key[..size])
      for piece in Piece.all { tries.push(concat([key[..size], piece.bytes])) }
    }

    tries.push(key)
    expect slots_of(index, tries) == tries.map(other => plain_slot(keys, other))
  }
}

test "thousands of keys with a long common start" {
  urls = List.filled_by(6001, n => copy "https://example.org/{n.zero_pad(9)}".bytes)
  index = index_of(List.filled_by(3000, i => urls[2 * i + 1]))
  expect slots_of(index, urls) == List.filled_by(6001, n => n)
  expect slots_of(index, ["http".bytes, "z".bytes]) == [0, 6000]
}

test "a common start or a key's rest may be of any length" {
  for size in [0, 7, 8, 9, 31, 32, 33, 39, 40, 64, padding - 8, padding - 7, 500] {
    long = "m".repeat(size)
    texts = [long + "a", long + "b" + long, long + "c" + long + "1", long + "c" + long + "2"]
    keys = texts.map(text => copy text.bytes)
    var tries = List<List<u8>>()
    for key in keys {
      for kept in 0..=key.size {
        for end in ["", "a", "z"] { tries.push(concat([key[..kept], end])) }
      }
    }

    expect slots_of(index_of(keys), tries) == tries.map(other => plain_slot(keys, other))
  }
}
