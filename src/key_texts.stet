// The key index searches for keys that lie in a text, and end at line feeds. A plain order's keys
// are in the input already. For any other order, this writes such a text for each batch.
part proofs/key_texts

import ./dataset { padding }
import ./orders { Order }
import ./records { are_records, key_from }
import ./slots { are_in_order, is_slot }
import ./sort_keys
import ./splitters { head_bytes }

// A sort key may have any byte. So a tab or a line feed is written as a tab and then 0 or 1, which
// changes no key's place in the order.
pub spec fn escaped(key: [u8]) -> [u8] {
  claim every byte in result { byte != '\n' }

  key.flat_map(byte => if byte == '\t' or byte == '\n' { ['\t', u8(byte - '\t')] } else { [byte] })
}

pub fn escape(key: [u8]) -> List<u8> {
  claim result == escaped(key)

  var text = List<u8>()
  text.reserve(key.size)
  add_escaped(key, edit text)
  text
}

inline fn add_escaped(key: [u8], edit text: List<u8>) {
  claim text == old text + escaped(key)

  for byte in key {
    if byte == '\t' or byte == '\n' { text.extend(['\t', byte - '\t']) } else { text.push(byte) }
  }
}

pub type KeyText {
  pub readonly bytes: List<u8> = [],
  pub readonly has_long_key: Bool = false,
  key: List<u8> = [],
}

pub fn KeyText.new() -> KeyText { KeyText {} }

// One byte more than a held splitter can have is enough to place a key among those.
pub spec fn written_for(order: Order, line: [u8]) -> [u8] {
  opaque

  claim every byte in result { byte != '\n' }

  escaped(sort_keys.parts_of(order.fields, line).first_items(head_bytes + 1))
}

// Whether these bytes have this key at this place, and then a line feed.
pub spec fn has_key_at(bytes: [u8], at: Int, key: [u8]) -> Bool {
  0 <= at
    and at + key.size < bytes.size
    and bytes[at..at + key.size] == key
    and bytes[at + key.size] == '\n'
}

// Writes the sort keys of the records at `starts`.
pub simd fn KeyText.fill(
  edit self,
  order: Order,
  text: [u8],
  starts: [Size],
  edit key_starts: [Size],
) {
  require starts.size == key_starts.size + 1
  proved require are_records(text, starts, key_starts.size)
  claim every i in 0..key_starts.size {
    has_key_at(@bytes, key_starts[i], written_for(order, text[starts[i]..starts[i + 1] - 1]))
  }

  @bytes.clear()
  @has_long_key = false
  for i in 0..key_starts.size {
    key_starts[i] = @bytes.size
    @add(order, text[starts[i]..starts[i + 1] - 1])
  }

  @bytes.grow_by(padding, 0)
}

inline fn KeyText.add(edit self, order: Order, line: [u8]) {
  claim @bytes == old @bytes + written_for(order, line) + ['\n']

  sort_keys.make_start(order, line, head_bytes + 1, edit @key)
  if @key.size > head_bytes { @has_long_key = true }
  add_escaped(@key, edit @bytes)
  @bytes.push('\n')
}
