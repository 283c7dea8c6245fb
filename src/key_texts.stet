// The key index searches for keys that lie in a text, and end at line feeds. A plain order's keys
// are in the input already. For any other order, this writes such a text for each batch.
import ./dataset { padding }
import ./orders { Order }
import ./sort_keys
import ./splitters { head_bytes }

// A sort key may have any byte. So a tab or a line feed is written as a tab and then 0 or 1, which
// changes no key's place in the order.
pub fn escape(key: [u8]) -> List<u8> {
  var text = List<u8>()
  text.reserve(key.size)
  add_escaped(key, edit text)
  text
}

inline fn add_escaped(key: [u8], edit text: List<u8>) {
  for byte in key {
    if byte == '\t' or byte == '\n' { text.extend(['\t', byte - '\t']) } else { text.push(byte) }
  }
}

pub type KeyText {
  pub readonly bytes: List<u8> = [],
  pub readonly has_long_key: Bool = false,
  key: List<u8> = [],
}

pub fn KeyText.new() -> KeyText { KeyText {} }

// Writes the sort keys of the records at `starts`. One byte more than a held splitter can have is
// enough to place a key among those.
pub simd fn KeyText.fill(
  edit self,
  order: Order,
  text: [u8],
  starts: [Size],
  edit key_starts: [Size],
) {
  require starts.size == key_starts.size + 1

  @bytes.clear()
  @has_long_key = false
  for i in 0..key_starts.size {
    key_starts[i] = @bytes.size
    sort_keys.make_start(order, text[starts[i]..starts[i + 1] - 1], head_bytes + 1, edit @key)
    if @key.size > head_bytes { @has_long_key = true }
    add_escaped(@key, edit @bytes)
    @bytes.push('\n')
  }

  @bytes.grow_by(padding, 0)
}
