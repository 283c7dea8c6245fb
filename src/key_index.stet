// Finds where a key falls among some sorted keys. Every pass does this for every record.
//
// The n keys make 2n + 1 *slots*: slot 2i is the gap just before key i, and slot 2i + 1 is key i
// itself. The index is a trie that takes seven bytes at a step, so it compares whole numbers, and
// keys with a long common start, such as URLs, cost little more than others.

const step_bytes = 7
const lanes = 64  // How many keys are searched for side by side.

pub type KeyIndex { nodes: List<Node>, words: List<u64>, branches: List<Branch> }

// The keys first_key..end_key, which all go on with `shared`, and then differ.
data Node {
  shared: List<u8>,
  first_key: Size,
  end_key: Size,

  // Its part of `words` and `branches`. The last word is above any key's.
  first_word: Size,
  word_count: Size,
}

// The keys that have one word. If they're longer than a step, `child` tells them apart.
data Branch { first_key: Size, child: Size }

// Keys that need a node, and how many of their bytes the nodes above it have matched.
data Group { first_key: Size, end_key: Size, depth: Size }

pub fn KeyIndex.new(keys: [List<u8>]) -> KeyIndex {
  require every i in 1..keys.size { keys[i - 1] < keys[i] }

  var index = KeyIndex { nodes: [], words: [], branches: [] }
  var groups: List<Group> = [Group { first_key: 0, end_key: keys.size, depth: 0 }]
  while index.nodes.size < groups.size {
    Group { first_key, end_key, depth } = groups[index.nodes.size]
    shared = shared_bytes(keys[first_key..end_key], depth)
    start = depth + shared.size
    first_word = index.words.size

    var next = first_key
    for run in keys[first_key..end_key].chunks_by(key => word_of(key[start..])) {
      index.words.push(word_of(run[0][start..]))
      index.branches.push(Branch { first_key: next, child: groups.size })
      if run[0].size - start > step_bytes {
        groups.push(Group { first_key: next, end_key: next + run.size, depth: start + step_bytes })
      }

      next += run.size
    }

    index.words.push(u64.max_value())
    index.branches.push(Branch { first_key: end_key, child: 0 })
    word_count = index.words.size - first_word
    index.nodes.push(Node { shared, first_key, end_key, first_word, word_count })
  }

  index
}

// Returns the bytes from `depth` on that all of these sorted keys begin with.
fn shared_bytes(keys: [List<u8>], depth: Size) -> List<u8> {
  if keys.is_empty() { return [] }
  keys[0][depth..].common_prefix(keys[keys.size - 1][depth..])
}

// Packs a step's bytes into a number that sorts as the keys do. The lowest byte has the key's size,
// or 8 if it goes on, so that "a" and "a\0" differ.
fn word_of(key: [u8]) -> u64 { word_at(key, 0, key.size) }

// The word of text[start..end]. Loading past the key's end and masking saves a branch on its size.
inline fn word_at(text: [u8], start: Size, end: Size) -> u64 {
  require start <= end <= text.size

  loaded = if start + 8 <= text.size {
    text.load_be64(start)
  } else {
    text[start..].load_le64_padded().swap_bytes()
  }

  kept = ~(u64.max_value() >> (8 * min(end - start, step_bytes)))
  (loaded & kept) | u64(min(end - start, step_bytes + 1))
}

// Where a key is in some text.
pub data Extent { start: Size = 0, end: Size = 0 }

// Finds the slots of several keys, which are parts of `text`.
//
// One binary search spends its time waiting for loads. So the root, which settles most keys, is
// searched for several keys side by side.
pub fn KeyIndex.find_slots(self, text: [u8], keys: [Extent], edit slots: [Size]) {
  require slots.size == keys.size

  root = @nodes[0]
  root_words = @words[..root.word_count]
  skipped = root.shared.size
  var words = [u64(0); lanes], places = [0; lanes]
  for first in 0..keys.size by lanes {
    group = keys[first..min(first + lanes, keys.size)]
    for lane, key in group {
      words[lane] = word_at(text, min(key.start + skipped, key.end), key.end)
    }

    find_places(root_words, words, edit places)

    for lane, key in group {
      Extent { start, end } = key
      place = places[lane]
      is_equal = root_words[place] == words[lane]
      slots[first + lane] = if skipped > 0 and not text[start..end].starts_with(root.shared) {
        root.slot_outside(text[start..end])
      } else if is_equal & (end - start > skipped + step_bytes) {
        @slot_below(@branches[place].child, text, start + skipped + step_bytes, end)
      } else {
        2 * @branches[place].first_key + Int(is_equal)
      }
    }
  }
}

// For each word, finds the first of the sorted ones that isn't below it. The last never is.
fn find_places(sorted: [u64], words: [u64; lanes], edit places: [Int; lanes]) {
  places.fill(0)
  var size = sorted.size
  while size > 1 {
    half = size / 2
    middles = sorted[half - 1..]
    for lane in 0..lanes {
      place = places[lane]
      places[lane] = if middles[place] < words[lane] { place + half } else { place }
    }

    size -= half
  }
}

// Finds one key's slot, starting from a node. The nodes above it have matched all before `from`.
fn KeyIndex.slot_below(self, first_node: Size, text: [u8], from: Size, end: Size) -> Size {
  var node_number = first_node, start = from
  loop {
    node = @nodes[node_number]
    if not text[start..end].starts_with(node.shared) { return node.slot_outside(text[start..end]) }

    start += node.shared.size
    word = word_at(text, start, end)
    var place = node.first_word, size = node.word_count
    while size > 1 {
      half = size / 2
      place += half * Int(@words[place + half - 1] < word)
      size -= half
    }

    branch = @branches[place]
    is_equal = @words[place] == word
    if not (is_equal & (end - start > step_bytes)) { return 2 * branch.first_key + Int(is_equal) }

    node_number = branch.child
    start += step_bytes
  }
}

// The slot of a key whose rest doesn't start with the node's shared bytes.
fn Node.slot_outside(self, rest: [u8]) -> Size {
  2 * if rest.less(@shared) { @first_key } else { @end_key }
}
