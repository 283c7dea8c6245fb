// Finds where a key falls among some sorted keys. Every pass does this for every record.
//
// The n keys make 2n + 1 *slots*: slot 2i is the gap just before key i, and slot 2i + 1 is key i
// itself. The index is a trie that takes seven bytes at a step, so it compares whole numbers, and
// keys with a long common start, such as URLs, cost little more than others.

const step_bytes = 7

pub type KeyIndex { nodes: List<Node>, words: List<u64>, branches: List<Branch> }

// The keys first_key..end_key, which all go on with `shared`, and then differ.
data Node {
  shared: List<u8>,
  first_key: Size,
  end_key: Size,

  // Its part of `words` and `branches`. The last word is above any key's.
  first_word: Size,
  word_count: Size,
}

// The keys that have one word. If they're longer than a step, `child` tells them apart.
data Branch { first_key: Size, child: Size }

// Keys that need a node, and how many of their bytes the nodes above it have matched.
data Group { first_key: Size, end_key: Size, depth: Size }

pub fn KeyIndex.new(keys: [List<u8>]) -> KeyIndex {
  require every i in 1..keys.size { keys[i - 1] < keys[i] }

  var index = KeyIndex { nodes: [], words: [], branches: [] }
  var groups: List<Group> = [Group { first_key: 0, end_key: keys.size, depth: 0 }]
  while index.nodes.size < groups.size {
    Group { first_key, end_key, depth } = groups[index.nodes.size]
    shared = shared_bytes(keys[first_key..end_key], depth)
    start = depth + shared.size
    first_word = index.words.size

    var next = first_key
    for run in keys[first_key..end_key].chunks_by(key => word_of(key[start..])) {
      index.words.push(word_of(run[0][start..]))
      index.branches.push(Branch { first_key: next, child: groups.size })
      if run[0].size - start > step_bytes {
        groups.push(Group { first_key: next, end_key: next + run.size, depth: start + step_bytes })
      }

      next += run.size
    }

    index.words.push(u64.max_value())
    index.branches.push(Branch { first_key: end_key, child: 0 })
    word_count = index.words.size - first_word
    index.nodes.push(Node { shared, first_key, end_key, first_word, word_count })
  }

  index
}

// Returns the bytes from `depth` on that all of these sorted keys begin with.
fn shared_bytes(keys: [List<u8>], depth: Size) -> List<u8> {
  if keys.is_empty() { return [] }
  keys[0][depth..].common_prefix(keys[keys.size - 1][depth..])
}

// Packs a step's bytes into a number that sorts as the keys do. The lowest byte has the key's size,
// or 8 if it goes on, so that "a" and "a\0" differ.
inline fn word_of(key: [u8]) -> u64 {
  (key.load_le64_padded().swap_bytes() & ~u64(0xff)) | u64(min(key.size, step_bytes + 1))
}

pub fn KeyIndex.slot_of(self, key: [u8]) -> Size {
  var node_number: Size = 0, depth: Size = 0
  loop {
    node = @nodes[node_number]
    if not key[depth..].starts_with(node.shared) {
      return 2 * if key[depth..].less(node.shared) { node.first_key } else { node.end_key }
    }

    depth += node.shared.size
    word = word_of(key[depth..])
    words = @words[node.first_word..node.first_word + node.word_count]
    at = node.first_word + words.partition_point(other => other < word)
    branch = @branches[at]
    if @words[at] != word { return 2 * branch.first_key }
    if key.size - depth <= step_bytes { return 2 * branch.first_key + 1 }

    node_number = branch.child
    depth += step_bytes
  }
}
