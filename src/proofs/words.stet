// Why packing gives a key's word, and why the two searches find its place.
part of words

spec fn byte_if(bytes: u64, k: u8, size: u8) -> Int {
  require k < 8

  if k < size { u8.wrap(bytes >> (8 * k)) } else { 0 }
}

// The word of a key that has `size` of these bytes.
spec fn word_in(bytes: u64, size: u8) -> Int {
  (byte_if(bytes, 0, size) << 56)
    + (byte_if(bytes, 1, size) << 48)
    + (byte_if(bytes, 2, size) << 40)
    + (byte_if(bytes, 3, size) << 32)
    + (byte_if(bytes, 4, size) << 24)
    + (byte_if(bytes, 5, size) << 16)
    + (byte_if(bytes, 6, size) << 8)
    + size
}

proof fn packs_bytes(bytes: u64, delimiter: u8, size: u8) {
  require size <= 8
  require every k in 0..8 {
    if k <= size {
      records.ends_key(u8.wrap(bytes >> (8 * k)), delimiter) == (k == size)
    }
  }

  claim packed(bytes, delimiter) == word_in(bytes, size)

  // These two halves are far quicker to prove than the whole.
  kept = if size == 8 { u64.max_value() } else { (u64(1) << (8 * size)) - 1 }
  prove key_bits(bytes, delimiter) == kept by bits
  packs_kept_bytes(bytes, kept, size)
}

proof fn packs_kept_bytes(bytes: u64, kept: u64, size: u8) {
  require size <= 8, kept == if size == 8 { u64.max_value() } else { (u64(1) << (8 * size)) - 1 }
  claim ((bytes & kept).swap_bytes() & ~u64(255)) | (u64(kept.count_ones()) >> 3)
      == word_in(bytes, size) by {
    cases size
  }
}

// Whether the word's place is one of the `width` from `place` on.
spec fn is_near_place(
  sorted: [u64],
  first: Int,
  last: Int,
  word: u64,
  place: Int,
  width: Int,
) -> Bool {
  0 <= first <= place <= last < sorted.size
    and width >= 1
    and (place == first or sorted[place - 1] < word)
    and word <= sorted[min(place + width - 1, last)]
}

// One lane's step of `search_ranges`.
spec fn halved(sorted: [u64], last: Int, word: u64, place: Int, reach: Int) -> Int {
  tried = min(place + reach, last)
  if 0 <= tried < sorted.size and sorted[tried] < word { tried + 1 } else { place }
}

// Word i of those that are left once the lowest `height` levels of a tree have taken theirs.
spec fn word_at(sorted: [u64], height: Int, i: Int) -> u64 {
  decreases height

  if height <= 0 {
    sorted.get(i) else u64.max_value()
  } else {
    word_at(sorted, height - 1, 2 * i + 1)
  }
}

spec fn has_level(nodes: [u64], sorted: [u64], level: Int, height: Int) -> Bool {
  0 <= level < 64 and 2 << level <= nodes.size and every node in 1 << level..2 << level {
    nodes[node] == word_at(sorted, height, 2 * (node - (1 << level)))
  }
}

// The place in the next level that a word goes on to.
spec fn child(level: [u64], word: u64, place: Int) -> Int {
  2 * place + if 0 <= place < level.size and level[place] < word { 1 } else { 0 }
}

// The place in this level that a word comes to from the root.
spec fn descent(nodes: [u64], word: u64, level: Int) -> Int {
  require level >= 0
  decreases level
  claim 0 <= result < 1 << level

  if level == 0 { return 0 }
  place = descent(nodes, word, level - 1)
  node = (1 << (level - 1)) + place
  2 * place + if node < nodes.size and nodes[node] < word { 1 } else { 0 }
}

proof fn filled_up(sorted: [u64], height: Int, i: Int) {
  require height >= 0, i >= 0, sorted.size < (i + 1) * (1 << height)
  decreases height
  claim word_at(sorted, height, i) == u64.max_value()

  if height > 0 { filled_up(sorted, height - 1, 2 * i + 1) }
}

proof fn descent_stays_beside(tree: Tree, word: u64, level: Int) {
  require 0 <= level <= tree.levels
  decreases level

  spec place = descent(tree.nodes, word, level)
  claim place == 0 or word_at(tree.sorted, tree.levels - level, place - 1) < word
  claim word <= word_at(tree.sorted, tree.levels - level, place)

  if level == 0 {
    filled_up(tree.sorted, tree.levels, 0)
  } else {
    descent_stays_beside(tree, word, level - 1)
  }
}

proof fn descent_finds_place(tree: Tree, word: u64) {
  claim is_place(
    tree.sorted + [u64.max_value()],
    0,
    tree.sorted.size,
    word,
    descent(tree.nodes, word, tree.levels),
  )

  descent_stays_beside(tree, word, tree.levels)
}
