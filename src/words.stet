// A *word* packs seven bytes of a key into a number that sorts as the keys do. Its lowest byte has
// the key's size, or 8 if it goes on, so that "a" and "a\0" differ.
//
// These functions make and search for a batch of words, a row at a time.
part proofs/words

import cpu/simd
import cpu/simd512
import ./columns { Column, Count, Row, WordColumn, gather, lanes, max_batch, row_at, rows_for }
import ./records { key_from }

pub const step_bytes = 7

pub spec fn word_of(key: [u8]) -> Int {
  opaque

  claim 0 <= result < u64.max_value()

  (digit(key, 0) << 56)
    + (digit(key, 1) << 48)
    + (digit(key, 2) << 40)
    + (digit(key, 3) << 32)
    + (digit(key, 4) << 24)
    + (digit(key, 5) << 16)
    + (digit(key, 6) << 8)
    + min(key.size, 8)
}

spec fn digit(key: [u8], at: Int) -> Int {
  if 0 <= at < key.size { key[at] } else { 0 }
}

// Words sort as their keys do, and are only equal if the keys are, or both go on from one start.
pub proof fn words_sort_as_keys(a: [u8], b: [u8]) {
  claim if word_of(a) < word_of(b) { a.less(b) }
  claim if word_of(a) == word_of(b) {
    if a.size > step_bytes {
      b.size > step_bytes and a[..step_bytes] == b[..step_bytes]
    } else {
      a == b
    }
  }
}

// Whether these are the eight bytes at this place in the text.
pub spec fn is_loaded(bytes: u64, text: [u8], at: Int) -> Bool {
  0 <= at and at + 8 <= text.size and bytes == text.load_le64(at)
}

// What `pack` makes of them is the word of the key that's there.
pub proof fn packs_key(bytes: u64, text: [u8], at: Int, delimiter: u8) {
  require is_loaded(bytes, text, at)
  claim packed(bytes, delimiter) == word_of(key_from(text, at, delimiter))

  key = key_from(text, at, delimiter)
  loaded_word_has_bytes(text, at)
  packs_bytes(bytes, delimiter, u8(min(key.size, 8)))
  unfold word_of(key)
  cases min(key.size, 8)
}

pub fn of_key(key: [u8]) -> u64 {
  claim result == word_of(key)

  key.first_items(step_bytes).load_le64_padded().swap_bytes() | u64(min(key.size, step_bytes + 1))
}

// Loads eight bytes from each start, for `pack`.
pub simd fn load(text: [u8], starts: Column, count: Count, edit loaded: WordColumn) {
  claim every i in 0..count { is_loaded(loaded[i], text, starts[i]) }

  simd512.enable()
  simd.enable_gathers()
  last: Size = text.size - 8
  for row in 0..rows_for(count) {
    var found = [u64(0); lanes]
    gather(row_at(starts, lanes * row), last, edit found, at => text.load_le64(at))
    for k in 0..lanes { loaded[lanes * row + k] = found[k] }
  }
}

const each_byte: u64 = 0x0101_0101_0101_0101

// Turns each eight bytes of a text into the word of a key that ends at a delimiter or a line feed.
pub simd fn pack(edit loaded: WordColumn, count: Count, delimiter: u8) {
  claim every i in 0..count { loaded[i] == packed((old loaded)[i], delimiter) }

  simd512.enable()
  for row in 0..rows_for(count) {
    for k in 0..lanes {
      invariant every i in 0..lanes * row + k { loaded[i] == packed((old loaded)[i], delimiter) }
      invariant every i in lanes * row + k..max_batch { loaded[i] == (old loaded)[i] }

      loaded[lanes * row + k] = packed(loaded[lanes * row + k], delimiter)
    }
  }
}

pub inline fn packed(bytes: u64, delimiter: u8) -> u64 {
  kept = key_bits(bytes, delimiter)
  ((bytes & kept).swap_bytes() & ~u64(255)) | (u64(kept.count_ones()) >> 3)
}

// Sets the bits of the bytes that come before the first delimiter or line feed.
inline fn key_bits(bytes: u64, delimiter: u8) -> u64 {
  ends = first_zero(bytes ^ (each_byte * u64(delimiter))) | first_zero(bytes ^ (each_byte * 10))
  (ends -% 1) & ~ends
}

// Sets the lowest bit of the first byte that's zero, and no bit before that one.
inline fn first_zero(bytes: u64) -> u64 { (((bytes -% each_byte) & ~bytes) >> 7) & each_byte }

// Whether this is the place of the first word that isn't below `word`, among sorted[first..=last].
pub spec fn is_place(sorted: [u64], first: Int, last: Int, word: u64, place: Int) -> Bool {
  0 <= first <= place <= last < sorted.size
    and (place == first or sorted[place - 1] < word)
    and word <= sorted[place]
}

pub spec fn is_in_range(sorted: [u64], first: Int, last: Int, word: u64, widest: Int) -> Bool {
  0 <= first <= last < sorted.size and last <= first + widest and word <= sorted[last]
}

// Moves each place on to the first of the sorted words that isn't below the one that's sought. The
// word at its last place never is, and that's at most `widest` further on.
pub simd fn search_ranges(
  sorted: [u64],
  sought: WordColumn,
  count: Count,
  widest: Size,
  edit places: Column,
  last_places: Column,
) {
  claim every i in 0..count {
    if is_in_range(sorted, (old places)[i], last_places[i], sought[i], widest) {
      is_place(sorted, (old places)[i], last_places[i], sought[i], places[i])
    }
  }

  simd512.enable()
  simd.enable_gathers()
  for level in reverse 0..u64(widest).bit_width() {
    invariant every i in 0..count {
      if is_in_range(sorted, (old places)[i], last_places[i], sought[i], widest) {
        is_near_place(sorted, (old places)[i], last_places[i], sought[i], places[i], 1 << level)
      }
    }

    spec before = places
    reach: Size = (1 << level) - 1
    for row in 0..rows_for(count) {
      invariant every i in 0..lanes * row {
        places[i] == halved(sorted, last_places[i], sought[i], before[i], reach)
      }

      invariant every i in lanes * row..max_batch { places[i] == before[i] }

      halve_row(sorted, sought, lanes * row, reach, edit places, last_places)
    }
  }
}

inline fn halve_row(
  sorted: [u64],
  sought: WordColumn,
  first: Size,
  reach: Size,
  edit places: Column,
  last_places: Column,
) {
  claim every i in 0..max_batch {
    places[i]
      == if first <= i < first + lanes {
        halved(sorted, last_places[i], sought[i], (old places)[i], reach)
      } else {
        (old places)[i]
      }
  }

  var tried: Row = [0; lanes], found = [u64(0); lanes]
  for k in 0..lanes {
    tried[k] = min(places[first + k] + reach, last_places[first + k])
  }

  gather(tried, sorted.size - 1, edit found, at => sorted[at])
  for k in 0..lanes {
    places[first + k] = if found[k] < sought[first + k] { tried[k] + 1 } else { places[first + k] }
  }
}

// These first levels of a tree are searched in registers.
const near_levels = 6

// Sorted words as a full binary tree, in which node 1 is the root, and node i has the children 2i
// and 2i + 1. It's filled up with words that are above any key's.
pub type Tree { nodes: List<u64>, levels: Size, pub readonly sorted: ProofOnly<List<u64>> }
  claim near_levels <= @levels < 64, @nodes.size == 1 << @levels, @sorted.size < @nodes.size
  claim every level in 0..@levels { has_level(@nodes, @sorted, level, @levels - level - 1) }

pub fn Tree.new(sorted: [u64]) -> Tree {
  claim result.sorted == sorted

  levels = max(u64(sorted.size).bit_width(), near_levels)
  var nodes = List.filled(1 << levels, u64.max_value()), left = copy sorted

  // Each level takes every other word that the levels below it have left.
  for level in reverse 0..levels {
    invariant every i in 0..1 << level {
      (left.get(i) else u64.max_value()) == word_at(sorted, levels - level, i)
    }

    invariant every done in level..levels { has_level(nodes, sorted, done, levels - done - 1) }

    width = 1 << level
    row = List.filled_by(width, i => left.get(2 * i) else u64.max_value())
    nodes[width..2 * width].copy_from(row)

    left = List.filled_by(left.size / 2, i => left[2 * i + 1])
  }

  Tree { nodes, levels, sorted: proof_only(sorted) }
}

// Counts the tree's words that are below each one that's sought.
pub simd fn Tree.search(self, sought: WordColumn, count: Count, edit places: Column) {
  claim every i in 0..count {
    is_place(@sorted + [u64.max_value()], 0, @sorted.size, sought[i], places[i])
  }

  simd512.enable()
  simd.enable_gathers()
  var near = [[u64(0); 16]; 4]
  for part in 0..4 { near[part].copy_from(@nodes[16 * part..16 * part + 16]) }
  for row in 0..rows_for(count) {
    invariant every i in 0..lanes * row { places[i] == descent(@nodes, sought[i], near_levels) }

    descend_near(near, sought, lanes * row, edit places, proof_only(@nodes))
  }

  for level in near_levels..@levels {
    invariant every i in 0..count { places[i] == descent(@nodes, sought[i], level) }

    spec before = places
    nodes = @nodes[1 << level..]
    for row in 0..rows_for(count) {
      invariant every i in 0..lanes * row { places[i] == child(nodes, sought[i], before[i]) }
      invariant every i in lanes * row..max_batch { places[i] == before[i] }

      descend_row(nodes, sought, lanes * row, edit places)
    }
  }

  prove every i in 0..count {
    is_place(@sorted + [u64.max_value()], 0, @sorted.size, sought[i], places[i])
  } by {
    descent_finds_place(self, sought[i])
  }
}

// Takes a row through the first levels, whose nodes are in `near`.
inline fn descend_near(
  near: [[u64; 16]; 4],
  sought: WordColumn,
  first: Size,
  edit places: Column,
  nodes: ProofOnly<List<u64>>,
) {
  proved require nodes.size >= 64, every n in 0..64 { near[n / 16][n % 16] == nodes[n] }
  claim every i in 0..max_batch {
    places[i]
      == if first <= i < first + lanes {
        descent(nodes, sought[i], near_levels)
      } else {
        (old places)[i]
      }
  }

  var word = [u64(0); lanes]
  var node = [u64(1); lanes]
  var found = [u64(0); lanes]
  var other = [u64(0); lanes]
  for k in 0..lanes { word[k] = sought[first + k] }
  for level in 0..near_levels - 1 {
    invariant every k in 0..lanes { node[k] == (1 << level) + descent(nodes, word[k], level) }

    for k in 0..lanes { found[k] = near[level / 4][Int(node[k] & 15)] }
    for k in 0..lanes { node[k] = 2 * node[k] + u64(found[k] < word[k]) }
  }

  for k in 0..lanes { found[k] = near[2][Int(node[k] & 15)] }
  for k in 0..lanes { other[k] = near[3][Int(node[k] & 15)] }
  for k in 0..lanes {
    found[k] = if node[k] & 16 == 0 { found[k] } else { other[k] }
  }

  for k in 0..lanes {
    places[first + k] = 2 * Int(node[k] & 31) + Int(found[k] < word[k])
  }
}

// Takes a row through the level that `nodes` starts with. A place is counted from that start.
inline fn descend_row(nodes: [u64], sought: WordColumn, first: Size, edit places: Column) {
  claim every i in 0..max_batch {
    places[i]
      == if first <= i < first + lanes {
        child(nodes, sought[i], (old places)[i])
      } else {
        (old places)[i]
      }
  }

  var found = [u64(0); lanes]
  gather(row_at(places, first), nodes.size - 1, edit found, at => nodes[at])
  for k in 0..lanes {
    places[first + k] = 2 * places[first + k] + Int(found[k] < sought[first + k])
  }
}
