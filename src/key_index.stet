// Finds where a key falls among some sorted keys. Every pass does this for every record.
//
// The index is a trie with two kinds of node. A *run* has bytes that all of the keys below it go on
// with, and a *fork* tells keys apart by a *word* of their next seven bytes.
//
// One search would spend its time waiting for loads and wrongly guessed branches. So a whole batch
// of keys takes each step together, in vectors where it can, and no step branches on a key.
part proofs/trie, proofs/trie_search

import masks
import cpu/filters
import cpu/simd
import cpu/simd512
import ./dataset { padding }
import ./columns { Column, Count, Row, WordColumn, gather, lanes, max_batch, row_at, rows_for }
import ./words { Tree, step_bytes, word_of }
import ./records { ends_key, key_from }
import ./slots { are_in_order, is_between, is_slot }

// A run is compared at once, so more bytes than this take a chain of them.
const run_bytes = 32

// How far a search has got: the number of a slot, or of a node plus its kind's flag.
type State = Size

const run_flag = 1 << 54
const fork_flag = 1 << 55

pub type KeyIndex { trie: Trie, root: State, top: Top? }
  claim is_sound(@trie), @trie.forks.size == @trie.groups.size, is_root(@trie, @root)
  claim if @top is some(top) { is_top(@trie, top) }

data Trie {
  keys: ProofOnly<List<List<u8>>>,
  delimiter: u8,
  ranks: [u16; 256],  // Bytes in the order that they sort in, with 0 for those that end a key.
  runs: List<Run> = [],
  forks: List<Fork> = [],
  groups: List<Group> = [],  // Each fork's keys. While it's built, the last ones have no fork yet.
  words: List<u64> = [],

  // Two for each of `words`: where to go from just below it, and from the word itself.
  branches: List<State> = [],
}

// Each node has a `depth`, which is how many bytes the nodes above it have matched. A run that's
// the rest of one key ends with a line feed. `next` is for keys below it, in it and above it.
data Run { bytes: [u8; run_bytes], last: masks.Lane32, depth: Size, next: [State; 3] }

// The last word is above any key's.
data Fork { depth: Size, first_word: Size, last_word: Size }

// Nearly every key goes through fork 0, which is usually by far the largest. So it has a quicker
// search, unless the `shared` bytes before it are too many for the padding.
data Top { shared: List<u8>, tree: Tree }

// The keys below a node, which have the same first `depth` bytes.
data Group { first_key: Size, end_key: Size, depth: Size }

// A key in a text ends at this delimiter or at a line feed, so these keys have neither.
pub fn KeyIndex.new(keys: [[u8]], delimiter: u8) -> KeyIndex {
  require every i in 1..keys.size { keys[i - 1].less(keys[i]) }
  require every key in keys { not key.has(delimiter) and not key.has('\n') }
  claim result.keys() == keys, result.delimiter() == delimiter, are_in_order(keys)

  var trie = Trie { keys: proof_only(keys), delimiter, ranks: ranks_for(delimiter) }
  all = Group { first_key: 0, end_key: keys.size, depth: 0 }
  root = if keys.is_empty() { 0 } else { trie.add(keys, all) }
  while trie.forks.size < trie.groups.size {
    invariant if trie.forks.size > 0 { trie.forks[0].first_word == 0 } else { trie.words.size == 0 }
    invariant if trie.groups.size > 0 {
      trie.groups[0].first_key == 0 and trie.groups[0].end_key == keys.size
    }

    trie.add_next_fork(keys)
  }

  var top: Top? = none
  if trie.forks.first() is some(fork) and fork.depth + 8 <= padding {
    top = Top { shared: keys[0][..fork.depth], tree: Tree(trie.words[..fork.last_word]) }
  }

  KeyIndex { trie, root, top }
}

pub spec fn KeyIndex.keys(self) -> [List<u8>] { @trie.keys }
pub spec fn KeyIndex.delimiter(self) -> u8 { @trie.delimiter }

fn ranks_for(delimiter: u8) -> [u16; 256] {
  claim has_ranks(result, delimiter)

  var ranks = [u16(0); 256]
  for byte in 0..256 {
    if byte != delimiter and byte != Int('\n') { ranks[byte] = u16(byte + 1) }
  }

  ranks
}

// Returns the state that leads to some keys. If they need a fork, it's queued in `groups`.
fn Trie.add(edit self, keys: [[u8]], group: Group) -> State {
  proved require @keys == keys, is_sound(self), is_group(keys, group)
  claim is_sound(self), adds_no_fork(old self, self), is_node(self, result, group)
  claim every added in @groups[(old @groups).size..] {
    added.first_key == group.first_key and added.end_key == group.end_key
  }

  Group { first_key, end_key, depth } = group
  if first_key + 1 == end_key {
    return @add_run(group, concat([keys[first_key][depth..], "\n"]), 2 * first_key + 1)
  }

  shared = worth_skipping(keys[first_key..end_key], depth)
  fork = fork_flag + @groups.size
  below = Group { ..group, depth: depth + shared.size }
  proof ends_share_with_all(keys, group, below.depth)
  spec before = self
  @groups.push(below)
  proof stays_sound(before, self)
  if shared.is_empty() { fork } else { @add_run(group, shared, fork) }
}

// Returns the bytes from `depth` on that these sorted keys share, unless a fork would tell as many
// of the keys apart without a run before it.
fn worth_skipping(keys: [[u8]], depth: Size) -> [u8] {
  claim result.is_prefix_of(keys[0][depth..]), result.is_prefix_of(keys[keys.size - 1][depth..])

  shared = keys[0][depth..].common_prefix(keys[keys.size - 1][depth..])
  if count_words(keys, depth) == count_words(keys, depth + shared.size) {
    shared[..0]
  } else {
    shared
  }
}

fn count_words(keys: [[u8]], depth: Size) -> Size {
  keys.chunks_by(key => words.of_key(key[depth..])).size
}

// Adds a chain of runs for these bytes of the group's keys, which leads to `inside`.
fn Trie.add_run(edit self, group: Group, bytes: [u8], inside: State) -> State {
  proved require is_sound(self), is_group(@keys, group), bytes.size > 0
  proved require is_run_for(self, group, bytes, inside)
  claim is_sound(self), adds_no_fork(old self, self), @groups == old @groups
  claim is_node(self, result, group)

  // The last piece comes first, so that each can lead to the one after it.
  var next = inside
  for number in reverse 0..bytes.size.ceil_div(run_bytes) {
    invariant if run_bytes * number < bytes.size {
      is_node(self, next, Group { ..group, depth: group.depth + run_bytes * number })
    } else {
      next == inside
    }

    at = run_bytes * number
    piece = bytes[at..].first_items(run_bytes)
    var run = Run {
      bytes: [0; run_bytes],
      last: piece.size - 1,
      depth: group.depth + at,
      next: [2 * group.first_key, next, 2 * group.end_key],
    }

    run.bytes[..piece.size].copy_from(piece)
    spec before = self
    next = run_flag + @runs.size
    @runs.push(run)
    proof stays_sound(before, self)
  }

  next
}

fn Trie.add_next_fork(edit self, keys: [[u8]]) {
  proved require @keys == keys, is_sound(self), @forks.size < @groups.size
  claim is_sound(self), has_grown(old self, self)
  claim @forks.size == (old @forks).size + 1,
    @forks[@forks.size - 1].first_word == (old @words).size

  group = @groups[@forks.size]
  Group { first_key, end_key, depth } = group
  first_word = @words.size
  var next = first_key
  while next < end_key {
    word = words.of_key(keys[next][depth..])
    var end = next + 1
    while end < end_key and words.of_key(keys[end][depth..]) == word { end += 1 }

    below = Group { first_key: next, end_key: end, depth: depth + step_bytes }
    proof one_word_is_a_group(keys, group, next, end, word)
    spec at_first = self
    inside = if keys[next].size > below.depth { @add(keys, below) } else { 2 * next + 1 }
    spec before = self
    @words.push(word)
    @branches.extend([2 * next, inside])
    proof stays_sound(before, self)
    proof one_more_branch(at_first, self, group, first_word, next, end)
    next = end
  }

  spec before = self
  @forks.push(Fork { depth, first_word, last_word: @words.size })
  @words.push(u64.max_value())
  @branches.grow_by(2, 2 * end_key)
  proof closes_fork(before, self, group, @forks[@forks.size - 1])
}

// Room for a batch's search, which is kept so that it needn't be cleared for each.
pub type Scratch {
  chosen: [u32; max_batch] = [0; max_batch],  // The keys that take the current step.
  words: WordColumn = [0; max_batch],
  places: Column = [0; max_batch],
  last_places: Column = [0; max_batch],
}

pub fn Scratch.new() -> Scratch { Scratch {} }

// Finds the slots of the keys at the first `count` of `starts`, in a text that ends with padding.
// The other starts have to be in the text too.
pub fn KeyIndex.find_slots(
  self,
  text: [u8],
  starts: Column,
  count: Count,
  edit slots: Column,
  edit scratch: Scratch,
) {
  claim every i in 0..count {
    is_slot(@keys(), key_from(text, starts[i], @delimiter()), slots[i])
  }

  if @top is some(top) {
    @search_top(top, text, starts, count, edit slots, edit scratch.words)
  } else {
    slots[..count].fill(@root)
  }

  loop {
    // Each key is at a node that it belongs below, or in its own slot.
    invariant all_lead(@trie, text, starts, count, slots)

    at_runs = choose(slots, count, run_flag, edit scratch.chosen)
    has_more_runs =
      @step_runs(text, starts, proof_only(count), scratch.chosen[..at_runs], edit slots)
    at_forks = choose(slots, count, fork_flag, edit scratch.chosen)
    if at_forks > 0 {
      @step_forks(text, starts, proof_only(count), at_forks, edit slots, edit scratch)
    } else if not has_more_runs {
      return
    }
  }
}

fn KeyIndex.search_top(
  self,
  top: Top,
  text: [u8],
  starts: Column,
  count: Count,
  edit states: Column,
  edit sought: WordColumn,
) {
  proved require is_top(@trie, top)
  claim all_lead(@trie, text, starts, count, states)

  words.load(text[top.shared.size..], starts, count, edit sought)
  spec loaded = sought
  words.pack(edit sought, count, @trie.delimiter)
  top.tree.search(sought, count, edit states)
  spec places = states
  @follow_branches(sought, count, edit states)
  send_back_unless_shared(text, starts, count, top.shared, @root, edit states)
  prove every i in 0..count {
    leads(@trie, states[i], key_from(text, starts[i], @trie.delimiter))
  } by {
    if states[i] != @root { top_leads(@trie, top, text, starts[i], loaded[i], places[i]) }
  }
}

// The top fork is searched without a look at the bytes before it. The few keys that have other
// bytes there start again from the root.
simd fn send_back_unless_shared(
  text: [u8],
  starts: Column,
  count: Count,
  shared: [u8],
  root: State,
  edit states: Column,
) {
  claim every i in 0..count {
    is_kept_if_shared(text, starts[i], shared, shared.size, (old states)[i], states[i], root)
  }

  simd512.enable()
  simd.enable_gathers()
  for number in 0..(shared.size + 7) / 8 {
    invariant every i in 0..count {
      is_kept_if_shared(text, starts[i], shared, 8 * number, (old states)[i], states[i], root)
    }

    depth = 8 * number
    piece = shared[depth..].first_items(8)
    wanted = piece.load_le64_padded()
    mask = u64.max_value() >> (64 - 8 * piece.size)
    rest = text[depth..]
    spec before = states
    for row in 0..rows_for(count) {
      invariant every i in 0..lanes * row {
        states[i] == root or (states[i] == before[i] and has_masked(rest, starts[i], mask, wanted))
      }

      invariant every i in lanes * row..max_batch { states[i] == before[i] }

      send_back_row(rest, starts, lanes * row, mask, wanted, root, edit states)
    }

    prove every i in 0..count {
      is_kept_if_shared(text, starts[i], shared, depth + 8, (old states)[i], states[i], root)
    } by {
      if states[i] != root { masked_is_piece(rest, starts[i], piece, mask, wanted) }
    }
  }
}

inline fn send_back_row(
  text: [u8],
  starts: Column,
  first: Size,
  mask: u64,
  wanted: u64,
  root: State,
  edit states: Column,
) {
  claim every i in 0..max_batch {
    states[i]
      == if first <= i < first + lanes and not has_masked(text, starts[i], mask, wanted) {
        root
      } else {
        (old states)[i]
      }
  }

  var loaded = [u64(0); lanes]
  gather(row_at(starts, first), text.size - 8, edit loaded, at => text.load_le64(at))
  for k in 0..lanes {
    states[first + k] = if loaded[k] & mask == wanted { states[first + k] } else { root }
  }
}

// Lists the keys that are at one kind of node, and returns how many there are.
simd fn choose(states: Column, count: Count, flag: Size, edit chosen: [u32]) -> Count {
  claim result <= chosen.size, every j in 0..result { chosen[j] < count }
  claim every i in 0..count {
    if states[i] & flag != 0 { chosen[..result].has(u32(i)) }
  }

  simd512.enable()
  var found = 0
  for block in 0..(count + 15) / 16 {
    invariant 0 <= found <= chosen.size, every j in 0..found { chosen[j] < count }
    invariant every i in 0..min(16 * block, count) {
      if states[i] & flag != 0 { chosen[..found].has(u32(i)) }
    }

    first = 16 * block
    var mask = u64(masks.bitmask_x16(k => states[first + k] & flag != 0)), keys = [u32(0); 16]
    if count - first < 16 { mask &= (u64(1) << (count - first)) - 1 }
    for k in 0..16 { keys[k] = u32(first) + u32(k) }
    prove every k in 0..16 {
      has_bit(mask, k) == (first + k < count and states[first + k] & flag != 0)
    }

    prove every k in 0..16 { keys[k] == first + k }
    spec before = chosen[..found]
    spec at = found
    found = filters.append_selected_u32(keys, mask, edit chosen, found)
    prove found >= at
    prove chosen[..at] == before
    prove every k in 0..16 {
      if has_bit(mask, k) { chosen[at..found].has(keys[k]) }
    }

    prove every i in first..min(first + 16, count) {
      if states[i] & flag != 0 { chosen[at..found].has(u32(i)) }
    } by {
      prove keys[i - first] == i
    }

    prove every key in before { chosen[..found].has(key) }
  }

  found
}

// Returns whether any of the keys has come to another run.
simd fn KeyIndex.step_runs(
  self,
  text: [u8],
  starts: Column,
  count: ProofOnly<Count>,
  chosen: [u32],
  edit states: Column,
) -> Bool {
  proved require all_lead(@trie, text, starts, count, states), every key in chosen { key < count }
  proved require every i in 0..count {
    if states[i] & run_flag != 0 { chosen.has(u32(i)) }
  }

  claim all_lead(@trie, text, starts, count, states)
  claim result or every i in 0..count { states[i] & run_flag == 0 }

  runs = @trie.runs[..]
  var reached: Size = 0
  for done, key in chosen {
    invariant reached & run_flag != 0 or every i in 0..count {
      if states[i] & run_flag != 0 { chosen[done..].has(u32(i)) }
    }

    run = runs[states[key] ^ run_flag]
    next = after_run(run, text, starts[key] + run.depth, @trie.ranks)
    proof {
      flags_tell_kind(states[key])
      run_leads(@trie, states[key], text, starts[key], next)
    }

    states[key] = next
    reached |= next
  }

  reached & run_flag != 0
}

inline fn after_run(run: Run, text: [u8], at: Size, ranks: [u16; 256]) -> State {
  claim at + run_bytes <= text.size, is_after_run(run, text[at..], ranks, result)

  bytes = text[at..at + run_bytes]
  same = masks.bitmask_x32(k => bytes[k] == run.bytes[k])
  deciding = min((~same).trailing_zeros(), run.last)
  (ours, theirs) = (ranks[bytes[deciding]], ranks[run.bytes[deciding]])
  run.next[Int(ours >= theirs) + Int(ours > theirs)]
}

// Moves on the first `chosen` of the keys that `scratch` lists.
fn KeyIndex.step_forks(
  self,
  text: [u8],
  starts: Column,
  count: ProofOnly<Count>,
  chosen: Count,
  edit states: Column,
  edit scratch: Scratch,
) {
  proved require all_lead(@trie, text, starts, count, states)
  proved require every j in 0..chosen { scratch.chosen[j] < count }
  claim all_lead(@trie, text, starts, count, states)

  widest = enter_forks(@trie.forks, text, starts, chosen, states, edit scratch)
  spec entered = scratch
  words.pack(edit scratch.words, chosen, @trie.delimiter)
  words.search_ranges(
    @trie.words,
    scratch.words,
    chosen,
    widest,
    edit scratch.places,
    scratch.last_places,
  )
  spec places = scratch.places
  @follow_branches(scratch.words, chosen, edit scratch.places)
  prove every j in 0..chosen {
    leads(@trie, scratch.places[j], key_from(text, starts[scratch.chosen[j]], @trie.delimiter))
  } by {
    key = scratch.chosen[j]
    number = states[key] - fork_flag
    fork_has_range(@trie, number)
    loaded_fork_leads(@trie, states[key], text, starts[key], entered.words[j], places[j])
  }

  for j in 0..chosen { states[scratch.chosen[j]] = scratch.places[j] }

  // The spare lanes of a later step's last row mustn't take these states for places.
  scratch.places[..lanes * rows_for(chosen)].fill(0)
}

// Loads the chosen keys' next bytes and their forks' places. Returns the most words in any fork.
simd fn enter_forks(
  forks: [Fork],
  text: [u8],
  starts: Column,
  count: Count,
  states: Column,
  edit scratch: Scratch,
) -> Size {
  claim scratch.chosen == old scratch.chosen
  claim every j in 0..count { has_entered(forks, text, starts, states, scratch, j, result) }

  var widest = 0
  for i in 0..count {
    key = scratch.chosen[i]
    Fork { depth, first_word, last_word } = forks[states[key] ^ fork_flag]
    scratch.words[i] = text.load_le64(starts[key] + depth)
    (scratch.places[i], scratch.last_places[i]) = (first_word, last_word)
    widest = max(widest, last_word - first_word)
  }

  widest
}

// Replaces the place that a search found for each word by the state that it leads to.
simd fn KeyIndex.follow_branches(self, sought: WordColumn, count: Count, edit places: Column) {
  claim every i in 0..count {
    places[i] == branch_for(@trie.words, @trie.branches, sought[i], (old places)[i])
  }

  simd512.enable()
  simd.enable_gathers()
  (sorted, branches) = (@trie.words[..], @trie.branches[..])
  for row in 0..rows_for(count) {
    invariant every i in 0..lanes * row {
      places[i] == branch_for(sorted, branches, sought[i], (old places)[i])
    }

    invariant every i in lanes * row..max_batch { places[i] == (old places)[i] }

    follow_row(sorted, branches, sought, lanes * row, edit places)
  }
}

inline fn follow_row(
  sorted: [u64],
  branches: [State],
  sought: WordColumn,
  first: Size,
  edit places: Column,
) {
  claim every i in 0..max_batch {
    places[i]
      == if first <= i < first + lanes {
        branch_for(sorted, branches, sought[i], (old places)[i])
      } else {
        (old places)[i]
      }
  }

  var found = [u64(0); lanes], branch = row_at(places, first), next: Row = [0; lanes]
  gather(branch, sorted.size - 1, edit found, at => sorted[at])
  for k in 0..lanes {
    branch[k] = 2 * branch[k] + Int(found[k] == sought[first + k])
  }

  gather(branch, branches.size - 1, edit next, at => branches[at])
  for k in 0..lanes { places[first + k] = next[k] }
}
