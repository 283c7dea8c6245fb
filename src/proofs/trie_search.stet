// Why each step through a sound trie brings a key nearer to its own slot.
part of key_index

// Whether a key belongs below the node for keys[first..end].
spec fn fits(keys: [List<u8>], key: [u8], first: Int, end: Int, depth: Int) -> Bool {
  first < end and is_between(keys, key, first, end) and share(keys[first], key, depth)
}

// Whether a search for this key is on the right way.
spec fn leads(trie: Trie, state: Int, key: [u8]) -> Bool {
  opaque

  if state >= fork_flag {
    trie.groups.get(state - fork_flag) is some(group)
      and fits(trie.keys, key, group.first_key, group.end_key, group.depth)
  } else if state >= run_flag {
    trie.runs.get(state - run_flag) is some(run)
      and fits(trie.keys, key, run.next[0] / 2, run.next[2] / 2, run.depth)
  } else {
    is_slot(trie.keys, key, state)
  }
}

spec fn all_lead(trie: Trie, text: [u8], starts: [Size], count: Int, states: [Size]) -> Bool {
  count <= starts.size and count <= states.size and every i in 0..count {
    leads(trie, states[i], key_from(text, starts[i], trie.delimiter))
  }
}

proof fn flags_tell_kind(state: State) {
  claim if state ^ run_flag < run_flag { state == run_flag + (state ^ run_flag) } by bits
  claim if state ^ fork_flag < fork_flag { state == fork_flag + (state ^ fork_flag) } by bits
  claim if state & run_flag == 0 and state & fork_flag == 0 {
    state < run_flag or state == 2 * fork_flag
  } by bits
}

proof fn flag_joins(a: Size, b: Size) {
  claim ((a | b) & run_flag != 0) == (a & run_flag != 0 or b & run_flag != 0) by bits
}

proof fn node_leads(trie: Trie, state: Int, key: [u8], first: Int, end: Int, depth: Int) {
  require is_node_for(trie, state, first, end, depth), fits(trie.keys, key, first, end, depth)
  claim leads(trie, state, key)

  unfold leads(trie, state, key)
}

proof fn slot_leads(trie: Trie, slot: Int, key: [u8]) {
  require is_sound(trie), is_slot(trie.keys, key, slot)
  claim leads(trie, slot, key)

  unfold leads(trie, slot, key)
}

proof fn root_leads(trie: Trie, root: Int, key: [u8]) {
  require is_sound(trie), is_root(trie, root)
  claim leads(trie, root, key)

  if trie.keys.size == 0 {
    slot_leads(trie, 0, key)
  } else {
    node_leads(trie, root, key, 0, trie.keys.size, 0)
  }
}

// Whether the byte at `deciding` settles where a text goes from a run.
spec fn decides_run(run: Run, text: [u8], ranks: [u16], deciding: Int, next: Int) -> Bool {
  0 <= deciding <= run.last
    and deciding < text.size
    and ranks.size == 256
    and (every k in 0..deciding { text[k] == run.bytes[k] })
    and (deciding == run.last or text[deciding] != run.bytes[deciding])
    and next
      == if ranks[text[deciding]] < ranks[run.bytes[deciding]] {
        run.next[0]
      } else if ranks[text[deciding]] == ranks[run.bytes[deciding]] {
        run.next[1]
      } else {
        run.next[2]
      }
}

spec fn is_after_run(run: Run, text: [u8], ranks: [u16], next: Int) -> Bool {
  any deciding in 0..run_bytes { decides_run(run, text, ranks, deciding, next) }
}

// A key's byte as a number that sorts as the key does, with 0 for its end.
spec fn rank_at(key: [u8], depth: Int) -> Int {
  if 0 <= depth < key.size { key[depth] + 1 } else { 0 }
}

proof fn ranks_decide(a: [u8], b: [u8], depth: Int) {
  require share(a, b, depth)
  claim if rank_at(a, depth) < rank_at(b, depth) { a.less(b) }
  claim if rank_at(a, depth) > rank_at(b, depth) { b.less(a) }
  claim if rank_at(a, depth) == rank_at(b, depth) {
    if depth < a.size { share(a, b, depth + 1) } else { a == b }
  }

  less_past(a, b, depth)
  less_past(b, a, depth)
}

// The key at `start` has whatever bytes of another key the text goes on with.
proof fn key_goes_on(text: [u8], start: Int, delimiter: u8, other: [u8], from: Int, to: Int) {
  spec key = key_from(text, start, delimiter)

  require 0 <= start, from <= to <= other.size, start + to <= text.size, share(other, key, from)
  require every byte in other { not ends_key(byte, delimiter) }
  require every k in from..to { text[start + k] == other[k] }

  claim share(other, key, to)

  if key.size < to { prove text[start + key.size] == other[key.size] }
}

proof fn run_leads(trie: Trie, state: Int, text: [u8], start: Int, next: Int) {
  spec key = key_from(text, start, trie.delimiter)

  require is_sound(trie),
    leads(trie, state, key),
    run_flag <= state < fork_flag,
    state - run_flag < trie.runs.size
  require 0 <= start, start + trie.runs[state - run_flag].depth <= text.size
  require is_after_run(
    trie.runs[state - run_flag],
    text[start + trie.runs[state - run_flag].depth..],
    trie.ranks,
    next,
  )

  claim leads(trie, next, key)

  run = trie.runs[state - run_flag]
  unfold leads(trie, state, key)
  prove every deciding in 0..run_bytes {
    if decides_run(run, text[start + run.depth..], trie.ranks, deciding, next) {
      leads(trie, next, key)
    }
  } by {
    decided_run_leads(trie, run, text, start, deciding, next)
  }
}

proof fn decided_run_leads(trie: Trie, run: Run, text: [u8], start: Int, deciding: Int, next: Int) {
  spec key = key_from(text, start, trie.delimiter)

  require is_sound(trie), is_sound_run(trie, run), 0 <= start, start + run.depth <= text.size
  require fits(trie.keys, key, run.next[0] / 2, run.next[2] / 2, run.depth)
  require decides_run(run, text[start + run.depth..], trie.ranks, deciding, next)

  claim leads(trie, next, key)

  unfold is_sound_run(trie, run)
  (first, end, depth) = (run.next[0] / 2, run.next[2] / 2, run.depth + deciding)
  (lowest, highest) = (trie.keys[first], trie.keys[end - 1])
  prove every k in run.depth..depth { text[start + k] == lowest[k] } by {
    prove text[start + run.depth..][k - run.depth] == run.bytes[k - run.depth]
  }

  key_goes_on(text, start, trie.delimiter, lowest, run.depth, depth)
  prove trie.ranks[text[start + depth]] == rank_at(key, depth)
  prove trie.ranks[run.bytes[deciding]] == rank_at(lowest, depth)
  prove share(highest, key, depth) and rank_at(highest, depth) == rank_at(lowest, depth)
  ranks_decide(lowest, key, depth)
  ranks_decide(highest, key, depth)
  if rank_at(key, depth) != rank_at(lowest, depth) or depth == lowest.size {
    slot_leads(trie, next, key)
  } else {
    node_leads(trie, next, key, first, end, depth + 1)
  }
}

spec fn branch_for(sorted: [u64], branches: [State], word: u64, place: Int) -> Int {
  branches.get(2 * place + if sorted.get(place) == word { 1 } else { 0 }) else 0
}

proof fn fork_has_range(trie: Trie, number: Int) {
  require is_sound(trie), 0 <= number < trie.forks.size

  spec fork = trie.forks[number]
  claim fork.first_word <= fork.last_word < trie.words.size,
    trie.words[fork.last_word] == u64.max_value()
  claim fork.depth == trie.groups[number].depth

  unfold is_sound_fork(trie, fork, trie.groups[number])
}

proof fn fork_leads(trie: Trie, fork: Fork, group: Group, key: [u8], word: u64, place: Int) {
  require is_sound(trie), is_sound_fork(trie, fork, group), is_group(trie.keys, group)
  require fits(trie.keys, key, group.first_key, group.end_key, group.depth)
  require word == word_of(key[group.depth..])
  require words.is_place(trie.words, fork.first_word, fork.last_word, word, place)
  claim leads(trie, branch_for(trie.words, trie.branches, word, place), key)

  unfold is_sound_fork(trie, fork, group)
  (keys, depth) = (trie.keys, group.depth)
  first = first_key_at(trie, place, fork.last_word, group.end_key)
  if place > fork.first_word {
    prove has_branch(trie, group, place - 1, fork.last_word, group.end_key)
    earlier = first_key_at(trie, place - 1, fork.last_word, group.end_key)
    unfold is_branch(
      trie,
      group,
      trie.words[place - 1],
      earlier,
      first,
      trie.branches[2 * place - 1],
    )
    words_decide(keys[first - 1], key, depth)
  }

  prove first == 0 or keys[first - 1].less(key)
  if place == fork.last_word {
    slot_leads(trie, 2 * first, key)
  } else {
    prove has_branch(trie, group, place, fork.last_word, group.end_key)
    end = first_key_at(trie, place + 1, fork.last_word, group.end_key)
    inside = trie.branches[2 * place + 1]
    unfold is_branch(trie, group, trie.words[place], first, end, inside)
    words_decide(keys[first], key, depth)
    if end < group.end_key { words_decide(keys[end], key, depth) }
    if word < trie.words[place] {
      slot_leads(trie, 2 * first, key)
    } else if keys[first].size > depth + step_bytes {
      node_leads(trie, inside, key, first, end, depth + step_bytes)
    } else {
      slot_leads(trie, inside, key)
    }
  }
}

// What's left of a key from some depth on is the key that starts there.
proof fn rest_of_key(text: [u8], start: Int, delimiter: u8, depth: Int, other: [u8], at: Int) {
  spec key = key_from(text, start, delimiter)

  require 0 <= start, 0 <= depth <= key.size, start + depth <= text.size, 0 <= at <= other.size
  require other[at..] == text[start + depth..]

  claim key_from(other, at, delimiter) == key[depth..]

  unfold key_from(other, at, delimiter)
  rest = key_from(other, at, delimiter)
  prove every k in 0..other.size - at { other[at + k] == text[start + depth + k] } by {
    prove other[at..][k] == text[start + depth..][k]
  }

  if rest.size < key.size - depth { prove other[at + rest.size] == key[depth + rest.size] }
  if rest.size > key.size - depth { prove rest[key.size - depth] == text[start + key.size] }
  prove rest.size == key.size - depth
  prove every k in 0..rest.size { rest[k] == key[depth + k] }
}

// Whether lane j has been set up for the fork that its key is at.
spec fn has_entered(
  forks: [Fork],
  text: [u8],
  starts: [Size],
  states: [Size],
  scratch: Scratch,
  j: Int,
  widest: Int,
) -> Bool {
  scratch.chosen.get(j) is some(key)
    and key < starts.size
    and key < states.size
    and forks.get(states[key] - fork_flag) is some(fork)
    and words.is_loaded(scratch.words[j], text, starts[key] + fork.depth)
    and scratch.places[j] == fork.first_word
    and scratch.last_places[j] == fork.last_word
    and fork.last_word <= fork.first_word + widest
}

proof fn loaded_fork_leads(
  trie: Trie,
  state: Int,
  text: [u8],
  start: Int,
  loaded: u64,
  place: Int,
) {
  spec key = key_from(text, start, trie.delimiter)
  spec word = words.packed(loaded, trie.delimiter)

  require is_sound(trie),
    leads(trie, state, key),
    0 <= state - fork_flag < trie.forks.size,
    0 <= start

  spec fork = trie.forks[state - fork_flag]

  require words.is_loaded(loaded, text, start + fork.depth)
  require words.is_place(trie.words, fork.first_word, fork.last_word, word, place)

  claim leads(trie, branch_for(trie.words, trie.branches, word, place), key)

  unfold leads(trie, state, key)
  fork_has_range(trie, state - fork_flag)
  words.packs_key(loaded, text, start + fork.depth, trie.delimiter)
  rest_of_key(text, start, trie.delimiter, fork.depth, text, start + fork.depth)
  fork_leads(trie, fork, trie.groups[state - fork_flag], key, word, place)
}

// Whether the text has the first `size` of these bytes at `start`, or all if they're fewer.
spec fn has_start(text: [u8], start: Int, shared: [u8], size: Int) -> Bool {
  0 <= start and every k in 0..min(size, shared.size) {
    start + k < text.size and text[start + k] == shared[k]
  }
}

spec fn is_kept_if_shared(
  text: [u8],
  start: Int,
  shared: [u8],
  size: Int,
  before: Int,
  after: Int,
  root: Int,
) -> Bool {
  after == root or (after == before and has_start(text, start, shared, size))
}

spec fn has_masked(text: [u8], at: Int, mask: u64, wanted: u64) -> Bool {
  0 <= at and at + 8 <= text.size and text.load_le64(at) & mask == wanted
}

proof fn masked_bytes(bytes: u64, size: u8) {
  require 1 <= size <= 8
  claim every k in 0..8 {
    if k < size {
      u8.wrap((bytes & (u64.max_value() >> (64 - 8 * size))) >> (8 * k))
        == u8.wrap(bytes >> (8 * k))
    }
  } by bits
}

proof fn masked_is_piece(text: [u8], at: Int, piece: [u8], mask: u64, wanted: u64) {
  require 1 <= piece.size <= 8, mask == u64.max_value() >> (64 - 8 * piece.size)
  require wanted == piece.load_le64_padded(), has_masked(text, at, mask, wanted)
  claim every k in 0..piece.size { text[at + k] == piece[k] }

  loaded_word_has_bytes(text, at)
  masked_bytes(text.load_le64(at), u8(piece.size))
}

proof fn top_leads(trie: Trie, top: Top, text: [u8], start: Int, loaded: u64, place: Int) {
  spec word = words.packed(loaded, trie.delimiter)

  require is_sound(trie), is_top(trie, top), has_start(text, start, top.shared, top.shared.size)
  require top.shared.size <= text.size, words.is_loaded(loaded, text[top.shared.size..], start)
  require words.is_place(top.tree.sorted + [u64.max_value()], 0, top.tree.sorted.size, word, place)

  claim leads(
    trie,
    branch_for(trie.words, trie.branches, word, place),
    key_from(text, start, trie.delimiter),
  )

  depth = top.shared.size
  fork_has_range(trie, 0)
  key_goes_on(text, start, trie.delimiter, trie.keys[0], 0, depth)
  words.packs_key(loaded, text[depth..], start, trie.delimiter)
  rest_of_key(text, start, trie.delimiter, depth, text[depth..], start)
  fork_leads(
    trie,
    trie.forks[0],
    trie.groups[0],
    key_from(text, start, trie.delimiter),
    word,
    place,
  )
}
