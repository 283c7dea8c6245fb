// Why each step through a sound trie brings a key nearer to its own slot.
part of key_index

// Whether a key belongs below the node for keys[first..end].
spec fn fits(keys: [List<u8>], key: [u8], first: Int, end: Int, depth: Int) -> Bool {
  first < end and is_between(keys, key, first, end) and share(keys[first], key, depth)
}

// Whether a search for this key is on the right way.
spec fn leads(trie: Trie, state: Int, key: [u8]) -> Bool {
  opaque

  if state >= fork_flag {
    trie.groups.get(state - fork_flag) is some(group)
      and fits(trie.keys, key, group.first_key, group.end_key, group.depth)
  } else if state >= run_flag {
    trie.runs.get(state - run_flag) is some(run)
      and fits(trie.keys, key, run.next[0] / 2, run.next[2] / 2, run.depth)
  } else {
    is_slot(trie.keys, key, state)
  }
}

spec fn all_lead(trie: Trie, text: [u8], starts: [Size], count: Int, states: [Size]) -> Bool {
  count <= starts.size and count <= states.size and every i in 0..count {
    leads(trie, states[i], key_from(text, starts[i], trie.delimiter))
  }
}

proof fn flags_tell_kind(state: State) {
  claim if state ^ run_flag < run_flag { state == run_flag + (state ^ run_flag) } by bits
  claim if state ^ fork_flag < fork_flag { state == fork_flag + (state ^ fork_flag) } by bits
  claim if state & run_flag == 0 and state & fork_flag == 0 {
    state < run_flag or state == 2 * fork_flag
  } by bits
}

// Whether the byte at `deciding` settles where a text goes from a run.
spec fn decides_run(run: Run, text: [u8], ranks: [u16], deciding: Int, next: Int) -> Bool {
  0 <= deciding <= run.last
    and deciding < text.size
    and ranks.size == 256
    and (every k in 0..deciding { text[k] == run.bytes[k] })
    and (deciding == run.last or text[deciding] != run.bytes[deciding])
    and next
      == if ranks[text[deciding]] < ranks[run.bytes[deciding]] {
        run.next[0]
      } else if ranks[text[deciding]] == ranks[run.bytes[deciding]] {
        run.next[1]
      } else {
        run.next[2]
      }
}

spec fn is_after_run(run: Run, text: [u8], ranks: [u16], next: Int) -> Bool {
  any deciding in 0..run_bytes { decides_run(run, text, ranks, deciding, next) }
}

proof fn run_leads(trie: Trie, state: Int, text: [u8], start: Int, next: Int) {
  spec key = key_from(text, start, trie.delimiter)

  require is_sound(trie),
    leads(trie, state, key),
    run_flag <= state < fork_flag,
    state - run_flag < trie.runs.size
  require 0 <= start, start + trie.runs[state - run_flag].depth <= text.size
  require is_after_run(
    trie.runs[state - run_flag],
    text[start + trie.runs[state - run_flag].depth..],
    trie.ranks,
    next,
  )

  claim leads(trie, next, key)

  run = trie.runs[state - run_flag]
  prove every deciding in 0..run_bytes {
    if decides_run(run, text[start + run.depth..], trie.ranks, deciding, next) {
      leads(trie, next, key)
    }
  } by {
    decided_run_leads(trie, run, text, start, deciding, next)
  }
}

proof fn decided_run_leads(trie: Trie, run: Run, text: [u8], start: Int, deciding: Int, next: Int) {
  spec key = key_from(text, start, trie.delimiter)

  require is_sound(trie), is_sound_run(trie, run), 0 <= start, start + run.depth <= text.size
  require fits(trie.keys, key, run.next[0] / 2, run.next[2] / 2, run.depth)
  require decides_run(run, text[start + run.depth..], trie.ranks, deciding, next)

  claim leads(trie, next, key)

  lowest = trie.keys[run.next[0] / 2]
  prove every k in run.depth..run.depth + deciding { text[start + k] == lowest[k] }
}

spec fn branch_for(sorted: [u64], branches: [State], word: u64, place: Int) -> Int {
  branches.get(2 * place + if sorted.get(place) == word { 1 } else { 0 }) else 0
}

proof fn fork_has_range(trie: Trie, number: Int) {
  require is_sound(trie), 0 <= number < trie.forks.size

  spec fork = trie.forks[number]
  claim fork.first_word <= fork.last_word < trie.words.size,
    trie.words[fork.last_word] == u64.max_value()
  claim fork.depth == trie.groups[number].depth
}

proof fn fork_leads(trie: Trie, fork: Fork, group: Group, key: [u8], word: u64, place: Int) {
  require is_sound(trie), is_sound_fork(trie, fork, group), is_group(trie.keys, group)
  require fits(trie.keys, key, group.first_key, group.end_key, group.depth)
  require word == word_of(key[group.depth..])
  require words.is_place(trie.words, fork.first_word, fork.last_word, word, place)
  claim leads(trie, branch_for(trie.words, trie.branches, word, place), key)

  (keys, depth) = (trie.keys, group.depth)
  first = first_key_at(trie, place, fork.last_word, group.end_key)
  if place > fork.first_word {
    prove has_branch(trie, group, place - 1, fork.last_word, group.end_key)
    words_decide(keys[first - 1], key, depth)
  }

  if place < fork.last_word {
    prove has_branch(trie, group, place, fork.last_word, group.end_key)
    end = first_key_at(trie, place + 1, fork.last_word, group.end_key)
    words_decide(keys[first], key, depth)
    if end < group.end_key { words_decide(keys[end], key, depth) }
  }
}

// What's left of a key from some depth on is the key that starts there.
proof fn rest_of_key(text: [u8], start: Int, delimiter: u8, depth: Int, other: [u8], at: Int) {
  spec key = key_from(text, start, delimiter)

  require 0 <= start, 0 <= depth <= key.size, start + depth <= text.size, 0 <= at <= other.size
  require other[at..] == text[start + depth..]

  claim key_from(other, at, delimiter) == key[depth..]
}

// Whether lane j has been set up for the fork that its key is at.
spec fn has_entered(
  forks: [Fork],
  text: [u8],
  starts: [Size],
  states: [Size],
  scratch: Scratch,
  j: Int,
  widest: Int,
) -> Bool {
  scratch.chosen.get(j) is some(key)
    and key < starts.size
    and key < states.size
    and forks.get(states[key] - fork_flag) is some(fork)
    and words.is_loaded(scratch.words[j], text, starts[key] + fork.depth)
    and scratch.places[j] == fork.first_word
    and scratch.last_places[j] == fork.last_word
    and fork.last_word <= fork.first_word + widest
}

proof fn loaded_fork_leads(
  trie: Trie,
  state: Int,
  text: [u8],
  start: Int,
  loaded: u64,
  place: Int,
) {
  spec key = key_from(text, start, trie.delimiter)
  spec word = words.packed(loaded, trie.delimiter)

  require is_sound(trie),
    leads(trie, state, key),
    0 <= state - fork_flag < trie.forks.size,
    0 <= start

  spec fork = trie.forks[state - fork_flag]

  require words.is_loaded(loaded, text, start + fork.depth)
  require words.is_place(trie.words, fork.first_word, fork.last_word, word, place)

  claim leads(trie, branch_for(trie.words, trie.branches, word, place), key)

  unfold leads(trie, state, key)
  fork_has_range(trie, state - fork_flag)
  words.packs_key(loaded, text, start + fork.depth, trie.delimiter)
  fork_leads(trie, fork, trie.groups[state - fork_flag], key, word, place)
}

// Whether the text has the first `size` of these bytes at `start`, or all if they're fewer.
spec fn has_start(text: [u8], start: Int, shared: [u8], size: Int) -> Bool {
  0 <= start and every k in 0..min(size, shared.size) {
    start + k < text.size and text[start + k] == shared[k]
  }
}

spec fn is_kept_if_shared(
  text: [u8],
  start: Int,
  shared: [u8],
  size: Int,
  before: Int,
  after: Int,
  root: Int,
) -> Bool {
  after == root or (after == before and has_start(text, start, shared, size))
}

spec fn has_masked(text: [u8], at: Int, mask: u64, wanted: u64) -> Bool {
  0 <= at and at + 8 <= text.size and text.load_le64(at) & mask == wanted
}

proof fn masked_is_piece(text: [u8], at: Int, piece: [u8], mask: u64, wanted: u64) {
  require 1 <= piece.size <= 8, mask == u64.max_value() >> (64 - 8 * piece.size)
  require wanted == piece.load_le64_padded(), has_masked(text, at, mask, wanted)
  claim every k in 0..piece.size { text[at + k] == piece[k] }

  loaded_word_has_bytes(text, at)
}

proof fn top_leads(trie: Trie, top: Top, text: [u8], start: Int, loaded: u64, place: Int) {
  spec word = words.packed(loaded, trie.delimiter)

  require is_sound(trie), is_top(trie, top), has_start(text, start, top.shared, top.shared.size)
  require top.shared.size <= text.size, words.is_loaded(loaded, text[top.shared.size..], start)
  require words.is_place(top.tree.sorted + [u64.max_value()], 0, top.tree.sorted.size, word, place)

  claim leads(
    trie,
    branch_for(trie.words, trie.branches, word, place),
    key_from(text, start, trie.delimiter),
  )

  depth = top.shared.size
  fork_has_range(trie, 0)
  words.packs_key(loaded, text[depth..], start, trie.delimiter)
  rest_of_key(text, start, trie.delimiter, depth, text[depth..], start)
  fork_leads(
    trie,
    trie.forks[0],
    trie.groups[0],
    key_from(text, start, trie.delimiter),
    word,
    place,
  )
}
