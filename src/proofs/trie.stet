// What makes a trie sound, and why building one keeps it so.
part of key_index

spec fn rank(byte: u8, delimiter: u8) -> Int {
  if ends_key(byte, delimiter) { 0 } else { byte + 1 }
}

spec fn has_ranks(ranks: [u16], delimiter: u8) -> Bool {
  ranks.size == 256 and every byte in 0..256 { ranks[byte] == rank(u8(byte), delimiter) }
}

// Whether two keys have the same first `depth` bytes.
spec fn share(a: [u8], b: [u8], depth: Int) -> Bool {
  0 <= depth <= a.size and depth <= b.size and every k in 0..depth { a[k] == b[k] }
}

spec fn is_group(keys: [List<u8>], group: Group) -> Bool {
  are_alike(keys, group.first_key, group.end_key, group.depth)
}

spec fn are_alike(keys: [List<u8>], first: Int, end: Int, depth: Int) -> Bool {
  0 <= first < end <= keys.size and every i in first..end { share(keys[first], keys[i], depth) }
}

// Whether a state is a node for just these keys, at this depth.
spec fn is_node_for(trie: Trie, state: Int, first: Int, end: Int, depth: Int) -> Bool {
  if state >= fork_flag {
    trie.groups.get(state - fork_flag) is some(group)
      and group.first_key == first
      and group.end_key == end
      and group.depth == depth
  } else {
    trie.runs.get(state - run_flag) is some(run)
      and run.next[0] == 2 * first
      and run.next[2] == 2 * end
      and run.depth == depth
  }
}

spec fn is_node(trie: Trie, state: Int, group: Group) -> Bool {
  is_node_for(trie, state, group.first_key, group.end_key, group.depth)
}

spec fn is_root(trie: Trie, root: Int) -> Bool {
  if trie.keys.size == 0 { root == 0 } else { is_node_for(trie, root, 0, trie.keys.size, 0) }
}

// A key's byte at this depth, if the key is followed by a line feed.
spec fn byte_at(key: [u8], depth: Int) -> u8 { key.get(depth) else '\n' }

// Whether `inside` is where to go once the keys first..end have matched `depth` bytes, which may
// include the line feed after one of them.
spec fn follows(trie: Trie, inside: Int, first: Int, end: Int, depth: Int) -> Bool {
  0 <= first < end <= trie.keys.size
    and if depth <= trie.keys[first].size {
      are_alike(trie.keys, first, end, depth) and is_node_for(trie, inside, first, end, depth)
    } else {
      depth == trie.keys[first].size + 1 and end == first + 1 and inside == 2 * first + 1
    }
}

spec fn is_run_for(trie: Trie, group: Group, bytes: [u8], inside: Int) -> Bool {
  follows(trie, inside, group.first_key, group.end_key, group.depth + bytes.size)
    and every k in 0..bytes.size {
      bytes[k] == byte_at(trie.keys[group.first_key], group.depth + k)
    }
}

spec fn is_sound_run(trie: Trie, run: Run) -> Bool {
  opaque

  (first, end) = (run.next[0] / 2, run.next[2] / 2)
  run.next[0] == 2 * first
    and run.next[2] == 2 * end
    and follows(trie, run.next[1], first, end, run.depth + run.last + 1)
    and every k in 0..run.last + 1 { run.bytes[k] == byte_at(trie.keys[first], run.depth + k) }
}

// Whether the keys first..end of a group are those that have this word, and `inside` leads to them.
spec fn is_branch(trie: Trie, group: Group, word: u64, first: Int, end: Int, inside: Int) -> Bool {
  opaque

  (keys, depth) = (trie.keys, group.depth)
  is_group(keys, group)
    and group.first_key <= first < end <= group.end_key
    and word_of(keys[first][depth..]) == word
    and word_of(keys[end - 1][depth..]) == word
    and (end == group.end_key or word < word_of(keys[end][depth..]))
    and if keys[first].size > depth + step_bytes {
      is_node_for(trie, inside, first, end, depth + step_bytes)
    } else {
      inside == 2 * first + 1
    }
}

// The first key of the word at this place, in a fork whose words stop at `last` and keys at `end`.
spec fn first_key_at(trie: Trie, place: Int, last: Int, end: Int) -> Int {
  if 0 <= place < last and 2 * place < trie.branches.size {
    trie.branches[2 * place] / 2
  } else {
    end
  }
}

spec fn has_branch(trie: Trie, group: Group, place: Int, last: Int, end: Int) -> Bool {
  first = first_key_at(trie, place, last, end)
  0 <= place < trie.words.size
    and 2 * place + 1 < trie.branches.size
    and trie.branches[2 * place] == 2 * first
    and is_branch(
      trie,
      group,
      trie.words[place],
      first,
      first_key_at(trie, place + 1, last, end),
      trie.branches[2 * place + 1],
    )
}

// Whether the words first..last are those of the group's keys up to `end`.
spec fn has_branches(trie: Trie, group: Group, first: Int, last: Int, end: Int) -> Bool {
  0 <= first <= last <= trie.words.size
    and trie.branches.size == 2 * trie.words.size
    and first_key_at(trie, first, last, end) == group.first_key
    and every place in first..last { has_branch(trie, group, place, last, end) }
}

spec fn is_sound_fork(trie: Trie, fork: Fork, group: Group) -> Bool {
  opaque

  fork.depth == group.depth
    and fork.last_word < trie.words.size
    and has_branches(trie, group, fork.first_word, fork.last_word, group.end_key)
    and trie.words[fork.last_word] == u64.max_value()
    and trie.branches[2 * fork.last_word] == 2 * group.end_key
}

spec fn is_sound(trie: Trie) -> Bool {
  are_in_order(trie.keys)
    and 2 * trie.keys.size < run_flag
    and (every key in trie.keys {
      every byte in key { not ends_key(byte, trie.delimiter) }
    })
    and has_ranks(trie.ranks, trie.delimiter)
    and trie.branches.size == 2 * trie.words.size
    and trie.forks.size <= trie.groups.size
    and (every group in trie.groups { is_group(trie.keys, group) })
    and (every run in trie.runs { is_sound_run(trie, run) })
    and every i, fork in trie.forks { is_sound_fork(trie, fork, trie.groups[i]) }
}

spec fn is_top(trie: Trie, top: Top) -> Bool {
  trie.forks.size > 0
    and trie.groups.size > 0
    and trie.keys.size > 0
    and trie.groups[0].first_key == 0
    and trie.groups[0].end_key == trie.keys.size
    and trie.forks[0].first_word == 0
    and top.shared.size == trie.forks[0].depth
    and top.shared.is_prefix_of(trie.keys[0])
    and top.tree.sorted.size == trie.forks[0].last_word
    and top.tree.sorted.is_prefix_of(trie.words)
}

// Building only ever adds to a trie's lists.
spec fn has_grown(before: Trie, after: Trie) -> Bool {
  after.keys == before.keys
    and after.delimiter == before.delimiter
    and after.ranks == before.ranks
    and before.runs.is_prefix_of(after.runs)
    and before.forks.is_prefix_of(after.forks)
    and before.groups.is_prefix_of(after.groups)
    and before.words.is_prefix_of(after.words)
    and before.branches.is_prefix_of(after.branches)
    and after.branches.size == 2 * after.words.size
}

spec fn adds_no_fork(before: Trie, after: Trie) -> Bool {
  has_grown(before, after)
    and after.forks == before.forks
    and after.words == before.words
    and after.branches == before.branches
}

proof fn branches_stay(before: Trie, after: Trie, group: Group, first: Int, last: Int, end: Int) {
  require has_grown(before, after), has_branches(before, group, first, last, end)
  claim has_branches(after, group, first, last, end)

  prove every place in first..last { has_branch(after, group, place, last, end) }
}

proof fn fork_stays_sound(before: Trie, after: Trie, fork: Fork, group: Group) {
  require has_grown(before, after), is_sound_fork(before, fork, group)
  claim is_sound_fork(after, fork, group)

  branches_stay(before, after, group, fork.first_word, fork.last_word, group.end_key)
}

// A trie stays sound if what's added to it is.
proof fn stays_sound(before: Trie, after: Trie) {
  require is_sound(before), has_grown(before, after), after.forks.size <= after.groups.size
  require every i in before.groups.size..after.groups.size { is_group(after.keys, after.groups[i]) }
  require every i in before.runs.size..after.runs.size { is_sound_run(before, after.runs[i]) }
  require every i in before.forks.size..after.forks.size {
    is_sound_fork(after, after.forks[i], after.groups[i])
  }

  claim is_sound(after)

  prove every i in 0..before.forks.size {
    is_sound_fork(after, after.forks[i], after.groups[i])
  } by {
    fork_stays_sound(before, after, before.forks[i], before.groups[i])
  }
}

// A key that sorts between two others has whatever start they share.
proof fn between_shares(low: [u8], middle: [u8], high: [u8], depth: Int) {
  require not middle.less(low), not high.less(middle), share(low, high, depth)
  decreases depth
  claim share(low, middle, depth)

  if depth > 0 { between_shares(low, middle, high, depth - 1) }
}

proof fn ends_share_with_all(keys: [List<u8>], group: Group, depth: Int) {
  require are_in_order(keys), is_group(keys, group)
  require share(keys[group.first_key], keys[group.end_key - 1], depth)
  claim are_alike(keys, group.first_key, group.end_key, depth)

  prove every i in group.first_key..group.end_key {
    share(keys[group.first_key], keys[i], depth)
  } by {
    between_shares(keys[group.first_key], keys[i], keys[group.end_key - 1], depth)
  }
}

// Keys that share a start sort as the words that follow it do.
proof fn words_decide(a: [u8], b: [u8], depth: Int) {
  require share(a, b, depth)
  claim if word_of(a[depth..]) < word_of(b[depth..]) { a.less(b) }
  claim if word_of(a[depth..]) > word_of(b[depth..]) { b.less(a) }
  claim if word_of(a[depth..]) == word_of(b[depth..]) {
    if a.size > depth + step_bytes { share(a, b, depth + step_bytes) } else { a == b }
  }

  words.words_sort_as_keys(a[depth..], b[depth..])
}

proof fn one_word_is_a_group(keys: [List<u8>], group: Group, first: Int, end: Int, word: u64) {
  require are_in_order(keys), is_group(keys, group), group.first_key <= first < end <= group.end_key
  require every i in first..end { word_of(keys[i][group.depth..]) == word }
  require end == group.end_key or word_of(keys[end][group.depth..]) != word
  claim if keys[first].size > group.depth + step_bytes {
    are_alike(keys, first, end, group.depth + step_bytes)
  }

  claim end == group.end_key or word < word_of(keys[end][group.depth..])

  if end < group.end_key { words_decide(keys[first], keys[end], group.depth) }
  if keys[first].size > group.depth + step_bytes {
    prove every i in first..end { share(keys[first], keys[i], group.depth + step_bytes) } by {
      words_decide(keys[first], keys[i], group.depth)
    }
  }
}

proof fn one_more_branch(
  before: Trie,
  after: Trie,
  group: Group,
  first_word: Int,
  first: Int,
  end: Int,
) {
  spec place = before.words.size

  require has_grown(before, after), after.words.size == place + 1
  require has_branches(before, group, first_word, place, first)
  require after.branches[2 * place] == 2 * first
  require is_branch(after, group, after.words[place], first, end, after.branches[2 * place + 1])

  claim has_branches(after, group, first_word, place + 1, end)

  branches_stay(before, after, group, first_word, place, first)
}

proof fn closes_fork(before: Trie, after: Trie, group: Group, fork: Fork) {
  require has_grown(before, after), fork.depth == group.depth, fork.last_word < after.words.size
  require has_branches(before, group, fork.first_word, fork.last_word, group.end_key)
  require after.words[fork.last_word] == u64.max_value()
  require after.branches[2 * fork.last_word] == 2 * group.end_key
  claim is_sound_fork(after, fork, group)

  branches_stay(before, after, group, fork.first_word, fork.last_word, group.end_key)
}
