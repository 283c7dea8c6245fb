// A counting pass finds the exact position of each proposed key.
import random { Rng }
import ./boundaries { Cut, Goal, Span }
import ./counts { Counter, Mark }
import ./dataset { Dataset }
import ./orders { Order }
import ./passes { Pass }
import ./shortlists { Keeper }
import ./slots { is_key }
import ./splitters { Splitter }

// Sorted, distinct keys to count. Each gap around them has the average number of bytes between its
// marks, or none if it isn't to be marked.
pub data Proposal { keys: List<Splitter>, mark_spacings: List<Size?> }
  where mark_spacings.size == keys.size + 1

pub type Survey {
  pub readonly keys: List<Splitter>,
  pub readonly spans: List<Span>,  // One for each slot, as slots.stet numbers them.
  pub readonly marks: List<Mark>,  // In the input's order.
}
  claim @spans.size == 2 * @keys.size + 1, are_end_to_end(@spans)

// Whether gaps and keys take turns from position 0 on, with no room between them.
pub spec fn are_end_to_end(spans: [Span]) -> Bool {
  every slot, span in spans {
    span.start == (if slot == 0 { 0 } else { spans[slot - 1].end })
      and (span.contents is :gap) == (slot % 2 == 0)
  }
}

pub proof fn spans_never_overlap(spans: [Span]) {
  require are_end_to_end(spans)
  decreases spans.size
  claim every later in 0..spans.size {
    every slot in 0..later { spans[slot].end <= spans[later].start }
  }

  if spans.size > 0 { spans_never_overlap(spans[..spans.size - 1]) }
}

pub spec fn is_in_no_gap(spans: [Span], position: Int) -> Bool {
  every span in spans {
    not (span.contents is :gap and span.start < position < span.end)
  }
}

pub spec fn Survey.total_bytes(self) -> Int { @spans[@spans.size - 1].end }

spec fn is_counted_at(keys: [Splitter], spans: [Span], key: Splitter, span: Span) -> Bool {
  any i in 0..min(keys.size, spans.size / 2) { keys[i] == key and spans[2 * i + 1] == span }
}

// Whether it puts each of its keys where another survey does.
pub spec fn Survey.agrees_with(self, other: Survey) -> Bool {
  @total_bytes() == other.total_bytes() and every i, key in @keys {
    is_counted_at(other.keys, other.spans, key, @spans[2 * i + 1])
  }
}

pub fn count(
  data: Dataset,
  order: Order,
  take proposal: Proposal,
  edit keeper: Keeper?,
  edit rng: Rng,
) -> Survey {
  claim if succeeds {
    result.keys == proposal.keys and result.total_bytes() == data.total_bytes
  }

  var counter = Counter(2 * proposal.keys.size + 1), marks = List<Mark>()
  var pass = Pass(data, order, proposal.keys)
  while pass.next(data) {
    invariant pass.is_at(slots.bytes_of(counter.records), data),
      counter.slots() == 2 * proposal.keys.size + 1

    batch = pass.batch()
    proof passes.entries_add_up(batch, batch.slots.size)
    counter.add(batch, proposal.mark_spacings, edit marks, edit rng)
    if edit keeper is some(kept) { kept.add(batch, slot => counter.bytes_so_far(slot)) }
  }

  Survey { keys: proposal.keys, spans: counter.spans(), marks }
}

// Returns the slot that has the byte at this position.
pub fn Survey.slot_at(self, position: Size) -> Size {
  claim result < @spans.size, @spans[result].start <= position
  claim position < @spans[result].end or result == @spans.size - 1

  @spans.partition_point(span => span.start <= position) - 1
}

pub fn Survey.cut_for(self, goal: Goal) -> Cut {
  claim result.kind is :missed or @spans.any(span => boundaries.is_settled(goal, span, result.at))

  // The harm: a cut among a gap's keys, whose order nobody knows.
  claim is_in_no_gap(@spans, result.at)

  proof spans_never_overlap(@spans)
  boundaries.decide(goal, @spans[@slot_at(goal.target)])
}

// Returns how many bytes sort before a counted key that's shorter than any long key's head.
pub fn Survey.position_of(self, key: [u8]) -> Size {
  claim any i in 0..@keys.size { @keys[i].head == key and result == @spans[2 * i + 1].start }

  number = @keys.partition_point(other => other.head.less(key))
  if @keys[number].head[..] != key { panic("the key wasn't counted") }
  @spans[2 * number + 1].start
}

// This survey has the keys of an earlier one and some more, but may have counted only the gaps that
// those divide. So it takes the other spans from the earlier one. It's none if the two disagree.
pub fn Survey.completed_from(take self, earlier: Survey) -> Survey? {
  claim if result is some(whole) { whole.keys == @keys and earlier.agrees_with(whole) }
  claim if result is some(whole) {
    every slot, counted in @spans {
      if is_new_slot(@keys, earlier.keys, slot) { is_moved(counted, whole.spans[slot]) }
    }
  }

  var spans = List<Span>(), position: Size = 0, passed: Size = 0, follows_earlier_key = true
  for slot, counted in @spans {
    invariant spans.size == slot, are_end_to_end(spans), position == (spans.last()?.end else 0)
    invariant every i in 0..passed {
      is_counted_at(@keys, spans, earlier.keys[i], earlier.spans[2 * i + 1])
    }

    invariant if follows_earlier_key and slot >= 2 { earlier.keys.has(@keys[slot / 2 - 1]) }

    reaches_earlier_key = @keys.get(slot / 2) == earlier.keys.get(passed)
    span = if reaches_earlier_key and (is_key(slot) or follows_earlier_key) {
      earlier.spans[2 * passed + slot % 2]
    } else {
      Span { ..counted, start: position, end: position + counted.end - counted.start }
    }

    if span.start != position { return none }
    spans.push(span)
    position = span.end
    if is_key(slot) {
      follows_earlier_key = reaches_earlier_key
      passed += Int(reaches_earlier_key)
    }
  }

  if passed < earlier.keys.size or position != earlier.spans[2 * passed].end { return none }
  Survey { keys: take @keys, spans, marks: take @marks }
}

// Whether a slot is a key that wasn't counted before, or a gap beside one.
spec fn is_new_slot(keys: [Splitter], earlier: [Splitter], slot: Int) -> Bool {
  (keys.get(slot / 2) is some(key) and not earlier.has(key))
    or (slot % 2 == 0 and keys.get(slot / 2 - 1) is some(before) and not earlier.has(before))
}

spec fn is_moved(from: Span, to: Span) -> Bool {
  to.end - to.start == from.end - from.start and to.contents == from.contents
}

// Forgets what these goals have no use for, so that the next pass has few keys to search. Only the
// spans that hold their targets are left as they were, with their marks.
pub fn Survey.narrowed_to(take self, goals: [Goal]) -> Survey {
  claim result.agrees_with(old self)
  claim every goal in goals {
    result.spans.has((old self).spans[(old self).slot_at(goal.target)])
  }

  var is_wanted = List.filled(@spans.size, false)
  for goal in goals { is_wanted[@slot_at(goal.target)] = true }

  @marks = @marks.filter(mark => is_wanted[mark.slot])
  is_kept = List.filled_by(
    @keys.size,
    i => is_wanted[2 * i] or is_wanted[2 * i + 1] or is_wanted[2 * i + 2],
  )

  @keeping(is_kept)
}

// Forgets each key that no record has, if `may_forget` allows it.
pub fn Survey.without_absent_keys(take self, may_forget: [Bool]) -> Survey {
  require may_forget.size == @keys.size
  claim result.agrees_with(old self)

  is_kept = List.filled_by(@keys.size, i => {
    span = @spans[2 * i + 1]
    span.start < span.end or not may_forget[i]
  })

  @keeping(is_kept)
}

// Keeps some of the keys. Each of the others joins the gaps on its two sides.
fn Survey.keeping(take self, is_kept: [Bool]) -> Survey {
  require is_kept.size == @keys.size
  claim result.agrees_with(old self)
  claim every slot, span in (old self).spans {
    if has_kept_ends(is_kept, slot) { result.spans.has(span) }
  }

  Survey { keys: all_keys, spans: all_spans, marks: all_marks } = take self
  var left = all_keys, marks = all_marks
  var keys = List<Splitter>(), spans = List<Span>(), new_slots = List<Size>()
  var gap_start: Size = 0
  for slot, span in all_spans {
    invariant left.size == is_kept.size,
      every i in slot / 2..left.size { left[i] == (old self).keys[i] }

    invariant if slot < 2 or is_kept[slot / 2 - 1] { gap_start == all_spans[2 * (slot / 2)].start }
    invariant every done in 0..2 * (slot / 2) {
      if has_kept_ends(is_kept, done) { spans.has(all_spans[done]) }
    }

    new_slots.push(spans.size)
    if is_key(slot) and is_kept[slot / 2] {
      keys.push(replace(edit left[slot / 2], splitters.held([])))
      spans.push(Span { start: gap_start, end: span.start, contents: :gap })
      spans.push(span)
      gap_start = span.end
    }
  }

  spans.push(Span { start: gap_start, end: all_spans[all_spans.size - 1].end, contents: :gap })
  for edit mark in marks { mark.slot = new_slots[mark.slot] }
  Survey { keys, spans, marks }
}

// Whether a slot is a key that's kept, or a gap with no key beside it that isn't.
spec fn has_kept_ends(is_kept: [Bool], slot: Int) -> Bool {
  (is_kept.get(slot / 2) else true) and (slot % 2 == 1 or (is_kept.get(slot / 2 - 1) else true))
}
