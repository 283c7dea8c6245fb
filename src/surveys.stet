// A counting pass finds the exact position of each proposed key.
import random { Rng }
import ./boundaries { Cut, Goal, Span }
import ./counts { Counter, Mark }
import ./dataset { Dataset }
import ./passes { Pass }
import ./records { KeyField }
import ./shortlists { Keeper }
import ./slots { is_key }
import ./splitters { Splitter }

// Sorted, distinct keys to count. Each gap around them has the average number of bytes between its
// marks, or none if it isn't to be marked.
pub data Proposal { keys: List<Splitter>, mark_spacings: List<Size?> }
  where mark_spacings.size == keys.size + 1

pub type Survey {
  pub readonly keys: List<Splitter>,
  pub readonly spans: List<Span>,  // One for each slot, as key_index numbers them.
  pub readonly marks: List<Mark>,  // In the input's order.
}

pub fn count(
  data: Dataset,
  field: KeyField,
  take proposal: Proposal,
  edit keeper: Keeper?,
  edit rng: Rng,
) -> Survey {
  var counter = Counter(2 * proposal.keys.size + 1), marks = List<Mark>()
  var pass = Pass(data, field, proposal.keys)
  while pass.next(data) {
    invariant pass.is_at(pass.end(), data)

    batch = pass.batch()
    counter.add(batch, proposal.mark_spacings, edit marks, edit rng)
    if edit keeper is some(kept) { kept.add(batch, slot => counter.bytes_so_far(slot)) }
  }

  Survey { keys: proposal.keys, spans: counter.spans(), marks }
}

// Returns the slot that has the byte at this position.
pub fn Survey.slot_at(self, position: Size) -> Size {
  @spans.partition_point(span => span.start <= position) - 1
}

pub fn Survey.cut_for(self, goal: Goal) -> Cut {
  boundaries.decide(goal, @spans[@slot_at(goal.target)])
}

// Returns how many bytes sort before one of the first round's keys, none of which is long.
pub fn Survey.position_of(self, key: [u8]) -> Size {
  number = @keys.partition_point(other => other.head.less(key))
  if @keys[number].head[..] != key { panic("the key wasn't counted") }
  @spans[2 * number + 1].start
}

// This survey has the keys of an earlier one and some more, but may have counted only the gaps that
// those divide. So it takes the other spans from the earlier one. Returns false if the two
// disagree.
pub fn Survey.complete_from(edit self, earlier: Survey) -> Bool {
  var slot: Size = 0
  for number, whole in earlier.spans {
    var end = slot + 1
    while not is_key(number) and @keys.get(end / 2) != earlier.keys.get(number / 2) { end += 2 }
    counted_start = @spans[slot].start
    if end == slot + 1 {
      @spans[slot] = whole
    } else {
      for edit span in @spans[slot..end] {
        shift = whole.start - counted_start
        span = Span { ..span, start: span.start + shift, end: span.end + shift }
      }
    }

    if @spans[end - 1].end != whole.end { return false }
    slot = end
  }

  true
}

// Forgets what these goals have no use for, so that the next pass has few keys to search. Only the
// spans that hold their targets are left as they were, with their marks.
pub fn Survey.narrowed_to(take self, goals: [Goal]) -> Survey {
  var is_wanted = List.filled(@spans.size, false)
  for goal in goals { is_wanted[@slot_at(goal.target)] = true }
  @marks = @marks.filter(mark => is_wanted[mark.slot])
  is_kept = List.filled_by(@keys.size, i => is_wanted[2 * i..2 * i + 3].has(true))
  @keeping(is_kept)
}

// Forgets those of these sorted keys that no record has.
pub fn Survey.without_absent_keys(take self, made_up: [List<u8>]) -> Survey {
  is_kept = List.filled_by(@keys.size, i => {
    span = @spans[2 * i + 1]
    span.start < span.end or not is_among(@keys[i].head, made_up)
  })

  @keeping(is_kept)
}

pub fn is_among(key: [u8], sorted: [List<u8>]) -> Bool {
  sorted.get(sorted.partition_point(other => other.less(key))) is some(found) and found[..] == key
}

// Keeps some of the keys. Each of the others joins the gaps on its two sides.
fn Survey.keeping(take self, is_kept: [Bool]) -> Survey {
  var keys = List<Splitter>(), spans = List<Span>(), new_slots = List<Size>()
  var gap_start: Size = 0
  for slot, span in @spans {
    new_slots.push(spans.size)
    if is_key(slot) and is_kept[slot / 2] {
      keys.push(replace(edit @keys[slot / 2], splitters.held([])))
      spans.push(Span { start: gap_start, end: span.start, contents: :gap })
      spans.push(span)
      gap_start = span.end
    }
  }

  spans.push(Span { start: gap_start, end: @spans[@spans.size - 1].end, contents: :gap })
  for edit mark in @marks { mark.slot = new_slots[mark.slot] }
  Survey { keys, spans, marks: take @marks }
}
