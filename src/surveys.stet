// A counting pass finds the exact position of each proposed key.
//
// Nobody knows which gaps will need another sample until the pass is over. So it also *marks* a few
// records in each gap that might, by noting their offsets. Sampling again then takes a few seeks
// and not another pass.
import random { Rng }
import ./boundaries { Cut, Goal, Span }
import ./dataset { Dataset }
import ./passes
import ./records { KeyField }

// Sorted, distinct keys to count. Each gap around them has the average number of bytes between its
// marks, or none if it isn't to be marked.
pub data Proposal { keys: List<List<u8>>, mark_spacings: List<Size?> }
  where mark_spacings.size == keys.size + 1

pub data Mark { slot: Size, offset: Size }

pub type Survey {
  pub readonly keys: List<List<u8>>,
  pub readonly spans: List<Span>,  // One for each slot, as key_index numbers them.
  pub readonly marks: List<Mark>,  // In the input's order.
}

data Tally {
  bytes: Size = 0,
  first_record_bytes: Size = 0,
  last_record_bytes: Size = 0,

  // The record that takes `bytes` past this gets a closer look, so a slot's first one always does.
  next_look: Int = 0,
}

pub fn count(data: Dataset, field: KeyField, take proposal: Proposal, edit rng: Rng) -> Survey {
  var tallies = List.filled(2 * proposal.keys.size + 1, Tally {}), marks = List<Mark>()
  passes.each_record(data, field, proposal.keys, (record, offset, slot) => {
    edit tally = tallies[slot]
    tally.bytes += record.size
    tally.last_record_bytes = record.size
    if tally.bytes > tally.next_look {
      if tally.bytes == record.size { tally.first_record_bytes = record.size }
      if not is_key(slot) and proposal.mark_spacings[slot / 2] is some(spacing) {
        marks.push(Mark { slot, offset })
        tally.next_look = tally.bytes + rng.below(2 * spacing + 1)
      } else {
        tally.next_look = Int.max_value()
      }
    }
  })

  Survey { keys: proposal.keys, spans: spans_of(tallies), marks }
}

pub fn is_key(slot: Size) -> Bool { slot % 2 == 1 }

fn spans_of(tallies: [Tally]) -> List<Span> {
  var spans = List<Span>(), start: Size = 0
  for slot, tally in tallies {
    contents: boundaries.Contents = if is_key(slot) {
      :one_key(tally.first_record_bytes, tally.last_record_bytes)
    } else {
      :gap
    }

    spans.push(Span { start, end: start + tally.bytes, contents })
    start += tally.bytes
  }

  spans
}

// Returns the slot that has the byte at this position.
pub fn Survey.slot_at(self, position: Size) -> Size {
  @spans.partition_point(span => span.start <= position) - 1
}

pub fn Survey.cut_for(self, goal: Goal) -> Cut {
  boundaries.decide(goal, @spans[@slot_at(goal.target)])
}

// Returns how many bytes sort before one of the counted keys.
pub fn Survey.position_of(self, key: [u8]) -> Size {
  number = @keys.partition_point(other => other.less(key))
  if @keys[number][..] != key { panic("the key wasn't counted") }
  @spans[2 * number + 1].start
}

// Forgets what these goals have no use for, so that the next pass has few keys to search. Only the
// spans that hold their targets are left as they were, with their marks.
pub fn Survey.narrowed_to(self, goals: [Goal]) -> Survey {
  var is_wanted = List.filled(@spans.size, false)
  for goal in goals { is_wanted[@slot_at(goal.target)] = true }
  marks = @marks.filter(mark => is_wanted[mark.slot])
  @keeping(marks, slot => is_wanted[slot - 1..slot + 2].has(true))
}

// Forgets the keys that no record has, apart from these sorted ones.
pub fn Survey.without_absent_keys(self, kept: [List<u8>]) -> Survey {
  @keeping(@marks, slot => {
    key = @keys[slot / 2]
    @spans[slot].start < @spans[slot].end
      or kept.get(kept.partition_point(other => other < key)) == key
  })
}

// Keeps the keys in some slots. Each of the others joins the gaps on its two sides.
fn Survey.keeping(self, marks: [Mark], is_kept: fn(Size) -> Bool) -> Survey {
  var keys = List<List<u8>>(), spans = List<Span>(), new_slots = List<Size>()
  var gap_start: Size = 0
  for slot, span in @spans {
    new_slots.push(spans.size)
    if is_key(slot) and is_kept(slot) {
      keys.push(@keys[slot / 2])
      spans.push(Span { start: gap_start, end: span.start, contents: :gap })
      spans.push(span)
      gap_start = span.end
    }
  }

  spans.push(Span { start: gap_start, end: @spans[@spans.size - 1].end, contents: :gap })
  Survey { keys, spans, marks: marks.map(mark => Mark { ..mark, slot: new_slots[mark.slot] }) }
}
