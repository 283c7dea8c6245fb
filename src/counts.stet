// Adds up each slot's bytes during a pass.
//
// Nobody knows which gaps will need another sample until the pass is over. So it also *marks* a few
// records in each gap that might, by noting their offsets. Sampling again then takes a few seeks
// and not another pass.
import random { Rng }
import ./boundaries { Span }
import ./passes { Batch }
import ./slots { Entry, bytes_before, bytes_in, is_key, sizes_in }

pub data Mark { slot: Size, offset: Size }

pub type Counter {
  countdowns: List<Countdown>,
  tallies: List<Tally>,
  pub readonly records: ProofOnly<List<Entry>> = proof_only([]),  // All that it has been given.
}
  claim are_counted(@tallies, @countdowns, @records)

// What every record changes is kept small, so that it stays in the cache. A record with more bytes
// than are `left` gets a closer look, so a slot's first one always does.
data Countdown { left: u16 = 0, last_record_bytes: u16 = 0 }

// A slot as of its last closer look.
data Tally {
  allowed: Size = 0,  // Its bytes, and what its countdown then started from.
  first_record_bytes: Size = 0,
  last_record_bytes: Size = 0,
  next_mark: Int = 0,  // The record that takes its bytes past this is marked.
}

spec fn are_counted(tallies: [Tally], countdowns: [Countdown], records: [Entry]) -> Bool {
  tallies.size == countdowns.size
    and (every record in records { 0 <= record.slot < tallies.size and record.text.size > 0 })
    and every slot, tally in tallies { is_counted(tally, countdowns[slot], records, slot) }
}

spec fn is_counted(tally: Tally, countdown: Countdown, records: [Entry], slot: Int) -> Bool {
  sizes = sizes_in(records, slot)
  since = countdown.last_record_bytes
  tally.allowed - countdown.left == bytes_in(records, slot)
    and (tally.allowed == 0) == (sizes.size == 0)
    and bytes_in(records, slot) >= 0
    and tally.first_record_bytes == (sizes.first() else 0)
    and (if since > 0 { since } else { tally.last_record_bytes }) == (sizes.last() else 0)
}

pub fn Counter.new(slots: Size) -> Counter {
  claim result.records == [], result.slots() == slots

  Counter { countdowns: List.filled(slots, Countdown {}), tallies: List.filled(slots, Tally {}) }
}

pub spec fn Counter.slots(self) -> Int { @tallies.size }

// Each gap has the average number of bytes between its marks, or none if it isn't to be marked.
pub fn Counter.add(
  edit self,
  batch: Batch,
  mark_spacings: [Size?],
  edit marks: List<Mark>,
  edit rng: Rng,
) {
  claim @records == old @records + batch.entries(), @slots() == (old self).slots()

  var i = count_down(batch, 0, edit @countdowns, proof_only(@tallies), @records)
  while i < batch.slots.size {
    // The records before i are counted, whichever of the two ways each took.
    invariant are_counted(@tallies, @countdowns, @records + batch.entries()[..i])

    spec (tallies, countdowns) = (@tallies, @countdowns)
    slot = batch.slots[i]
    edit tally = @tallies[slot]
    tally.last_record_bytes = batch.starts[i + 1] - batch.starts[i]
    if tally.allowed == 0 { tally.first_record_bytes = tally.last_record_bytes }
    bytes = tally.bytes(@countdowns[slot]) + tally.last_record_bytes
    var left = u16.max_value()
    if not is_key(slot) and mark_spacings[slot / 2] is some(spacing) {
      if bytes > tally.next_mark {
        marks.push(Mark { slot, offset: batch.offset + batch.starts[i] })
        tally.next_mark = bytes + rng.below(2 * spacing + 1)
      }

      left = u16(min(tally.next_mark - bytes, Int(left)))
    }

    tally.allowed = bytes + left
    @countdowns[slot] = Countdown { left }
    proof counts_one_more(tallies, countdowns, @tallies, @countdowns, @records, batch.entries(), i)
    i = count_down(batch, i + 1, edit @countdowns, proof_only(@tallies), @records)
  }

  @records = proof_only(@records + batch.entries())
}

// Counts records from `first` on, and returns the number of the one that needs a closer look. If
// none does, that's the batch's size.
simd fn count_down(
  batch: Batch,
  first: Size,
  edit countdowns: [Countdown],
  tallies: ProofOnly<List<Tally>>,
  earlier: ProofOnly<List<Entry>>,
) -> Size {
  proved require first <= batch.slots.size
  proved require are_counted(tallies, countdowns, earlier + batch.entries()[..first])
  claim result <= batch.slots.size
  claim are_counted(tallies, countdowns, earlier + batch.entries()[..result])

  Batch { starts, slots, .. } = batch
  for i in first..slots.size {
    bytes = starts[i + 1] - starts[i]
    left = Int(countdowns[slots[i]].left)
    if not (0 <= bytes <= left) { return i }
    spec before = countdowns
    countdowns[slots[i]] = Countdown { left: u16(left - bytes), last_record_bytes: u16(bytes) }
    proof counts_one_more(tallies, before, tallies, countdowns, earlier, batch.entries(), i)
  }

  slots.size
}

fn Tally.bytes(self, countdown: Countdown) -> Size { @allowed - countdown.left }

pub fn Counter.bytes_so_far(self, slot: Size) -> Size { @tallies[slot].bytes(@countdowns[slot]) }

// Whether each span is where its slot's records would be if they were sorted by slot.
pub spec fn are_true(spans: [Span], records: [Entry]) -> Bool {
  (every record in records { 0 <= record.slot < spans.size and record.text.size > 0 })
    and every slot, span in spans { is_true(span, records, slot) }
}

pub spec fn is_true(span: Span, records: [Entry], slot: Int) -> Bool {
  sizes = sizes_in(records, slot)
  span.start == bytes_before(records, slot)
    and span.end == bytes_before(records, slot + 1)
    and match span.contents {
      :gap => slot % 2 == 0
      :one_key(first, last) =>
        slot % 2 == 1 and first == (sizes.first() else 0) and last == (sizes.last() else 0)
    }
}

pub fn Counter.spans(self) -> List<Span> {
  claim result.size == @slots(), are_true(result, @records)

  var spans = List<Span>(), start: Size = 0
  for slot, tally in @tallies {
    invariant spans.size == slot, start == bytes_before(@records, slot)
    invariant every done, span in spans { is_true(span, @records, done) }

    countdown = @countdowns[slot]
    contents: boundaries.Contents = if is_key(slot) {
      since = Int(countdown.last_record_bytes)
      :one_key(tally.first_record_bytes, if since > 0 { since } else { tally.last_record_bytes })
    } else {
      :gap
    }

    end = start + tally.bytes(countdown)
    spans.push(Span { start, end, contents })
    start = end
  }

  spans
}

// Counting record i changes its own slot as it should, and no other.
proof fn counts_one_more(
  tallies: [Tally],
  countdowns: [Countdown],
  new_tallies: [Tally],
  new_countdowns: [Countdown],
  earlier: [Entry],
  batch: [Entry],
  i: Int,
) {
  require 0 <= i < batch.size, are_counted(tallies, countdowns, earlier + batch[..i])
  require new_tallies.size == tallies.size, new_countdowns.size == tallies.size

  spec slot = batch[i].slot
  spec bytes = batch[i].text.size

  require 0 <= slot < tallies.size, bytes > 0
  require every other in 0..tallies.size {
    other == slot
      or (new_tallies[other] == tallies[other] and new_countdowns[other] == countdowns[other])
  }

  require new_tallies[slot].allowed - new_countdowns[slot].left
    == tallies[slot].allowed - countdowns[slot].left + bytes
  require new_tallies[slot].first_record_bytes
    == if tallies[slot].allowed == 0 { bytes } else { tallies[slot].first_record_bytes }
  require new_countdowns[slot].last_record_bytes == bytes
    or (new_countdowns[slot].last_record_bytes == 0
      and new_tallies[slot].last_record_bytes == bytes)

  claim are_counted(new_tallies, new_countdowns, earlier + batch[..i + 1])
}
