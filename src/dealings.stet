// Says what a scatter has to do, and why that keeps the spec's promises. None of it is compiled.
//
// Each slot's records are laid end to end from its span's start, in the input's order. For one key
// that's their true place in a stable sort. In a gap it isn't, but no cut is inside a gap.
part proofs/dealings

import ./boundaries { Goal, Span, is_close_enough }
import ./orders { Order, is_before }
import ./slots { Entry, are_in_order, bytes_before, bytes_in, is_slot }
import ./sort_keys { key_of }
import ./surveys { are_end_to_end }

// The records in the input's order, and the shard that each went to.
pub spec data Dealing { records: List<Entry> = [], shards: List<Int> = [] }
  where shards.size == records.size

// Where a record of this slot is laid, after some earlier records.
pub spec fn position_after(earlier: [Entry], slot: Int, spans: [Span]) -> Int {
  (spans.get(slot)?.start else 0) + bytes_in(earlier, slot)
}

pub spec fn Dealing.start_of(self, i: Int, spans: [Span]) -> Int {
  require 0 <= i < @records.size

  position_after(@records[..i], @records[i].slot, spans)
}

pub spec fn is_mostly_after(cut: Int, start: Int, bytes: Int) -> Bool {
  start + bytes - cut > cut - start
}

// Whether a record's shard is the one after each cut that has most of the record after it.
pub spec fn is_shard(cuts: [Size], start: Int, bytes: Int, shard: Int) -> Bool {
  0 <= shard <= cuts.size
    and every j, cut in cuts { (shard > j) == is_mostly_after(cut, start, bytes) }
}

pub spec fn Dealing.keeps_to(self, spans: [Span], cuts: [Size]) -> Bool {
  every i, record in @records {
    0 <= record.slot < spans.size
      and record.text.size > 0
      and is_shard(cuts, @start_of(i, spans), record.text.size, @shards[i])
  }
}

pub spec fn Dealing.fills(self, spans: [Span]) -> Bool {
  every slot, span in spans { position_after(@records, slot, spans) == span.end }
}

// One shard's records among the first `count`, one after another.
pub spec fn Dealing.text_for(self, shard: Int, count: Int) -> [u8] {
  decreases count

  if not (0 < count <= @records.size) { return [] }
  @text_for(shard, count - 1)
    + if @shards[count - 1] == shard { @records[count - 1].text } else { [] }
}

// The boundary after the first `shards` shards, going by their sizes.
pub spec fn Dealing.boundary(self, shards: Int) -> Int {
  range_list(0, shards).sum(shard => @text_for(shard, @records.size).size)
}

// The shards are in the order of the slots. One key's records are in the input's order, and a gap's
// are all in one shard.
proof fn shards_are_in_order(dealing: Dealing, spans: [Span], cuts: [Size], a: Int, b: Int) {
  require are_end_to_end(spans), dealing.keeps_to(spans, cuts), dealing.fills(spans)
  require every cut in cuts { surveys.is_in_no_gap(spans, cut) }
  require 0 <= a < dealing.records.size, 0 <= b < dealing.records.size

  spec slot = dealing.records[a].slot
  spec other_slot = dealing.records[b].slot
  claim if slot < other_slot or (slot == other_slot and (a < b or slot % 2 == 0)) {
    dealing.shards[a] <= dealing.shards[b]
  }

  if a < b and slot == other_slot { bytes_only_grow(dealing.records[..b], a) }
}

// Whether a stable sort in this order puts record a before record b.
spec fn Dealing.sorts_before(self, order: Order, a: Int, b: Int) -> Bool {
  require 0 <= a < @records.size, 0 <= b < @records.size

  (ours, theirs) = (@records[a].line(), @records[b].line())
  is_before(order.fields, ours, theirs) or (not is_before(order.fields, theirs, ours) and a < b)
}

// Whether that sort leaves each record in its own shard.
pub spec fn Dealing.is_sorted_by(self, order: Order) -> Bool {
  every a in 0..@records.size {
    every b in 0..@records.size {
      if @sorts_before(order, a, b) { @shards[a] <= @shards[b] }
    }
  }
}

pub proof fn shards_are_sorted(
  dealing: Dealing,
  spans: [Span],
  cuts: [Size],
  order: Order,
  keys: [List<u8>],
) {
  require are_end_to_end(spans), dealing.keeps_to(spans, cuts), dealing.fills(spans)
  require every cut in cuts { surveys.is_in_no_gap(spans, cut) }
  require are_in_order(keys),
    every record in dealing.records { is_slot(keys, key_of(order, record.line()), record.slot) }
  require every record in dealing.records { record.is_one_line() }
  claim dealing.is_sorted_by(order)

  prove every a, ours in dealing.records {
    every b, theirs in dealing.records {
      if dealing.sorts_before(order, a, b) { dealing.shards[a] <= dealing.shards[b] }
    }
  } by {
    // The lines' order gives the keys', which gives the slots', and that gives the shards'.
    sort_keys.keys_sort_as_lines(order, ours.line(), theirs.line())
    sort_keys.keys_sort_as_lines(order, theirs.line(), ours.line())
    slots.slots_sort_as_keys(
      keys,
      key_of(order, theirs.line()),
      theirs.slot,
      key_of(order, ours.line()),
      ours.slot,
    )
    shards_are_in_order(dealing, spans, cuts, a, b)
  }
}

// Whether the first `shards` shards end just where `decide` put this goal's boundary between keys.
// If it divided a key, they end within the tolerance, give or take the record beside the boundary.
pub spec fn Dealing.meets(self, goal: Goal, span: Span, shards: Int, spans: [Span]) -> Bool {
  at = @boundary(shards)
  if not (span.start <= goal.target <= span.end and goal.low <= span.end) { return false }
  cut = boundaries.decide(goal, span)
  if cut.kind is not :divides_key { return cut.kind is :between_keys and at == cut.at }
  any i in 0..@records.size {
    (@start_of(i, spans) == at and is_close_enough(goal, at, 0, @records[i].text.size))
      or (@start_of(i, spans) + @records[i].text.size == at
        and is_close_enough(goal, at, @records[i].text.size, 0))
  }
}

pub proof fn boundary_meets_goal(
  dealing: Dealing,
  spans: [Span],
  cuts: [Size],
  j: Int,
  goal: Goal,
  slot: Int,
) {
  require are_end_to_end(spans), dealing.keeps_to(spans, cuts), dealing.fills(spans)
  require 0 <= j < cuts.size,
    0 <= slot < spans.size,
    boundaries.is_settled(goal, spans[slot], cuts[j])
  claim dealing.meets(goal, spans[slot], j + 1, spans)

  count = dealing.records.size
  sizes_add_up(dealing, j + 1)
  parts_at_cut(dealing, spans, cuts, j, slot, count)
  starts_are_true(dealing, spans, slot)
}
