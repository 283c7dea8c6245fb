// Why the shards before a cut have all of the earlier slots, and its own up to the nearest record.
part of dealings

proof fn bytes_only_grow(records: [Entry], i: Int) {
  require 0 <= i < records.size

  spec slot = records[i].slot
  claim 0 <= bytes_in(records[..i], slot)
  claim bytes_in(records[..i], slot) + records[i].text.size <= bytes_in(records, slot)
}

proof fn stays_in_span(dealing: Dealing, spans: [Span], i: Int) {
  require dealing.fills(spans),
    0 <= i < dealing.records.size,
    0 <= dealing.records[i].slot < spans.size

  spec span = spans[dealing.records[i].slot]
  claim span.start <= dealing.start_of(i, spans)
  claim dealing.start_of(i, spans) + dealing.records[i].text.size <= span.end
}

proof fn starts_are_true(dealing: Dealing, spans: [Span], slot: Int) {
  require are_end_to_end(spans), dealing.fills(spans), 0 <= slot < spans.size
  require every record in dealing.records { record.slot >= 0 }
  decreases slot
  claim spans[slot].start == bytes_before(dealing.records, slot)

  if slot > 0 { starts_are_true(dealing, spans, slot - 1) }
}

// The bytes of those of the first `count` records that went to the first `shards` shards.
spec fn bytes_up_to(dealing: Dealing, shards: Int, count: Int) -> Int {
  decreases count

  if not (0 < count <= dealing.records.size) { return 0 }
  bytes_up_to(dealing, shards, count - 1)
    + if 0 <= dealing.shards[count - 1] < shards { dealing.records[count - 1].text.size } else { 0 }
}

proof fn one_more_shard(dealing: Dealing, shard: Int, count: Int) {
  require shard >= 0
  decreases count
  claim bytes_up_to(dealing, shard + 1, count)
    == bytes_up_to(dealing, shard, count) + dealing.text_for(shard, count).size
  claim bytes_up_to(dealing, 0, count) == 0

  if count > 0 { one_more_shard(dealing, shard, count - 1) }
}

proof fn sizes_add_up(dealing: Dealing, shards: Int) {
  require shards >= 0
  decreases shards
  claim dealing.boundary(shards) == bytes_up_to(dealing, shards, dealing.records.size)

  one_more_shard(dealing, max(shards - 1, 0), dealing.records.size)
  if shards > 0 { sizes_add_up(dealing, shards - 1) }
}

// Whether record i has the byte at the cut, and `at` is its nearer end.
spec fn parts_beside(dealing: Dealing, spans: [Span], cut: Int, i: Int, at: Int) -> Bool {
  if not (0 <= i < dealing.records.size) { return false }
  (start, bytes) = (dealing.start_of(i, spans), dealing.records[i].text.size)
  start <= cut < start + bytes
    and at == if is_mostly_after(cut, start, bytes) { start } else { start + bytes }
}

// Cut j is in this slot. Its records go before the cut until one of them reaches it.
proof fn parts_at_cut(
  dealing: Dealing,
  spans: [Span],
  cuts: [Size],
  j: Int,
  slot: Int,
  count: Int,
) {
  require are_end_to_end(spans), dealing.keeps_to(spans, cuts), dealing.fills(spans)
  require 0 <= j < cuts.size, 0 <= slot < spans.size, 0 <= count <= dealing.records.size
  require spans[slot].start <= cuts[j] <= spans[slot].end
  decreases count

  spec reached = position_after(dealing.records[..count], slot, spans)
  spec at = spans[slot].start
    + bytes_up_to(dealing, j + 1, count)
    - bytes_before(dealing.records[..count], slot)
  claim if reached <= cuts[j] { at == reached }
  claim if cuts[j] == spans[slot].start { at == cuts[j] }
  claim if reached > cuts[j] {
    any i in 0..count { parts_beside(dealing, spans, cuts[j], i, at) }
  }

  if count > 0 {
    i = count - 1
    parts_at_cut(dealing, spans, cuts, j, slot, i)
    stays_in_span(dealing, spans, i)
    surveys.spans_never_overlap(spans)
  }
}
