// Why the cursors and the writer keep up with the dealing, a record or a batch at a time.
part of scatter

spec fn Cursor.is_among(self, cuts: [Size]) -> Bool {
  @shard <= cuts.size
    and (@shard == cuts.size or @next_cut == cuts[@shard])
    and (@shard == 0 or cuts[@shard - 1] <= @position)
}

spec fn are_ready(cursors: [Cursor], records: [Entry], spans: [Span], cuts: [Size]) -> Bool {
  cursors.size == spans.size and every slot, cursor in cursors {
    cursor.is_among(cuts) and cursor.position == position_after(records, slot, spans)
  }
}

// Whether this is the shard for record i of a batch.
spec fn is_chosen(
  shard: Int,
  earlier: [Entry],
  batch: [Entry],
  i: Int,
  spans: [Span],
  cuts: [Size],
) -> Bool {
  0 <= i < batch.size
    and 0 <= batch[i].slot < spans.size
    and is_shard(
      cuts,
      position_after(earlier + batch[..i], batch[i].slot, spans),
      batch[i].text.size,
      shard,
    )
}

spec fn with_batch(dealing: Dealing, batch: Batch, shards: [Size]) -> Dealing {
  require shards.size == batch.slots.size

  Dealing { records: dealing.records + batch.entries(), shards: dealing.shards + shards }
}

proof fn keeps_to_with_batch(
  dealing: Dealing,
  batch: Batch,
  shards: [Size],
  spans: [Span],
  cuts: [Size],
) {
  require shards.size == batch.slots.size, dealing.keeps_to(spans, cuts)
  require every i, shard in shards {
    is_chosen(shard, dealing.records, batch.entries(), i, spans, cuts)
  }

  claim with_batch(dealing, batch, shards).keeps_to(spans, cuts)
}

proof fn text_for_with_batch(
  dealing: Dealing,
  batch: Batch,
  shards: [Size],
  shard: Int,
  count: Int,
) {
  require shards.size == batch.slots.size, 0 <= count <= dealing.records.size + shards.size
  decreases count

  spec earlier = min(count, dealing.records.size)
  claim with_batch(dealing, batch, shards).text_for(shard, count)
    == dealing.text_for(shard, earlier)
      + shard_files.text_for(batch.text, batch.starts, shards, 0, count - earlier, shard)

  if count > 0 {
    text_for_with_batch(dealing, batch, shards, shard, count - 1)
  }
}

proof fn written_with_batch(
  first: Writer,
  before: Writer,
  after: Writer,
  dealing: Dealing,
  batch: Batch,
  shards: [Size],
) {
  require shards.size == batch.slots.size,
    has_written(first, before, dealing),
    after.count() == before.count()
  require every shard in 0..after.count() {
    after.contents(shard)
        == before.contents(shard)
          + shard_files.text_for(batch.text, batch.starts, shards, 0, shards.size, shard)
      and after.records(shard) == before.records(shard) + shards.count(to => to == shard)
  }

  claim has_written(first, after, with_batch(dealing, batch, shards))

  all = with_batch(dealing, batch, shards)
  prove every shard in 0..after.count() {
    after.contents(shard) == first.contents(shard) + all.text_for(shard, all.records.size)
  } by {
    text_for_with_batch(dealing, batch, shards, shard, all.records.size)
  }
}

proof fn meets_all_goals(dealing: Dealing, plan: Plan) {
  spec spans = plan.survey.spans

  require dealing.keeps_to(spans, plan.cuts), dealing.fills(spans)

  claim every i, goal in plan.goals {
    spans.any(span => dealing.meets(goal, span, i + 1, spans))
  } by {
    if spans.find_where(span => boundaries.is_settled(goal, span, plan.cuts[i])) is some(slot) {
      dealings.boundary_meets_goal(dealing, spans, plan.cuts, i, goal, slot)
    }
  }
}
