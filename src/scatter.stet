// The last pass, which sends each record to its shard. dealings.stet says where that is.
part proofs/scatter

import ./boundaries { Span }
import ./columns { Column, max_batch }
import ./dataset { Dataset }
import ./dealings { Dealing, is_shard, position_after }
import ./orders { Order }
import ./passes { Batch, Pass }
import ./search { Plan }
import ./shard_files { Writer }
import ./slots { Entry, is_slot, text_of }
import ./sort_keys { key_of }

// Where a slot's next record goes. One that ends by `next_cut` stays in `shard`.
data Cursor { position: Size, shard: Size, next_cut: Size }

pub fn scatter(data: Dataset, order: Order, plan: Plan, edit writer: Writer) -> ProofOnly<Dealing> {
  require writer.count() == plan.cuts.size + 1
  spec has_no_long_key = plan.survey.keys.all(key => not key.is_long())

  // No record is lost, repeated or altered: they're the file's lines, and each is in one shard.
  claim if succeeds {
    text_of(result.records).size == data.total_bytes
      and (every record in result.records { record.is_one_line() })
      and every shard in result.shards { 0 <= shard < writer.count() }
  }

  claim every contents: List<u8> {
    if succeeds and data.holds(contents) { data.starts_with(contents, text_of(result.records)) }
  }

  claim if succeeds { has_written(old writer, writer, result) }

  // Sorting each shard and joining them gives the fully sorted data.
  claim if succeeds and has_no_long_key { result.is_sorted_by(order) }

  // The shards' own sizes put each boundary where the proved rules say.
  claim if succeeds {
    every i, goal in plan.goals {
      plan.survey.spans.any(span => result.meets(goal, span, i + 1, plan.survey.spans))
    }
  }

  spans = plan.survey.spans
  ends = plan.cuts + [data.total_bytes]
  var cursors = spans.map(span => {
    shard = plan.cuts.partition_point(cut => cut <= span.start)
    Cursor { position: span.start, shard, next_cut: ends[shard] }
  })

  writer.reserve(ends)
  var shards: Column = [0; max_batch], pass = Pass(data, order, plan.survey.keys)
  spec var dealing = Dealing {}
  spec heads = plan.survey.keys.map(key => key.head)
  while pass.next(data) {
    invariant pass.is_at(text_of(dealing.records).size, data), pass.is_for(order, plan.survey.keys)
    invariant are_ready(cursors, dealing.records, spans, plan.cuts),
      dealing.keeps_to(spans, plan.cuts)
    invariant has_written(old writer, writer, dealing)
    invariant every record in dealing.records { record.is_one_line() }
    invariant if has_no_long_key {
      every record in dealing.records { is_slot(heads, key_of(order, record.line()), record.slot) }
    }

    invariant every contents: List<u8> {
      if data.holds(contents) {
        pass.is_from(data, contents) and data.starts_with(contents, text_of(dealing.records))
      }
    }

    batch = pass.batch()
    count = batch.slots.size
    choose_shards(
      batch,
      ends,
      edit cursors,
      edit shards[..count],
      proof_only(dealing.records),
      proof_only(spans),
      proof_only(plan.cuts),
    )
    spec before = writer
    writer.add_all(batch.text, batch.starts, shards[..count])
    proof {
      passes.entries_have_slots(batch)
      keeps_to_with_batch(dealing, batch, shards[..count], spans, plan.cuts)
      written_with_batch(old writer, before, writer, dealing, batch, shards[..count])
      passes.text_with_batch(pass, data, dealing.records)
    }

    spec dealing = with_batch(dealing, batch, shards[..count])
  }

  // The plan's promises only hold for the data that was counted.
  for slot, cursor in cursors {
    invariant every done in 0..slot { cursors[done].position == spans[done].end }

    if cursor.position != spans[slot].end { fail data.changed() }
  }

  prove dealing.fills(spans)
  proof {
    if has_no_long_key {
      dealings.shards_are_sorted(dealing, spans, plan.cuts, order, heads)
    }

    meets_all_goals(dealing, plan)
  }

  proof_only(dealing)
}

// Whether a writer has been given just these records, each for its own shard.
spec fn has_written(before: Writer, after: Writer, dealing: Dealing) -> Bool {
  after.count() == before.count() and every shard in 0..after.count() {
    after.contents(shard) == before.contents(shard) + dealing.text_for(shard, dealing.records.size)
      and after.records(shard)
        == before.records(shard) + dealing.shards.count(other => other == shard)
  }
}

// `ends` has each shard's cut, and the last one's end.
simd fn choose_shards(
  batch: Batch,
  ends: [Size],
  edit cursors: [Cursor],
  edit shards: [Size],
  earlier: ProofOnly<List<Entry>>,
  spans: ProofOnly<List<Span>>,
  cuts: ProofOnly<List<Size>>,
) {
  require shards.size == batch.slots.size
  proved require cuts.is_sorted(), ends.size == cuts.size + 1, cuts.is_prefix_of(ends)
  proved require are_ready(cursors, earlier, spans, cuts)
  claim are_ready(cursors, earlier + batch.entries(), spans, cuts)
  claim every i, shard in shards { is_chosen(shard, earlier, batch.entries(), i, spans, cuts) }

  Batch { starts, slots, .. } = batch
  for i, slot in slots {
    invariant are_ready(cursors, earlier + batch.entries()[..i], spans, cuts)

    shards[i] = cursors[slot].take_record(starts[i + 1] - starts[i], ends, cuts)
  }
}

// Returns the record's shard.
inline fn Cursor.take_record(
  edit self,
  bytes: Int,
  ends: [Size],
  cuts: ProofOnly<List<Size>>,
) -> Size {
  proved require cuts.is_sorted(), ends.size == cuts.size + 1, cuts.is_prefix_of(ends)
  proved require @is_among(cuts), bytes > 0
  claim @is_among(cuts), @position == old @position + bytes
  claim is_shard(cuts, old @position, bytes, result)

  end = @position + bytes
  if 0 <= end <= @next_cut {
    @position = end
  } else {
    while @shard + 1 < ends.size and boundaries.is_past(@next_cut, @position, bytes) {
      @shard += 1
      @next_cut = ends[@shard]
    }

    @position = end
  }

  @shard
}
