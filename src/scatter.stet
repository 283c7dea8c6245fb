// The last pass, which sends each record to its shard.
//
// Each slot's records are laid end to end from its span's start, in the input's order. For one key
// that's their true place in a stable sort. In a gap it isn't, but no cut is inside a gap.
import ./boundaries
import ./dataset { Dataset }
import ./passes
import ./records { KeyField }
import ./search { Plan }
import ./shard_files { Writer }

// Where a slot's next record goes.
data Cursor { position: Size, shard: Size }

pub fn scatter(data: Dataset, field: KeyField, plan: Plan, edit writer: Writer) {
  spans = plan.survey.spans
  cuts = plan.cuts
  var cursors = spans.map(span => Cursor {
    position: span.start,
    shard: cuts.partition_point(cut => cut <= span.start),
  })

  passes.each_batch(
    data,
    field,
    plan.survey.keys,
    batch => for i, slot in batch.slots {
      record = batch.text[batch.starts[i]..batch.starts[i + 1]]
      edit cursor = cursors[slot]
      while cursor.shard < cuts.size
          and boundaries.is_past(cuts[cursor.shard], cursor.position, record.size) {
        cursor.shard += 1
      }

      cursor.position += record.size
      writer.add(cursor.shard, record)
    },
  )

  // The plan's promises only hold for the data that was counted.
  for slot, cursor in cursors {
    if cursor.position != spans[slot].end { fail data.changed() }
  }
}
