// The last pass, which sends each record to its shard.
//
// Each slot's records are laid end to end from its span's start, in the input's order. For one key
// that's their true place in a stable sort. In a gap it isn't, but no cut is inside a gap.
import ./boundaries
import ./columns { Column, max_batch }
import ./dataset { Dataset }
import ./passes { Batch, Pass }
import ./records { KeyField }
import ./search { Plan }
import ./shard_files { Writer }

// Where a slot's next record goes. One that ends by `next_cut` stays in `shard`.
data Cursor { position: Size, shard: Size, next_cut: Size }

pub fn scatter(data: Dataset, field: KeyField, plan: Plan, edit writer: Writer) {
  spans = plan.survey.spans
  ends = plan.cuts + [data.total_bytes]
  var cursors = spans.map(span => {
    shard = plan.cuts.partition_point(cut => cut <= span.start)
    Cursor { position: span.start, shard, next_cut: ends[shard] }
  })

  writer.reserve(ends)
  var shards: Column = [0; max_batch]
  var pass = Pass(data, field, plan.survey.keys)
  while pass.next(data) {
    invariant pass.is_at(pass.end(), data)

    batch = pass.batch()
    choose_shards(batch, ends, edit cursors, edit shards[..batch.slots.size])
    writer.add_all(batch.text, batch.starts, shards[..batch.slots.size])
  }

  // The plan's promises only hold for the data that was counted.
  for slot, cursor in cursors {
    if cursor.position != spans[slot].end { fail data.changed() }
  }
}

// `ends` has each shard's cut, and the last one's end.
simd fn choose_shards(batch: Batch, ends: [Size], edit cursors: [Cursor], edit shards: [Size]) {
  require shards.size == batch.slots.size

  Batch { starts, slots, .. } = batch
  for i, slot in slots {
    edit cursor = cursors[slot]
    bytes = starts[i + 1] - starts[i]
    end = cursor.position + bytes
    if 0 <= end <= cursor.next_cut {
      cursor.position = end
    } else {
      while cursor.shard + 1 < ends.size
          and boundaries.is_past(cursor.next_cut, cursor.position, bytes) {
        cursor.shard += 1
        cursor.next_cut = ends[cursor.shard]
      }

      cursor.position = end
    }

    shards[i] = cursor.shard
  }
}
