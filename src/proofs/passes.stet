// What a batch's entries are, for the proofs of counting and scattering.
part of passes

pub proof fn entries_add_up(batch: Batch, count: Int) {
  require 0 <= count <= batch.slots.size
  decreases count
  claim slots.bytes_of(batch.entries()[..count]) == batch.starts[count] - batch.starts[0]
  claim count == 0
    or (batch.starts[0] <= batch.starts[count] <= batch.text.size
      and slots.text_of(batch.entries()[..count])
        == batch.text[batch.starts[0]..batch.starts[count]])

  if count > 0 { entries_add_up(batch, count - 1) }
}

// A pass's batch carries on from the records before it.
pub proof fn text_with_batch(pass: Pass, data: Dataset, earlier: [Entry]) {
  require pass.has_batch(),
    pass.start() == slots.text_of(earlier).size,
    pass.is_at(pass.end(), data)

  spec text = slots.text_of(earlier + pass.batch().entries())
  claim text.size == pass.end()
  claim every contents: List<u8> {
    if pass.is_from(data, contents) and data.starts_with(contents, slots.text_of(earlier)) {
      data.starts_with(contents, text)
    }
  }

  batch = pass.batch()
  entries_add_up(batch, batch.slots.size)
}

pub proof fn entries_have_slots(batch: Batch) {
  claim every entry in batch.entries() { entry.is_one_line() }
  claim every i, entry in batch.entries() {
    if batch.keys.all(key => not key.is_long()) {
      is_slot(batch.keys.map(key => key.head), key_of(batch.order, entry.line()), entry.slot)
    }
  } by {
    prove entry.text[..entry.text.size - 1] == batch.text[batch.starts[i]..batch.starts[i + 1] - 1]
  }
}
