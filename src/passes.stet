// The loop that counting and scattering share.
//
// It takes a batch of records through one stage at a time. Each stage is then a short loop whose
// turns don't wait for each other, and seldom branch on the data. Even a stage with no vectors is
// marked `simd`, which keeps it from being inlined, so that it has the registers to itself.
part proofs/passes

import ./dataset { Blocks, Dataset }
import ./key_index { KeyIndex }
import ./lines { Lines, find_keys }
import ./records { KeyField, are_records }
import ./slots { Entry, are_in_order, is_slot }
import ./splitters { LongIndex, Splitter }
import ./columns { Column, max_batch }

// Some records that follow one another. Record i is text[starts[i]..starts[i + 1]].
pub type Batch {
  pub readonly text: [u8],    // This has `dataset.padding` spare bytes after the records.
  pub readonly offset: Size,  // Where `text` is in the file.
  pub readonly starts: [Size],
  pub readonly slots: [Size],
  pub readonly field: ProofOnly<KeyField>,
  pub readonly keys: ProofOnly<List<Splitter>>,
} where starts.size == slots.size + 1
  claim are_records(@text, @starts, @slots.size)
  claim if @keys.all(key => not key.is_long()) {
    have_slots(@text, @starts, @field, @keys.map(key => key.head), @slots)
  }

pub spec fn Batch.entries(self) -> [Entry] {
  opaque

  claim result.size == @slots.size
  claim every i, entry in result {
    entry.slot == @slots[i]
      and entry.text == @text[@starts[i]..@starts[i + 1]]
      and entry.text.size > 0
  }

  range_list(0, @slots.size)
    .map(i => Entry { slot: @slots[i], text: @text[@starts[i]..@starts[i + 1]] })
}

spec fn have_slots(
  text: [u8],
  starts: [Size],
  field: KeyField,
  keys: [List<u8>],
  slots: [Size],
) -> Bool {
  are_records(text, starts, slots.size) and every i in 0..slots.size {
    is_slot(keys, field.key_of(text[starts[i]..starts[i + 1] - 1]), slots[i])
  }
}

// Goes through the records in the input's order, and finds their slots among some sorted keys.
pub type Pass { blocks: Blocks, lines: Lines = Lines {}, finder: Finder }

pub fn Pass.new(data: Dataset, field: KeyField, keys: [Splitter]) -> Pass {
  claim if succeeds { result.is_at(0, data) and result.is_for(field, keys) }
  claim if succeeds and keys.all(key => not key.is_long()) {
    are_in_order(keys.map(key => key.head))
  }

  claim every contents: List<u8> {
    if succeeds { result.is_from(data, contents) }
  }

  Pass { blocks: Blocks(data), finder: Finder(data, field, keys) }
}

// Moves on to the next batch, or returns false if there's none.
pub fn Pass.next(edit self, data: Dataset) -> Bool {
  spec start = (old self).end()
  proved require @is_at(start, data)
  claim @finder.field == old @finder.field, @finder.keys == old @finder.keys

  // No record is skipped or repeated.
  claim if succeeds { result == (start < data.total_bytes) }
  claim if succeeds and result { @has_batch() and @start() == start and @is_at(@end(), data) }
  claim every contents: List<u8> {
    if succeeds and data.holds(contents) and (old self).is_from(data, contents) {
      @is_from(data, contents)
    }
  }

  if @lines.next_batch(@blocks.text(), @blocks.size) == 0 {
    if not @blocks.next(data) { return false }
    @lines.start_block()
    _ = @lines.next_batch(@blocks.text(), @blocks.size)
  }

  @finder.find(@blocks.text(), @lines.starts[..@lines.count() + 1], data)
  true
}

pub fn Pass.batch(self) -> Batch {
  proved require @has_batch()
  claim result.offset + result.starts[0] == @start(),
    result.offset + result.starts[result.slots.size] == @end()
  claim @is_for(result.field, result.keys)

  count = @lines.count()
  Batch {
    text: @blocks.text(),
    offset: @blocks.offset,
    starts: @lines.starts[..count + 1],
    slots: @finder.slots[..count],
    field: proof_only(@finder.field),
    keys: @finder.keys,
  }
}

// Where the batch starts and ends in the file.
pub spec fn Pass.start(self) -> Int { @blocks.offset + @lines.starts[0] }
pub spec fn Pass.end(self) -> Int { @blocks.offset + @lines.starts[@lines.count()] }

// Whether it's ready to go on from this offset.
pub spec fn Pass.is_at(self, offset: Int, data: Dataset) -> Bool {
  @blocks.is_whole()
    and @lines.are_in(@blocks.text())
    and @end() == offset
    and offset <= @blocks.offset + @blocks.size <= data.total_bytes
}

pub spec fn Pass.has_batch(self) -> Bool {
  @blocks.is_whole() and @finder.has_found(@blocks.text(), @lines.starts[..@lines.count() + 1])
}

pub spec fn Pass.is_for(self, field: KeyField, keys: [Splitter]) -> Bool {
  @finder.field == field and @finder.keys == keys
}

pub spec fn Pass.is_from(self, data: Dataset, contents: [u8]) -> Bool {
  @blocks.are_from(data, contents)
}

// Finds the slots of a batch's records.
type Finder {
  field: KeyField,
  keys: ProofOnly<List<Splitter>>,
  index: KeyIndex,
  long_index: LongIndex,
  scratch: key_index.Scratch,
  key_starts: Column = [0; max_batch],
  slots: Column = [0; max_batch],
}
  claim @index.delimiter() == @field.terminator()
  claim if @keys.all(key => not key.is_long()) {
    @long_index.is_empty() and @index.keys() == @keys.map(key => key.head)
  }

fn Finder.new(data: Dataset, field: KeyField, keys: [Splitter]) -> Finder {
  claim if succeeds { result.field == field and result.keys == keys }

  held: List<[u8]> = keys.filter(key => not key.is_long()).map(key => key.head[..])
  Finder {
    field,
    keys: proof_only(keys),
    index: KeyIndex(held, field.terminator()),
    long_index: LongIndex(keys, data),
    scratch: key_index.Scratch(),
  }
}

fn Finder.find(edit self, text: [u8], starts: [Size], data: Dataset) {
  proved require are_records(text, starts, starts.size - 1)
  claim @field == old @field, @keys == old @keys
  claim if succeeds { @has_found(text, starts) }

  count = starts.size - 1
  find_keys(text, starts, @field, edit @key_starts[..count])
  @key_starts[count..].fill(0)
  @index.find_slots(text, @key_starts, count, edit @slots, edit @scratch)
  prove every i in 0..count {
    is_slot(@index.keys(), @field.key_of(text[starts[i]..starts[i + 1] - 1]), @slots[i])
  } by {
    // The index stops at the next terminator, which is where the field ends.
    records.start_gives_key(@field, text, starts[i], starts[i + 1])
  }

  if not @long_index.is_empty() {
    // Each key adds 2 to the slots above it and 1 to its own, so the two kinds' slots add up.
    for i in 0..count {
      @slots[i] += @long_index.slot_of(@field.key(text[starts[i]..starts[i + 1] - 1]), data)
    }
  }
}

spec fn Finder.has_found(self, text: [u8], starts: [Size]) -> Bool {
  opaque

  are_records(text, starts, starts.size - 1)
    and starts.size - 1 <= max_batch
    and if @keys.all(key => not key.is_long()) {
      have_slots(text, starts, @field, @keys.map(key => key.head), @slots[..starts.size - 1])
    }
}
