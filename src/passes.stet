// The loop that counting and scattering share.
//
// It takes a batch of records through one stage at a time. Each stage is then a short loop whose
// turns don't wait for each other, and seldom branch on the data. Even a stage with no vectors is
// marked `simd`, which keeps it from being inlined, so that it has the registers to itself.
part proofs/passes

import ./columns { Column, max_batch }
import ./dataset { Blocks, Dataset }
import ./key_index { KeyIndex }
import ./key_texts { KeyText }
import ./lines { Lines, find_keys }
import ./orders { Order }
import ./records { KeyField, are_records }
import ./slots { Entry, are_in_order, is_slot }
import ./sort_keys { SortKey, key_of }
import ./splitters { LongIndex, Splitter, head_bytes }

// Some records that follow one another. Record i is text[starts[i]..starts[i + 1]].
pub type Batch {
  pub readonly text: [u8],    // This has `dataset.padding` spare bytes after the records.
  pub readonly offset: Size,  // Where `text` is in the file.
  pub readonly starts: [Size],
  pub readonly slots: [Size],
  pub readonly has_long_sort_key: Bool,
  pub readonly order: ProofOnly<Order>,
  pub readonly keys: ProofOnly<List<Splitter>>,
} where starts.size == slots.size + 1
  claim are_records(@text, @starts, @slots.size)
  claim if @keys.all(key => not key.is_long()) {
    have_slots(@text, @starts, @order, @keys.map(key => key.head), @slots)
  }

pub spec fn Batch.entries(self) -> [Entry] {
  opaque

  claim result.size == @slots.size
  claim every i, entry in result {
    entry.slot == @slots[i]
      and entry.text == @text[@starts[i]..@starts[i + 1]]
      and entry.text.size > 0
  }

  range_list(0, @slots.size)
    .map(i => Entry { slot: @slots[i], text: @text[@starts[i]..@starts[i + 1]] })
}

spec fn have_slots(
  text: [u8],
  starts: [Size],
  order: Order,
  keys: [List<u8>],
  slots: [Size],
) -> Bool {
  are_records(text, starts, slots.size) and every i in 0..slots.size {
    is_slot(keys, key_of(order, text[starts[i]..starts[i + 1] - 1]), slots[i])
  }
}

// Goes through the records in the input's order, and finds their slots among some sorted keys.
pub type Pass { blocks: Blocks, lines: Lines = Lines {}, finder: Finder }

pub fn Pass.new(data: Dataset, order: Order, keys: [Splitter]) -> Pass {
  claim if succeeds { result.is_at(0, data) and result.is_for(order, keys) }
  claim if succeeds and keys.all(key => not key.is_long()) {
    are_in_order(keys.map(key => key.head))
  }

  claim every contents: List<u8> {
    if succeeds { result.is_from(data, contents) }
  }

  Pass { blocks: Blocks(data), finder: Finder(data, order, keys) }
}

// Moves on to the next batch, or returns false if there's none.
pub fn Pass.next(edit self, data: Dataset) -> Bool {
  spec start = (old self).end()
  proved require @is_at(start, data)
  claim @finder.order == old @finder.order, @finder.keys == old @finder.keys

  // No record is skipped or repeated.
  claim if succeeds { result == (start < data.total_bytes) }
  claim if succeeds and result { @has_batch() and @start() == start and @is_at(@end(), data) }
  claim every contents: List<u8> {
    if succeeds and data.holds(contents) and (old self).is_from(data, contents) {
      @is_from(data, contents)
    }
  }

  if @lines.next_batch(@blocks.text(), @blocks.size) == 0 {
    if not @blocks.next(data) { return false }
    @lines.start_block()
    _ = @lines.next_batch(@blocks.text(), @blocks.size)
  }

  @finder.find(@blocks.text(), @lines.starts[..@lines.count() + 1], data)
  true
}

pub fn Pass.batch(self) -> Batch {
  proved require @has_batch()
  claim result.offset + result.starts[0] == @start(),
    result.offset + result.starts[result.slots.size] == @end()
  claim @is_for(result.order, result.keys)

  count = @lines.count()
  Batch {
    text: @blocks.text(),
    offset: @blocks.offset,
    starts: @lines.starts[..count + 1],
    slots: @finder.slots[..count],
    has_long_sort_key: @finder.key_text.has_long_key,
    order: proof_only(@finder.order),
    keys: @finder.keys,
  }
}

// Where the batch starts and ends in the file.
pub spec fn Pass.start(self) -> Int { @blocks.offset + @lines.starts[0] }
pub spec fn Pass.end(self) -> Int { @blocks.offset + @lines.starts[@lines.count()] }

// Whether it's ready to go on from this offset.
pub spec fn Pass.is_at(self, offset: Int, data: Dataset) -> Bool {
  @blocks.is_whole()
    and @lines.are_in(@blocks.text())
    and @end() == offset
    and offset <= @blocks.offset + @blocks.size <= data.total_bytes
}

pub spec fn Pass.has_batch(self) -> Bool {
  @blocks.is_whole() and @finder.has_found(@blocks.text(), @lines.starts[..@lines.count() + 1])
}

pub spec fn Pass.is_for(self, order: Order, keys: [Splitter]) -> Bool {
  @finder.order == order and @finder.keys == keys
}

pub spec fn Pass.is_from(self, data: Dataset, contents: [u8]) -> Bool {
  @blocks.are_from(data, contents)
}

// Finds the slots of a batch's records.
type Finder {
  order: Order,
  keys: ProofOnly<List<Splitter>>,
  index: KeyIndex,
  long_index: LongIndex,
  scratch: key_index.Scratch,
  key_text: KeyText,
  key_starts: Column = [0; max_batch],
  slots: Column = [0; max_batch],
}
  claim @index.delimiter() == terminator(@order)
  claim if @keys.all(key => not key.is_long()) {
    @long_index.is_empty() and stand_for(@index.keys(), @keys.map(key => key.head), @order)
  }

spec fn stand_for(indexed: [List<u8>], keys: [List<u8>], order: Order) -> Bool {
  if order.is_plain() { indexed == keys } else { key_texts.are_escaped(indexed, keys) }
}

fn terminator(order: Order) -> u8 {
  if order.plain_field() is some(field) { field.terminator() } else { '\n' }
}

fn Finder.new(data: Dataset, order: Order, keys: [Splitter]) -> Finder {
  claim if succeeds { result.order == order and result.keys == keys }
  claim if succeeds and keys.all(key => not key.is_long()) {
    are_in_order(keys.map(key => key.head))
  }

  held: List<[u8]> = keys.filter(key => not key.is_long()).map(key => key.head[..])
  index = if order.is_plain() {
    KeyIndex(held, terminator(order))
  } else {
    if held.any(key => key.size > head_bytes) { panic("a held key is too long") }
    escaped = held.map(key => key_texts.escape(key))
    KeyIndex(escaped.map(key => key[..]), terminator(order))
  }

  proof {
    if not order.is_plain() and keys.all(key => not key.is_long()) {
      key_texts.keys_are_in_order(index.keys(), keys.map(key => key.head))
    }
  }

  Finder {
    order,
    keys: proof_only(keys),
    index,
    long_index: LongIndex(keys, data),
    scratch: key_index.Scratch(),
    key_text: KeyText(),
  }
}

fn Finder.find(edit self, text: [u8], starts: [Size], data: Dataset) {
  proved require are_records(text, starts, starts.size - 1)
  claim @order == old @order, @keys == old @keys
  claim if succeeds { @has_found(text, starts) }

  @key_starts[starts.size - 1..].fill(0)
  if @order.plain_field() is some(field) {
    @find_by_field(field, text, starts, data)
  } else {
    @find_by_sort_key(text, starts, data)
  }
}

fn Finder.find_by_field(edit self, field: KeyField, text: [u8], starts: [Size], data: Dataset) {
  proved require are_records(text, starts, starts.size - 1), @order.plain_field() == field
  claim @order == old @order, @keys == old @keys
  claim if succeeds { @has_found(text, starts) }

  count = starts.size - 1
  find_keys(text, starts, field, edit @key_starts[..count])
  @index.find_slots(text, @key_starts, count, edit @slots, edit @scratch)
  prove every i in 0..count {
    is_slot(@index.keys(), field.key_of(text[starts[i]..starts[i + 1] - 1]), @slots[i])
  } by {
    // The index stops at the next terminator, which is where the field ends.
    records.start_gives_key(field, text, starts[i], starts[i + 1])
  }

  if not @long_index.is_empty() {
    // Each key adds 2 to the slots above it and 1 to its own, so the two kinds' slots add up.
    for i in 0..count {
      @slots[i] += @long_index.slot_of(field.key(text[starts[i]..starts[i + 1] - 1]), data)
    }
  }
}

fn Finder.find_by_sort_key(edit self, text: [u8], starts: [Size], data: Dataset) {
  proved require are_records(text, starts, starts.size - 1), not @order.is_plain()
  claim @order == old @order, @keys == old @keys
  claim if succeeds { @has_found(text, starts) }

  count = starts.size - 1
  @key_text.fill(@order, text, starts, edit @key_starts[..count])
  @index.find_slots(@key_text.bytes, @key_starts, count, edit @slots, edit @scratch)
  spec heads = @keys.map(key => key.head)
  spec has_no_long_key = @keys.all(key => not key.is_long())
  prove every i in 0..count {
    if has_no_long_key {
      is_slot(heads, key_of(@order, text[starts[i]..starts[i + 1] - 1]), @slots[i])
    }
  } by {
    line = text[starts[i]..starts[i + 1] - 1]
    if has_no_long_key {
      key_texts.slot_is_the_keys(
        @index.keys(),
        heads,
        @order,
        line,
        @key_text.bytes,
        @key_starts[i],
        @slots[i],
      )
    }
  }

  if @long_index.is_empty() { return }

  var key = List<u8>()
  for i in 0..count {
    line = text[starts[i]..starts[i + 1] - 1]
    sort_keys.make_start(@order, line, head_bytes + 1, edit key)
    @slots[i] += if key.size <= head_bytes {
      @long_index.slot_of(key, data)
    } else {
      @long_index.slot_of_long(SortKey(@order, line), data)
    }
  }
}

spec fn Finder.has_found(self, text: [u8], starts: [Size]) -> Bool {
  opaque

  are_records(text, starts, starts.size - 1)
    and starts.size - 1 <= max_batch
    and if @keys.all(key => not key.is_long()) {
      have_slots(text, starts, @order, @keys.map(key => key.head), @slots[..starts.size - 1])
    }
}
