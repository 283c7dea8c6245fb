// A *sort key* spells a record's chosen fields as bytes that sort in the chosen order, and that are
// equal exactly when every field ties. So the rest of the program only ever compares bytes.
//
// Each field makes one *part* of it:
// - A number has a *header*, which is 128 plus how many whole digits it has. From 127 digits on,
//   it's 255 and then that count in eight bytes.
// - The *body* is the field's bytes, or the number without its sign and needless zeros. A line has
//   no line feed, so the bytes below that one move up by one, which leaves 0 free.
// - A 0 ends the part, so a field sorts before any longer one that starts with it.
// A reversed field has all of its bits flipped. So has a negative number, unless it's both.
//
// A sort key may be many times as long as its line, so a long one is only made a piece at a time.
part proofs/sort_keys

import ./numbers { Number }
import ./orders { Order, SortField }

const least_header = 128
const many_digits = 127

pub const outline_bytes = 64

// The bytes that a line is compared by.
pub spec fn key_of(order: Order, line: [u8]) -> [u8] {
  if order.plain_field() is some(field) { field.key_of(line) } else { parts_of(order.fields, line) }
}

// The harm: lines that change places, or one key that's taken for two because of how it's spelled.
pub proof fn keys_sort_as_lines(order: Order, a: [u8], b: [u8]) {
  require is_line(a), is_line(b)
  claim key_of(order, a).less(key_of(order, b)) == orders.is_before(order.fields, a, b)

  parts_sort_as_lines(order.fields, a, b)
}

spec fn is_line(bytes: [u8]) -> Bool {
  bytes.size <= Size.largest() and every byte in bytes { byte != '\n' }
}

pub spec fn parts_of(fields: [SortField], line: [u8]) -> [u8] {
  fields.flat_map(chosen => part_of(chosen, chosen.field.key_of(line)))
}

spec fn part_of(chosen: SortField, field: [u8]) -> [u8] {
  all_flipped_if(chosen.is_reversed, ascending(chosen, field))
}

spec fn ascending(chosen: SortField, field: [u8]) -> [u8] {
  if chosen.is_numeric { signed(field) } else { ended(field) }
}

spec fn signed(field: [u8]) -> [u8] {
  all_flipped_if(numbers.is_below_zero(field), unsigned(field))
}

spec fn unsigned(field: [u8]) -> [u8] {
  header_of(numbers.whole_of(field).size) + ended(numbers.numeral_of(field))
}

spec fn header_of(count: Int) -> [u8] {
  require count >= 0

  if count < many_digits { [u8(least_header + count)] } else { [255] + u64.wrap(count).be_bytes() }
}

spec fn ended(body: [u8]) -> [u8] { body.map(byte => moved_up(byte)) + [0] }

spec fn all_flipped_if(is_flipped: Bool, bytes: [u8]) -> [u8] {
  bytes.map(byte => flipped_if(is_flipped, byte))
}

// Its body is made from the bytes start..end of a line, or of the input.
pub data Part { start: Size, end: Size, whole_digits: Size?, is_flipped: Bool } where start <= end

spec fn Part.header(self) -> [u8] {
  if @whole_digits is some(count) { header_of(count) } else { [] }
}

spec fn Part.bytes(self, line: [u8]) -> [u8] {
  require @end <= line.size

  all_flipped_if(@is_flipped, @header() + ended(line[@start..@end]))
}

inline fn Part.new(chosen: SortField, line: [u8]) -> Part {
  claim result.end <= line.size, result.bytes(line) == part_of(chosen, chosen.field.key_of(line))

  (start, end) = chosen.field.bounds(line)
  if not chosen.is_numeric {
    return Part { start, end, whole_digits: none, is_flipped: chosen.is_reversed }
  }

  numeral = numbers.find_in(line[start..end])
  Part {
    start: start + numeral.start,
    end: start + numeral.end,
    whole_digits: numeral.point - numeral.start,
    is_flipped: chosen.is_reversed != numeral.is_negative,
  }
}

inline fn moved_up(byte: u8) -> u8 { byte + u8(byte < '\n') }

inline fn flipped_if(is_flipped: Bool, byte: u8) -> u8 {
  if is_flipped { 255 - byte } else { byte }
}

inline fn Part.header_size(self) -> Size {
  count = @whole_digits else return 0
  if count < many_digits { 1 } else { 9 }
}

inline fn Part.header_byte(self, at: Size) -> u8 {
  claim if at < @header().size { result == flipped_if(@is_flipped, @header()[at]) }

  count = @whole_digits else panic("only a number has a header")
  first = u8(least_header + min(count, many_digits))
  flipped_if(@is_flipped, if at == 0 { first } else { u64(count).be_bytes()[at - 1] })
}

inline fn Part.body_byte(self, byte: u8) -> u8 { flipped_if(@is_flipped, moved_up(byte)) }

inline fn Part.last_byte(self) -> u8 { flipped_if(@is_flipped, 0) }

fn Part.size(self) -> Size { @header_size() + @end - @start + 1 }

fn size_of(parts: [Part]) -> Size { parts.sum(part => part.size()) }

// Replaces `key` by the first `size` bytes of a line's sort key. A pass does this for every record.
pub inline fn make_start(order: Order, line: [u8], size: Size, edit key: List<u8>) {
  claim key == parts_of(order.fields, line).first_items(size)

  key.clear()
  for done, chosen in order.fields {
    invariant key == parts_of(order.fields[..done], line), key.size <= size

    Part(chosen, line).add_start(line, size, edit key)
    if key.size >= size { return key.truncate(size) }
  }
}

// It's only right about the first `size` bytes that it adds.
inline fn Part.add_start(self, line: [u8], size: Size, edit key: List<u8>) {
  proved require @end <= line.size
  claim key.first_items(size) == (old key + @bytes(line)).first_items(size)

  for at in 0..@header_size() { key.push(@header_byte(at)) }
  for byte in line[@start..@end].first_items(size) { key.push(@body_byte(byte)) }
  key.push(@last_byte())
}

// Returns `size` bytes from `from` on of the key with these parts, or as many as it has. `fill`
// copies the bytes at some place in whatever the parts refer to.
pub fn piece_of<E>(
  parts: [Part],
  from: Size,
  size: Size,
  fill: fn(Size, edit [u8]) fails E,
) -> List<u8> {
  var bytes = List<u8>(), ahead: Size = from
  bytes.reserve((size_of(parts) - from).clamp(0, size))  // A splitter would keep any spare room.
  for part in parts {
    first = min(ahead, part.size())
    end = min(first + size - bytes.size, part.size())
    ahead -= first

    header = part.header_size()
    for at in first..min(end, header) { bytes.push(part.header_byte(at)) }

    (body_first, body_end) = (max(first, header), min(end, part.size() - 1))
    if body_first < body_end {
      filled = bytes.size
      bytes.grow_by(body_end - body_first, 0)
      fill(part.start + body_first - header, edit bytes[filled..])
      for edit byte in bytes[filled..] { byte = part.body_byte(byte) }
    }

    if first < end and end == part.size() { bytes.push(part.last_byte()) }
  }

  bytes
}

// The sort key of a line that's in memory.
pub type SortKey { line: [u8], pub readonly parts: List<Part> }

pub fn SortKey.new(order: Order, line: [u8]) -> SortKey {
  SortKey { line, parts: order.fields.map(chosen => Part(chosen, line)) }
}

pub fn SortKey.size(self) -> Size { size_of(@parts) }

pub fn SortKey.read(self, from: Size, size: Size) -> List<u8> {
  piece_of(@parts, from, size, (at, edit into) => into.copy_from(@line[at..at + into.size]))
}

pub fn SortKey.get(self, depth: Size) -> u8? {
  var at = depth
  for part in @parts {
    header = part.header_size()
    if at < header { return part.header_byte(at) }
    if at < part.size() - 1 { return part.body_byte(@line[part.start + at - header]) }
    if at < part.size() { return part.last_byte() }
    at -= part.size()
  }

  none
}

// The key with each body cut to `outline_bytes`, which is all that a report needs of it.
pub fn SortKey.outline(self) -> List<u8> {
  parts = @parts.map(part => Part { ..part, end: min(part.end, part.start + outline_bytes) })
  shorter = SortKey { line: @line, parts }
  shorter.read(0, shorter.size())
}

// What a key has for one field.
pub type Value = bytes(List<u8>) | number(Number)

// Reads back each field of a whole key or an outline.
pub fn values_in(order: Order, key: [u8]) -> List<Value> {
  if order.is_plain() { return [:bytes(key)] }

  var values = List<Value>(), at: Size = 0
  for chosen in order.fields {
    values.push(
      if chosen.is_numeric {
        :number(take_number(key, edit at, chosen.is_reversed))
      } else {
        :bytes(take_body(key, edit at, chosen.is_reversed))
      }
    )
  }

  values
}

// These two read the first field of a key, which may have been cut off.
pub fn first_bytes(key: [u8], is_reversed: Bool) -> List<u8> {
  var at: Size = 0
  take_body(key, edit at, is_reversed)
}

pub fn first_number(key: [u8], is_reversed: Bool) -> Number {
  var at: Size = 0
  take_number(key, edit at, is_reversed)
}

// What every key starts with if its first field has this value, cut to at most `size` bytes. So
// none of them sorts before it.
pub fn start_for(order: Order, value: Value, size: Size = Size.largest()) -> List<u8> {
  if order.is_plain() and value is :bytes(bytes) { return bytes.first_items(size) }

  is_reversed = order.fields[0].is_reversed
  (line, whole_digits, is_flipped): ([u8], Size?, Bool) = match value {
    :bytes(bytes) => (bytes, none, is_reversed)
    :number(number) => (number.digits, number.whole_digits, is_reversed != number.is_negative)
  }

  key = SortKey { line, parts: [Part { start: 0, end: line.size, whole_digits, is_flipped }] }
  key.read(0, size)
}

fn take_number(key: [u8], edit at: Size, is_reversed: Bool) -> Number {
  is_flipped = key[at] < least_header
  var whole_digits = Int(flipped_if(is_flipped, key[at])) - least_header
  at += 1
  if whole_digits == many_digits {
    count = key.load_be64(at)
    whole_digits = Int(if is_flipped { ~count } else { count })
    at += 8
  }

  digits = take_body(key, edit at, is_flipped)
  Number { is_negative: is_flipped != is_reversed, whole_digits, digits }
}

// The key may have been cut off in this body.
fn take_body(key: [u8], edit at: Size, is_flipped: Bool) -> List<u8> {
  body = key[at..].cut(flipped_if(is_flipped, 0)).0
  at += body.size + 1
  body.map(stored => {
    byte = flipped_if(is_flipped, stored)
    byte - u8(byte <= '\n')
  })
}
