// A record is a line with its line feed, and its key is one of its fields.

must not panic

pub data KeyField {
  number: Size = 1,  // Fields count from 1, and 0 stands for the whole line.
  delimiter: u8 = '\t',
}

pub spec fn ends_key(byte: u8, delimiter: u8) -> Bool { byte == delimiter or byte == '\n' }

// The key that starts at this place in a text. It runs to the next delimiter or line feed.
pub spec fn key_from(text: [u8], start: Int, delimiter: u8) -> [u8] {
  opaque

  claim if 0 <= start <= text.size {
    start + result.size <= text.size
      and (every i in 0..result.size {
        result[i] == text[start + i] and not ends_key(result[i], delimiter)
      })
      and (start + result.size == text.size or ends_key(text[start + result.size], delimiter))
  }

  if not (0 <= start <= text.size) { return [] }
  rest = text[start..]
  rest[..rest.find_where(byte => ends_key(byte, delimiter)) else rest.size]
}

// Where a line's field starts, or the line's size if it has too few.
pub spec fn field_start(line: [u8], delimiter: u8, number: Int) -> Int {
  decreases number
  claim min(number - 1, line.size) <= result <= line.size, result >= 0

  if number <= 1 { return 0 }
  previous = field_start(line, delimiter, number - 1)
  min(previous + line[previous..].find_or_end(delimiter) + 1, line.size)
}

pub spec fn KeyField.key_of(self, line: [u8]) -> [u8] {
  rest = line[field_start(line, @delimiter, @number)..]
  if @number == 0 { line } else { rest[..rest.find_or_end(@delimiter)] }
}

// What ends a key, besides a line feed.
pub fn KeyField.terminator(self) -> u8 {
  if @number == 0 { '\n' } else { @delimiter }
}

// Returns where the key starts and ends in a line that has no line feed. A line with too few fields
// has the empty key, as it does for sort(1).
pub inline fn KeyField.bounds(self, line: [u8]) -> (Size, Size) {
  claim result.0 <= result.1 <= line.size
  claim result.0 == field_start(line, @delimiter, @number),
    line[result.0..result.1] == @key_of(line)

  if @number == 0 { return (0, line.size) }
  var start: Size = 0
  for number in 1..@number {
    invariant start == field_start(line, @delimiter, number)

    size = line[start..].find(@delimiter) else {
      prove every later in number + 1..@number + 1 {
        field_start(line, @delimiter, later) == line.size
      }

      return (line.size, line.size)
    }

    start += size + 1
  }

  (start, start + line[start..].find_or_end(@delimiter))
}

pub fn KeyField.key(self, line: [u8]) -> [u8] {
  claim result == @key_of(line)

  (start, end) = @bounds(line)
  line[start..end]
}

// A line's field starts where it would in a longer text, unless the line has ended by then.
pub proof fn field_start_in_prefix(text: [u8], size: Int, delimiter: u8, number: Int) {
  require 0 <= size <= text.size
  decreases number
  claim field_start(text[..size], delimiter, number)
    == min(field_start(text, delimiter, number), size)

  if number > 1 { field_start_in_prefix(text, size, delimiter, number - 1) }
}

// Whether text[start..end] is one record.
pub spec fn is_record(text: [u8], start: Int, end: Int) -> Bool {
  0 <= start < end <= text.size
    and text[end - 1] == '\n'
    and every at in start..end - 1 { text[at] != '\n' }
}

// Whether these are the starts of `count` records in a row, and then the end of the last.
pub spec fn are_records(text: [u8], starts: [Size], count: Int) -> Bool {
  0 <= count < starts.size and every i in 0..count { is_record(text, starts[i], starts[i + 1]) }
}

// So a pass needs only each key's start, and not its end.
pub proof fn start_gives_key(field: KeyField, text: [u8], start: Int, end: Int) {
  require is_record(text, start, end)

  spec line = text[start..end - 1]
  claim key_from(text, start + field_start(line, field.delimiter, field.number), field.terminator())
    == field.key_of(line)
}
