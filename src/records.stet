// A record is a line with its line feed, and its key is one of its fields.

must not panic

pub data KeyField {
  number: Size = 1,  // Fields count from 1, and 0 stands for the whole line.
  delimiter: u8 = '\t',
}

pub spec fn ends_key(byte: u8, delimiter: u8) -> Bool { byte == delimiter or byte == '\n' }

// The key that starts at this place in a text. It runs to the next delimiter or line feed.
pub spec fn key_from(text: [u8], start: Int, delimiter: u8) -> [u8] {
  opaque

  claim if 0 <= start <= text.size {
    start + result.size <= text.size
      and (every i in 0..result.size {
        result[i] == text[start + i] and not ends_key(result[i], delimiter)
      })
      and (start + result.size == text.size or ends_key(text[start + result.size], delimiter))
  }

  if not (0 <= start <= text.size) { return [] }
  rest = text[start..]
  rest[..rest.find_where(byte => ends_key(byte, delimiter)) else rest.size]
}

// Returns where the key starts and ends in a line that has no line feed. A line with too few fields
// has the empty key, as it does for sort(1).
pub inline fn KeyField.bounds(self, line: [u8]) -> (Size, Size) {
  claim result.0 <= result.1 <= line.size

  if @number == 0 { return (0, line.size) }
  var start: Size = 0
  for _ in 1..@number {
    size = line[start..].find(@delimiter) else return (line.size, line.size)
    start += size + 1
  }

  (start, start + line[start..].find_or_end(@delimiter))
}

pub fn KeyField.key(self, line: [u8]) -> [u8] {
  (start, end) = @bounds(line)
  line[start..end]
}
