// Checks shards against the spec's three promises, by sorting everything. It calls none of the
// program's code.
// An `order` has the values of the -k options, as in "2nr 1".
import ./order_model { Choice, Value, choices_in, compare, key_of }

pub data Line { key: List<Value>, bytes: List<u8> }

pub fn sorted_lines(text: [u8], order: Str = "1") -> List<Line> {
  choices = choices_in(order)
  var lines =
    text.split('\n').map(line => Line { key: key_of(line, choices), bytes: concat([line, "\n"]) })
  if text.is_empty() or text.ends_with("\n") { _ = lines.pop() }
  lines.sort_with((a, b) => compare(a.key, b.key, choices) < 0)
  lines
}

pub fn check_shards(input: [u8], shards: [List<u8>], percent: Int, order: Str = "1") {
  lines = sorted_lines(input, order)
  choices = choices_in(order)
  expect shards.all(shard => shard.is_empty() or shard.ends_with("\n"))
  expect shards.flat_map(shard => sorted_lines(shard, order)) == lines

  var lines_before = 0
  for number in 1..shards.size {
    lines_before += shards[number - 1].count(byte => byte == '\n')
    expect is_close_enough(lines, lines_before, number, shards.size, percent)
    if not is_between_keys(lines, lines_before, choices) {
      for other in 0..=lines.size {
        if is_between_keys(lines, other, choices) {
          expect not is_close_enough(lines, other, number, shards.size, percent)
        }
      }
    }
  }
}

fn is_between_keys(lines: [Line], at: Int, choices: [Choice]) -> Bool {
  at == 0 or at == lines.size or compare(lines[at - 1].key, lines[at].key, choices) != 0
}

// Whether a boundary just before lines[at] would do for the one after the first `number` shards.
fn is_close_enough(lines: [Line], at: Int, number: Int, shards: Int, percent: Int) -> Bool {
  total = bytes_in(lines)
  one_fewer = bytes_in(lines[..max(at - 1, 0)])
  one_more = bytes_in(lines.first_items(at + 1))
  one_more * shards * 100 >= total * (number * 100 - percent)
    and one_fewer * shards * 100 <= total * (number * 100 + percent)
}

fn bytes_in(lines: [Line]) -> Int { lines.sum(line => line.bytes.size) }
