// Works out a report's numbers from the input, the shards and the rules in README.md and NOTES.md.
// It calls none of the program's code.
import ./model { Line }
import ./order_model { Choice, Fraction, Value, choices_in, compare, key_of }

// `offsets` are those of the first sample. The input mustn't be empty, or have a key that's too
// long for the simpler methods to see.
pub fn check_report(
  report: Str,
  input: [u8],
  offsets: [Size],
  shards: [List<u8>],
  order: Str = "1",
) {
  choices = choices_in(order)
  lines = model.sorted_lines(input, order)
  total = lines.sum(line => line.bytes.size)
  var sample = offsets.map(offset => key_of(line_at(input, offset), choices))
  sample.sort_with((a, b) => compare(a, b, choices) < 0)
  expect report.starts_with("Cut {lines.size.with_commas()} record")
  expect report.contains(" and {total.with_commas()} byte")

  count = shards.size
  ranges = List.filled_by(count - 1, i => range_step(sample, i + 1, count, choices[0].is_reversed))
  quantiles = List.filled_by(count - 1, i => sample[sample.size * (i + 1) / count])
  written = List.filled_by(count - 1, i => shards[..=i].sum(shard => shard.size))
  range_cuts = ranges.map(step => {
    lines.sum(line => if is_before(line.key[0], step, choices[0]) { line.bytes.size } else { 0 })
  })

  one_shot_cuts = quantiles.map(key => bytes_before(lines, key, choices))
  check_row(row_of(report, "equal key ranges"), range_cuts, total)
  check_row(row_of(report, "one-shot sampling"), one_shot_cuts, total)
  check_row(row_of(report, "as written"), written, total)

  for i, row in report.lines().last_items(count) {
    cells = row.words().list()
    expect cells[1] == shards[i].count(byte => byte == '\n').with_commas()
    expect cells[2] == shards[i].size.with_commas()
    expect is_rounded(cells[3], shards[i].size * count * 1000, total)
    if i > 0 { check_start(row, lines, shards[..i], shards[i], choices) }
  }
}

fn line_at(input: [u8], offset: Size) -> [u8] {
  input.split('\n').get(input[..offset].count(byte => byte == '\n')) else panic("no line")
}

fn bytes_before(lines: [Line], key: [Value], choices: [Choice]) -> Int {
  lines.sum(line => if compare(line.key, key, choices) < 0 { line.bytes.size } else { 0 })
}

// A step has every value that reads as it. Of a field of bytes, only `read_bytes` are read.
data Step { spellings: List<Value>, read_bytes: Size = 0 }

// A record on a step goes to the later shard, however it's spelled.
fn is_before(field: Value, step: Step, choice: Choice) -> Bool {
  seen = match field {
    :bytes(bytes) => Value.bytes(bytes.first_items(step.read_bytes))
    :number(number) => Value.number(number)
  }

  step.spellings.all(spelling => compare([seen], [spelling], [choice]) < 0)
}

// The first field's value after `number` out of `shards` steps. A number's isn't rounded at all.
fn range_step(sample: [List<Value>], number: Int, shards: Int, is_reversed: Bool) -> Step {
  if (sample[0][0], sample[sample.size - 1][0]) is (:number(from), :number(to)) {
    top = from.top.mul(to.bottom)
      .mul_int(shards - number)
      .add(to.top.mul(from.bottom).mul_int(number))
    bottom = from.bottom.mul(to.bottom).mul_int(shards)
    return Step { spellings: [:number(Fraction { top, bottom })] }
  }

  fields = sample.map(key => if key[0] is :bytes(bytes) { copy bytes } else { panic("a number") })
  byte_step(fields.sorted(), if is_reversed { shards - number } else { number }, shards)
}

// The keys that are `number` out of `shards` equal steps from the sample's lowest to its highest.
fn byte_step(sample: [List<u8>], number: Int, shards: Int) -> Step {
  (lowest, highest) = (sample[0], sample[sample.size - 1])
  common = lowest.common_prefix(highest)
  var digits = sample.flat_map(key => copy key[common.size..]).sorted()
  digits.dedup()
  if digits.size < 2 { digits = (digits + [0, 255]).sorted() }
  digits.dedup()

  var weights: List<i128> = [1]
  while weights[0] * digits.size * digits.size < i128(1) << 63 {
    weights.insert(0, weights[0] * digits.size)
  }

  low = value_of(lowest[common.size..], digits, weights)
  high = value_of(highest[common.size..], digits, weights)
  value = (low * (shards - number) + high * number) / shards
  rest = weights.map(weight => digits[Int(value / weight % digits.size)])
  var spellings = List<Value>()
  for size in 0..=rest.size {
    if value_of(rest[..size], digits, weights) == value {
      spellings.push(:bytes(concat([common, rest[..size]])))
    }
  }

  Step { spellings, read_bytes: common.size + rest.size }
}

fn value_of(key: [u8], digits: [u8], weights: [i128]) -> i128 {
  var value: i128 = 0
  for place, byte in key.first_items(weights.size) {
    value += weights[place] * (digits.find(byte) else panic("not a digit"))
  }

  value
}

// The cells that follow a row's title.
pub fn row_of(report: Str, title: Str) -> List<Text> {
  row = report.lines().first_where(line => line.starts_with(title)) else panic("no row for {title}")
  row[title.size..].words().map(cell => "{cell}")
}

fn check_row(cells: [Text], cuts: [Int], total: Int) {
  edges = [0] + cuts + [total]
  shards = cuts.size + 1
  var worst_miss = 0, fullest = 0
  for i in 1..=shards {
    worst_miss = max(worst_miss, (edges[i] * shards - total * i).abs())
    fullest = max(fullest, edges[i] - edges[i - 1])
  }

  expect is_rounded(cells[0], worst_miss * 10_000, total)
  expect is_rounded(cells[1], fullest * shards * 1000, total)
}

// Whether a cell's digits, without their point and unit, are a whole number nearest to a fraction.
fn is_rounded(cell: Str, numerator: Int, denominator: Int) -> Bool {
  shown = cell.trim_suffix("x").trim_suffix("%").replace(".", "").to_int() else return false
  2 * (shown * denominator - numerator).abs() <= denominator
}

fn check_start(row: Str, lines: [Line], earlier: [List<u8>], shard: [u8], choices: [Choice]) {
  before = earlier.sum(other => other.count(byte => byte == '\n'))
  if shard.is_empty() or before == 0 { return }

  (previous, first) = (lines[before - 1].key, lines[before].key)
  expect row.ends_with(", which is divided") == (compare(previous, first, choices) == 0)
  if not (previous + first).all(is_shown_as_it_is) { return }

  (word, some(fields)) =
    row.trim_suffix(", which is divided").words_n(5)[4].cut(' ') else panic("no key in {row}")
  shown = fields.split_text(", ")
  expect shown.size == choices.size
  named = List.filled_by(choices.size, i => value_named(shown[i], choices[i].is_numeric))
  if word == "after" {
    expect compare(previous, named, choices) <= 0 and compare(named, first, choices) < 0
  } else {
    expect compare(named, first, choices) == 0
  }
}

// Other bytes are escaped, and a long field is shortened.
fn is_shown_as_it_is(value: Value) -> Bool {
  :bytes(bytes) = value else return true
  bytes.size <= 60 and bytes.all(byte => byte is ' '..='~')
}

fn value_named(shown: Str, is_numeric: Bool) -> Value {
  expect shown.has('"') != is_numeric
  key_of(shown.trim_chars("\""), [Choice { number: 0, is_numeric }])[0]
}
