// Works out a report's numbers from the input, the shards and the rules in NOTES.md. It calls none
// of the program's code.
import ./model { Line }

// `offsets` are those of the first sample. The input mustn't be empty.
pub fn check_report(report: Str, input: [u8], offsets: [Size], shards: [List<u8>]) {
  lines = model.sorted_lines(input)
  total = lines.sum(line => line.bytes.size)
  sample = offsets.map(offset => key_at(input, offset)).sorted()
  expect report.starts_with("Cut {lines.size.with_commas()} record")
  expect report.contains(" and {total.with_commas()} byte")

  count = shards.size
  ranges = List.filled_by(count - 1, i => range_key(sample, i + 1, count))
  quantiles = List.filled_by(count - 1, i => sample[sample.size * (i + 1) / count])
  written = List.filled_by(count - 1, i => shards[..=i].sum(shard => shard.size))
  check_row(row_of(report, "equal key ranges"), ranges.map(key => bytes_before(lines, key)), total)
  check_row(
    row_of(report, "one-shot sampling"),
    quantiles.map(key => bytes_before(lines, key)),
    total,
  )
  check_row(row_of(report, "as written"), written, total)

  for i, row in report.lines().last_items(count) {
    cells = row.words().list()
    expect cells[1] == shards[i].count(byte => byte == '\n').with_commas()
    expect cells[2] == shards[i].size.with_commas()
    expect is_rounded(cells[3], shards[i].size * count * 1000, total)
    if i > 0 { check_start(row, lines, shards[..i], shards[i]) }
  }
}

// The key of the record that has this byte, as the first sample keeps it.
fn key_at(input: [u8], offset: Size) -> List<u8> {
  line = input.split('\n').get(input[..offset].count(byte => byte == '\n')) else panic("no line")
  line.cut('\t').0.first_items(1024)
}

fn bytes_before(lines: [Line], key: List<u8>) -> Int {
  lines.filter(line => line.key < key).sum(line => line.bytes.size)
}

// The key that's `number` out of `shards` equal steps from the sample's lowest to its highest.
fn range_key(sample: [List<u8>], number: Int, shards: Int) -> List<u8> {
  (lowest, highest) = (sample[0], sample[sample.size - 1])
  common = lowest.common_prefix(highest)
  var digits = sample.flat_map(key => copy key[common.size..]).sorted()
  digits.dedup()
  if digits.size < 2 { digits = (digits + [0, 255]).sorted() }
  digits.dedup()

  var weights: List<i128> = [1]
  while weights[0] * digits.size * digits.size < i128(1) << 63 {
    weights.insert(0, weights[0] * digits.size)
  }

  low = value_of(lowest[common.size..], digits, weights)
  high = value_of(highest[common.size..], digits, weights)
  value = (low * (shards - number) + high * number) / shards
  var rest = weights.map(weight => digits[Int(value / weight % digits.size)])
  while rest.last() == digits[0] { _ = rest.pop() }
  concat([common, rest])
}

fn value_of(key: [u8], digits: [u8], weights: [i128]) -> i128 {
  var value: i128 = 0
  for place, byte in key.first_items(weights.size) {
    value += weights[place] * (digits.find(byte) else panic("not a digit"))
  }

  value
}

fn row_of(report: Str, title: Str) -> List<Text> {
  row = report.lines().first_where(line => line.starts_with(title)) else panic("no row for {title}")
  row[title.size..].words().map(cell => "{cell}")
}

fn check_row(cells: [Text], cuts: [Int], total: Int) {
  edges = [0] + cuts + [total]
  shards = cuts.size + 1
  var worst_miss = 0, fullest = 0
  for i in 1..=shards {
    worst_miss = max(worst_miss, (edges[i] * shards - total * i).abs())
    fullest = max(fullest, edges[i] - edges[i - 1])
  }

  expect is_rounded(cells[0], worst_miss * 10_000, total)
  expect is_rounded(cells[1], fullest * shards * 1000, total)
}

// Whether a cell's digits, without their point and unit, are a whole number nearest to a fraction.
fn is_rounded(cell: Str, numerator: Int, denominator: Int) -> Bool {
  shown = cell.trim_suffix("x").trim_suffix("%").replace(".", "").to_int() else return false
  2 * (shown * denominator - numerator).abs() <= denominator
}

fn check_start(row: Str, lines: [Line], earlier: [List<u8>], shard: [u8]) {
  before = earlier.sum(other => other.count(byte => byte == '\n'))
  if shard.is_empty() or before == 0 { return }

  (previous, first) = (lines[before - 1].key, lines[before].key)
  expect row.ends_with(", which is divided") == (previous == first)

  // Other bytes are escaped, and a long key is shortened.
  named = copy (row.split('"').get(1) else panic("no key in {row}")).bytes
  if [previous, first].all(key => key.size <= 60 and key.all(byte => byte is ' '..='~')) {
    if row.contains(" after \"") { expect previous <= named < first } else { expect named == first }
  }
}
