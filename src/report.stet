// Compares the methods round by round, and lists the shards.
import unicode
import ./boundaries { Tolerance }
import ./orders { Order }
import ./search { Plan }
import ./shard_files
import ./sharding { Outcome }
import ./slots
import ./sort_keys { Value }

const bar_width = 24
const max_field_bytes = 60

// One way to cut the data. The counts are only for a round of the search.
data Row { title: Text, cuts: List<Size>, new_keys: Size? = none, missed: Size? = none }

// Both are measured in even shards.
data Balance { fullest: F64, worst_miss: F64 }

pub fn text(outcome: Outcome, order: Order, tolerance: Tolerance) -> Text {
  total = outcome.shards.sum(shard => shard.bytes)
  records = outcome.shards.sum(shard => shard.records)
  shards = outcome.shards.size
  size = "{counted(records, "record", "records")} and {counted(total, "byte", "bytes")}"
  passes = outcome.plan.rounds.size + 1
  summary = "Cut {size} into {counted(shards, "shard", "shards")}, in {passes} passes."
  if total == 0 { return summary }

  even = "An even shard has {(total / shards).with_commas()} bytes"
  allowed = "a boundary may miss by {F64(tolerance) / 10_000.0}% of that, give or take a record"
  tables = "{comparison(outcome, total)}\n\n{listing(outcome, order, total)}"
  "{summary}\n{even}, and {allowed}.\n\n{tables}"
}

fn counted(count: Int, one: Str, many: Str) -> Text {
  "{count.with_commas()} {if count == 1 { one } else { many }}"
}

fn rows_of(outcome: Outcome) -> List<Row> {
  var rows: List<Row> = [
    Row { title: "equal key ranges", cuts: outcome.baselines.equal_ranges },
    Row { title: "one-shot sampling", cuts: outcome.baselines.one_shot },
  ]
  for i, round in outcome.plan.rounds {
    rows.push(Row {
      title: "round {i + 1}",
      cuts: round.cuts.map(cut => cut.at),
      new_keys: round.new_keys,
      missed: round.cuts.count(cut => cut.kind is :missed),
    })
  }

  // This differs from the last round only where a divided key's target is inside a record.
  var written = List<Size>(), position: Size = 0
  for shard in outcome.shards[..outcome.shards.size - 1] {
    position += shard.bytes
    written.push(position)
  }

  rows.push(Row { title: "as written", cuts: written })
  rows
}

fn balance_of(cuts: [Size], total: Size) -> Balance {
  even = F64(total) / F64(cuts.size + 1)
  var fullest: Size = 0, worst_miss = 0.0, start: Size = 0
  for i, cut in cuts {
    fullest = max(fullest, cut - start)
    worst_miss = max(worst_miss, (F64(cut) / even - F64(i + 1)).abs())
    start = cut
  }

  Balance { fullest: F64(max(fullest, total - start)) / even, worst_miss }
}

fn comparison(outcome: Outcome, total: Size) -> Text {
  rows = rows_of(outcome)
  balances = rows.map(row => balance_of(row.cuts, total))
  longest = balances.map(balance => balance.fullest).max() else panic("there's always a row")

  var cells: List<List<Text>> = [["method", "new keys", "missed", "worst miss", "fullest shard"]]
  for i, row in rows {
    Balance { fullest, worst_miss } = balances[i]
    bar = "#".repeat((fullest / longest * F64(bar_width)).round().to_int_clamped(1, bar_width))
    cells.push([
      row.title,
      count_or_blank(row.new_keys),
      count_or_blank(row.missed),
      "{(worst_miss * 100.0).to_fixed(2)}%",
      "{fullest.to_fixed(3)}x",
      bar,
    ])
  }

  unicode.format_table(cells, [:left, :right, :right, :right, :right]).trim_end()
}

fn count_or_blank(count: Size?) -> Text {
  if count is some(n) { n.with_commas() } else { "" }
}

fn listing(outcome: Outcome, order: Order, total: Size) -> Text {
  shards = outcome.shards.size
  var cells: List<List<Text>> = [["shard", "records", "bytes", "size", "starts"]]
  for i, shard in outcome.shards {
    cells.push([
      shard_files.name_of(i, shards),
      shard.records.with_commas(),
      shard.bytes.with_commas(),
      "{(F64(shard.bytes) * F64(shards) / F64(total)).to_fixed(3)}x",
      if i == 0 or shard.records == 0 { "" } else { describe_cut(outcome.plan, order, i - 1) },
    ])
  }

  unicode.format_table(cells, [:left, :right, :right, :right]).trim_end()
}

// Says where a boundary is, by a counted key beside it.
fn describe_cut(plan: Plan, order: Order, boundary: Size) -> Text {
  cut = plan.cuts[boundary]
  if cut == 0 { return "" }

  slot = plan.survey.slot_at(cut)
  values = sort_keys.values_in(order, plan.survey.keys[(slot - 1) / 2].outline())
  key = values.map(shown).join(", ")
  if not slots.is_key(slot) { return "after {key}" }
  if cut == plan.survey.spans[slot].start { "at {key}" } else { "inside {key}, which is divided" }
}

fn shown(value: Value) -> Text {
  match value {
    :bytes(bytes) => quoted(bytes)
    :number(number) => {
      digits = number.text()
      if digits.size <= max_field_bytes {
        digits
      } else {
        "{digits.first_bytes(max_field_bytes)}..."
      }
    }
  }
}

// The table makes control characters safe to show.
fn quoted(key: [u8]) -> Text {
  if key.size <= max_field_bytes { return "\"{key.utf8_lossy()}\"" }
  "\"{key[..max_field_bytes].trim_partial_char().utf8_lossy()}\"..."
}
