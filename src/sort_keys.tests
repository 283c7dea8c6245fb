import random
import ./helpers { order_of }
import ./order_model

fn whole_key(order: Str, line: [u8]) -> List<u8> { SortKey(order_of(order), line).read(0, 1 << 20) }

fn check_against_model(order: Str, lines: [List<u8>]) {
  choices = order_model.choices_in(order)
  keys = lines.map(line => (whole_key(order, line), order_model.key_of(line, choices)))
  for (ours, our_values) in keys {
    for (theirs, their_values) in keys {
      expect Int(ours > theirs) - Int(ours < theirs)
        == order_model.compare(our_values, their_values, choices)
    }
  }
}

test "each field is compared by itself" {
  expect whole_key("1 2", "a\tz") < whole_key("1 2", "ab\ta")
  expect whole_key("1r 2", "ab\tz") < whole_key("1r 2", "a\ta") < whole_key("1r 2", "a\tb")
  expect whole_key("1n", "007") == whole_key("1n", "7.0")
  expect whole_key("1n 1", "007") < whole_key("1n 1", "7.0")
}

test "sort keys compare as the model's keys do" (seed: u16) {
  var rng = random.new(seed)
  lines = List.filled_by(30, _ => order_model.make_line(edit rng))
  check_against_model(order_model.make_order(edit rng), lines)
}

test "numbers compare exactly, however many digits they have" {
  var lines = List<List<u8>>()
  for size in [19, 125, 126, 127, 255, 256, 265] {
    for digits in ["9".repeat(size), "1{"0".repeat(size)}", "1.{"0".repeat(size)}1"] {
      lines.extend([digits.bytes, "-{digits}".bytes])
    }
  }

  check_against_model(each("1n", "1nr"), lines)
}

test "a piece or a byte of a key is the same as in the whole key" (seed: u16) {
  var rng = random.new(seed)
  line = concat([["", "-{"3".repeat(130)}"][rng.below(2)], order_model.make_line(edit rng)])
  order = order_of(order_model.make_order(edit rng))
  key = SortKey(order, line)
  whole = key.read(0, 1 << 20)
  expect key.size() == whole.size
  for from in 0..whole.size + 2 {
    size = rng.below(14)
    expect key.get(from) == whole.get(from)
    expect key.read(from, size) == whole[min(from, whole.size)..].first_items(size)
  }
}

fn spelled(value: Value) -> List<u8> {
  match value {
    :bytes(bytes) => bytes
    :number(number) => number.text().bytes
  }
}

test "a key gives back the value of each field" (seed: u16) {
  var rng = random.new(seed)
  (order, line) = (order_model.make_order(edit rng), order_model.make_line(edit rng))
  values = values_in(order_of("{order} 1"), whole_key("{order} 1", line))
  for i, choice in order_model.choices_in(order) {
    read_back = order_model.key_of(spelled(values[i]), [order_model.Choice { ..choice, number: 0 }])
    expect order_model.compare(read_back, order_model.key_of(line, [choice]), [choice]) == 0
  }
}

test "an outline has the start of every field" {
  order = order_of(each("1 2n 3n 4n", "1r 2nr 3nr 4nr"))
  line = "{"a".repeat(5000)}\t-00{"7".repeat(5000)}\t-.50"
  expect values_in(order, SortKey(order, line).outline()).map(spelled).join(" ".bytes)
    == "{"a".repeat(64)} -{"7".repeat(64)} -0.5 0".bytes
}
