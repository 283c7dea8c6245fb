import ./helpers { order_of }

fn sample_of(draws: [(Str, Size)]) -> List<Drawn> {
  draws.map(((key, times)) => Drawn { key: key.bytes, times })
}

fn joined(keys: [List<u8>]) -> Text { keys.map(key => key.utf8_lossy()).join(" ") }

test "one-shot sampling takes the sample's quantiles" {
  expect joined(one_shot_keys(sample_of([("a", 1), ("b", 1), ("c", 1), ("d", 1)]), 4)) == "b c d"
  expect joined(one_shot_keys(sample_of([("a", 1), ("b", 5), ("c", 2)]), 4)) == "b b c"
}

test "equal ranges of decimal keys are equal ranges of numbers" {
  sample = sample_of([("id-0000", 90), ("id-1234", 1), ("id-5679", 1), ("id-8000", 1)])
  expect joined(equal_range_keys(sample, Order {}, 4)) == "id-2 id-4 id-6"
  expect joined(equal_range_keys(sample, Order {}, 5)) == "id-16 id-32 id-48 id-64"
}

type FewShards = Int where 1 <= it <= 20

test "both give a key for each boundary, in order" (keys: List<List<u8>>, shards: FewShards) {
  var distinct = keys.sorted()
  distinct.dedup()
  sample = distinct.map(key => Drawn { key, times: key.size + 1 })
  for splitters in [one_shot_keys(sample, shards), equal_range_keys(sample, Order {}, shards)] {
    expect splitters.size == shards - 1 and splitters.is_sorted()
  }
}

fn key_of(order: Order, line: Str) -> List<u8> {
  sort_keys.SortKey(order, line).read(0, first_key_bytes)
}

fn range_keys_of(order: Order, lines: [Text], shards: Int) -> List<List<u8>> {
  keys = lines.map(line => key_of(order, line)).sorted()
  equal_range_keys(keys.map(key => Drawn { key, times: 1 }), order, shards)
}

fn number_steps_of(order: Str, lines: [Text], shards: Int) -> Text {
  keys = range_keys_of(order_of(order), lines, shards)
  keys.map(key => sort_keys.first_number(key, order.has('r')).text()).join(" ")
}

test "equal ranges of a number are equal steps in value" {
  expect number_steps_of("1n", ["-20", "3", "100"], 3) == "20 60"
  expect number_steps_of("1n 2", ["-1\tz", "1\ta"], 4) == "-0.5 0 0.5"
  expect number_steps_of("1nr", ["0.001", "0.004"], 3) == "0.003 0.002"
  expect number_steps_of("1n", ["18446744073709551615", "18446744073709551617"], 2)
    == "18446744073709551616"
}

test "a step is rounded toward the later shard" {
  expect number_steps_of("1n", ["0", "1"], 3) == "0.33333333333333333334 0.66666666666666666667"
  expect number_steps_of("1nr", ["0", "1"], 3) == "0.66666666666666666666 0.33333333333333333333"
}

test "a step between huge numbers has their size" {
  order = order_of(each("1n", "1nr"))
  zeros = "0".repeat(each(200, 1010, 1024, 5000))
  expect range_keys_of(order, ["-3{zeros}", "3{zeros}"], 3).sorted()
    == [key_of(order, "-1{zeros}"), key_of(order, "1{zeros}")].sorted()
}

test "in reverse, bytes take the same steps from the top down" {
  keys = range_keys_of(order_of("1r 2"), ["id-0000\tz", "id-1234", "id-5679", "id-8000\tx"], 5)
  expect keys.map(key => sort_keys.first_bytes(key, true).utf8_lossy())
    == [64, 48, 32, 16].map(step => "id-{step}{"0".repeat(16)}")
}
