fn sample_of(draws: [(Str, Size)]) -> List<Drawn> {
  draws.map(((key, times)) => Drawn { key: key.bytes, times })
}

fn joined(keys: [List<u8>]) -> Text { keys.map(key => key.utf8_lossy()).join(" ") }

test "one-shot sampling takes the sample's quantiles" {
  expect joined(one_shot_keys(sample_of([("a", 1), ("b", 1), ("c", 1), ("d", 1)]), 4)) == "b c d"
  expect joined(one_shot_keys(sample_of([("a", 1), ("b", 5), ("c", 2)]), 4)) == "b b c"
}

test "equal ranges of decimal keys are equal ranges of numbers" {
  sample = sample_of([("id-0000", 90), ("id-1234", 1), ("id-5679", 1), ("id-8000", 1)])
  expect joined(equal_range_keys(sample, 4)) == "id-2 id-4 id-6"
  expect joined(equal_range_keys(sample, 5)) == "id-16 id-32 id-48 id-64"
}

type FewShards = Int where 1 <= it <= 20

test "both give a key for each boundary, in order" (keys: List<List<u8>>, shards: FewShards) {
  var distinct = keys.sorted()
  distinct.dedup()
  sample = distinct.map(key => Drawn { key, times: key.size + 1 })
  for splitters in [one_shot_keys(sample, shards), equal_range_keys(sample, shards)] {
    expect splitters.size == shards - 1 and splitters.is_sorted()
  }
}
