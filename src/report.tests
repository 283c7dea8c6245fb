import io
import system { FakeDisk }
import unix { FakeProcess }
import ./dataset
import ./orders { Order }
import ./sharding { Settings }

with Fs, Disk, FileInfo, FileControl = FakeDisk.new(), Process = FakeProcess.new()

expect balance_of([], 10) == Balance { fullest: 1.0, worst_miss: 0.0 }
expect balance_of([2, 4, 6], 16) == Balance { fullest: 2.5, worst_miss: 1.5 }

// Otherwise a long field would look whole.
expect max_field_bytes < sort_keys.outline_bytes

test "a long key is shortened between characters" {
  expect quoted("a" + "é".repeat(40)) == "\"a{"é".repeat(29)}\"..."
}

// The keys are the numbers below 2,000, once each, so the key k starts at byte 5k.
fn check_rows_and_starts(seed: Int) {
  io.save("in", List.filled_by(2000, i => "{(i * 7919 % 2000).zero_pad(4)}\n").join(""))
  settings = Settings {
    order: Order {},
    shards: 4,
    tolerance: 0,
    samples_per_shard: 1,
    memory_bytes: 4096,
    seed,
  }

  outcome = sharding.run(dataset.open("in"), "out", settings)

  rounds = rows_of(outcome).filter(row => row.missed is not none)
  expect rounds.size > 1
  for row in rounds {
    expect row.missed == [0, 1, 2].count(i => row.cuts[i] != 2500 * (i + 1))
  }

  for i in 1..4 {
    expect ["at \"{(500 * i).zero_pad(4)}\"", "after \"{(500 * i - 1).zero_pad(4)}\""].has(
      describe_cut(outcome.plan, Order {}, i - 1)
    )
  }
}

test "each round's row and each shard's start are true" (seed: u8) { check_rows_and_starts(seed) }

// With this seed, one of the equal ranges' keys falls exactly on a target.
test "a boundary isn't named by a made-up key" { check_rows_and_starts(169) }
