import random
import system { FakeDisk }
import unix { FakeProcess }
import ./output { save_with }

// Two shards' files stay open, and a third is opened for each write.
pub fn few_files() -> FakeProcess { FakeProcess { limits: Map.of_pairs([(:files, (20, 20))]) } }

with Fs, Disk, FileInfo, FileControl = FakeDisk.new(), Process = few_files()

// Lets other modules' tests add one record at a time.
pub fn add(edit writer: Writer, shard: Size, record: [u8]) { writer.add(shard, record) }

type ShardNumber = Int where 0 <= it < 3
type Memory = Int where 3 <= it <= 60

test name_of {
  0, 1   => "part-0"
  9, 10  => "part-9"
  7, 101 => "part-007"
}

test "each shard gets its records in order, whatever the buffers' size" (
  records: List<(ShardNumber, List<u8>)>,
  memory_bytes: Memory,
) {
  sizes = save_with("out", 3, memory_bytes, (edit writer) => {
    for (shard, record) in records { writer.add(shard, record) }
    expect writer.buffers.size <= memory_bytes
    writer.sizes()
  })

  expect io.list_names("out") == ["shards"]
  for shard in 0..3 {
    own = records.filter(pair => pair.0 == shard)
    expected = own.flat_map(pair => pair.1)
    expect io.read("out/shards/part-{shard}") == expected
    expect sizes[shard] == ShardSize { records: own.size, bytes: expected.size }
  }
}

test "a batch is written just as its records would be one at a time" (seed: u16) {
  var rng = random.new(seed), text = List<u8>(), starts: List<Size> = [0], shards = List<Size>()
  var expected = List.filled(3, List<u8>())
  longest = [16, 17, 32, 33, 64, 65, 128, 129, 160, 161, 400][rng.below(11)]
  for _ in 0..rng.below(60) {
    record = List.filled_by(min(rng.below(2 * longest), longest), _ => u8(rng.below(256)))
    shard = rng.below(3)
    text.extend(record)
    starts.push(text.size)
    shards.push(shard)
    expected[shard].extend(record)
  }

  sizes = save_with("out", 3, 3 + rng.below(2000), (edit writer) => {
    writer.reserve([1000, 1000, 9000])
    writer.add_all(text, starts, shards)
    writer.sizes()
  })

  for shard in 0..3 {
    expect io.read("out/shards/part-{shard}") == expected[shard]
    expect sizes[shard].records == shards.count(other => other == shard)
  }
}
