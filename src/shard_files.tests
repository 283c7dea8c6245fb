import system { FakeDisk }

with Fs, Disk, FileInfo, FileControl = FakeDisk.new()

type ShardNumber = Int where 0 <= it < 3
type Memory = Int where 3 <= it <= 60

test name_of {
  0, 1   => "part-0"
  9, 10  => "part-9"
  7, 101 => "part-007"
}

test "each shard gets its records in order, whatever the buffers' size" (
  records: List<(ShardNumber, List<u8>)>,
  memory_bytes: Memory,
) {
  sizes = save_with("out", 3, memory_bytes, (edit writer) => {
    for (shard, record) in records { writer.add(shard, record) }
    expect writer.buffers.size <= memory_bytes
    writer.sizes()
  })

  expect io.list_names("out") == ["shards"]
  for shard in 0..3 {
    own = records.filter(pair => pair.0 == shard)
    expected = own.flat_map(pair => pair.1)
    expect io.read("out/shards/part-{shard}") == expected
    expect sizes[shard] == ShardSize { records: own.size, bytes: expected.size }
  }
}

fn save_one(record: Str) {
  save_with("out", 1, 4, (edit writer) => writer.add(0, record))
}

test "earlier shards are never replaced" {
  save_one("old\n")
  expect save_one("new\n") fails io.Error { reason: :exists, .. }
  expect io.read_text("out/shards/part-0") == "old\n"
}

test "nothing of a killed run gets into the next one's shards" {
  io.make_folders(draft_in("out"))
  for name in ["part-0", "part-1"] { io.save("{draft_in("out")}/{name}", "left over\n") }
  save_one("a\n")
  expect io.list_names("out/shards") == ["part-0"]
  expect io.read_text("out/shards/part-0") == "a\n"
}

test "a full disk leaves nothing behind" {
  Fs.free_bytes = 6
  expect save_one("a long record\n") fails io.Error { reason: :full, .. }
  expect io.list_names("out").is_empty()
}
