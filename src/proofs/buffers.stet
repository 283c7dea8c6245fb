// Why copying into one shard's buffer adds to its bytes, and leaves the others' alone.
part of shard_files

// Whether the buffers are in order and apart.
spec fn are_laid_out(shards: [Shard], buffer_bytes: Int, all_bytes: Int) -> Bool {
  (every shard in shards {
    0 <= shard.end - buffer_bytes <= shard.next <= shard.end <= all_bytes
  })
    and every later in 0..shards.size {
      every i in 0..later { shards[i].end <= shards[later].end - buffer_bytes }
    }
}

spec fn held_in(shard: Shard, buffer_bytes: Int, buffers: [u8]) -> [u8] {
  start = shard.end - buffer_bytes
  if 0 <= start <= shard.next <= buffers.size { buffers[start..shard.next] } else { [] }
}

proof fn texts_join(text: [u8], starts: [Size], to: [Size], middle: Int, end: Int, shard: Int) {
  require 0 <= middle <= end <= to.size, end < starts.size
  decreases end
  claim text_for(text, starts, to, 0, middle, shard)
      + text_for(text, starts, to, middle, end, shard)
    == text_for(text, starts, to, 0, end, shard)

  if middle < end { texts_join(text, starts, to, middle, end - 1, shard) }
}
