// Why copying into one shard's buffer adds to its bytes, and leaves the others' alone.
part of shard_files

// Whether the buffers are in order and apart.
spec fn are_laid_out(shards: [Shard], buffer_bytes: Int, all_bytes: Int) -> Bool {
  (every shard in shards {
    0 <= shard.end - buffer_bytes <= shard.next <= shard.end <= all_bytes
  })
    and every later in 0..shards.size {
      every i in 0..later { shards[i].end <= shards[later].end - buffer_bytes }
    }
}

spec fn held_in(shard: Shard, buffer_bytes: Int, buffers: [u8]) -> [u8] {
  start = shard.end - buffer_bytes
  if 0 <= start <= shard.next <= buffers.size { buffers[start..shard.next] } else { [] }
}

// The free part of the shard's own buffer may have anything after the piece.
proof fn holds_more(
  shards: [Shard],
  buffers: [u8],
  new_shards: [Shard],
  new_buffers: [u8],
  buffer_bytes: Int,
  number: Int,
  piece: [u8],
) {
  require are_laid_out(shards, buffer_bytes, buffers.size), 0 <= number < shards.size
  require new_shards.size == shards.size, new_buffers.size == buffers.size

  spec next = shards[number].next

  require next + piece.size <= shards[number].end
  require every i, shard in shards {
    new_shards[i].end == shard.end
      and new_shards[i].next == shard.next + if i == number { piece.size } else { 0 }
  }

  require every at in 0..buffers.size {
    next <= at < shards[number].end or new_buffers[at] == buffers[at]
  }

  require new_buffers[next..next + piece.size] == piece

  claim are_laid_out(new_shards, buffer_bytes, new_buffers.size)
  claim every i, shard in shards {
    held_in(new_shards[i], buffer_bytes, new_buffers)
      == held_in(shard, buffer_bytes, buffers) + if i == number { piece } else { [] }
  } by {
    start = shard.end - buffer_bytes
    prove new_buffers[start..shard.next] == buffers[start..shard.next]
  }
}

proof fn texts_join(text: [u8], starts: [Size], to: [Size], middle: Int, end: Int, shard: Int) {
  require 0 <= middle <= end <= to.size, end < starts.size
  decreases end
  claim text_for(text, starts, to, 0, middle, shard)
      + text_for(text, starts, to, middle, end, shard)
    == text_for(text, starts, to, 0, end, shard)

  if middle < end { texts_join(text, starts, to, middle, end - 1, shard) }
}
