part of words

// How many of their first seven bytes two keys share.
spec fn shared_digits(a: [u8], b: [u8]) -> Int {
  claim 0 <= result <= step_bytes, result <= a.size, result <= b.size
  claim every i in 0..result { a[i] == b[i] }
  claim result == step_bytes or result == a.size or result == b.size or a[result] != b[result]

  most = min(step_bytes, min(a.size, b.size))
  range_list(0, most).find_where(i => a[i] != b[i]) else most
}

spec fn byte_if(bytes: u64, k: u8, size: u8) -> Int {
  require k < 8

  if k < size { u8.wrap(bytes >> (8 * k)) } else { 0 }
}

// The word of a key that has `size` of these bytes.
spec fn word_in(bytes: u64, size: u8) -> Int {
  (byte_if(bytes, 0, size) << 56)
    + (byte_if(bytes, 1, size) << 48)
    + (byte_if(bytes, 2, size) << 40)
    + (byte_if(bytes, 3, size) << 32)
    + (byte_if(bytes, 4, size) << 24)
    + (byte_if(bytes, 5, size) << 16)
    + (byte_if(bytes, 6, size) << 8)
    + size
}

proof fn swaps_bytes(bytes: u64, size: u8) {
  require size <= 8, u8.wrap(bytes >> 56) == 0
  claim bytes.swap_bytes() | u64(size) == word_in(bytes, 8) - 8 + size by bits
}

proof fn packs_bytes(bytes: u64, delimiter: u8, size: u8) {
  require size <= 8
  require every k in 0..8 {
    if k <= size {
      records.ends_key(u8.wrap(bytes >> (8 * k)), delimiter) == (k == size)
    }
  }

  claim packed(bytes, delimiter) == word_in(bytes, size) by { cases size }
}
