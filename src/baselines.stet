// The two simpler methods that the report compares with. Each gives the key at which each shard
// after the first would start, and neither divides a key.
import ./boundaries { ShardCount }
import ./samples { Drawn }

// Trusts the sample: takes the keys at equal steps through it.
pub fn one_shot_keys(sample: [Drawn], shards: ShardCount) -> List<List<u8>> {
  if sample.is_empty() { return List.filled(shards - 1, []) }

  draws = sample.sum(drawn => drawn.times)
  var keys = List<List<u8>>(), at: Size = 0, draws_before: Size = 0
  for number in 1..shards {
    rank = draws.mul_div(number, shards, :floor) else panic("the rank is below the sample's size")
    while draws_before + sample[at].times <= rank {
      draws_before += sample[at].times
      at += 1
    }

    keys.push(sample[at].key)
  }

  keys
}

// Ignores how common keys are: takes equal steps from the sample's lowest key to its highest.
//
// What follows their common start is read as a fraction, whose digits are the bytes that the sample
// uses there. In base 256, even evenly spread decimal keys would look skewed, which would be
// unfair.
pub fn equal_range_keys(sample: [Drawn], shards: ShardCount) -> List<List<u8>> {
  if sample.is_empty() { return List.filled(shards - 1, []) }

  lowest = sample[0].key
  highest = sample[sample.size - 1].key
  common = lowest.common_prefix(highest)
  digits = Digits.used_in(sample, common.size)
  low = digits.number_of(lowest[common.size..])
  high = digits.number_of(highest[common.size..])
  List.filled_by(shards - 1, i => {
    step = (high - low).mul_div(i + 1, shards, :floor) else panic("a step is within the range")
    concat([common, digits.bytes_of(low + step)])
  })
}

// The bytes that serve as digits, in order, and how many places of them fit in an Int.
data Digits { alphabet: List<u8>, places: Size }

fn Digits.used_in(sample: [Drawn], from: Size) -> Digits {
  var is_used = [false; 256]
  for drawn in sample {
    for byte in drawn.key[from..] { is_used[byte] = true }
  }

  // A base has at least two digits.
  if is_used.count(used => used) < 2 { (is_used[0], is_used[255]) = (true, true) }

  var alphabet = List<u8>()
  for byte, used in is_used {
    if used { alphabet.push(u8(byte)) }
  }

  var places: Size = 0, room = Int.max_value()
  while room >= alphabet.size {
    room /= alphabet.size
    places += 1
  }

  Digits { alphabet, places }
}

fn Digits.number_of(self, bytes: [u8]) -> Int {
  var number = 0
  for place in 0..@places {
    digit = if bytes.get(place) is some(byte) {
      @alphabet.partition_point(b => b < byte)
    } else {
      0
    }

    number = number * @alphabet.size + digit
  }

  number
}

// Trailing zeros are left off, or the key "5" would sort before the equal fraction "500".
fn Digits.bytes_of(self, number: Int) -> List<u8> {
  var bytes = List<u8>(), rest = number
  for _ in 0..@places {
    digit = rest % @alphabet.size
    if digit > 0 or not bytes.is_empty() { bytes.push(@alphabet[digit]) }
    rest /= @alphabet.size
  }

  bytes.reverse()
  bytes
}
