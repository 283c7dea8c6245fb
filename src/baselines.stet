// The two simpler methods that the report compares with. Each gives the key at which each shard
// after the first would start, and neither divides a key.
import big { Integer }
import ./boundaries { ShardCount }
import ./numbers { Number }
import ./orders { Order }
import ./samples { Drawn, first_key_bytes }
import ./sort_keys

// A step between numbers has this many more decimal places than any number in the sample.
const extra_places = 20

// Trusts the sample: takes the keys at equal steps through it.
pub fn one_shot_keys(sample: [Drawn], shards: ShardCount) -> List<List<u8>> {
  if sample.is_empty() { return List.filled(shards - 1, []) }

  draws = sample.sum(drawn => drawn.times)
  var keys = List<List<u8>>(), at: Size = 0, draws_before: Size = 0
  for number in 1..shards {
    rank = draws.mul_div(number, shards, :floor) else panic("the rank is below the sample's size")
    while draws_before + sample[at].times <= rank {
      draws_before += sample[at].times
      at += 1
    }

    keys.push(sample[at].key)
  }

  keys
}

// Ignores how common keys are: takes equal steps through the range of the sample's first field.
pub fn equal_range_keys(sample: [Drawn], order: Order, shards: ShardCount) -> List<List<u8>> {
  if sample.is_empty() { return List.filled(shards - 1, []) }
  if order.is_plain() {
    return byte_steps(sample.map(drawn => drawn.key[..]), shards)
  }

  is_reversed = order.fields[0].is_reversed
  if order.fields[0].is_numeric {
    values = sample.map(drawn => sort_keys.first_number(drawn.key, is_reversed))

    // A huge step lacks its last digits, so its key is cut before it would end too soon.
    return number_steps(values, shards, if is_reversed { :floor } else { :ceiling }).map(
      step => copy sort_keys.start_for(:number(step), is_reversed).first_items(first_key_bytes)
    )
  }

  var fields = sample.map(drawn => sort_keys.first_bytes(drawn.key, is_reversed))
  if not is_reversed {
    steps = byte_steps(fields.map(field => field[..]), shards)
    return steps.map(step => sort_keys.start_for(:bytes(step), false))
  }

  // From the top down, the first fields on a step are those that have all of its places and then
  // go on. So its key is cut before the byte that would end the field.
  fields.reverse()
  steps = byte_steps(fields.map(field => field[..]), shards, keeps_zeros: true)
  steps.reversed().map(step => {
    key = sort_keys.start_for(:bytes(step), true)
    copy key.first_items(min(step.size, first_key_bytes))
  })
}

// Takes equal steps from the first of these numbers to the last. If they're rounded toward the
// last, a number with no more places than theirs is on the same side of each as of the exact step.
fn number_steps(sample: [Number], shards: ShardCount, rounding: Round) -> List<Number> {
  (first, last) = (sample[0], sample[sample.size - 1])
  finest = sample.map(number => number.places()).max() else never
  places = min(finest + extra_places, first_key_bytes - max(first.whole_digits, last.whole_digits))
  from = units_of(first, places)
  range = units_of(last, places).sub(from)
  List.filled_by(shards - 1, i => {
    step = range.mul_int(i + 1).div_rounded(Integer.from_int(shards), rounding)
      else panic("there's at least one shard")
    number_of(from.add(step), places)
  })
}

// Moves the point `places` to the right, or to the left if that's negative, and drops what follows.
fn units_of(number: Number, places: Int) -> Integer {
  size = max(number.whole_digits + places, 0)
  digits = number.digits.utf8_lossy().replace(".", "").first_bytes(size).pad_end(size, '0')
  Integer.parse_decimal("{if number.is_negative { "-" } else { "" }}0{digits}")
    else panic("a number has only digits")
}

fn number_of(units: Integer, places: Int) -> Number {
  if units.is_zero() {
    return Number { is_negative: false, whole_digits: 0, digits: [] }
  }

  digits = units.abs().decimal().pad_start(max(places, 0), '0')
  whole = digits.first_bytes(digits.size - places)
  fraction = digits[whole.size..].trim_end_chars("0")
  Number {
    is_negative: units.negative,
    whole_digits: digits.size - places,
    digits: concat([whole, if fraction.is_empty() { "" } else { "." }, fraction]),
  }
}

// Takes equal steps from the lowest of these sorted keys to the highest.
//
// What follows their common start is read as a fraction, whose digits are the bytes that the sample
// uses there. In base 256, even evenly spread decimal keys would look skewed, which would be
// unfair.
fn byte_steps(sample: [[u8]], shards: ShardCount, keeps_zeros: Bool = false) -> List<List<u8>> {
  lowest = sample[0]
  highest = sample[sample.size - 1]
  common = lowest.common_prefix(highest)
  digits = Digits.used_in(sample, common.size)
  low = digits.number_of(lowest[common.size..])
  high = digits.number_of(highest[common.size..])
  List.filled_by(shards - 1, i => {
    step = (high - low).mul_div(i + 1, shards, :floor) else panic("a step is within the range")
    concat([common, digits.bytes_of(low + step, keeps_zeros)])
  })
}

// The bytes that serve as digits, in order, and how many places of them fit in an Int.
data Digits { alphabet: List<u8>, places: Size }

fn Digits.used_in(sample: [[u8]], from: Size) -> Digits {
  var is_used = [false; 256]
  for key in sample {
    for byte in key[from..] { is_used[byte] = true }
  }

  // A base has at least two digits.
  if is_used.count(used => used) < 2 { (is_used[0], is_used[255]) = (true, true) }

  var alphabet = List<u8>()
  for byte, used in is_used {
    if used { alphabet.push(u8(byte)) }
  }

  var places: Size = 0, room = Int.max_value()
  while room >= alphabet.size {
    room /= alphabet.size
    places += 1
  }

  Digits { alphabet, places }
}

fn Digits.number_of(self, bytes: [u8]) -> Int {
  var number = 0
  for place in 0..@places {
    digit = if bytes.get(place) is some(byte) {
      @alphabet.partition_point(b => b < byte)
    } else {
      0
    }

    number = number * @alphabet.size + digit
  }

  number
}

// "5" and "500" are one fraction. Without trailing zeros, it's spelled as the lowest such key.
fn Digits.bytes_of(self, number: Int, keeps_zeros: Bool) -> List<u8> {
  var bytes = List<u8>(), rest = number
  for _ in 0..@places {
    digit = rest % @alphabet.size
    if keeps_zeros or digit > 0 or not bytes.is_empty() { bytes.push(@alphabet[digit]) }
    rest /= @alphabet.size
  }

  bytes.reverse()
  bytes
}
