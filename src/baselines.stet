// The two simpler methods that the report compares with. Each gives the key at which each shard
// after the first would start, and neither divides a key.
import big { Integer }
import ./boundaries { ShardCount }
import ./numbers { Number }
import ./orders { Order, SortField }
import ./samples { Drawn, first_key_bytes }
import ./sort_keys

// A step between numbers has this many more decimal places than any number in the sample.
const extra_places = 20

// Trusts the sample: takes the keys at equal steps through it.
pub fn one_shot_keys(sample: [Drawn], shards: ShardCount) -> List<List<u8>> {
  if sample.is_empty() { return List.filled(shards - 1, []) }

  draws = sample.sum(drawn => drawn.times)
  var keys = List<List<u8>>(), at: Size = 0, draws_before: Size = 0
  for number in 1..shards {
    rank = draws.mul_div(number, shards, :floor) else panic("the rank is below the sample's size")
    while draws_before + sample[at].times <= rank {
      draws_before += sample[at].times
      at += 1
    }

    keys.push(sample[at].key)
  }

  keys
}

// Ignores how common keys are: takes equal steps through the range of the sample's first field.
pub fn equal_range_keys(sample: [Drawn], order: Order, shards: ShardCount) -> List<List<u8>> {
  if sample.is_empty() { return List.filled(shards - 1, []) }
  steps_through(sample, order, shards).map(step => step.first_key(order))
}

// A value of the first field at which a shard would start.
type Step = number(Number) | bytes(Spelling)

// "5", "50" and "500" read as one fraction, so they're all on one step. `full` has all of that
// step's places, and its first `shortest` bytes are what's left without the trailing zeros.
data Spelling { full: List<u8>, shortest: Size }

// A record that's on a step goes to the later shard. So that shard starts at the first key,
// in the chosen order, that such a record could have.
fn Step.first_key(self, order: Order) -> List<u8> {
  match self {
    // A huge step lacks its last digits, so its key is cut before it would end too soon.
    :number(number) => sort_keys.start_for(order, :number(number), first_key_bytes)

    // From the top down, the first fields on a step are those that have all of its places and then
    // go on. So its key is cut before the byte that would end the field.
    :bytes(Spelling { full, .. }) if order.fields[0].is_reversed =>
      sort_keys.start_for(order, :bytes(full), min(full.size, first_key_bytes))

    // From the bottom up, the shortest is first. It's kept whole, even beyond `first_key_bytes`.
    :bytes(Spelling { full, shortest }) => sort_keys.start_for(order, :bytes(full[..shortest]))
  }
}

// The steps from the sample's first key to its last, so under r they go from the top down.
fn steps_through(sample: [Drawn], order: Order, shards: ShardCount) -> List<Step> {
  if order.is_plain() {
    return byte_steps(sample.map(drawn => drawn.key[..]), shards)
  }

  SortField { is_numeric, is_reversed, .. } = order.fields[0]
  if is_numeric {
    values = sample.map(drawn => sort_keys.first_number(drawn.key, is_reversed))
    number_steps(values, shards, if is_reversed { :floor } else { :ceiling })
  } else {
    fields = sample.map(drawn => sort_keys.first_bytes(drawn.key, is_reversed))
    byte_steps(fields.map(field => field[..]), shards)
  }
}

// Takes equal steps from the first of these numbers to the last. If they're rounded toward the
// last, a number with no more places than theirs is on the same side of each as of the exact step.
fn number_steps(sample: [Number], shards: ShardCount, rounding: Round) -> List<Step> {
  (first, last) = (sample[0], sample[sample.size - 1])
  finest = sample.map(number => number.places()).max() else never
  places = min(finest + extra_places, first_key_bytes - max(first.whole_digits, last.whole_digits))
  from = units_of(first, places)
  range = units_of(last, places).sub(from)
  List.filled_by(shards - 1, i => {
    step = range.mul_int(i + 1).div_rounded(Integer.from_int(shards), rounding)
      else panic("there's at least one shard")
    Step.number(number_from_units(from.add(step), places))
  })
}

// Moves the point `places` to the right, or to the left if that's negative, and drops what follows.
fn units_of(number: Number, places: Int) -> Integer {
  size = max(number.whole_digits + places, 0)
  digits = number.digits.utf8_lossy().replace(".", "").first_bytes(size).pad_end(size, '0')
  Integer.parse_decimal("{if number.is_negative { "-" } else { "" }}0{digits}")
    else panic("a number has only digits")
}

// Undoes `units_of`.
fn number_from_units(units: Integer, places: Int) -> Number {
  if units.is_zero() {
    return Number { is_negative: false, whole_digits: 0, digits: [] }
  }

  digits = units.abs().decimal().pad_start(max(places, 0), '0')
  whole = digits.first_bytes(digits.size - places)
  fraction = digits[whole.size..].trim_end_chars("0")
  Number {
    is_negative: units.negative,
    whole_digits: digits.size - places,
    digits: concat([whole, if fraction.is_empty() { "" } else { "." }, fraction]),
  }
}

// Takes equal steps from the first of these fields to the last. They're sorted, up or down.
//
// What follows their common start is read as a fraction, whose digits are the bytes that the sample
// uses there. In base 256, even evenly spread decimal keys would look skewed, which would be
// unfair.
fn byte_steps(sample: [[u8]], shards: ShardCount) -> List<Step> {
  (first, last) = (sample[0], sample[sample.size - 1])
  common = first.common_prefix(last)
  digits = Digits.used_in(sample, common.size)
  from = digits.read(first[common.size..])
  range = digits.read(last[common.size..]) - from
  List.filled_by(shards - 1, i => {
    step = range.mul_div(i + 1, shards, :floor) else panic("a step is within the range")
    Step.bytes(digits.spell(from + step, common))
  })
}

// The bytes that serve as digits, in order, and how many places of them fit in an Int.
data Digits { alphabet: List<u8>, places: Size }

fn Digits.used_in(sample: [[u8]], from: Size) -> Digits {
  var is_used = [false; 256]
  for key in sample {
    for byte in key[from..] { is_used[byte] = true }
  }

  // A base has at least two digits.
  if is_used.count(used => used) < 2 { (is_used[0], is_used[255]) = (true, true) }

  var alphabet = List<u8>()
  for byte, used in is_used {
    if used { alphabet.push(u8(byte)) }
  }

  var places: Size = 0, room = Int.max_value()
  while room >= alphabet.size {
    room /= alphabet.size
    places += 1
  }

  Digits { alphabet, places }
}

// Reads a fraction, in units of its last place.
fn Digits.read(self, bytes: [u8]) -> Int {
  var number = 0
  for place in 0..@places {
    digit = if bytes.get(place) is some(byte) {
      @alphabet.partition_point(b => b < byte)
    } else {
      0
    }

    number = number * @alphabet.size + digit
  }

  number
}

// Spells such a fraction, after the common start.
fn Digits.spell(self, fraction: Int, common: [u8]) -> Spelling {
  var full = copy common, shortest: Size = common.size, rest = fraction
  full.grow_by(@places, 0)
  for at in reverse common.size..full.size {
    digit = rest % @alphabet.size
    full[at] = @alphabet[digit]
    if digit > 0 { shortest = max(shortest, at + 1) }
    rest /= @alphabet.size
  }

  Spelling { full, shortest }
}
