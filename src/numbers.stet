// Reads the number at the start of a field. It's never converted, so it's exact at any length.
part proofs/numbers

must not panic

const blanks = ascii_set(" \t")
const zeros = ascii_set("0")
const digits = ascii_set("0123456789")

spec fn has_minus(field: [u8]) -> Bool { field.get(field.skip(0, blanks)) == '-' }

spec fn whole_start(field: [u8]) -> Int {
  field.skip(field.skip(0, blanks) + Int(has_minus(field)), zeros)
}

// The digits before the point, without leading zeros.
pub spec fn whole_of(field: [u8]) -> [u8] {
  opaque

  claim is_whole_part(result), result.size <= field.size

  field[whole_start(field)..field.skip(whole_start(field), digits)]
}

// The digits after the point, without trailing zeros.
pub spec fn fraction_of(field: [u8]) -> [u8] {
  opaque

  claim is_fraction(result)

  point = field.skip(whole_start(field), digits)
  if field.get(point) != '.' { return [] }
  fraction = field[point + 1..field.skip(point + 1, digits)]
  if fraction.find_last_where(digit => digit != '0') is some(last) {
    fraction[..last + 1]
  } else {
    []
  }
}

pub spec fn numeral_of(field: [u8]) -> [u8] {
  claim every byte in result { byte != '\n' }

  with_point(whole_of(field), fraction_of(field))
}

spec fn with_point(whole: [u8], fraction: [u8]) -> [u8] {
  whole + if fraction.size == 0 { [] } else { ['.'] + fraction }
}

pub spec fn is_below_zero(field: [u8]) -> Bool { has_minus(field) and numeral_of(field).size > 0 }

// The whole number that the first `count` digits spell, with zeros after the last.
spec fn value_of(spelling: [u8], count: Int) -> Int {
  decreases count

  if count <= 0 {
    0
  } else {
    10 * value_of(spelling, count - 1) + digit_at(spelling, count - 1)
  }
}

spec fn digit_at(spelling: [u8], at: Int) -> Int {
  if 0 <= at < spelling.size { Int(spelling[at]) - Int('0') } else { 0 }
}

// The field's number, with its point moved some places to the right.
spec fn scaled(field: [u8], places: Int) -> Int {
  size = value_of(whole_of(field) + fraction_of(field), whole_of(field).size + places)
  if has_minus(field) { -size } else { size }
}

// Whether one field's number is less than another's, in exact arithmetic.
pub spec fn is_less(a: [u8], b: [u8]) -> Bool {
  opaque

  places = max(fraction_of(a).size, fraction_of(b).size)
  scaled(a, places) < scaled(b, places)
}

// Without its sign and its needless zeros, a number is field[start..end]. So "007.50" has "7.5",
// "0.5" has ".5", and 0 has nothing. The digits before `point` are its whole part.
pub data Numeral { is_negative: Bool, start: Size, point: Size, end: Size }
  where start <= point <= end

pub inline fn find_in(field: [u8]) -> Numeral {
  claim result.end <= field.size, field[result.start..result.end] == numeral_of(field)
  claim result.point - result.start == whole_of(field).size,
    result.is_negative == is_below_zero(field)

  sign = field.skip(0, blanks)
  is_signed = field.get(sign) == '-'
  start = field.skip(sign + Int(is_signed), zeros)
  point = field.skip(start, digits)
  var end = point
  if field.get(point) == '.' {
    fraction = field[point + 1..field.skip(point + 1, digits)]
    if fraction.find_last_where(digit => digit != '0') is some(last) { end = point + last + 2 }
  }

  Numeral { is_negative: is_signed and start < end, start, point, end }
}

// A numeral's bytes, with any point, or just the first of them if it's very long.
pub data Number { is_negative: Bool, whole_digits: Size, digits: List<u8> }

pub fn Number.text(self) -> Text {
  sign = if @is_negative { "-" } else { "" }
  "{sign}{if @whole_digits == 0 { "0" } else { "" }}{@digits.utf8_lossy()}"
}

// How many digits it has after the point.
pub fn Number.places(self) -> Size { max(@digits.size - @whole_digits - 1, 0) }
