// Reads the number at the start of a field. It's never converted, so it's exact at any length.

must not panic

const blanks = ascii_set(" \t")
const zeros = ascii_set("0")
const digits = ascii_set("0123456789")

spec fn has_minus(field: [u8]) -> Bool { field.get(field.skip(0, blanks)) == '-' }

spec fn whole_start(field: [u8]) -> Int {
  field.skip(field.skip(0, blanks) + Int(has_minus(field)), zeros)
}

// The digits before the point, without leading zeros.
pub spec fn whole_of(field: [u8]) -> [u8] {
  field[whole_start(field)..field.skip(whole_start(field), digits)]
}

// The digits after the point, without trailing zeros.
pub spec fn fraction_of(field: [u8]) -> [u8] {
  point = field.skip(whole_start(field), digits)
  if field.get(point) != '.' { return [] }
  fraction = field[point + 1..field.skip(point + 1, digits)]
  if fraction.find_last_where(digit => digit != '0') is some(last) {
    fraction[..last + 1]
  } else {
    []
  }
}

pub spec fn numeral_of(field: [u8]) -> [u8] {
  whole_of(field) + if fraction_of(field).size == 0 { [] } else { ['.'] + fraction_of(field) }
}

pub spec fn is_below_zero(field: [u8]) -> Bool { has_minus(field) and numeral_of(field).size > 0 }

// Without its sign and its needless zeros, a number is field[start..end]. So "007.50" has "7.5",
// "0.5" has ".5", and 0 has nothing. The digits before `point` are its whole part.
pub data Numeral { is_negative: Bool, start: Size, point: Size, end: Size }
  where start <= point <= end

pub inline fn find_in(field: [u8]) -> Numeral {
  claim result.end <= field.size, field[result.start..result.end] == numeral_of(field)
  claim result.point - result.start == whole_of(field).size,
    result.is_negative == is_below_zero(field)

  sign = field.skip(0, blanks)
  is_signed = field.get(sign) == '-'
  start = field.skip(sign + Int(is_signed), zeros)
  point = field.skip(start, digits)
  var end = point
  if field.get(point) == '.' {
    fraction = field[point + 1..field.skip(point + 1, digits)]
    if fraction.find_last_where(digit => digit != '0') is some(last) { end = point + last + 2 }
  }

  Numeral { is_negative: is_signed and start < end, start, point, end }
}

// A numeral's bytes, with any point, or just the first of them if it's very long.
pub data Number { is_negative: Bool, whole_digits: Size, digits: List<u8> }

pub fn Number.text(self) -> Text {
  sign = if @is_negative { "-" } else { "" }
  "{sign}{if @whole_digits == 0 { "0" } else { "" }}{@digits.utf8_lossy()}"
}

// How many digits it has after the point.
pub fn Number.places(self) -> Size { max(@digits.size - @whole_digits - 1, 0) }
