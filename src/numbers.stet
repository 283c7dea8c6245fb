// Reads the number at the start of a field. It's never converted, so it's exact at any length.

must not panic

const blanks = ascii_set(" \t")
const digits = ascii_set("0123456789")

// Without its sign and its needless zeros, a number is field[start..end]. So "007.50" has "7.5",
// "0.5" has ".5", and 0 has nothing. The digits before `point` are its whole part.
pub data Numeral { is_negative: Bool, start: Size, point: Size, end: Size }
  where start <= point <= end

pub inline fn find_in(field: [u8]) -> Numeral {
  claim result.end <= field.size

  sign = field.skip(0, blanks)
  has_minus = field.get(sign) == '-'
  start = field.skip(sign + Int(has_minus), "0")
  point = field.skip(start, digits)
  var end = point
  if field.get(point) == '.' {
    fraction = field[point + 1..field.skip(point + 1, digits)]
    if fraction.find_last_where(digit => digit != '0') is some(last) { end = point + last + 2 }
  }

  Numeral { is_negative: has_minus and start < end, start, point, end }
}

// A numeral's bytes, with any point, or just the first of them if it's very long.
pub data Number { is_negative: Bool, whole_digits: Size, digits: List<u8> }

pub fn Number.text(self) -> Text {
  sign = if @is_negative { "-" } else { "" }
  "{sign}{if @whole_digits == 0 { "0" } else { "" }}{@digits.utf8_lossy()}"
}
