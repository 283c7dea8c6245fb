// Why numbers can be compared by their signs, their counts of whole digits and then their bytes.
part of numbers

spec fn are_digits(bytes: [u8]) -> Bool {
  every byte in bytes { '0' <= byte <= '9' }
}

spec fn is_whole_part(bytes: [u8]) -> Bool { are_digits(bytes) and bytes.first() != '0' }
spec fn is_fraction(bytes: [u8]) -> Bool { are_digits(bytes) and bytes.last() != '0' }

proof fn zero_has_only_zeros(a: [u8], count: Int) {
  require are_digits(a)
  decreases count
  claim value_of(a, count) >= 0
  claim if a.size == 0 { value_of(a, count) == 0 }
  claim if value_of(a, count) == 0 {
    every at in 0..count { digit_at(a, at) == 0 }
  }

  if count > 0 { zero_has_only_zeros(a, count - 1) }
}

proof fn more_digits_are_more(a: [u8], a_count: Int, b: [u8], b_count: Int) {
  require are_digits(a), are_digits(b), 0 <= a_count < b_count, digit_at(b, 0) > 0
  decreases a_count
  claim value_of(a, a_count) < value_of(b, b_count)

  if a_count > 0 {
    more_digits_are_more(a, a_count - 1, b, b_count - 1)
  } else {
    zero_has_only_zeros(b, b_count)
  }
}

// How many of the first `count` digits come before the first that differs.
spec fn shared_digits(a: [u8], b: [u8], count: Int) -> Int {
  decreases count
  claim 0 <= result <= max(count, 0), every at in 0..result { digit_at(a, at) == digit_at(b, at) }
  claim result >= count or digit_at(a, result) != digit_at(b, result)

  if count <= 0 { return 0 }
  before = shared_digits(a, b, count - 1)
  if before == count - 1 and digit_at(a, before) == digit_at(b, before) { count } else { before }
}

proof fn first_difference_decides(a: [u8], b: [u8], count: Int) {
  require are_digits(a), are_digits(b), count >= 0
  decreases count

  spec at = shared_digits(a, b, count)
  claim (value_of(a, count) == value_of(b, count)) == (at == count)
  claim if at < count {
    (value_of(a, count) < value_of(b, count)) == (digit_at(a, at) < digit_at(b, at))
  }

  if count > 0 { first_difference_decides(a, b, count - 1) }
}

// With as many whole digits, the points line up.
proof fn bytes_decide(whole: [u8], fraction: [u8], other_whole: [u8], other_fraction: [u8]) {
  require are_digits(whole), are_digits(other_whole), whole.size == other_whole.size
  require is_fraction(fraction), is_fraction(other_fraction)

  spec count = whole.size + max(fraction.size, other_fraction.size)
  spec a = whole + fraction
  spec b = other_whole + other_fraction
  spec ours = with_point(whole, fraction)
  spec theirs = with_point(other_whole, other_fraction)
  claim if value_of(a, count) == value_of(b, count) { ours == theirs }
  claim if value_of(a, count) < value_of(b, count) { ours.less(theirs) }

  first_difference_decides(a, b, count)
  at = shared_digits(a, b, count)

  same = min(if at < whole.size { at } else { at + 1 }, min(ours.size, theirs.size))
  less_past(ours, theirs, same)
}

pub spec fn is_nearer_zero(a: [u8], b: [u8]) -> Bool {
  whole_of(a).size < whole_of(b).size
    or (whole_of(a).size == whole_of(b).size and numeral_of(a).less(numeral_of(b)))
}

proof fn sizes_compare(a: [u8], b: [u8]) {
  spec places = max(fraction_of(a).size, fraction_of(b).size)
  spec ours = value_of(whole_of(a) + fraction_of(a), whole_of(a).size + places)
  spec theirs = value_of(whole_of(b) + fraction_of(b), whole_of(b).size + places)
  claim ours >= 0, (ours == 0) == (numeral_of(a).size == 0)
  claim if whole_of(a).size < whole_of(b).size { ours < theirs }
  claim if whole_of(a).size == whole_of(b).size {
    (if ours < theirs { numeral_of(a).less(numeral_of(b)) })
      and if ours == theirs { numeral_of(a) == numeral_of(b) }
  }

  (whole, fraction, other_whole, other_fraction) =
    (whole_of(a), fraction_of(a), whole_of(b), fraction_of(b))
  zero_has_only_zeros(whole + fraction, whole.size + places)
  if whole.size == other_whole.size { bytes_decide(whole, fraction, other_whole, other_fraction) }
  if whole.size < other_whole.size {
    more_digits_are_more(
      whole + fraction,
      whole.size + places,
      other_whole + other_fraction,
      other_whole.size + places,
    )
  }
}

pub proof fn numerals_compare_as_numbers(a: [u8], b: [u8]) {
  claim if is_less(a, b) {
    if is_below_zero(b) {
      is_below_zero(a) and is_nearer_zero(b, a)
    } else {
      is_below_zero(a) or is_nearer_zero(a, b)
    }
  }

  claim if not is_less(a, b) and not is_less(b, a) {
    is_below_zero(a) == is_below_zero(b)
      and whole_of(a).size == whole_of(b).size
      and numeral_of(a) == numeral_of(b)
  }

  sizes_compare(a, b)
  sizes_compare(b, a)
}
