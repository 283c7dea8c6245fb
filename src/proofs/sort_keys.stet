// Why sort keys are in the chosen order.
part of sort_keys

// Whether `a` has the lower byte where they first differ, before either has ended. Unlike `less`,
// that still holds if more bytes follow, and turns around if all are flipped.
spec fn is_below(a: [u8], b: [u8]) -> Bool {
  decreases a.size

  a.size > 0 and b.size > 0 and (a[0] < b[0] or (a[0] == b[0] and is_below(a[1..], b[1..])))
}

proof fn below_whatever_follows(a: [u8], a_rest: [u8], b: [u8], b_rest: [u8]) {
  require is_below(a, b)
  decreases a.size
  claim is_below(a + a_rest, b + b_rest), (a + a_rest).less(b + b_rest)

  if a[0] == b[0] { below_whatever_follows(a[1..], a_rest, b[1..], b_rest) }
}

proof fn below_after(start: [u8], a: [u8], b: [u8]) {
  require is_below(a, b)
  decreases start.size
  claim is_below(start + a, start + b)

  if start.size > 0 { below_after(start[1..], a, b) }
}

proof fn flipping_reverses(a: [u8], b: [u8]) {
  require is_below(a, b)
  decreases a.size
  claim is_below(all_flipped_if(true, b), all_flipped_if(true, a))

  if a[0] == b[0] { flipping_reverses(a[1..], b[1..]) }
}

proof fn bodies_sort(a: [u8], b: [u8]) {
  require a.less(b), (every byte in a { byte != '\n' }), every byte in b { byte != '\n' }
  decreases a.size
  claim is_below(ended(a), ended(b))

  if a.size > 0 and a[0] == b[0] { bodies_sort(a[1..], b[1..]) }
}

proof fn unsigned_numbers_sort(a: [u8], b: [u8]) {
  require is_line(b), numbers.is_nearer_zero(a, b)
  claim is_below(unsigned(a), unsigned(b))

  (fewer, more) = (numbers.whole_of(a).size, numbers.whole_of(b).size)
  (ours, theirs) = (numbers.numeral_of(a), numbers.numeral_of(b))
  if fewer < more {
    below_whatever_follows(header_of(fewer), ended(ours), header_of(more), ended(theirs))
  } else {
    bodies_sort(ours, theirs)
    below_after(header_of(fewer), ended(ours), ended(theirs))
  }
}

proof fn numbers_sort(a: [u8], b: [u8]) {
  require is_line(a), is_line(b), numbers.is_less(a, b)
  claim is_below(signed(a), signed(b))

  numbers.numerals_compare_as_numbers(a, b)

  // With one sign, their sizes decide. Otherwise their headers' first bytes do.
  if numbers.is_below_zero(b) {
    unsigned_numbers_sort(b, a)
    flipping_reverses(unsigned(b), unsigned(a))
  } else if not numbers.is_below_zero(a) {
    unsigned_numbers_sort(a, b)
  }
}

proof fn parts_sort(chosen: SortField, a: [u8], b: [u8]) {
  require is_line(a), is_line(b), chosen.puts_first(a, b)
  claim is_below(part_of(chosen, a), part_of(chosen, b))

  (low, high) = if chosen.is_reversed { (b, a) } else { (a, b) }
  if chosen.is_numeric { numbers_sort(low, high) } else { bodies_sort(low, high) }
  flipping_reverses(ascending(chosen, low), ascending(chosen, high))
}

proof fn ties_have_one_part(chosen: SortField, a: [u8], b: [u8]) {
  require not chosen.puts_first(a, b), not chosen.puts_first(b, a)
  claim part_of(chosen, a) == part_of(chosen, b)

  numbers.numerals_compare_as_numbers(a, b)
}

proof fn parts_sort_as_lines(fields: [SortField], a: [u8], b: [u8]) {
  require is_line(a), is_line(b)
  decreases fields.size
  claim parts_of(fields, a).less(parts_of(fields, b)) == orders.is_before(fields, a, b)

  if fields.first() is some(first) {
    (ours, theirs) = (first.field.key_of(a), first.field.key_of(b))
    (our_part, their_part) = (part_of(first, ours), part_of(first, theirs))
    (our_rest, their_rest) = (parts_of(fields[1..], a), parts_of(fields[1..], b))
    prove parts_of(fields, a) == our_part + our_rest
    prove parts_of(fields, b) == their_part + their_rest
    if first.puts_first(ours, theirs) {
      parts_sort(first, ours, theirs)
      below_whatever_follows(our_part, our_rest, their_part, their_rest)
    } else if first.puts_first(theirs, ours) {
      parts_sort(first, theirs, ours)
      below_whatever_follows(their_part, their_rest, our_part, our_rest)
    } else {
      ties_have_one_part(first, ours, theirs)
      parts_sort_as_lines(fields[1..], a, b)
      less_past(our_part + our_rest, their_part + their_rest, our_part.size)
    }
  }
}
