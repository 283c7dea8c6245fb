test "a field's number may be followed by n, r or both, in either order" {
  (letters, is_numeric, is_reversed) = each(
    ("", false, false),
    ("n", true, false),
    ("r", false, true),
    ("nr", true, true),
    ("rn", true, true),
  )

  number = each(0, 12, max_field_number)
  expect SortField.parse("{number}{letters}", ',')
    == SortField { field: KeyField { number, delimiter: ',' }, is_numeric, is_reversed }
}

test "any other letter, a repeated letter or a missing number is refused" {
  text = each("", "n", "nr", "n1", "1x", "1N", "1nn", "1rr", "1nrn", "1n2", "1,1", "1 n", "-1n")
  expect SortField.parse(text, ',') is none
}

expect SortField.parse("4294967296", ',') is none
expect Order {}.plain_field() == KeyField {}
expect Order { fields: [SortField {}, SortField {}] }.plain_field() is none
