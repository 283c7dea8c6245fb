fn shortest(field: Str) -> Text {
  Numeral { is_negative, start, point, end } = find_in(field)
  "{if is_negative { "-" } else { "" }}{field[start..point]}|{field[point..end]}"
}

test "a number loses its blanks, its needless zeros and what follows it" {
  expect shortest(each("7", "007", "7.0", " \t 7.", "7kg", "7e3", "7,5", "7 1", "7..5")) == "7|"
  expect shortest("-.50") == "-|.5"
  expect shortest("0100.0020.3") == "100|.002"
  expect shortest("-18446744073709551617") == "-18446744073709551617|"
}

test "a field with no digits is 0, and 0 has no sign" {
  expect shortest(each("", "+5", "n/a", "-0.0", "-", ".", "-.", "--5", "- 5", "\r5", "000")) == "|"
}
