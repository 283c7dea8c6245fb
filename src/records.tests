test "the key is the chosen field" {
  expect KeyField {}.key("ann\t3") == "ann".bytes
  expect KeyField {}.key("ann") == "ann".bytes
  expect KeyField { number: 0 }.key("ann\t3") == "ann\t3".bytes
  expect KeyField { number: 2, delimiter: ',' }.key("a,b,c") == "b".bytes
  expect KeyField { number: 3, delimiter: ',' }.key("a,b").is_empty()
}

test "a key is what splitting the line gives" (commas: List<Bool>, number: u8) {
  line: List<u8> = commas.map(is_comma => if is_comma { ',' } else { 'x' })
  field = KeyField { number: Int(number) % 5 + 1, delimiter: ',' }
  expect field.key(line) == (line.split(',').get(field.number - 1) else [])
}
