test goal {
  1000, 4, 1, 40_000 => Goal { target: 250, low: 240, high: 260 }
  1000, 3, 2, 10_000 => Goal { target: 666, low: 664, high: 670 }
  21, 2, 1, 0        => Goal { target: 10, low: 11, high: 10 }
  0, 2, 1, million   => Goal { target: 0, low: 0, high: 0 }
}

const middle = Goal { target: 100, low: 90, high: 110 }

fn gap(start: Size, end: Size) -> Span { Span { start, end, contents: :gap } }
fn key(start: Size, end: Size) -> Span { Span { start, end, contents: :one_key(5, 7) } }

test "a gap's nearer end is taken if it's within the tolerance" {
  expect decide(middle, gap(90, 500)) == Cut { at: 90, kind: :between_keys }
  expect decide(middle, gap(90, 103)) == Cut { at: 103, kind: :between_keys }
  expect decide(middle, gap(89, 112)) == Cut { at: 89, kind: :missed }
}

test "a key is kept whole if one of its ends is close enough, give or take a record" {
  expect decide(middle, key(85, 500)) == Cut { at: 85, kind: :between_keys }
  expect decide(middle, key(0, 117)) == Cut { at: 117, kind: :between_keys }
  expect decide(middle, key(84, 118)) == Cut { at: 100, kind: :divides_key }
}

test is_past {
  100, 96, 8 => false
  100, 97, 8 => true
}
