import system { FakeDisk }

with Fs, Disk, FileInfo, FileControl = FakeDisk.new()

fn survey_of(text: Str, keys: [Str], mark_spacings: List<Size?>) -> Survey {
  Fs.files["in"] = text.bytes
  var rng = random.new(1), keeper: Keeper? = none
  proposal = Proposal { keys: keys.map(key => splitters.held(key.bytes)), mark_spacings }
  count(dataset.open("in"), Order {}, proposal, edit keeper, edit rng)
}

fn keys_of(survey: Survey) -> Text { survey.keys.map(key => key.head.utf8_lossy()).join(" ") }

test "a pass finds each key's place in the sorted order" {
  survey = survey_of("m\t1\nz\na\nm\nb\nm\t123", ["m", "x"], [none, none, none])
  expect survey.spans == [
    Span { start: 0, end: 4, contents: :gap },
    Span { start: 4, end: 16, contents: :one_key(4, 6) },
    Span { start: 16, end: 16, contents: :gap },
    Span { start: 16, end: 16, contents: :one_key(0, 0) },
    Span { start: 16, end: 18, contents: :gap },
  ]
  expect survey.marks.is_empty()
  expect survey.position_of("m") == 4 and survey.position_of("x") == 16
  expect [0, 3, 4, 15, 16].map(at => survey.slot_at(at)) == [0, 0, 1, 1, 4]
  expect survey.cut_for(Goal { target: 9, low: 9, high: 9 }) == Cut { at: 9, kind: :divides_key }
}

// The search would never end if a gap could be left with nothing to sample.
test "a gap that's to be marked always has a mark, and no other slot has" {
  survey = survey_of("m\nz\na\nb\n", ["m"], [1_000_000, none])
  expect survey.marks == [Mark { slot: 0, offset: 4 }]
}

test "marks are spread through a gap" {
  marks = survey_of("a\n".repeat(5000), [], [100]).marks
  expect 80 <= marks.size <= 120
  for i in 1..marks.size { expect 0 < marks[i].offset - marks[i - 1].offset <= 202 }
}

test "narrowing keeps the span of each target, and the keys beside it" {
  survey = survey_of("a\nb\nc\nd\ne\nf\ng\n", ["b", "d", "f"], [0, 0, 0, 0])
  narrowed = survey.narrowed_to([Goal { target: 9, low: 9, high: 9 }])
  expect keys_of(narrowed) == "d f"
  expect narrowed.spans.map(span => span.end) == [6, 8, 10, 12, 14]
  expect narrowed.marks == [Mark { slot: 2, offset: 8 }]
}

test "a key that no record has can be forgotten, and its gaps' marks are kept" {
  survey = survey_of("a\nc\ne\n", ["b", "c", "d"], [0, 0, 0, 0])
  expect keys_of(survey.without_absent_keys([true, true, false])) == "c d"
  expect survey.without_absent_keys([true; 3]).marks.map(mark => mark.slot) == [0, 2]
}

test "a slot or a record may have more bytes than a countdown holds" {
  long = "m\t{"x".repeat(each(65_531..65_535))}\n"
  text = "a\n".repeat(70_000) + "m\n" + long
  expect survey_of(text, ["m"], [none, none]).spans[1]
    == Span { start: 140_000, end: text.size, contents: :one_key(2, long.size) }
}

test "a count of just the divided gaps is completed from the round before" {
  text = "a\nb\nc\nd\ne\nf\ng\n"
  earlier = survey_of(text, ["b", "f"], [none, none, none])
  later = survey_of("c\nd\ne\ng\n", ["b", "d", "f"], [none, none, none, none])
  expect later.completed_from(earlier)?.spans
    == survey_of(text, ["b", "d", "f"], [none, none, none, none]).spans

  short = survey_of("c\nd\n", ["b", "d", "f"], [none, none, none, none])
  expect short.completed_from(earlier) is none
}
