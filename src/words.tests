import random
import ./columns { max_batch }

test "a batch's words are those of its keys, whatever follows them" (seed: u16, delimiter: u8) {
  var rng = random.new(seed), loaded: WordColumn = [0; max_batch], expected = List<u64>()
  for edit bytes in loaded {
    choices = [delimiter, delimiter ^ 1, delimiter ^ 128, '\n', 11, 138, 0, 1, 127, 128, 255]
    text = List.filled_by(8, _ => choices[rng.below(choices.size)])
    bytes = text.load_le64(0)
    expected.push(of_key(text.cut(delimiter).0.cut('\n').0))
  }

  pack(edit loaded, max_batch, delimiter)
  expect loaded[..] == expected[..]
}

test "a tree counts the smaller words, whether or not its last level is full" {
  sorted = List.filled_by(each(0, 1, 63, 64, 127, 128), i => u64(2 * i + 1))
  var sought: WordColumn = [0; max_batch], places: Column = [0; max_batch]
  for i in 0..max_batch { sought[i] = u64(i + 1) }
  Tree(sorted).search(sought, max_batch, edit places)
  for i, word in sought { expect places[i] == sorted.count(other => other < word) }
}
