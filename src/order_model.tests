// Compares lines as README.md words it, with numbers as exact fractions. It calls none of the
// program's code. Fields are separated by tabs.
import big { Integer }
import random

pub data Choice { number: Size, is_numeric: Bool = false, is_reversed: Bool = false }

// Reads the values of several -k options, such as "2nr 1".
pub fn choices_in(text: Str) -> List<Choice> {
  text.words().map(word => Choice {
    number: word.replace("n", "").replace("r", "").to_int() else panic("no number"),
    is_numeric: word.has('n'),
    is_reversed: word.has('r'),
  })
}

pub data Fraction { top: Integer, bottom: Integer }

pub type Value = bytes(List<u8>) | number(Fraction)

pub fn key_of(line: [u8], order: [Choice]) -> List<Value> {
  order.map(choice => {
    field = if choice.number == 0 { line } else { line.split('\t').get(choice.number - 1) else [] }
    if choice.is_numeric { Value.number(number_in(field)) } else { Value.bytes(field) }
  })
}

fn number_in(field: [u8]) -> Fraction {
  var rest = field, top = Integer.from_int(0), bottom = Integer.from_int(1), has_point = false
  while rest.starts_with(" ") or rest.starts_with("\t") { rest = rest[1..] }
  for byte in rest.strip_prefix("-") else rest {
    if byte == '.' and not has_point {
      has_point = true
      continue
    }

    digit = byte.to_digit(10) else break
    top = top.mul_int(10).add_int(digit)
    if has_point { bottom = bottom.mul_int(10) }
  }

  Fraction { top: if rest.starts_with("-") { top.neg() } else { top }, bottom }
}

// Returns -1, 0 or 1, as the first key is before the second, ties with it or is after it.
pub fn compare(ours: [Value], theirs: [Value], order: [Choice]) -> Int {
  for i, choice in order {
    sign = match (ours[i], theirs[i]) {
      (:bytes(a), :bytes(b)) => Int(a > b) - Int(a < b)
      (:number(a), :number(b)) => a.top.mul(b.bottom).compare(b.top.mul(a.bottom)).sign()
      else => panic("the keys are for different orders")
    }

    if sign != 0 {
      return if choice.is_reversed { -sign } else { sign }
    }
  }

  0
}

// From one to three of the first four fields and the whole line, for `choices_in`.
pub fn make_order(edit rng: random.Rng) -> Text {
  letters = ["", "n", "r", "nr", "rn"]
  List.filled_by(1 + rng.below(3), _ => "{rng.below(5)}{letters[rng.below(5)]}").join(" ")
}

// Its fields often tie, start alike or spell one number differently. Some have bytes that are next
// to a line feed, or would be if their bits were flipped.
pub fn make_line(edit rng: random.Rng) -> List<u8> {
  common = "00017-.\t\t a".bytes
  odd: List<u8> = [0, 1, 8, 11, '+', 'e', 244, 245, 246, 247, 254, 255]
  List.filled_by(rng.below(10), _ => {
    if rng.chance(0.9) { common[rng.below(common.size)] } else { odd[rng.below(odd.size)] }
  })
}

// Its fields share long starts, which end around the sizes at which keys are cut or no longer held.
pub fn make_long_line(edit rng: random.Rng) -> List<u8> {
  fields = List.filled_by(3, _ => {
    start = ["", "", "", "0", "-", "."][rng.below(6)]
    size = [1, 1020 + rng.below(5), 2036 + rng.below(14), 2500, 2500][rng.below(5)]
    "{start}{"7".repeat(size)}{["", "", ".0", "1", "x"][rng.below(5)]}"
  })

  fields.join("\t").into_bytes()
}
