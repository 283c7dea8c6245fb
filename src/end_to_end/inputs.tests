// Generated inputs, whose keys are skewed in several ways.
import random

pub type Shards = Int where 1 <= it <= 12
pub type Records = Int where 0 <= it <= 250

pub table Skew {
  distinct
  few_keys
  one_hot_key
  one_key
  long_common_start
  ascending
  odd_bytes
}

pub fn make_key(skew: Skew, number: Int, edit rng: random.Rng) -> List<u8> {
  match skew {
    :distinct => "{rng.below(100_000)}".bytes
    :few_keys => "a".repeat(rng.below(4)).bytes
    :one_hot_key => if rng.chance(0.6) { "5".bytes } else { "{rng.below(100)}".bytes }
    :one_key => "k".bytes
    :long_common_start => "https://example.org/{rng.below(3)}/some/long/path/{rng.below(20)}".bytes
    :ascending => (number / 3).zero_pad(3).bytes
    :odd_bytes => List.filled_by(rng.below(3), _ => [u8(0), '\r', 255][rng.below(3)])
  }
}

// Most records are short, and a few may be longer than a shard.
pub fn make_input(skew: Skew, records: Int, edit rng: random.Rng) -> List<u8> {
  var input = List<u8>()
  for number in 0..records {
    input.extend(make_key(skew, number, edit rng))
    if rng.chance(0.9) { input.extend("\t{number}") }
    if rng.chance(0.02) { input.extend("\t".repeat(rng.below(600))) }
    input.push('\n')
  }

  if rng.chance(0.3) { _ = input.pop() }
  input
}
