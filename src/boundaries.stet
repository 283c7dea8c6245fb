// Decides where each boundary goes. Imagine the records laid end to end in sorted order: a
// *position* is a number of bytes into that order, and a boundary is a position between records.

must not panic

pub type ShardCount = Int where 1 <= it < 1 << 32, "must be from 1 to 4294967295"

// A share of an even shard's bytes, in millionths.
pub type Tolerance = Int where 0 <= it <= million
pub const million = 1_000_000

// A boundary's target, rounded down, and the positions that are within the tolerance of it. If
// there are none, as when the target is 10.5 and the tolerance is 0, `low` is above `high`.
pub data Goal { target: Size, low: Size, high: Size } where low <= target + 1, target <= high

// The goal of the boundary that comes after the first `number` shards.
pub fn goal(total_bytes: Size, shards: ShardCount, number: Int, tolerance: Tolerance) -> Goal {
  require 1 <= number < shards
  claim result.target * shards <= total_bytes * number < (result.target + 1) * shards
  claim result.high <= total_bytes

  // The window is exact: no position is let in or kept out by rounding.
  claim every at: Size {
    (result.low <= at <= result.high)
      == (-total_bytes * tolerance
        <= (at * shards - total_bytes * number) * million
        <= total_bytes * tolerance)
  }

  scale = shards * million
  Goal {
    target: total_bytes.mul_div(number, shards, :floor) else never,
    low: total_bytes.mul_div(number * million - tolerance, scale, :ceiling) else never,
    high: total_bytes.mul_div(number * million + tolerance, scale, :floor) else never,
  }
}

// A stretch of the sorted order whose two ends lie between keys.
pub data Span { start: Size, end: Size, contents: Contents } where start <= end

pub type Contents =
  | gap  // Any number of keys, about which nothing more is known.
  | one_key(first_record_bytes: Size, last_record_bytes: Size)

pub data Cut { at: Size, kind: CutKind }

pub type CutKind =
  | between_keys
  | divides_key  // `at` is the target, and the boundary will be the nearest end of a record.
  | missed       // `at` is the best position so far, and the gap has to be sampled again.

// Whether a boundary is within the tolerance, give or take the record on its target's side.
pub spec fn is_close_enough(goal: Goal, at: Int, record_before: Int, record_after: Int) -> Bool {
  goal.low <= at + record_after and at - record_before <= goal.high
}

// Places a boundary, given the span that its target is in.
pub fn decide(goal: Goal, span: Span) -> Cut {
  require span.start <= goal.target <= span.end, goal.low <= span.end
  claim span.start <= result.at <= span.end
  claim if result.kind is not :divides_key { result.at == span.start or result.at == span.end }
  claim if result.kind is :divides_key { result.at == goal.target }

  // In a gap, a boundary is accepted exactly when one of the gap's ends is within the tolerance.
  claim if span.contents is :gap {
    result.kind is not :divides_key
      and (result.kind is :between_keys) == (goal.low <= result.at <= goal.high)
      and (result.kind is :missed) == (span.start < goal.low and goal.high < span.end)
  }

  // A key is divided exactly when neither of its ends is close enough.
  claim if span.contents is :one_key(first, last) {
    result.kind is not :missed
      and (result.kind is :between_keys)
        == (is_close_enough(goal, span.start, 0, first) or is_close_enough(goal, span.end, last, 0))
      and if result.kind is :between_keys {
        (result.at == span.start and is_close_enough(goal, span.start, 0, first))
          or (result.at == span.end and is_close_enough(goal, span.end, last, 0))
      }
  }

  // The harm: a key is divided although a position outside it was within the tolerance.
  claim if result.kind is :divides_key {
    every at in goal.low..=goal.high { span.start < at < span.end }
  }

  (first, last) = if span.contents is :one_key(first, last) { (first, last) } else { (0, 0) }
  start_is_close = span.start + first >= goal.low
  end_is_close = span.end - last <= goal.high
  nearer = if goal.target - span.start <= span.end - goal.target { span.start } else { span.end }
  match (start_is_close, end_is_close, span.contents) {
    (true, true, _) => Cut { at: nearer, kind: :between_keys }
    (true, false, _) => Cut { at: span.start, kind: :between_keys }
    (false, true, _) => Cut { at: span.end, kind: :between_keys }
    (false, false, :gap) => Cut { at: nearer, kind: :missed }
    (false, false, :one_key(_, _)) => Cut { at: goal.target, kind: :divides_key }
  }
}

// Whether this span has the target, and `decide` puts the boundary at `at` without a miss.
pub spec fn is_settled(goal: Goal, span: Span, at: Int) -> Bool {
  span.start <= goal.target <= span.end
    and goal.low <= span.end
    and decide(goal, span).kind is not :missed
    and decide(goal, span).at == at
}

// Several targets may be in one very common key. Their boundaries never cross.
pub proof fn cuts_keep_their_order(earlier: Goal, later: Goal, span: Span) {
  require span.start <= earlier.target <= later.target <= span.end
  require earlier.low <= later.low <= span.end, earlier.high <= later.high
  claim decide(earlier, span).at <= decide(later, span).at
}

// Whether a record that starts at this position belongs after a cut. One that straddles the cut
// goes to the side that has more of it.
pub inline fn is_past(cut: Size, start: Size, record_bytes: Size) -> Bool {
  // A cut between records is kept exactly.
  claim if record_bytes > 0 and cut <= start { result }
  claim if start + record_bytes <= cut { not result }

  2 * start + record_bytes > 2 * cut
}

// If two neighboring records of a divided key part at `at`, that's a good boundary.
pub proof fn division_is_close_enough(goal: Goal, at: Size, before: Size, after: Size) {
  require before <= at
  require not is_past(goal.target, at - before, before), is_past(goal.target, at, after)
  claim is_close_enough(goal, at, before, after)
}
