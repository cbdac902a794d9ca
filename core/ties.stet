// Picks the best of some scores. Rounding can part two that are really equal, so a score that's
// within a margin of the highest is tied with it, and a tie goes to the first.

// Returns the winner's position. A choice whose score is none isn't considered.
pub fn first_of_best(scores: [F64?], margin: F64) -> Size? {
  require 0.0 <= margin <= 1.0

  claim if result is some(at) {
    at < scores.size and is_among_best(scores[at], scores, margin)
  }

  claim if result is some(at) {
    every earlier in 0..at { not is_among_best(scores[earlier], scores, margin) }
  }

  claim if result is none {
    every score in scores { score is none }
  }

  var highest = -F64.infinity()
  for at, score in scores {
    invariant every done in 0..at {
      if scores[done] is some(value) { not (value > highest) }
    }

    invariant highest == -F64.infinity()
      or any done in 0..at { scores[done] is some(value) and identical(value, highest) }

    if score is some(value) and value > highest { highest = value }
  }

  proof margin_keeps_order(highest, margin)
  scores.find_where(score => score is some(value) and not (value < highest - margin))
}

spec fn is_among_best(score: F64?, scores: [F64?], margin: F64) -> Bool {
  score is some(own) and every other in scores {
    if other is some(theirs) { not (own < theirs - margin) }
  }
}

// Taking the margin off never raises a number, or lifts it past a higher one, however it rounds.
proof fn margin_keeps_order(highest: F64, margin: F64) {
  require 0.0 <= margin <= 1.0, not highest.is_nan()

  claim not (highest < highest - margin)
  claim highest - margin <= highest
  claim every lower: F64 {
    if not (lower > highest) { not (lower - margin > highest - margin) }
  }
}
