part of next_question

// Taking the margin off never raises a number, or lifts it past a higher one, however it rounds.
proof fn margin_keeps_order(most: F64) {
  require most >= 0.0

  claim most - tie_margin <= most
  claim every lower: F64 {
    if lower <= most { lower - tie_margin <= most - tie_margin }
  }
}
