part of lessons

// Taking the margin off never raises a number, or lifts it past a higher one, however it rounds.
proof fn margin_keeps_order(highest: F64) {
  require not highest.is_nan()

  claim not (highest < highest - tie_margin)
  claim highest - tie_margin <= highest
  claim every lower: F64 {
    if not (lower > highest) { not (lower - tie_margin > highest - tie_margin) }
  }
}
