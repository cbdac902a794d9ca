// Positive numbers that keep their digits however small they get.
//
// A long run of wrong answers can make a combination far less likely than the smallest float, and
// later answers can make it the likeliest again. Logs would do, but adding them is slow, and they
// lose digits as they grow.

// This stands for `fraction / step^depth`. The fraction is kept within half a step of 1, so that
// the product or the ratio of two always fits in a float. The depth is a whole number.
pub type Weight { fraction: F64, depth: F64 }

// These are powers of 2, so scaling by them never rounds.
const half_step = 2.0.powi(250)
const step = half_step * half_step

// The number has to be above 0, and no more than a step.
pub fn Weight.of(number: F64) -> Weight {
  // The smallest floats are two steps down.
  Weight { fraction: number, depth: 0.0 }.rescaled().rescaled()
}

// This is where a sum starts.
pub fn Weight.zero() -> Weight { Weight { fraction: 1.0, depth: F64.infinity() } }

inline fn Weight.rescaled(self) -> Weight {
  if @fraction < 1.0 / half_step {
    Weight { fraction: @fraction * step, depth: @depth + 1.0 }
  } else if @fraction > half_step {
    Weight { fraction: @fraction / step, depth: @depth - 1.0 }
  } else {
    self
  }
}

pub inline fn Weight.times(self, other: Weight) -> Weight {
  Weight { fraction: @fraction * other.fraction, depth: @depth + other.depth }.rescaled()
}

pub inline fn Weight.plus(self, other: Weight) -> Weight {
  depth = if @depth < other.depth { @depth } else { other.depth }
  Weight { fraction: @term_at(depth) + other.term_at(depth), depth }.rescaled()
}

// Returns what this adds to the fraction of a sum. Two steps down, it's too small to change it.
inline fn Weight.term_at(self, depth: F64) -> F64 {
  if @depth == depth { @fraction } else if @depth == depth + 1.0 { @fraction / step } else { 0.0 }
}

// Returns the ratio to a weight that's no smaller. It's 0 if it's too small for a float.
pub fn Weight.share_of(self, whole: Weight) -> F64 {
  ratio = @fraction / whole.fraction
  if @depth == whole.depth { return ratio }
  half = half_step.pow(whole.depth - @depth)
  ratio * half * half
}

// Returns the natural log of that ratio, however small it is.
pub fn Weight.log_share_of(self, whole: Weight) -> F64 {
  (@fraction / whole.fraction).ln() - (@depth - whole.depth) * step.ln()
}
