import random

fn are_sane(costs: Costs) -> Bool { 0.0 <= costs.per_slip < 1e3 and 0.0 <= costs.per_guess < 1e3 }

test "the most extreme rates cost from 0 to 1,000" {
  (one, other) = each((5e-324, 5e-324), (5e-324, 1.0 - 1e-16), (0.5, 0.499_999_999_999_999_9))
  expect are_sane(Costs.of(Rates { slip: one, guess: other }))
  expect are_sane(Costs.of(Rates { slip: other, guess: one }))
}

// A cost below 0 would leave a sheet with no best fit.
test "so do rates that add up to as near 1 as a course allows" (seed: u32) {
  var rng = random.new(seed)
  for _ in 0..100 {
    slip = max(rng.float() * 10.0.powi(-rng.below(20)), 5e-324)
    var guess = 1.0 - slip
    while slip + guess >= 1.0 { guess = F64.from_bits(guess.bits() - 1) }
    expect are_sane(Costs.of(Rates { slip, guess }))
    expect are_sane(Costs.of(Rates { slip: guess, guess: slip }))
  }
}
