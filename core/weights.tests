import random

fn power(base: F64, count: Size) -> Weight {
  var product = Weight.of(1.0)
  for _ in 0..count { product = product.times(Weight.of(base)) }
  product
}

test "a weight keeps any chance exactly" {
  chance = each(1.0, 0.6, 1.0 / half_step, 1e-76, 1e-200, 1e-300, 5e-324)
  expect Weight.of(chance).share_of(Weight.of(1.0)) == chance
  expect Weight.zero().plus(Weight.of(chance)) == Weight.of(chance)
}

test "sums and products round as floats do, however far down they're moved" (seed: u32) {
  var rng = random.new(seed)
  unit = power(0.1, rng.below(2000))
  for _ in 0..20 {
    size = 140.0 * rng.float()
    (a, b) =
      (0.1.pow(size), 0.1.pow(if rng.chance(0.5) { size + rng.float() } else { rng.float() }))
    (small_a, small_b) = (unit.times(Weight.of(a)), unit.times(Weight.of(b)))
    expect Weight.of(a).times(Weight.of(b)).share_of(Weight.of(1.0)) == a * b
    expect Weight.of(a).plus(Weight.of(b)).share_of(Weight.of(2.0)) == (a + b) / 2.0
    expect (small_a.share_of(small_b.plus(small_a)) / (a / (a + b))).is_near(1.0, 1e-15)
  }
}

test "a sum can climb back from far below the smallest float" {
  var sum = power(0.5, 3000)
  expect sum.share_of(Weight.of(1.0)) == 0.0
  for _ in 0..3000 { sum = sum.plus(sum) }
  expect sum.share_of(Weight.of(1.0)) == 1.0
}

test "a share that's too small for a float still has its log" {
  base = each(0.125, 5e-324)
  expect power(base, 1000).log_share_of(Weight.of(1.0)).is_near(1000.0 * base.ln(), 1e-9)
}
