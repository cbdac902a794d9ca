import random

test count_expected {
  [0b00, 0b01, 0b10, 0b11], [0b01, 0b11, 0b01] => [0, 2, 0, 3]
  [0b00, 0b01], [0b00]                         => [1, 1]
  [0b01], []                                   => [0]
  [], [0b01]                                   => []
}

// Each bit is set one time in eight, so that many combinations have what a question needs.
fn sparse_set(edit rng: random.Rng) -> SkillSet { u16.wrap(rng.next() & rng.next() & rng.next()) }

test "it matches the plain version at the edges of blocks, groups and batches" {
  var rng = random.new(1)
  combinations = List.filled_by(each(1, 31, 32, 33, 64, 95), _ => ~sparse_set(edit rng))
  questions = List.filled_by(each(1, 7, 8, 9, 247, 248, 249, 497), _ => sparse_set(edit rng))
  expect count_expected(combinations, questions) == plain_count_expected(combinations, questions)
}

test "it matches the plain version on every combination of fourteen skills" (seed: u32) {
  var rng = random.new(seed)
  combinations = List.filled_by(1 << 14, number => u16(number))
  questions = List.filled_by(11, _ => sparse_set(edit rng) & 0x3fff)
  expect count_expected(combinations, questions) == plain_count_expected(combinations, questions)
}

test "a count can be too large for a byte, or for two" {
  size = each(255, 256, 70_000)
  expect count_expected([0b01, 0b10], List.filled(size, u16(0b01))) == [u32(size), 0]
}
