test "a course with no skills has just the empty combination" {
  expect valid_combinations([]) == [0]
}

test "a skill with two prerequisites only appears with both" {
  expect valid_combinations([0, 0, 0b011]) == [0b000, 0b001, 0b010, 0b011, 0b111]
}

test "a prerequisite may be listed after the skill that needs it" {
  expect valid_combinations([0b010, 0b100, 0]) == [0b000, 0b100, 0b110, 0b111]
}

test "fourteen skills have from 15 to 16,384 combinations" {
  chain = List.filled_by(14, skill => (u16(1) << skill) >> 1)
  expect valid_combinations(chain).size == 15
  expect valid_combinations(List.filled(14, u16(0))).size == 16_384
}

test "the skill that's named is on the circle, and not just after it" {
  expect find_circular(with_indirect([0, 0b001, 0b011])) is none
  expect find_circular(with_indirect([0, 0b010])) == 1
  expect find_circular(with_indirect([0b0010, 0b0100, 0b1000, 0b0010])) == 1
}

test "a skill that another in the set builds on is implied, even through a third" {
  earlier = with_indirect([0, 0b0001, 0b0010, 0])
  expect without_implied(0b1101, earlier) == 0b1100
  expect without_implied(0b1001, earlier) == 0b1001
}
