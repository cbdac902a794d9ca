// Chooses among gaps that have these chances, and no prerequisites.
fn choose_among(chances: [F64]) -> SkillIndex? {
  findings = chances.map(chance => Finding { skill: "", verdict: :gap, chance })
  unrelated: Prerequisites = List.filled(chances.size, u16(0))
  choose(findings, chances.map(chance => -chance.ln()), histories.no_lessons, unrelated, unrelated)
}

test "a chance within a part in a billion of the lowest is tied with it, at any size" {
  lowest = each(0.05, 1e-20, 1e-300)
  expect choose_among([lowest * (1.0 + 0.99e-9), lowest]) == 0
  expect choose_among([lowest * (1.0 + 1.01e-9), lowest]) == 1
}

test "a tie is with the lowest chance, and not with one that's only tied with it" {
  expect choose_among([0.05 * (1.0 + 1.6e-9), 0.05 * (1.0 + 0.8e-9), 0.05]) == 1
  expect choose_among([0.05 * (1.0 + 1.6e-9), 0.05, 0.05 * (1.0 + 0.8e-9)]) == 1
}
