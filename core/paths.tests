// Skill 1 builds on skill 0, and each has a question.
const chain: List<SkillSet> = [0b00, 0b01, 0b11]
const one_each: List<SkillSet> = [0b01, 0b10]

fn chain_rules() -> Rules {
  rates = Rates { slip: 0.1, guess: 0.2 }
  Rules {
    combinations: chain,
    prerequisites: [0b00, 0b01],
    needs: one_each,
    rates,
    costs: Costs.of(rates),
    learning_rate: 0.6,
  }
}

fn paths_through(steps: [Step]) -> Paths { Paths.through(steps, chain_rules(), Grid.new(2, chain)) }

fn counts_after(steps: [Step]) -> List<(Int, Int)> {
  paths_through(steps).fits.map(fit => (Int(fit.slips), Int(fit.guesses)))
}

test "each combination keeps the counts of the best path that ends in it" {
  expect counts_after([:answer(0, :wrong), :answer(0, :right)]) == [(0, 1), (1, 0), (1, 0)]
  expect counts_after([:answer(0, :wrong), :lesson(0), :answer(0, :right)])
    == [(0, 1), (0, 0), (1, 0)]
}

test "no path gains a skill before its prerequisite" {
  expect counts_after([:answer(0, :wrong), :lesson(1), :lesson(0)]) == [(0, 0), (0, 0), (1, 0)]
  expect counts_after([:answer(0, :wrong), :lesson(0), :lesson(1)]) == [(0, 0), (0, 0), (0, 0)]
}

test "no answer is lost or counted twice where a batch ends" {
  count = each(batch_size - 2, batch_size - 1, batch_size, batch_size + 1, 2 * batch_size)
  steps = List.filled(count, Step.answer(0, :wrong)) + [:answer(1, :right)]
  expect counts_after(steps) == [(0, 1), (count, 1), (count, 0)]
}

test "a lesson moves weight to the combination that has its skill" {
  grid = Grid.new(2, chain)
  paths = paths_through([:lesson(0), :lesson(1)])
  student = paths.belief(chain_rules(), grid, Plan.new(grid, [0b00, 0b01, 0b10]))
  (chances, weaknesses) = student.of_skills(2)
  expect chances[0].is_near(13.0 / 15.0, 1e-15) and chances[1].is_near(49.0 / 75.0, 1e-15)
  expect paths.weakness(1, chain_rules()).is_near(weaknesses[1], 1e-15)
  expect student.best_fits == BestFits { in_all: 0b00, in_any: 0b11 }
}
