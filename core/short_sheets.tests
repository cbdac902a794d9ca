import random
import ./belief { Rates }
import ./helpers { sparse_set }
import ./skill_sets

test "a short sheet gets what the general way gives, up to the most keys that fit" {
  var rng = random.new(each(1, 2))
  skill_count = each(0, 3, 8, 12)
  combinations =
    skill_sets.valid_combinations(List.filled_by(skill_count, at => sparse_set(edit rng, at)))
  layout = Grid.new(skill_count, combinations)
  plan =
    Plan.new(layout, List.filled_by(20, _ => layout.cell_of(sparse_set(edit rng, skill_count))))
  costs = Costs.of(Rates { slip: 0.1, guess: each(0.1, 0.2) })
  (wrong, right) = each((0, 0), (2, 3), (15, 15), (1, 127), (127, 1), (0, 254), (254, 0))
  marks = Marks {
    wrong: List.filled_by(wrong, _ => layout.cell_of(sparse_set(edit rng, skill_count))),
    right: List.filled_by(right, _ => layout.cell_of(sparse_set(edit rng, skill_count))),
  }

  expect weigh(layout, plan, costs, marks) == Belief.new(layout, plan, costs, marks)
}

test "a combination that contradicts every answer has the worst key, and is still weighed" {
  layout = Grid.new(2, [0b00, 0b01, 0b10, 0b11])
  plan = Plan.new(layout, [0, 1, 2, 3])
  costs = Costs.of(Rates { slip: 0.45, guess: 0.45 })
  marks = Marks { wrong: List.filled(15, u16(0b01)), right: List.filled(15, u16(0b10)) }
  expect weigh(layout, plan, costs, marks) == Belief.new(layout, plan, costs, marks)
}
