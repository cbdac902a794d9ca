import random
import ./helpers { sparse_set }
import ./skill_sets

test "each chosen set gets the plain passes' sum, to the last bit" {
  var rng = random.new(each(1, 2, 3))
  skill_count = each(0, 2, 3, 4, 7, 8, 10, 11, 14)
  combinations =
    skill_sets.valid_combinations(List.filled_by(skill_count, skill => sparse_set(edit rng, skill)))

  layout = Grid.new(skill_count, combinations)
  var likelihoods = List.filled(max(1 << (layout.row_skills + 3), 128), 0.0)
  var sums = List.filled(1 << skill_count, 0.0)
  for combination in combinations {
    cell = layout.cell_of(combination)
    likelihoods[cell] = rng.float()
    sums[combination] = likelihoods[cell] * layout.priors[(cell >> 3).count_ones()][cell & 7]
  }

  for skill in 0..skill_count {
    for set in 0..sums.size {
      if ((set >> skill) & 1) == 0 { sums[set] += sums[set + (1 << skill)] }
    }
  }

  chosen = List.filled_by(each(1, 200), _ => u16(rng.below(sums.size)))
  added = Plan.new(layout, chosen.map(set => layout.cell_of(set))).add_up(layout, first => {
    var block = [[0.0; 8]; 16]
    for at in 0..128 { block[at / 8][at % 8] = likelihoods[first * 8 + at] }

    block
  })

  expect added == chosen.map(set => sums[set])
}
