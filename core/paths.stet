// Follows every path that a student could have taken through a history.
//
// A path is a starting combination, and the lessons at which a skill was gained. There are far too
// many to list. But what happens to a path next only depends on the combination that it has
// reached, so each combination just keeps the total weight and the best fit of the paths that end
// in it.
import ./belief { Belief, Costs, Rates }
import ./counting { plain_count }
import ./grid { Grid, lanes, max_rows, rows_per_block }
import ./histories { Step, are_in_course }
import ./sheets { Marks }
import ./skill_sets {
  Prerequisites, SkillIndex, SkillSet, are_rising, are_within, has, keeps, only,
}
import ./sums { Plan }
import ./verdicts { BestFits, fits_best }
import ./weights { Weight }

part proofs/paths

// The parts of a course that paths depend on.
pub data Rules {
  combinations: [SkillSet],
  prerequisites: Prerequisites,
  needs: [SkillSet],
  rates: Rates,
  costs: Costs,
  learning_rate: F64,
}

pub spec fn Rules.are_valid(self) -> Bool {
  are_rising(@combinations, @prerequisites.size)
    and are_within(@needs, @prerequisites.size)
    and every set: SkillSet {
      @combinations.has(set) == (set < 1 << @prerequisites.size and keeps(set, @prerequisites))
    }
}

// Whether the steps are in the course. The limit is just the most that any list can hold.
pub spec fn Rules.apply_to(self, steps: [Step]) -> Bool {
  are_in_course(steps, @prerequisites.size, @needs.size) and steps.size <= 1 << 48
}

// A path's slips and guesses. They're kept as counts, so that rounding can't build up and separate
// equal fits.
data Fit { slips: Size, guesses: Size }

fn Fit.misfit(self, costs: Costs) -> F64 { costs.misfit(F64(@slips), F64(@guesses)) }

// Each list has an item for each combination. A path's weight is its chance before any answers,
// times how likely its slips and guesses make them.
pub type Paths { weights: List<Weight>, fits: List<Fit> }

pub spec fn Paths.are_for(self, rules: Rules) -> Bool {
  @weights.size == rules.combinations.size and @fits.size == rules.combinations.size
}

// The slips and guesses of the best path that ends in a set of skills, one step at a time.
pub spec fn best_counts(set: SkillSet, steps: [Step], rules: Rules) -> (Int, Int) {
  require rules.apply_to(steps)

  claim 0 <= result.0 <= steps.size and 0 <= result.1 <= steps.size

  last = steps.last() else return (0, 0)
  earlier = steps[..steps.size - 1]
  own = best_counts(set, earlier, rules)
  match last {
    :answer(question, :wrong) if (rules.needs[question] & ~set) == 0 => (own.0 + 1, own.1)
    :answer(question, :right) if (rules.needs[question] & ~set) != 0 => (own.0, own.1 + 1)
    :lesson(skill) if could_have_gained(set, skill, rules.prerequisites) => {
      gaining = best_counts(set & ~only(skill), earlier, rules)
      if rules.misfit_of(gaining) < rules.misfit_of(own) { gaining } else { own }
    }
    else => own
  }
}

// Whether a set has a skill, and without it would be a combination with the skill's prerequisites.
spec fn could_have_gained(set: SkillSet, skill: SkillIndex, prerequisites: Prerequisites) -> Bool {
  before = set & ~only(skill)
  has(set, skill)
    and keeps(before, prerequisites)
    and skill < prerequisites.size
    and skill_sets.has_all(before, prerequisites[skill])
}

pub spec fn Rules.misfit_of(self, counts: (Int, Int)) -> F64 {
  @costs.per_slip * F64(counts.0) + @costs.per_guess * F64(counts.1)
}

// Whether one of the paths that fit best ends in this set.
pub spec fn is_best_end(set: SkillSet, steps: [Step], rules: Rules) -> Bool {
  require rules.apply_to(steps)

  every other in rules.combinations {
    rules.misfit_of(best_counts(set, steps, rules))
      <= rules.misfit_of(best_counts(other, steps, rules)) * (1.0 + 1e-12)
  }
}

// Whether these have the best counts after the steps, once the marks are counted too.
spec fn Paths.have_followed(
  self,
  steps: [Step],
  wrong: [SkillSet],
  right: [SkillSet],
  rules: Rules,
) -> Bool {
  require rules.apply_to(steps)

  @are_for(rules) and every at, set in rules.combinations {
    best_counts(set, steps, rules).0 == @fits[at].slips + plain_count(wrong, set)
      and best_counts(set, steps, rules).1
        == @fits[at].guesses + right.size - plain_count(right, set)
  }
}

pub spec fn Paths.is_best(self, at: Int, costs: Costs) -> Bool {
  0 <= at < @fits.size
    and every other in @fits { fits_best(@fits[at].misfit(costs), other.misfit(costs)) }
}

pub fn Paths.through(steps: [Step], rules: Rules, grid: Grid) -> Paths {
  proved require rules.are_valid(), rules.apply_to(steps)

  claim result.are_for(rules)
  claim every at, set in rules.combinations {
    if is_best_end(set, steps, rules) { result.is_best(at, rules.costs) }
  }

  positions = positions_of(rules)
  var paths = Paths {
    weights: rules.combinations.map(set => Weight.of(grid.prior_of(set))),
    fits: List.filled(rules.combinations.size, Fit { slips: 0, guesses: 0 }),
  }

  // No path changes its combination between two lessons, so those answers are counted together.
  var marks = Marks { wrong: [], right: [] }
  for done, step in steps {
    invariant paths.have_followed(steps[..done], marks.wrong, marks.right, rules)

    if step is :lesson(_) or marks.wrong.size + marks.right.size == batch_size {
      paths.count(marks, rules)
      marks = Marks { wrong: [], right: [] }
    }

    spec before = paths
    match step {
      :lesson(skill) => {
        paths.take_lesson(skill, rules, positions)
        proof lesson_is_followed(before, paths, steps[..done + 1], skill, rules, positions)
      }
      :answer(question, :wrong) => marks.wrong.push(rules.needs[question])
      :answer(question, :right) => marks.right.push(rules.needs[question])
      :answer(_, :skipped | :unanswered) => {}
    }
  }

  paths.count(marks, rules)
  proof best_ends_are_found(paths, steps, rules)
  paths
}

// A history can have more answers than can be counted in one go, so they're taken this many at a
// time.
const batch_size = 4096

// Returns each combination's position in the list of them, indexed by the combination.
fn positions_of(rules: Rules) -> List<Size> {
  proved require rules.are_valid()

  claim are_positions(result, rules)

  var positions = List.filled(1 << rules.prerequisites.size, Size(0))
  for at, set in rules.combinations { positions[set] = at }
  positions
}

spec fn are_positions(positions: [Size], rules: Rules) -> Bool {
  every at, set in rules.combinations { set < positions.size and positions[set] == at }
}

// Judges some answers by the combinations that the paths have reached.
fn Paths.count(edit self, marks: Marks, rules: Rules) {
  spec skill_count = rules.prerequisites.size
  proved require rules.are_valid(), @are_for(rules)
  proved require are_within(marks.wrong, skill_count), are_within(marks.right, skill_count)
  proved require marks.wrong.size + marks.right.size <= batch_size
  proved require every fit in @fits { fit.slips <= 1 << 48 and fit.guesses <= 1 << 48 }

  claim @are_for(rules)
  claim every at, set in rules.combinations {
    @fits[at].slips == (old @fits)[at].slips + plain_count(marks.wrong, set)
      and @fits[at].guesses
        == (old @fits)[at].guesses + marks.right.size - plain_count(marks.right, set)
  }

  slips = counting.count_expected(rules.prerequisites.size, rules.combinations, marks.wrong)
  guesses = counting.count_unexpected(rules.prerequisites.size, rules.combinations, marks.right)
  Rates { slip, guess } = rules.rates
  of_slips = powers_of_ratio(slip, 1.0 - guess, marks.wrong.size)
  of_guesses = powers_of_ratio(guess, 1.0 - slip, marks.right.size)
  for at in 0..rules.combinations.size {
    @weights[at] = @weights[at].times(of_slips[slips[at]].times(of_guesses[guesses[at]]))
    @fits[at].slips += slips[at]
    @fits[at].guesses += guesses[at]
  }
}

// Returns the powers of `chance / other`, from 0 to `highest`.
fn powers_of_ratio(chance: F64, other: F64, highest: Size) -> List<Weight> {
  proved require highest <= batch_size

  claim result.size == highest + 1

  // Dividing the floats would lose the digits of a rate that's near the smallest.
  ratio = Weight.of(chance).times(Weight.of(1.0 / other))
  var powers = List.filled(highest + 1, Weight.of(1.0))
  for at in 0..highest { powers[at + 1] = powers[at].times(ratio) }
  powers
}

// Splits each path that could learn the skill into one that does and one that doesn't.
fn Paths.take_lesson(edit self, skill: SkillIndex, rules: Rules, positions: [Size]) {
  proved require rules.are_valid(), @are_for(rules), are_positions(positions, rules)
  proved require skill < rules.prerequisites.size

  claim @are_for(rules)
  claim every at in 0..rules.combinations.size {
    @fits[at] == fit_after_lesson(at, skill, old @fits, rules, positions, rules.combinations.size)
  }

  (gained, missed) = (Weight.of(rules.learning_rate), Weight.of(1.0 - rules.learning_rate))
  for from, set in rules.combinations {
    invariant @are_for(rules)
    invariant every at in 0..rules.combinations.size {
      @fits[at] == fit_after_lesson(at, skill, old @fits, rules, positions, from)
    }

    proof one_way_to_gain(from, skill, rules, positions)
    if not skill_sets.can_learn(set, skill, rules.prerequisites) { continue }
    to = positions[set | only(skill)]
    @weights[to] = @weights[to].plus(@weights[from].times(gained))
    @weights[from] = @weights[from].times(missed)
    if @fits[from].misfit(rules.costs) < @fits[to].misfit(rules.costs) { @fits[to] = @fits[from] }
  }
}

// Returns what the paths say about the student now.
pub fn Paths.belief(self, rules: Rules, grid: Grid, plan: Plan) -> Belief {
  proved require @are_for(rules), plan.is_for(grid)
  proved require are_within(rules.combinations, grid.row_skills + 3)

  claim result.weights.size == plan.places.size
  claim @have_best_fits(result.best_fits, rules)

  // The plan multiplies by the priors, which the weights already have in them.
  total = @weight_of(0, rules)
  var blocks = List.filled(max_rows / rows_per_block, [[0.0; 8]; 16])
  for at, set in rules.combinations {
    cell = grid.cell_of(set)
    row = cell / lanes
    blocks[row / rows_per_block][row % rows_per_block][cell % lanes] =
      @weights[at].share_of(total) / grid.prior_of(set)
  }

  Belief {
    weights: plan.add_up(grid, first => blocks[first / rows_per_block]),
    best_fits: @best_fits(rules),
  }
}

// Returns minus the natural log of a skill's chance, even if that's too small for a float.
pub fn Paths.weakness(self, skill: SkillIndex, rules: Rules) -> F64 {
  proved require @are_for(rules)

  -@weight_of(only(skill), rules).log_share_of(@weight_of(0, rules))
}

// Returns the weight of the paths that end with all of these skills.
fn Paths.weight_of(self, skills: SkillSet, rules: Rules) -> Weight {
  proved require @are_for(rules)

  var total = Weight.zero()
  for at, set in rules.combinations {
    if skill_sets.has_all(set, skills) { total = total.plus(@weights[at]) }
  }

  total
}

// Whether the end of every path that fits best is within these best fits.
pub spec fn Paths.have_best_fits(self, best: BestFits, rules: Rules) -> Bool {
  every at, set in rules.combinations {
    if @is_best(at, rules.costs) { verdicts.is_within(set, best) }
  }
}

fn Paths.best_fits(self, rules: Rules) -> BestFits {
  proved require @are_for(rules)

  claim @have_best_fits(result, rules)

  misfits = @fits.map(fit => fit.misfit(rules.costs))
  least = belief.lowest(misfits)
  var best_fits = BestFits.of_none()
  for at, set in rules.combinations {
    if fits_best(misfits[at], least) { best_fits.add(set) }
  }

  best_fits
}
