// Turns a sheet's slips and guesses into the chance that the student has any given skills.
import cpu/simd512
import ./counting { Tally }
import ./grid { Grid, Row, lanes, rows_per_block }
import ./sheets { Marks }
import ./skill_sets { SkillIndex, has, max_skills }
import ./sums { Plan }
import ./verdicts { BestFits }

// The chance of a wrong answer from a student who has the skills, and of a right one from a student
// who doesn't.
pub data Rates { slip: F64, guess: F64 }

// A misfit says how badly a combination fits a sheet. It's the natural log of how many times less
// likely the sheet is for it than for a student who neither slipped nor guessed.
pub data Costs { per_slip: F64, per_guess: F64 }

pub fn Costs.of(rates: Rates) -> Costs {
  Costs {
    per_slip: (1.0 - rates.guess).ln() - rates.slip.ln(),
    per_guess: (1.0 - rates.slip).ln() - rates.guess.ln(),
  }
}

pub fn Costs.misfit(self, slips: F64, guesses: F64) -> F64 {
  @per_slip * slips + @per_guess * guesses
}

// For each of the plan's chosen sets, `weights` has the total weight of the combinations that have
// all its skills. Weights are relative to the best fit, since on a long sheet they would otherwise
// all round to 0.
pub data Belief { weights: List<F64>, best_fits: BestFits }

// Each cell's counts, from which its misfit is worked out as it's needed.
type Fits { costs: Costs, able_wrong: Tally, able_right: Tally, right_count: F64 }

fn Fits.new(grid: Grid, costs: Costs, marks: Marks) -> Fits {
  Fits {
    costs,
    able_wrong: Tally.new(grid.row_skills + 3, marks.wrong),
    able_right: Tally.new(grid.row_skills + 3, marks.right),
    right_count: F64(marks.right.size),
  }
}

// Returns the misfits of one of the grid's rows. A lane that isn't a combination gets infinity.
inline fn Fits.misfits_at(self, grid: Grid, row: Size) -> Row {
  first = row * lanes
  (slips, able, valid) =
    (@able_wrong.eight_at(first), @able_right.eight_at(first), grid.valid_in(row))
  var misfits = [0.0; 8]
  for k in 0..lanes {
    misfit = @costs.misfit(slips[k], @right_count - able[k])
    misfits[k] = if ((valid >> k) & 1) == 1 { misfit } else { F64.infinity() }
  }

  misfits
}

pub simd fn Belief.new(grid: Grid, plan: Plan, costs: Costs, marks: Marks) -> Belief {
  simd512.enable()
  fits = Fits.new(grid, costs, marks)
  least_of_blocks = grid.blocks.map(block => {
    var least = [F64.infinity(); 8]
    first = Int(block) * rows_per_block
    for row in first..first + rows_per_block {
      if grid.valid_in(row) == 0 { continue }
      misfits = fits.misfits_at(grid, row)
      for k in 0..lanes {
        least[k] = if misfits[k] < least[k] { misfits[k] } else { least[k] }
      }
    }

    lowest(least)
  })

  least = lowest(least_of_blocks)
  var best_fits = BestFits.of_none()
  for at, block in grid.blocks {
    if not verdicts.fits_best(least_of_blocks[at], least) { continue }
    first = Int(block) * rows_per_block
    for row in first..first + rows_per_block {
      for lane, misfit in fits.misfits_at(grid, row) {
        if verdicts.fits_best(misfit, least) { best_fits.add(grid.set_at(u16(row), u16(lane))) }
      }
    }
  }

  weights = plan.add_up(grid, first => {
    var likelihoods = [[0.0; 8]; 16]
    for row in 0..rows_per_block {
      if grid.valid_in(first + row) == 0 { continue }
      misfits = fits.misfits_at(grid, first + row)
      for k in 0..lanes { likelihoods[row][k] = (least - misfits[k]).exp() }
    }

    likelihoods
  })

  Belief { weights, best_fits }
}

// Returns each skill's chance, and its weakness, which is minus the natural log of that. The plan's
// chosen sets have to start with the empty set, and then each skill by itself.
pub simd fn Belief.of_skills(self, skill_count: Size) -> ([F64; 16], [F64; 16]) {
  require skill_count <= max_skills, skill_count < @weights.size

  simd512.enable()
  var chances = [0.0; 16], weaknesses = [0.0; 16]
  for k in 0..16 {
    chances[k] = if k < skill_count { @weights[k + 1] } else { 1.0 }
  }

  for k in 0..16 { chances[k] /= @weights[0] }
  for k in 0..16 { weaknesses[k] = -chances[k].ln() }
  (chances, weaknesses)
}

// Below this, a chance may have lost digits to weights that were too small for a float.
pub const smallest_precise_chance = 1e-250

// Returns a skill's weakness without going by its chance, which can round to 0 on a long sheet. The
// other arguments are those that the belief was made from.
pub simd fn Belief.weigh_again(
  self,
  skill: SkillIndex,
  grid: Grid,
  costs: Costs,
  marks: Marks,
) -> F64 {
  simd512.enable()
  fits = Fits.new(grid, costs, marks)
  var misfits = grid.filled_rows.map(row => fits.misfits_at(grid, row))
  least = lowest(misfits.map(row => lowest(row)))

  // Weigh the combinations that have the skill, relative to the best fit among them.
  for at, number in grid.filled_rows {
    for k in 0..lanes {
      if not has(grid.set_at(number, u16(k)), skill) { misfits[at][k] = F64.infinity() }
    }
  }

  least_with_skill = lowest(misfits.map(row => lowest(row)))
  for at, number in grid.filled_rows {
    prior = grid.priors[number.count_ones()]
    for k in 0..lanes {
      misfits[at][k] = prior[k] * (least_with_skill - misfits[at][k]).exp()
    }
  }

  // A lane at a time is the combinations' rising order.
  var weight = 0.0
  for lane in 0..lanes {
    for row in misfits { weight += row[lane] }
  }

  (least_with_skill - least) - (weight / @weights[0]).ln()
}

inline fn lowest(misfits: [F64]) -> F64 {
  var best = F64.infinity()
  for misfit in misfits {
    if misfit < best { best = misfit }
  }

  best
}
