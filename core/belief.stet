// Turns a sheet's slips and guesses into the chance that the student has any given skills.
import cpu/simd
import cpu/simd512
import ./counting { Tally, plain_count }
import ./grid { BlockNumber, Grid, Row, lanes, max_rows, rows_per_block }
import ./sheets { Marks }
import ./skill_sets { SkillIndex, are_within, has, max_skills }
import ./sums { Plan }
import ./verdicts { BestFits, fits_best, is_within }

part proofs/belief

// The chance of a wrong answer from a student who has the skills, and of a right one from a student
// who doesn't.
pub data Rates { slip: F64, guess: F64 }

// A misfit says how badly a combination fits a sheet. It's the natural log of how many times less
// likely the sheet is for it than for a student who neither slipped nor guessed.
pub data Costs { per_slip: F64, per_guess: F64 }

pub fn Costs.of(rates: Rates) -> Costs {
  Costs {
    per_slip: (1.0 - rates.guess).ln() - rates.slip.ln(),
    per_guess: (1.0 - rates.slip).ln() - rates.guess.ln(),
  }
}

pub fn Costs.misfit(self, slips: F64, guesses: F64) -> F64 {
  @per_slip * slips + @per_guess * guesses
}

// A pair of counts has the key `slips * width + guesses`, where the width is one more than the
// right answers. This returns how many keys a sheet has.
fn key_count(marks: Marks) -> Size {
  proved require marks.wrong.size < max_keys, marks.right.size < max_keys

  (marks.wrong.size + 1) * (marks.right.size + 1)
}

// No table of keys is larger than the grid.
const max_keys = max_rows * lanes

// Whether a sheet has no more than `limit` keys. Those of a huge one are too many to count.
pub fn has_keys_within(limit: Int, marks: Marks) -> Bool {
  proved require limit <= max_keys

  marks.wrong.size < limit and marks.right.size < limit and key_count(marks) <= limit
}

// Fills in each key's likelihood, relative to the best fit's. It goes on to the end of a vector.
pub inline fn Costs.tabulate(self, edit likelihoods: [F64], least: F64, marks: Marks) {
  proved require has_keys_within(max_keys, marks),
    key_count(marks).round_up(lanes) <= likelihoods.size

  width = F64(marks.right.size + 1)
  per_key = 1.0 / width
  for first in 0..key_count(marks) by lanes {
    edit eight = likelihoods[first..first + lanes]
    for k in 0..lanes {
      key = F64(first) + F64(k)

      // Multiplying is quicker than dividing, but can fall just short of a whole number, as 49
      // times 1/49 does. Half a key makes up for that, and is too little to reach the next whole
      // number.
      slips = ((key + 0.5) * per_key).floor()
      eight[k] = (least - @misfit(slips, key - slips * width)).exp()
    }
  }
}

// For each of the plan's chosen sets, `weights` has the total weight of the combinations that have
// all its skills. Weights are relative to the best fit, since on a long sheet they would otherwise
// all round to 0.
pub data Belief { weights: List<F64>, best_fits: BestFits }

// Whether the marks are cells of this grid, and few enough to count.
pub spec fn are_cells(marks: Marks, grid: Grid) -> Bool {
  are_within(marks.wrong, grid.row_skills + 3)
    and are_within(marks.right, grid.row_skills + 3)
    and marks.wrong.size <= counting.max_questions
    and marks.right.size <= counting.max_questions
}

// The plain counts for one lane of a row, and its misfit.
pub spec fn slips_at(row: Int, lane: Int, marks: Marks) -> Int {
  require 0 <= row < max_rows, 0 <= lane < lanes

  plain_count(marks.wrong, u16(row * lanes + lane))
}

pub spec fn guesses_at(row: Int, lane: Int, marks: Marks) -> Int {
  require 0 <= row < max_rows, 0 <= lane < lanes

  marks.right.size - plain_count(marks.right, u16(row * lanes + lane))
}

pub spec fn misfit_at(row: Int, lane: Int, costs: Costs, marks: Marks) -> F64 {
  require 0 <= row < max_rows, 0 <= lane < lanes

  costs.misfit(F64(slips_at(row, lane, marks)), F64(guesses_at(row, lane, marks)))
}

// Whether this lane is a combination that no other fits better than, apart from rounding.
pub spec fn is_best(row: Int, lane: Int, grid: Grid, costs: Costs, marks: Marks) -> Bool {
  grid.has(row, lane) and every r in 0..max_rows {
    every k in 0..lanes {
      if grid.has(r, k) {
        fits_best(misfit_at(row, lane, costs, marks), misfit_at(r, k, costs, marks))
      }
    }
  }
}

// Whether every combination that fits best is within these best fits.
pub spec fn has_every_best(best_fits: BestFits, grid: Grid, costs: Costs, marks: Marks) -> Bool {
  every row in 0..max_rows {
    every lane in 0..lanes {
      if is_best(row, lane, grid, costs, marks) {
        is_within(grid.set_at(u16(row), u16(lane)), best_fits)
      }
    }
  }
}

// Each cell's counts, from which its misfit is worked out as it's needed.
type Fits {
  costs: Costs,
  able_wrong: Tally,
  able_right: Tally,
  right_count: u32,
  marks: ProofOnly<Marks>,
}

fn Fits.new(grid: Grid, costs: Costs, marks: Marks) -> Fits {
  proved require are_cells(marks, grid)

  claim result.are_for(grid) and identical(result.costs, costs) and identical(result.marks, marks)

  Fits {
    costs,
    able_wrong: Tally.new(grid.row_skills + 3, marks.wrong),
    able_right: Tally.new(grid.row_skills + 3, marks.right),
    right_count: u32(marks.right.size),
    marks: proof_only(marks),
  }
}

// Returns the slips and guesses of a row's lanes. No count is above its total, so none wraps.
inline fn Fits.counts_at(self, grid: Grid, row: Size) -> ([u32; 8], [u32; 8]) {
  proved require @are_for(grid), is_counted(row, grid)

  claim every k in 0..lanes {
    result.0[k] == slips_at(row, k, @marks) and result.1[k] == guesses_at(row, k, @marks)
  }

  var guesses = @able_right.eight_at(row * lanes)
  for k in 0..lanes { guesses[k] = @right_count -% guesses[k] }
  (@able_wrong.eight_at(row * lanes), guesses)
}

// Returns the misfits of one of the grid's rows. A lane that isn't a combination gets infinity.
inline fn Fits.misfits_at(self, grid: Grid, row: Size) -> Row {
  proved require @are_for(grid), is_counted(row, grid)

  claim every k in 0..lanes {
    identical(
      result[k],
      if grid.has(row, k) { misfit_at(row, k, @costs, @marks) } else { F64.infinity() },
    )
  }

  (slips, guesses) = @counts_at(grid, row)
  valid = grid.valid_in(row)
  var misfits = [0.0; 8]
  for k in 0..lanes {
    misfit = @costs.misfit(F64(slips[k]), F64(guesses[k]))
    misfits[k] = if ((valid >> k) & 1) == 1 { misfit } else { F64.infinity() }
  }

  misfits
}

// Returns the least misfit in a block.
inline fn Fits.least_in(self, grid: Grid, block: BlockNumber) -> F64 {
  spec start = Int(block) * rows_per_block
  proved require @are_for(grid), start < 1 << grid.row_skills

  claim @is_misfit(result, grid)
  claim @is_least_of(result, grid, start, start + rows_per_block)

  var least = [F64.infinity(); 8]
  first = Int(block) * rows_per_block
  for row in first..first + rows_per_block {
    invariant every k in 0..lanes { @is_misfit(least[k], grid) and not least[k].is_nan() }
    invariant every r in first..row {
      every k in 0..lanes {
        not (grid.has(r, k) and misfit_at(r, k, @costs, @marks) < least[k])
      }
    }

    if grid.valid_in(row) == 0 { continue }
    misfits = @misfits_at(grid, row)
    for k in 0..lanes {
      least[k] = if misfits[k] < least[k] { misfits[k] } else { least[k] }
    }
  }

  lowest(least)
}

// Adds the combinations of a block that fit as well as the least misfit.
inline fn Fits.add_best(
  self,
  edit best_fits: BestFits,
  grid: Grid,
  block: BlockNumber,
  least: F64,
) {
  spec start = Int(block) * rows_per_block
  proved require @are_for(grid), start < 1 << grid.row_skills

  claim best_fits.extends(old best_fits)
  claim @are_added(best_fits, least, grid, start, start + rows_per_block)

  first = Int(block) * rows_per_block
  for row in first..first + rows_per_block {
    misfits = @misfits_at(grid, row)
    spec before = best_fits
    for lane, misfit in misfits {
      invariant best_fits.extends(before)
      invariant every k in 0..lane {
        if fits_best(misfits[k], least) { is_within(grid.set_at(u16(row), u16(k)), best_fits) }
      }

      if fits_best(misfit, least) { best_fits.add(grid.set_at(u16(row), u16(lane))) }
    }
  }
}

// Returns the least misfit, and the combinations that fit best.
inline fn Fits.find_best(self, grid: Grid) -> (F64, BestFits) {
  proved require @are_for(grid)

  claim has_every_best(result.1, grid, @costs, @marks)

  least_of_blocks = grid.blocks.map(block => @least_in(grid, block))
  least = lowest(least_of_blocks)
  var best_fits = BestFits.of_none()
  for at, block in grid.blocks {
    invariant every done in grid.blocks[..at] {
      @are_added(
        best_fits,
        least,
        grid,
        Int(done) * rows_per_block,
        (Int(done) + 1) * rows_per_block,
      )
    }

    if fits_best(least_of_blocks[at], least) { @add_best(edit best_fits, grid, block, least) }
  }

  prove @is_misfit(least, grid)
  prove @are_added(best_fits, least, grid, 0, max_rows)
  (least, best_fits)
}

pub simd fn Belief.new(grid: Grid, plan: Plan, costs: Costs, marks: Marks) -> Belief {
  proved require are_cells(marks, grid), plan.is_for(grid)

  claim has_every_best(result.best_fits, grid, costs, marks)
  claim result.weights.size == plan.places.size

  simd512.enable()
  fits = Fits.new(grid, costs, marks)
  (least, best_fits) = fits.find_best(grid)

  // Looking a likelihood up costs about a quarter as much as working it out.
  is_table_quicker = has_keys_within(6 * grid.filled_rows.size - 1, marks)
  weights = if is_table_quicker {
    fits.add_up_by_table(grid, plan, least, marks)
  } else {
    fits.add_up(grid, plan, least)
  }

  Belief { weights, best_fits }
}

simd fn Fits.add_up(self, grid: Grid, plan: Plan, least: F64) -> List<F64> {
  proved require @are_for(grid), plan.is_for(grid)

  claim result.size == plan.places.size

  simd512.enable()
  plan.add_up(grid, first => {
    var block = [[0.0; 8]; 16]
    for row in 0..rows_per_block {
      if grid.valid_in(first + row) == 0 { continue }
      misfits = @misfits_at(grid, first + row)
      for k in 0..lanes { block[row][k] = (least - misfits[k]).exp() }
    }

    block
  })
}

// The keys can't wrap, since the table is only used when they're few.
simd fn Fits.add_up_by_table(self, grid: Grid, plan: Plan, least: F64, marks: Marks) -> List<F64> {
  proved require @are_for(grid), plan.is_for(grid)
  proved require identical(@marks, marks), has_keys_within(max_keys, marks)

  claim result.size == plan.places.size

  simd512.enable()
  simd.enable_gathers()
  var of_key = List.filled(key_count(marks).round_up(lanes), 0.0)
  @costs.tabulate(edit of_key, least, marks)
  width = @right_count + 1
  plan.add_up(grid, first => {
    var block = [[0.0; 8]; 16]
    for row in 0..rows_per_block {
      valid = grid.valid_in(first + row)
      if valid == 0 { continue }
      (slips, guesses) = @counts_at(grid, first + row)
      found = look_up(of_key, slips, guesses, width)
      for k in 0..lanes {
        block[row][k] = if ((valid >> k) & 1) == 1 { found[k] } else { 0.0 }
      }
    }

    block
  })
}

inline fn look_up(of_key: [F64], slips: [u32; 8], guesses: [u32; 8], width: u32) -> Row {
  proved require every k in 0..lanes { slips[k] *% width +% guesses[k] < of_key.size }

  var found = [0.0; 8]
  for k in 0..lanes { found[k] = of_key[slips[k] *% width +% guesses[k]] }
  found
}

// Returns each skill's chance, and its weakness, which is minus the natural log of that. The plan's
// chosen sets have to start with the empty set, and then each skill by itself.
pub simd fn Belief.of_skills(self, skill_count: Size) -> ([F64; 16], [F64; 16]) {
  require skill_count <= max_skills, skill_count < @weights.size

  simd512.enable()
  var chances = [0.0; 16], weaknesses = [0.0; 16]
  for k in 0..16 {
    chances[k] = if k < skill_count { @weights[k + 1] } else { 1.0 }
  }

  for k in 0..16 { chances[k] /= @weights[0] }
  for k in 0..16 { weaknesses[k] = -chances[k].ln() }
  (chances, weaknesses)
}

// Below this, a chance may have lost digits to weights that were too small for a float.
pub const smallest_precise_chance = 1e-250

// Returns a skill's weakness without going by its chance, which can round to 0 on a long sheet. The
// other arguments are those that the belief was made from.
pub simd fn Belief.weigh_again(
  self,
  skill: SkillIndex,
  grid: Grid,
  costs: Costs,
  marks: Marks,
) -> F64 {
  proved require are_cells(marks, grid), @weights.size > 0

  simd512.enable()
  fits = Fits.new(grid, costs, marks)
  var misfits = grid.filled_rows.map(row => fits.misfits_at(grid, row))
  least = lowest(misfits.map(row => lowest(row)))

  // Weigh the combinations that have the skill, relative to the best fit among them.
  for at, number in grid.filled_rows {
    for k in 0..lanes {
      if not has(grid.set_at(number, u16(k)), skill) { misfits[at][k] = F64.infinity() }
    }
  }

  least_with_skill = lowest(misfits.map(row => lowest(row)))

  // Each weight takes its misfit's place, which saves making a second list.
  var weights = take misfits
  for at, number in grid.filled_rows {
    prior = grid.priors[number.count_ones()]
    for k in 0..lanes {
      misfit = weights[at][k]
      weights[at][k] = prior[k] * (least_with_skill - misfit).exp()
    }
  }

  // A lane at a time is the combinations' rising order.
  var total = 0.0
  for lane in 0..lanes {
    for row in weights { total += row[lane] }
  }

  (least_with_skill - least) - (total / @weights[0]).ln()
}

pub inline fn lowest(misfits: [F64]) -> F64 {
  claim not result.is_nan() and every misfit in misfits { not (misfit < result) }
  claim identical(result, F64.infinity()) or any misfit in misfits { identical(misfit, result) }

  var best = F64.infinity()
  for misfit in misfits {
    if misfit < best { best = misfit }
  }

  best
}
