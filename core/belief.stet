// Turns counts of slips and guesses into the chance that the student has any given skills.
import ./skill_sets { SkillIndex, SkillSet, has, max_skills, only }

// The chance of a wrong answer from a student who has the skills, and of a right one from a student
// who doesn't.
pub data Rates { slip: F64, guess: F64 }

// Returns how likely each combination is before any answers, up to a common factor.
//
// Every number of mastered skills is equally likely, and so is every combination of that size. If
// all combinations were equal, a skill that 13 others build on would start at 8,192 to 1, and four
// wrong answers wouldn't dent that. This way no skill starts at better or worse than 14 to 1.
pub fn prior(combinations: [SkillSet]) -> List<F64> {
  var of_size = [0; 17]
  for combination in combinations { of_size[combination.count_ones()] += 1 }
  combinations.map(combination => 1.0 / F64(of_size[combination.count_ones()]))
}

// Returns how badly each combination fits the sheet. That's the natural log of how many times less
// likely the sheet is for it than for a student who neither slipped nor guessed.
pub simd fn misfits(slips: [u32], guesses: [u32], rates: Rates) -> List<F64> {
  require slips.size == guesses.size

  per_slip = (1.0 - rates.guess).ln() - rates.slip.ln()
  per_guess = (1.0 - rates.slip).ln() - rates.guess.ln()
  List.filled_by(slips.size, at => per_slip * F64(slips[at]) + per_guess * F64(guesses[at]))
}

// Item s is the total weight of the combinations that have all the skills in set s.
pub type Belief { weights: List<F64> }

pub fn Belief.new(
  skill_count: Size,
  combinations: [SkillSet],
  prior: [F64],
  misfits: [F64],
  least_misfit: F64,
) -> Belief {
  require skill_count <= max_skills
  require prior.size == combinations.size, misfits.size == combinations.size

  var weights = List.filled(1 << skill_count, 0.0)
  for at, weight in posterior(prior, misfits, least_misfit) { weights[combinations[at]] = weight }
  sum_over_supersets(edit weights)
  Belief { weights }
}

// Returns the chance that the student has all of these skills.
pub fn Belief.chance_of(self, skills: SkillSet) -> F64 { @weights[skills] / @weights[0] }

// Below this, a chance may have lost digits to weights that were too small for a float.
const smallest_precise_chance = 1e-250

// Returns minus the natural log of the chance that the student has this skill. Unlike the chance,
// it doesn't round to 0 on a long sheet. The lists are those that the belief was made from.
pub fn Belief.weakness_of(
  self,
  skill: SkillIndex,
  combinations: [SkillSet],
  prior: [F64],
  misfits: [F64],
  least_misfit: F64,
) -> F64 {
  require prior.size == combinations.size, misfits.size == combinations.size

  chance = @chance_of(only(skill))
  if chance >= smallest_precise_chance { return -chance.ln() }

  // Weigh the combinations that have the skill again, relative to the best fit among them.
  with_skill = List.filled_by(misfits.size, at => {
    if has(combinations[at], skill) { misfits[at] } else { F64.infinity() }
  })

  least_with_skill = least(with_skill)
  weight = posterior(prior, with_skill, least_with_skill).sum()
  (least_with_skill - least_misfit) - (weight / @weights[0]).ln()
}

// Weights are relative to the best fit, since on a long sheet they would otherwise all round to 0.
simd fn posterior(prior: [F64], misfits: [F64], least_misfit: F64) -> List<F64> {
  require prior.size == misfits.size

  List.filled_by(prior.size, at => prior[at] * (least_misfit - misfits[at]).exp())
}

pub fn least(misfits: [F64]) -> F64 {
  var best = F64.infinity()
  for misfit in misfits {
    if misfit < best { best = misfit }
  }

  best
}

// Adds to each set's weight those of all its supersets, with one pass for each skill. After that,
// the chance for any skill or question is one lookup, however many questions there are.
simd fn sum_over_supersets(edit weights: [F64]) {
  require weights.size.is_power_of_two()

  // The first four passes add runs that are too short for a loop, so they're done in registers.
  var half = 1
  if weights.size >= 16 {
    for at in 0..weights.size by 16 { sum_four_skills(edit weights[at..at + 16]) }
    half = 16
  }

  while half < weights.size {
    for at in 0..weights.size by 2 * half {
      add_to(edit weights[at..at + half], weights[at + half..at + 2 * half])
    }

    half *= 2
  }
}

inline fn sum_four_skills(edit weights: [F64]) {
  require weights.size == 16

  var row = [0.0; 16]
  for k in 0..16 { row[k] = weights[k] }
  row = sum_skill(sum_skill(sum_skill(sum_skill(row, 1), 2), 4), 8)
  for k in 0..16 { weights[k] = row[k] }
}

inline fn sum_skill(row: [F64; 16], bit: u8) -> [F64; 16] {
  require bit <= 8

  var sums = row
  for k in 0..16 {
    sums[k] += if (k & bit) == 0 { row[k | bit] } else { 0.0 }
  }

  sums
}

inline fn add_to(edit sums: [F64], more: [F64]) {
  require sums.size == more.size

  for at in 0..sums.size { sums[at] += more[at] }
}
