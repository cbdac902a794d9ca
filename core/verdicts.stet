// Decides whether each skill is a strength, a gap or undecided.
//
// A high or low chance isn't enough. Combinations that expect the same answers fit a sheet equally
// well, so only the prior separates them, and a verdict that picked one would be a guess. So a
// verdict also has to hold in every one of the combinations that fit best.
import ./skill_sets { SkillIndex, SkillSet, has, has_all }

pub type Verdict = strength | gap | undecided

// What a sheet says about one skill. `chance` is the probability that the student has mastered it.
pub data Finding { skill: Text, verdict: Verdict, chance: F64 }

// The skills that all of the best-fitting combinations have, and those that any of them has.
pub data BestFits { in_all: SkillSet, in_any: SkillSet }

pub simd fn best_fits(combinations: [SkillSet], misfits: [F64], least_misfit: F64) -> BestFits {
  require combinations.size == misfits.size

  claim every at, combination in combinations {
    if fits_best(misfits[at], least_misfit) { is_within(combination, result) }
  }

  var in_all = u16.max_value(), in_any: SkillSet = 0
  for at, combination in combinations {
    invariant every done in 0..at {
      if fits_best(misfits[done], least_misfit) {
        is_within(combinations[done], BestFits { in_all, in_any })
      }
    }

    is_best = fits_best(misfits[at], least_misfit)
    in_all &= if is_best { combination } else { u16.max_value() }
    in_any |= if is_best { combination } else { 0 }
  }

  BestFits { in_all, in_any }
}

// The margin keeps rounding from breaking a tie, as between a slip and a guess at equal rates.
fn fits_best(misfit: F64, least_misfit: F64) -> Bool { misfit <= least_misfit * (1.0 + 1e-12) }

pub fn judge(skill: SkillIndex, chance: F64, best: BestFits, confidence: F64) -> Verdict {
  // If two of the best fits disagree about a skill, it's undecided, whatever its chance.
  claim every combination: SkillSet {
    if is_within(combination, best) {
      result != if has(combination, skill) { Verdict.gap } else { Verdict.strength }
    }
  }

  claim if result == :strength { chance >= confidence }
  claim if result == :gap { 1.0 - chance >= confidence }

  if chance >= confidence and has(best.in_all, skill) { return :strength }
  if 1.0 - chance >= confidence and not has(best.in_any, skill) { return :gap }
  :undecided
}

spec fn is_within(combination: SkillSet, best: BestFits) -> Bool {
  has_all(combination, best.in_all) and has_all(best.in_any, combination)
}
