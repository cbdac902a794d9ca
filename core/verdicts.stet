// Decides whether each skill is a strength, a gap or undecided.
//
// A high or low chance isn't enough. Combinations that expect the same answers fit a sheet equally
// well, so only the prior separates them, and a verdict that picked one would be a guess. So a
// verdict also has to hold in every one of the combinations that fit best.
import ./skill_sets { SkillIndex, SkillSet, has, has_all }

pub type Verdict = strength | gap | undecided

// What a sheet or a history says about one skill. `chance` is the probability that the student has
// mastered it.
pub data Finding { skill: Text, verdict: Verdict, chance: F64 }

// The skills that all of the best-fitting combinations have, and those that any of them has.
pub data BestFits { in_all: SkillSet, in_any: SkillSet }

pub fn BestFits.of_none() -> BestFits { BestFits { in_all: u16.max_value(), in_any: 0 } }

pub fn BestFits.add(edit self, combination: SkillSet) {
  claim is_within(combination, self)
  claim @extends(old self)

  @in_all &= combination
  @in_any |= combination
}

// The margin keeps rounding from breaking a tie, as between a slip and a guess at equal rates.
pub fn fits_best(misfit: F64, least_misfit: F64) -> Bool { misfit <= least_misfit * (1.0 + 1e-12) }

// Round rates often put a chance exactly at the confidence. The margin keeps rounding from costing
// it its verdict.
fn meets(chance: F64, confidence: F64) -> Bool {
  claim if 0.5 < confidence < 1.0 and chance >= confidence { result }

  confidence - chance <= confidence * 1e-9
}

pub fn judge(skill: SkillIndex, chance: F64, best: BestFits, confidence: F64) -> Verdict {
  // If two of the best fits disagree about a skill, it's undecided, whatever its chance.
  claim every combination: SkillSet {
    if is_within(combination, best) {
      result != if has(combination, skill) { Verdict.gap } else { Verdict.strength }
    }
  }

  claim if result == :strength { meets(chance, confidence) }
  claim if result == :gap { meets(1.0 - chance, confidence) }

  // These are worked out without branches, which couldn't be predicted.
  is_strength = meets(chance, confidence) & has(best.in_all, skill)
  is_gap = meets(1.0 - chance, confidence) & (not has(best.in_any, skill))

  // Both could only be true if there were no best fit at all. The last item is just there so that
  // the index is in range whatever `best` holds.
  [Verdict.undecided, :strength, :gap, :strength][Int(is_strength) + 2 * Int(is_gap)]
}

pub spec fn is_within(combination: SkillSet, best: BestFits) -> Bool {
  has_all(combination, best.in_all) and has_all(best.in_any, combination)
}

// Whether every combination that was within the earlier best fits is within these.
pub spec fn BestFits.extends(self, earlier: BestFits) -> Bool {
  every combination: SkillSet {
    if is_within(combination, earlier) { is_within(combination, self) }
  }
}
