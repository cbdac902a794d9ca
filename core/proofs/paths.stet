part of paths

// A combination's fit, once a lesson has split the paths of those before `end`.
spec fn fit_after_lesson(
  at: Int,
  skill: SkillIndex,
  fits: [Fit],
  rules: Rules,
  positions: [Size],
  end: Int,
) -> Fit {
  require 0 <= at < fits.size == rules.combinations.size, end <= fits.size

  set = rules.combinations[at]
  if could_have_gained(set, skill, rules.prerequisites)
      and positions.get(set & ~only(skill)) is some(from)
      and from < end
      and fits[from].misfit(rules.costs) < fits[at].misfit(rules.costs) {
    fits[from]
  } else {
    fits[at]
  }
}

// Gaining a skill leads to one combination, which is reached from no other.
proof fn one_way_to_gain(from: Int, skill: SkillIndex, rules: Rules, positions: [Size]) {
  require rules.are_valid(), are_positions(positions, rules)
  require skill < rules.prerequisites.size, 0 <= from < rules.combinations.size

  spec start = rules.combinations[from]
  spec is_ready = skill_sets.can_learn(start, skill, rules.prerequisites)
  claim if is_ready { rules.combinations.has(start | only(skill)) }
  claim every set in rules.combinations {
    (could_have_gained(set, skill, rules.prerequisites)
        and positions.get(set & ~only(skill)) == from)
      == (is_ready and set == start | only(skill))
  }

  prove every set in rules.combinations {
    (could_have_gained(set, skill, rules.prerequisites)
        and positions.get(set & ~only(skill)) == from)
      == (is_ready and set == start | only(skill))
  } by {
    gaining_undone(start, set, skill)
  }
}

proof fn gaining_undone(start: SkillSet, end: SkillSet, skill: SkillIndex) {
  claim (has(end, skill) and (end & ~only(skill)) == start)
    == (not has(start, skill) and end == start | only(skill))
  claim (end & ~only(skill)) <= end
}

proof fn lesson_is_followed(
  before: Paths,
  after: Paths,
  steps: [Step],
  skill: SkillIndex,
  rules: Rules,
  positions: [Size],
) {
  require rules.are_valid(), rules.apply_to(steps), are_positions(positions, rules)
  require steps.size > 0, steps[steps.size - 1] == :lesson(skill)
  require before.have_followed(steps[..steps.size - 1], [], [], rules), after.are_for(rules)
  require every at in 0..rules.combinations.size {
    after.fits[at]
      == fit_after_lesson(at, skill, before.fits, rules, positions, rules.combinations.size)
  }

  claim after.have_followed(steps, [], [], rules)

  prove every at, set in rules.combinations {
    best_counts(set, steps, rules).0 == after.fits[at].slips
      and best_counts(set, steps, rules).1 == after.fits[at].guesses
  } by {
    if could_have_gained(set, skill, rules.prerequisites) {
      prove rules.combinations.has(set & ~only(skill))
    }
  }
}

proof fn best_ends_are_found(paths: Paths, steps: [Step], rules: Rules) {
  require rules.apply_to(steps), paths.have_followed(steps, [], [], rules)

  claim every at, set in rules.combinations {
    if is_best_end(set, steps, rules) { paths.is_best(at, rules.costs) }
  }
}

// A path that gains nothing at some lessons fits as well as it did, and no other fits better.
pub proof fn lessons_keep_best_ends(set: SkillSet, start: Int, steps: [Step], rules: Rules) {
  require rules.are_valid(), rules.apply_to(steps), 0 <= start <= steps.size
  require is_best_end(set, steps[..start], rules)
  require every at in start..steps.size { steps[at] is :lesson(_) }
  decreases steps.size

  claim is_best_end(set, steps, rules)

  if start < steps.size and steps[steps.size - 1] is :lesson(skill) {
    earlier = steps[..steps.size - 1]
    lessons_keep_best_ends(set, start, earlier, rules)
    prove every other in rules.combinations {
      rules.misfit_of(best_counts(set, earlier, rules))
        <= rules.misfit_of(best_counts(other, steps, rules)) * (1.0 + 1e-12)
    } by {
      gaining_undone(other, other, skill)
      prove if could_have_gained(other, skill, rules.prerequisites) {
        rules.combinations.has(other & ~only(skill))
      }
    }
  }
}

// Returns one of the first `end` combinations, whose best path fits as well as any of theirs.
pub spec fn best_end_among(end: Int, steps: [Step], rules: Rules) -> SkillSet {
  require rules.apply_to(steps), 0 < end <= rules.combinations.size
  require 0.0 <= rules.costs.per_slip < 1e3, 0.0 <= rules.costs.per_guess < 1e3

  claim rules.combinations.has(result)
  claim every at in 0..end {
    least = rules.misfit_of(best_counts(result, steps, rules))
    other = rules.misfit_of(best_counts(rules.combinations[at], steps, rules))
    least <= other <= other * (1.0 + 1e-12)
  }

  last = rules.combinations[end - 1]
  proof margin_never_lowers(best_counts(last, steps, rules), rules)
  if end == 1 { return last }
  best = best_end_among(end - 1, steps, rules)
  if rules.misfit_of(best_counts(best, steps, rules))
      <= rules.misfit_of(best_counts(last, steps, rules)) {
    best
  } else {
    last
  }
}

proof fn margin_never_lowers(counts: (Int, Int), rules: Rules) {
  require 0 <= counts.0 <= 1 << 48, 0 <= counts.1 <= 1 << 48
  require 0.0 <= rules.costs.per_slip < 1e3, 0.0 <= rules.costs.per_guess < 1e3

  claim 0.0 <= rules.misfit_of(counts) <= rules.misfit_of(counts) * (1.0 + 1e-12)
}
