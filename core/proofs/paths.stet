part of paths

// A combination's fit, once a lesson has split the paths of those before `end`.
spec fn fit_after_lesson(
  at: Int,
  skill: SkillIndex,
  fits: [Fit],
  rules: Rules,
  positions: [Size],
  end: Int,
) -> Fit {
  require 0 <= at < fits.size == rules.combinations.size, end <= fits.size

  set = rules.combinations[at]
  if could_have_gained(set, skill, rules.prerequisites)
      and positions.get(set & ~only(skill)) is some(from)
      and from < end
      and fits[from].misfit(rules.costs) < fits[at].misfit(rules.costs) {
    fits[from]
  } else {
    fits[at]
  }
}

// Gaining a skill leads to one combination, which is reached from no other.
proof fn one_way_to_gain(from: Int, skill: SkillIndex, rules: Rules, positions: [Size]) {
  require rules.are_valid(), are_positions(positions, rules)
  require skill < rules.prerequisites.size, 0 <= from < rules.combinations.size

  spec start = rules.combinations[from]
  spec is_ready = skill_sets.can_learn(start, skill, rules.prerequisites)
  claim if is_ready { rules.combinations.has(start | only(skill)) }
  claim every set in rules.combinations {
    (could_have_gained(set, skill, rules.prerequisites)
        and positions.get(set & ~only(skill)) == from)
      == (is_ready and set == start | only(skill))
  }

  prove rules.combinations.has(start)
  prove (start | only(skill)) < 1 << rules.prerequisites.size
  prove every set in rules.combinations {
    (could_have_gained(set, skill, rules.prerequisites)
        and positions.get(set & ~only(skill)) == from)
      == (is_ready and set == start | only(skill))
  } by {
    gaining_undone(start, set, skill)
    prove rules.combinations.has(set)
    prove if could_have_gained(set, skill, rules.prerequisites) {
      rules.combinations.has(set & ~only(skill))
    }
  }
}

proof fn gaining_undone(start: SkillSet, end: SkillSet, skill: SkillIndex) {
  claim (has(end, skill) and (end & ~only(skill)) == start)
    == (not has(start, skill) and end == start | only(skill))
  claim (end & ~only(skill)) <= end
}

proof fn lesson_is_followed(
  before: Paths,
  after: Paths,
  steps: [Step],
  skill: SkillIndex,
  rules: Rules,
  positions: [Size],
) {
  require rules.are_valid(), rules.apply_to(steps), are_positions(positions, rules)
  require steps.size > 0, steps[steps.size - 1] == :lesson(skill)
  require before.have_followed(steps[..steps.size - 1], [], [], rules), after.are_for(rules)
  require every at in 0..rules.combinations.size {
    after.fits[at]
      == fit_after_lesson(at, skill, before.fits, rules, positions, rules.combinations.size)
  }

  claim after.have_followed(steps, [], [], rules)

  earlier = steps[..steps.size - 1]
  prove every at, set in rules.combinations {
    best_counts(set, steps, rules).0 == after.fits[at].slips
      and best_counts(set, steps, rules).1 == after.fits[at].guesses
  } by {
    same_misfit(before, at, earlier, rules)
    if could_have_gained(set, skill, rules.prerequisites) {
      gaining_undone(set, set, skill)
      prove rules.combinations.has(set & ~only(skill))
      from = positions[set & ~only(skill)]
      prove rules.combinations[from] == set & ~only(skill)
      same_misfit(before, from, earlier, rules)
    }
  }
}

proof fn same_misfit(paths: Paths, at: Int, steps: [Step], rules: Rules) {
  require rules.apply_to(steps), paths.have_followed(steps, [], [], rules)
  require 0 <= at < rules.combinations.size

  spec counts = best_counts(rules.combinations[at], steps, rules)
  claim counts.0 == paths.fits[at].slips and counts.1 == paths.fits[at].guesses
  claim identical(paths.fits[at].misfit(rules.costs), rules.misfit_of(counts))
}

proof fn best_ends_are_found(paths: Paths, steps: [Step], rules: Rules) {
  require rules.apply_to(steps), paths.have_followed(steps, [], [], rules)

  claim every at, set in rules.combinations {
    if is_best_end(set, steps, rules) { paths.is_best(at, rules.costs) }
  }

  prove every at, fit in paths.fits {
    identical(
      fit.misfit(rules.costs),
      rules.misfit_of(best_counts(rules.combinations[at], steps, rules)),
    )
  } by {
    same_misfit(paths, at, steps, rules)
  }
}
