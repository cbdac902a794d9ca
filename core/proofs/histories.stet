// Why a history's steps stand for its events, and why one that's just a sheet has the sheet's
// counts.
part of skillgap

spec fn Course.are_steps_of(self, history: [Event], steps: [Step]) -> Bool {
  steps.size == history.size and every at, event in history { @is_step_of(event, steps[at]) }
}

spec fn Course.is_step_of(self, event: Event, step: Step) -> Bool {
  match event {
    :lesson(name) => step is :lesson(at) and @skills.find_where(skill => skill.name == name) == at
    :answer(index, answer) => histories.gives(step, index, answer)
  }
}

proof fn open_may_be_asked(course: Course, history: [Event], steps: [Step]) {
  require course.are_steps_of(history, steps)

  claim every index, listed in course.needs {
    histories.is_closed_from(0, index, listed, steps) or course.may_ask(index, history)
  }
}

// Going by the steps finds the same questions to check a lesson with as going by the history.
proof fn same_checks(
  course: Course,
  history: [Event],
  steps: [Step],
  findings: [Finding],
  unchecked: Combination,
) {
  require course.are_steps_of(history, steps)
  require findings.size == course.skills.size, unchecked < 1 << findings.size
  require every at, finding in findings {
    finding.skill == course.skills[at].name
      and skill_sets.has(unchecked, at)
        == (finding.verdict == :undecided and histories.awaits_check(at, steps, course.needs))
  }

  claim every index, listed in course.needs {
    ((listed & unchecked) != 0) == course.would_check(index, findings, history)
  }

  prove every at, finding in findings {
    course.awaits_check(finding.skill, history) == histories.awaits_check(at, steps, course.needs)
  }
}

proof fn same_lessons(course: Course, history: [Event], steps: [Step], at: Int) {
  require course.are_steps_of(history, steps), 0 <= at < course.skills.size
  decreases steps.size

  claim lessons_on(course.skills[at].name, history)
    == steps.count(step => histories.teaches(step, at))

  if steps.size > 0 {
    same_lessons(course, history[..steps.size - 1], steps[..steps.size - 1], at)
  }
}

// Going by the counts finds the same stuck skills as going by the history, among the first `end`.
proof fn same_stuck(findings: [Finding], taken: LessonCounts, history: [Event], end: Int) {
  require 0 <= end <= findings.size <= max_skills
  require every at, finding in findings { taken[at] == lessons_on(finding.skill, history) }

  claim findings[..end]
      .filter(finding => is_stuck_after(finding, history))
      .map(finding => finding.skill)
    == range_list(0, end)
      .filter(skill => lessons.lessons_if_stuck(findings[skill], taken[skill]) > 0)
      .map(skill => findings[skill].skill)

  if end > 0 { same_stuck(findings, taken, history, end - 1) }
}

// The steps' counts of lessons are the history's, and so they give the history's stuck skills.
proof fn counts_match_history(
  course: Course,
  history: [Event],
  steps: [Step],
  taken: LessonCounts,
  findings: [Finding],
) {
  require course.are_steps_of(history, steps), course.are_confident(findings)
  require every skill, count in taken {
    count == steps.count(step => histories.teaches(step, skill))
  }

  claim every at, finding in findings { taken[at] == lessons_on(finding.skill, history) }
  claim findings.filter(finding => is_stuck_after(finding, history)).map(finding => finding.skill)
    == range_list(0, findings.size)
      .filter(skill => lessons.lessons_if_stuck(findings[skill], taken[skill]) > 0)
      .map(skill => findings[skill].skill)

  prove every at, finding in findings { taken[at] == lessons_on(finding.skill, history) } by {
    same_lessons(course, history, steps, at)
  }

  same_stuck(findings, taken, history, findings.size)
}

proof fn a_sheet_has_no_lessons(course: Course, history: [Event], steps: [Step], sheet: [Answer]) {
  require course.are_steps_of(history, steps), histories.is_sheet_of(steps, sheet)

  claim every name: Text { lessons_on(name, history) == 0 }
}

// Where a history is just a sheet, its best fits are the sheet's.
proof fn best_ends_fit_best(course: Course, steps: [Step], sheet: [Answer], rules: Rules) {
  require rules.needs == course.needs, rules.combinations == course.combinations
  require identical(rules.costs, course.costs), are_answers_of(steps, sheet, rules)

  claim every end in course.combinations {
    if paths.is_best_end(end, steps, rules) { course.fits_best(end, sheet) }
  }

  prove every set in course.combinations {
    identical(rules.misfit_of(paths.best_counts(set, steps, rules)), course.misfit(set, sheet))
  } by {
    counts_of_steps(set, steps, sheet, rules)
  }
}

spec fn are_answers_of(steps: [Step], sheet: [Answer], rules: Rules) -> Bool {
  rules.apply_to(steps)
    and sheet.size == rules.needs.size
    and histories.counts_alike(steps, sheet)
    and every step in steps { step is :answer(_, _) }
}

// The counts are the sheet's, since the last answer can be taken off both.
proof fn counts_of_steps(set: Combination, steps: [Step], sheet: [Answer], rules: Rules) {
  require are_answers_of(steps, sheet, rules)
  decreases steps.size

  claim paths.best_counts(set, steps, rules).0 == plain_slips(set, sheet, rules.needs)
  claim paths.best_counts(set, steps, rules).1 == plain_guesses(set, sheet, rules.needs)

  if steps.size == 0 { return }
  earlier = steps[..steps.size - 1]
  if steps[steps.size - 1] is :answer(question, :right | :wrong) {
    without = sheet[..question] + [Answer.unanswered] + sheet[question + 1..]
    prove histories.gives(steps[steps.size - 1], question, sheet[question])
    counts_of_steps(set, earlier, without, rules)
    one_more_answer(set, question, without, sheet, rules.needs, sheet.size)
  } else {
    counts_of_steps(set, earlier, sheet, rules)
  }
}

proof fn one_more_answer(
  set: Combination,
  question: Int,
  without: [Answer],
  sheet: [Answer],
  needs: [Combination],
  end: Int,
) {
  require without.size == sheet.size == needs.size,
    0 <= question < sheet.size,
    0 <= end <= sheet.size
  require every at, answer in without {
    answer == if at == question { Answer.unanswered } else { sheet[at] }
  }

  spec positions = range_list(0, end)
  claim positions.count(at => sheet[at] == :wrong and (needs[at] & ~set) == 0)
    == positions.count(at => without[at] == :wrong and (needs[at] & ~set) == 0)
      + Int(question < end and sheet[question] == :wrong and (needs[question] & ~set) == 0)
  claim positions.count(at => sheet[at] == :right and (needs[at] & ~set) != 0)
    == positions.count(at => without[at] == :right and (needs[at] & ~set) != 0)
      + Int(question < end and sheet[question] == :right and (needs[question] & ~set) != 0)

  if end > 0 {
    one_more_answer(set, question, without, sheet, needs, end - 1)
  }
}
