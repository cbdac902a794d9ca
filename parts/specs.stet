// What the words in the public calls' claims mean. None of this is built. It restates some of the
// code on purpose, and mustn't be merged with it, since one slip would then change both.
part of skillgap

spec fn have_own_names(skills: [Skill]) -> Bool {
  every at, skill in skills {
    every other in skills[..at] { other.name != skill.name }
  }
}

// Whether a set has the skills with these names, and no others.
spec fn is_set_of(set: Combination, names: [Text], skills: [Skill]) -> Bool {
  skills.size <= max_skills
    and set < 1 << skills.size
    and every at, skill in skills { skill_sets.has(set, at) == names.has(skill.name) }
}

// The wrong answers to questions that a combination has the skills for.
spec fn plain_slips(combination: Combination, sheet: [Answer], needs: [Combination]) -> Int {
  require sheet.size == needs.size

  range_list(0, sheet.size).count(at => sheet[at] == :wrong and (needs[at] & ~combination) == 0)
}

// The right answers to questions that it lacks a skill for.
spec fn plain_guesses(combination: Combination, sheet: [Answer], needs: [Combination]) -> Int {
  require sheet.size == needs.size

  range_list(0, sheet.size).count(at => sheet[at] == :right and (needs[at] & ~combination) != 0)
}

spec fn Course.misfit(self, combination: Combination, sheet: [Answer]) -> F64 {
  require sheet.size == @needs.size

  @costs.per_slip * F64(plain_slips(combination, sheet, @needs))
    + @costs.per_guess * F64(plain_guesses(combination, sheet, @needs))
}

// Whether no combination explains the sheet better than this one, apart from rounding.
spec fn Course.fits_best(self, combination: Combination, sheet: [Answer]) -> Bool {
  require sheet.size == @needs.size

  every other in @combinations {
    @misfit(combination, sheet) <= @misfit(other, sheet) * (1.0 + 1e-12)
  }
}

spec fn has_sane_costs(course: Course) -> Bool {
  0.0 <= course.costs.per_slip < 1e3 and 0.0 <= course.costs.per_guess < 1e3
}

// Whether two combinations expect the same answer to every question that was answered.
spec fn answer_alike(
  one: Combination,
  other: Combination,
  sheet: [Answer],
  needs: [Combination],
) -> Bool {
  require sheet.size == needs.size

  every at, answer in sheet {
    if answer is :right | :wrong { ((needs[at] & ~one) == 0) == ((needs[at] & ~other) == 0) }
  }
}

// Whether each skill has a finding, in the course's order, and each verdict is likely enough.
spec fn Course.are_confident(self, findings: [Finding]) -> Bool {
  findings.size == @skills.size and every at, finding in findings {
    finding.skill == @skills[at].name
      and (finding.verdict != :strength or @is_likely_enough(finding.chance))
      and (finding.verdict != :gap or @is_likely_enough(1.0 - finding.chance))
  }
}

// Whether a chance is at least the confidence, or short by no more than a billionth of it.
spec fn Course.is_likely_enough(self, chance: F64) -> Bool {
  chance >= @settings.confidence or @settings.confidence - chance <= @settings.confidence * 1e-9
}

// Whether no skill that a combination has is called a gap, and none that it lacks a strength.
spec fn agrees_with(combination: Combination, findings: [Finding]) -> Bool {
  findings.size <= max_skills and every at, finding in findings {
    finding.verdict != if skill_sets.has(combination, at) { Verdict.gap } else { Verdict.strength }
  }
}

// Whether the student is ready for the report's lesson, and has one if they're ready for any.
spec fn Course.has_ready_lesson(self, report: Report) -> Bool {
  if report.lesson is some(lesson) {
    any at, finding in report.findings {
      identical(finding, lesson) and lessons.ready_for(at, report.findings, @prerequisites)
    }
  } else {
    every at in 0..@skills.size { not lessons.ready_for(at, report.findings, @prerequisites) }
  }
}

spec fn Course.knows(self, event: Event) -> Bool {
  match event {
    :lesson(name) => any skill in @skills { skill.name == name }
    :answer(index, _) => 0 <= index < @questions.size
  }
}

spec fn Course.is_first_bad(self, bad: BadEvent, history: [Event]) -> Bool {
  event = history.get(bad.position) else return false
  is_named = match event {
    :lesson(name) => bad.problem is :unknown_skill(unknown) and unknown == name
    :answer(index, _) => bad.problem is :unknown_question(unknown) and unknown == index
  }

  is_named and not @knows(event) and every earlier in 0..bad.position { @knows(history[earlier]) }
}

// Whether a history has each of a sheet's answers once, and nothing else but unanswered ones.
spec fn lists_sheet(history: [Event], sheet: [Answer]) -> Bool {
  has_no_others = every at, event in history {
    event is :answer(index, answer)
      and 0 <= index < sheet.size
      and (answer == :unanswered
        or (answer == sheet[index] and every earlier in 0..at { history[earlier] != event }))
  }

  has_no_others and every index, answer in sheet {
    answer == :unanswered or any event in history {
      event is :answer(asked, given) and asked == index and given == answer
    }
  }
}

spec fn lessons_on(name: Str, history: [Event]) -> Int {
  history.count(event => event is :lesson(taught) and taught == name)
}

spec fn is_stuck_after(finding: Finding, history: [Event]) -> Bool {
  (finding.verdict == :gap and lessons_on(finding.skill, history) >= 3)
    or (finding.verdict == :undecided and lessons_on(finding.skill, history) >= 4)
}

// Whether each time that a question was answered or skipped, a lesson on a skill that it lists came
// later.
spec fn Course.may_ask(self, index: Int, history: [Event]) -> Bool {
  0 <= index < @questions.size and every at, event in history {
    if event is :answer(asked, answer) and asked == index and answer != :unanswered {
      any later in at + 1..history.size {
        history[later] is :lesson(name) and @questions[index].needs.has(name)
      }
    }
  }
}

// Whether a question lists an unchecked skill.
spec fn Course.would_check(self, index: Int, findings: [Finding], history: [Event]) -> Bool {
  0 <= index < @questions.size and any finding in findings {
    @questions[index].needs.has(finding.skill)
      and finding.verdict == :undecided
      and @awaits_check(finding.skill, history)
  }
}

// Whether a skill has had a lesson, after which no question that lists it was answered or skipped.
spec fn Course.awaits_check(self, name: Text, history: [Event]) -> Bool {
  any at, event in history {
    event is :lesson(taught)
      and taught == name
      and every later in at + 1..history.size { not @asks_about(name, history[later]) }
  }
}

spec fn Course.asks_about(self, name: Text, event: Event) -> Bool {
  event is :answer(index, answer)
    and answer != :unanswered
    and 0 <= index < @questions.size
    and @questions[index].needs.has(name)
}
