// What a student has done so far, oldest first.
import ./sheets { Answer }
import ./skill_sets { SkillIndex, SkillSet, has, only }
import ./verdicts { Finding }

// An event whose skill or question has been found in the course.
pub type Step = lesson(SkillIndex) | answer(Size, Answer)

pub spec fn are_in_course(steps: [Step], skill_count: Int, question_count: Int) -> Bool {
  every step in steps {
    match step {
      :lesson(skill) => skill < skill_count
      :answer(question, _) => question < question_count
    }
  }
}

// Whether these steps have no lesson, and the sheet has an answer of theirs for just the questions
// that they ask.
pub spec fn is_sheet_of(steps: [Step], sheet: [Answer]) -> Bool {
  (every step in steps {
    step is :answer(question, answer)
      and question < sheet.size
      and (answer == :unanswered or sheet[question] != :unanswered)
  })
    and every question, answer in sheet {
      answer == :unanswered or any step in steps { gives(step, question, answer) }
    }
}

// Whether the steps give each of the sheet's right and wrong answers once, and no others.
pub spec fn counts_alike(steps: [Step], sheet: [Answer]) -> Bool {
  every question, answer in sheet {
    steps.count(step => gives(step, question, :right)) == Int(answer == :right)
      and steps.count(step => gives(step, question, :wrong)) == Int(answer == :wrong)
  }
}

pub spec fn gives(step: Step, question: Int, answer: Answer) -> Bool {
  step is :answer(asked, given) and asked == question and given == answer
}

// Returns the sheet that says all that these steps do. There's none if they have a lesson, or
// answer a question twice.
pub fn as_sheet(steps: [Step], question_count: Size) -> List<Answer>? {
  proved require are_in_course(steps, skill_sets.max_skills, question_count)

  claim if result is some(sheet) { sheet.size == question_count and is_sheet_of(steps, sheet) }
  claim if result is some(sheet) { counts_alike(steps, sheet) }
  claim if result is none {
    any at, step in steps {
      step is :lesson(_)
        or (step is :answer(question, :right | :wrong)
          and any earlier in steps[..at] { asks(earlier, question) })
    }
  }

  var sheet = List.filled(question_count, Answer.unanswered)
  for step in steps {
    :answer(question, answer) = step else return none
    if sheet[question] is :right | :wrong {
      if answer is :right | :wrong { return none }
    } else if answer != :unanswered {
      sheet[question] = answer
    }
  }

  sheet
}

// How many lessons there have been on each skill.
pub type LessonCounts = [Size; skill_sets.max_skills]

pub const no_lessons: LessonCounts = [0; skill_sets.max_skills]

pub spec fn teaches(step: Step, skill: Int) -> Bool { step is :lesson(taught) and taught == skill }

pub fn count_lessons(steps: [Step]) -> LessonCounts {
  claim every skill, count in result { count == steps.count(step => teaches(step, skill)) }

  var taken = no_lessons
  for step in steps {
    if step is :lesson(skill) { taken[skill] += 1 }
  }

  taken
}

// Whether a question may be offered, and how many times it has been answered or skipped.
pub data Standing { is_open: Bool, times: Size }

pub spec fn asks(step: Step, question: Int) -> Bool {
  step is :answer(asked, answer) and asked == question and answer != :unanswered
}

// Whether there's a lesson on any of these skills, from `start` on.
pub spec fn is_taught_from(start: Int, skills: SkillSet, steps: [Step]) -> Bool {
  any at, step in steps {
    at >= start and step is :lesson(skill) and has(skills, skill)
  }
}

// Whether a question is asked from `start` on, with no later lesson on a skill that it lists.
pub spec fn is_closed_from(start: Int, question: Int, listed: SkillSet, steps: [Step]) -> Bool {
  any at, step in steps {
    at >= start and asks(step, question) and not is_taught_from(at + 1, listed, steps)
  }
}

// Returns each question's standing. `needs` has the skills that the questions list, and not their
// prerequisites.
pub fn standings(steps: [Step], needs: [SkillSet]) -> List<Standing> {
  proved require are_in_course(steps, skill_sets.max_skills, needs.size)

  claim result.size == needs.size
  claim every question, standing in result {
    standing.times == steps.count(step => asks(step, question))
  }

  claim every question, standing in result {
    standing.is_open != is_closed_from(0, question, needs[question], steps)
  }

  var found = List.filled(needs.size, Standing { is_open: true, times: 0 })
  var taught_since: SkillSet = 0
  for at, step in reverse steps {
    invariant every listed in needs {
      ((listed & taught_since) != 0) == is_taught_from(at, listed, steps)
    }

    invariant every question, standing in found {
      standing.is_open != is_closed_from(at, question, needs[question], steps)
    }

    match step {
      :lesson(skill) => taught_since |= only(skill)
      :answer(_, :unanswered) => {}
      :answer(question, _) => {
        found[question].times += 1
        if (needs[question] & taught_since) == 0 { found[question].is_open = false }
      }
    }
  }

  found
}

// Whether a step answers or skips a question that lists this skill.
pub spec fn asks_about(step: Step, skill: SkillIndex, needs: [SkillSet]) -> Bool {
  step is :answer(question, answer)
    and answer != :unanswered
    and question < needs.size
    and has(needs[question], skill)
}

// Whether the steps have a lesson on this skill, and don't ask about it afterward.
pub spec fn awaits_check(skill: SkillIndex, steps: [Step], needs: [SkillSet]) -> Bool {
  any at, step in steps {
    teaches(step, skill)
      and every later in at + 1..steps.size { not asks_about(steps[later], skill, needs) }
  }
}

// Returns the undecided skills that have had a lesson, and haven't been asked about since.
pub fn unchecked(findings: [Finding], steps: [Step], needs: [SkillSet]) -> SkillSet {
  proved require findings.size <= skill_sets.max_skills
  proved require are_in_course(steps, findings.size, needs.size)

  claim result < 1 << findings.size
  claim every skill, finding in findings {
    has(result, skill) == (finding.verdict == :undecided and awaits_check(skill, steps, needs))
  }

  var skills: SkillSet = 0
  for step in steps {
    match step {
      :lesson(skill) => if findings[skill].verdict == :undecided { skills |= only(skill) }
      :answer(_, :unanswered) => {}
      :answer(question, _) => skills &= ~needs[question]
    }
  }

  skills
}
