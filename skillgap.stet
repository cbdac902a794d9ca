// Works out which skills a student is missing, by comparing their answers with those expected of
// every combination of skills that the course's prerequisites allow. It can also follow them
// through a history of lessons and answers.
//
// Start with `Course.new`, which is in parts/course.stet. This file has all the other calls, with
// what's proved of each, and parts/types.stet has the types that they take and return.

pub module

// No course that `Course.new` accepts can panic, on any sheet or history. This covers the modules
// in core/ too.
must not panic

import ./core/belief { Belief, Costs, Rates }
import ./core/counting
import ./core/grid as grids { Cell, Grid }
import ./core/histories { LessonCounts, Step, no_lessons }
import ./core/lessons
import ./core/next_question { Bank }
import ./core/paths { Paths, Rules }
import ./core/sheets { Marks }
import ./core/short_sheets
import ./core/skill_sets { Prerequisites, SkillIndex, are_rising, are_within }
import ./core/sums { Plan }
import ./core/verdicts { BestFits }

part parts/types, parts/course, parts/diagnosis, parts/specs
part core/proofs/skillgap, core/proofs/histories

// Returns a sheet on which nothing has been answered yet.
pub fn Course.blank_sheet(self) -> List<Answer> { List.filled(@questions.size, Answer.unanswered) }

// Works out what a sheet says about each skill, and what the student should do next.
pub fn Course.diagnose(self, sheet: [Answer]) -> Report fails WrongSheetSize {
  claim fails == (sheet.size != @questions.size)

  // A verdict is as likely as the settings ask, and holds in every combination that fits best.
  claim if succeeds { @are_confident(result.findings) }
  claim if succeeds {
    every best in @combinations {
      if @fits_best(best, sheet) { agrees_with(best, result.findings) }
    }
  }

  // A skill that's likely enough gets its verdict, if the best fits that were found all agree.
  claim if succeeds {
    found = @weigh(Marks.of(sheet, sheets.asked_in(sheet), @cells)).best_fits
    every at, finding in result.findings {
      if skill_sets.has(found.in_all, at) {
        (finding.verdict == :strength) == @is_likely_enough(finding.chance)
      } else if not skill_sets.has(found.in_any, at) {
        (finding.verdict == :gap) == @is_likely_enough(1.0 - finding.chance)
      }
    }
  }

  // Every sheet has a best fit. That the rates give such costs is only tested.
  claim if succeeds and has_sane_costs(self) {
    any best in @combinations { @fits_best(best, sheet) }
  } by {
    some_combination_fits_best(self, sheet)
  }

  // If the answered questions can't tell a best fit from another combination, each skill that the
  // two differ in is undecided.
  claim if succeeds {
    every best in @combinations {
      every other in @combinations {
        if @fits_best(best, sheet) and answer_alike(best, other, sheet, @needs) {
          every at in 0..@skills.size {
            skill_sets.has(best, at) == skill_sets.has(other, at)
              or result.findings[at].verdict == :undecided
          }
        }
      }
    }
  }

  claim if succeeds { @has_ready_lesson(result) }
  claim if succeeds { result.stuck.is_empty() }

  // The next question is the first of the best among all that are unanswered, with its own bits.
  claim if succeeds {
    student = @weigh(Marks.of(sheet, sheets.asked_in(sheet), @cells))
    @bank.is_first_of_best(result.next_question, sheet, student.weights)
  }

  // Nobody is asked a question that they've answered or skipped.
  claim if succeeds and result.next_question is some(next) {
    next.index < sheet.size and sheet[next.index] == :unanswered
  }

  if sheet.size != @questions.size {
    fail WrongSheetSize { questions: @questions.size, answers: sheet.size }
  }

  asked = sheets.asked_in(sheet)
  marks = Marks.of(sheet, asked, @cells)
  proof an_expert_never_guesses(self, sheet, marks)
  student = @weigh(marks)
  (findings, lesson) =
    @assess(student, no_lessons, skill => student.weigh_again(skill, @grid, @costs, marks))
  proof best_fits_are_found(self, sheet, marks, student.best_fits)
  proof same_answers_fit_alike(self, sheet)
  next = @bank.choose_for_sheet(proof_only(sheet), asked, student.weights)
  Report { findings, lesson, next_question: next }
}

// Works out what a history says about each skill after its last event, and what the student should
// do next.
pub fn Course.diagnose_history(self, history: [Event]) -> Report fails BadEvent {
  // A history is refused for its first event that isn't in the course, and for nothing else.
  claim fails == any event in history { not @knows(event) }
  claim if fails BadEvent(bad) { @is_first_bad(bad, history) }

  // A verdict is as likely as the settings ask, and holds at the end of every path that fits best.
  claim if succeeds { @are_confident(result.findings) }
  claim if succeeds {
    (steps, rules) = (@steps_of(history), @rules())
    every end in @combinations {
      if paths.is_best_end(end, steps, rules) { agrees_with(end, result.findings) }
    }
  }

  claim if succeeds { @has_ready_lesson(result) }

  // The stuck skills are listed in the course's order, with no others.
  claim if succeeds {
    result.stuck == result.findings
      .filter(finding => is_stuck_after(finding, history))
      .map(finding => finding.skill)
  }

  // Nobody is sent to a lesson for a fifth time without the teacher being told.
  claim if succeeds and result.lesson is some(lesson) and lessons_on(lesson.skill, history) >= 4 {
    result.stuck.has(lesson.skill)
  }

  // Nobody is sent back to a stuck lesson while they're ready for one that isn't stuck, or that
  // they've taken fewer times.
  claim if succeeds and result.lesson is some(lesson) and is_stuck_after(lesson, history) {
    every at, other in result.findings {
      if lessons.ready_for(at, result.findings, @prerequisites) {
        is_stuck_after(other, history)
          and lessons_on(other.skill, history) >= lessons_on(lesson.skill, history)
      }
    }
  }

  // Nobody is offered a question again, unless they've since had a lesson on a skill that it lists.
  claim if succeeds and result.next_question is some(next) { @may_ask(next.index, history) }

  // Nobody is left without a question while one could check a lesson.
  claim if succeeds and result.next_question is none {
    every index in 0..@questions.size { not @would_check(index, result.findings, history) }
  }

  // That's the only reason to offer a question that would reveal nothing.
  claim if succeeds and result.next_question is some(next) {
    next.bits >= 1e-12 or (next.bits >= 0.0 and @would_check(next.index, result.findings, history))
  }

  // A history with no lesson and no repeated question gets exactly the report of the sheet with
  // those answers, whatever their order.
  claim if succeeds {
    every sheet: List<Answer> {
      if sheet.size == @questions.size and lists_sheet(history, sheet) {
        identical(result, @diagnose(sheet))
      }
    }
  }

  steps = @steps_of(history)
  rules = @rules()

  // Paths round differently, and a history that's just a sheet has to get its report exactly.
  if histories.as_sheet(steps, @questions.size) is some(sheet) {
    proof best_ends_fit_best(self, steps, sheet, rules)
    proof a_sheet_has_no_lessons(self, history, steps, sheet)
    return @diagnose(sheet) catch _ { panic("the sheet has an answer for each question") }
  }

  followed = Paths.through(steps, rules, @grid)
  student = followed.belief(rules, @grid, @plan)
  taken = histories.count_lessons(steps)
  (findings, lesson) = @assess(student, taken, skill => followed.weakness(skill, rules))
  stuck = lessons.stuck_names(findings, taken)
  proof counts_match_history(self, history, steps, taken, findings)
  next = @question_after(steps, findings, student, proof_only(history))
  Report { findings, lesson, next_question: next, stuck }
}

// Returns the names of the skills that have this verdict.
pub fn Report.skills_with(self, verdict: Verdict) -> List<Text> {
  @findings.filter(finding => finding.verdict == verdict).map(finding => finding.skill)
}

// Counts the slips and lucky guesses that each combination would need to produce this sheet.
pub fn Course.compare(self, sheet: [Answer]) -> Comparison fails WrongSheetSize {
  claim fails == (sheet.size != @questions.size)

  // The counts are exactly the plain ones, in which only a wrong answer can be a slip and only a
  // right one a guess.
  claim if succeeds {
    result.slips.size == @combinations.size and result.guesses.size == @combinations.size
  }

  claim if succeeds {
    every at, combination in @combinations {
      result.slips[at] == plain_slips(combination, sheet, @needs)
        and result.guesses[at] == plain_guesses(combination, sheet, @needs)
    }
  }

  if sheet.size != @questions.size {
    fail WrongSheetSize { questions: @questions.size, answers: sheet.size }
  }

  marks = Marks.of(sheet, sheets.asked_in(sheet), @needs)
  prove every set in @combinations {
    plain_slips(set, sheet, @needs) == counting.plain_count(marks.wrong, set)
      and plain_guesses(set, sheet, @needs)
        == marks.right.size - counting.plain_count(marks.right, set)
  } by {
    counts_of_marks(set, sheet, @needs, sheet.size)
  }

  Comparison {
    slips: counting.count_expected(@skills.size, @combinations, marks.wrong),
    guesses: counting.count_unexpected(@skills.size, @combinations, marks.right),
  }
}

// Returns the names of a combination's skills, in the course's order.
pub fn Course.names_in(self, combination: Combination) -> List<Text> {
  var names = List<Text>()
  for at, skill in @skills {
    if skill_sets.has(combination, at) { names.push(skill.name) }
  }

  names
}

// Lessons alone never turn a gap into a strength. That the rates give such costs is only tested.
pub proof fn lessons_alone_show_nothing(course: Course, before: [Event], after: [Event]) {
  require has_sane_costs(course), before.size <= after.size, after[..before.size] == before
  require every event in after[before.size..] { event is :lesson(_) }

  claim if course.diagnose_history(before) returns earlier
      and course.diagnose_history(after) returns later {
    every at in 0..course.skills.size {
      earlier.findings[at].verdict != :gap or later.findings[at].verdict != :strength
    }
  }

  if course.steps_of(before) returns first
      and course.steps_of(after) returns steps
      and course.rules() returns rules {
    prove steps[..first.size] == first

    // Some best fit ends without any of the gaps, and it's still a best fit after the lessons.
    best = paths.best_end_among(rules.combinations.size, first, rules)
    paths.lessons_keep_best_ends(best, first.size, steps, rules)
  }
}
