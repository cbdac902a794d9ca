import random
import skillgap { Answer, Report, Settings }
import ./helpers {
  course_of, four_places, has_chances, random_course, random_settings, random_sheet, sheet_report,
}
import ./plain

test "of two equal gaps, the lesson is the first" {
  report = sheet_report(course_of("a b c", "a a b b c c"), "--+.--")
  expect report.skills_with(:gap) == ["a", "c"]
  expect has_chances(report, [0.0117, 0.6050, 0.0117], four_places)
  expect report.lesson?.skill == "a" and report.next_question?.index == 3
}

test "of two equally undecided skills, the lesson is the first" {
  report = sheet_report(course_of("a b c d", "a a b b c c d d"), "++-.++-.")
  expect report.skills_with(:undecided) == ["b", "d"]
  expect has_chances(report, [0.9378, 0.1786, 0.9378, 0.1786], four_places)
  expect report.lesson?.skill == "b" and report.next_question?.index == 3
}

test "of equal questions on different skills, the first is offered" {
  report = sheet_report(course_of("a b c", "a a b b c c"), "+.--+.")
  expect report.lesson?.skill == "b"
  expect report.next_question is some(next)
    and next.index == 1
    and next.bits.to_fixed(4) == "0.2990"
}

test "the first of equal questions is offered when there's no lesson" {
  report = sheet_report(course_of("a b c d", "a a b b c c d d"), "+++.+++.")
  expect report.lesson is none
  expect report.next_question is some(next)
    and next.index == 3
    and next.bits.to_fixed(4) == "0.1049"
}

test "a better lesson and a better question win, though they're listed last" {
  report = sheet_report(course_of("a b c", "a a b b c c"), "+.+...")
  expect report.lesson?.skill == "c"
  expect report.next_question is some(next)
    and next.index == 4
    and next.bits.to_fixed(4) == "0.3553"
}

test "a lower chance decides the lesson, even when both are tiny" {
  report = sheet_report(course_of("a b", "a ".repeat(20) + "b ".repeat(21)), "-".repeat(41))
  expect report.findings.map(finding => (finding.chance * 1e20).to_fixed(1)) == ["43.4", "5.4"]
  expect report.lesson?.skill == "b" and report.next_question is none
}

// Unrelated skills with the same answers are exactly alike, so this needs no margin for rounding.
test "a skill is never chosen over an earlier one with the same answers" (seed: u32) {
  var rng = random.new(seed)
  skills = "a b c d e f g h"
  course = course_of(skills, skills.words().map(skill => "{skill} ".repeat(3)).join(""))
  for _ in 0..10 {
    marks = course.skills.map(_ => ["++.", "+-.", "--."][rng.below(3)])
    report = sheet_report(course, marks.join(""))
    if course.skills.find_where(skill => skill.name == report.lesson?.skill) is some(at) {
      expect marks.find(marks[at]) == at
    }

    expect report.next_question is some(next)
      and marks.find(marks[next.index / 3]) == next.index / 3
  }
}

test "the lesson matches the plain version" (seed: u32) {
  var rng = random.new(seed)
  settings = random_settings(edit rng)
  course = random_course(edit rng, rng.below(8), rng.below(20), settings)
  sheet = random_sheet(edit rng, course)
  report = course.diagnose(sheet)
  logs = plain.log_chances(course.skills, course.questions, sheet, settings)
  expect report.lesson?.skill == plain.lesson(course.skills, report, logs)
}

// With slips this rare, a few wrong answers do what hundreds would, so the chances run from near 1
// to far below the smallest float.
test "the lesson matches the plain version, however small the chances are" (seed: u32) {
  var rng = random.new(seed)
  settings = Settings { slip: 10.0.pow(-10.0 - 100.0 * rng.float()) }
  course = random_course(edit rng, rng.below(8), rng.below(60), settings)
  sheet = course.questions.map(_ => if rng.chance(0.8) { Answer.wrong } else { Answer.right })
  report = course.diagnose(sheet)
  logs = plain.log_chances(course.skills, course.questions, sheet, settings)
  expect report.lesson?.skill == plain.lesson(course.skills, report, logs)
}

test "the lesson is the first skill with the most wrong answers, on a long sheet" (seed: u32) {
  var rng = random.new(seed)
  fewest = 300 + rng.below(100)
  counts = List.filled_by(4, _ => fewest + rng.below(3))
  questions = List.filled_by(4, at => "{"abcd"[at..at + 1]} ".repeat(counts[at]))
  report = sheet_report(course_of("a b c d", questions.join("")), "-".repeat(counts.sum()))
  expect report.lesson == counts.find_max_by(count => count).map(at => report.findings[at])
}

test "the next question is the first that the plain version ties with the best" (seed: u32) {
  var rng = random.new(seed)
  settings = random_settings(edit rng)
  course = random_course(edit rng, rng.below(8), rng.below(20), settings)
  sheet = random_sheet(edit rng, course)
    .map(each => if rng.chance(0.7) { Answer.unanswered } else { each })
  likely = plain.students(course.skills, course.questions, sheet, settings)
  bits = List.filled_by(sheet.size, at => {
    if sheet[at] != :unanswered { return 0.0 }
    plain.expected_bits(likely, course.questions[at], settings)
  })

  // The two versions round differently, so they may disagree just at the edge of a tie.
  rounding = 1e-13
  enough = max((bits.max() else 0.0) - 1e-12, 1e-12)
  chosen = course.diagnose(sheet).next_question?.index
  if chosen is some(at) { expect bits[at] > enough - rounding }
  expect bits[..chosen else bits.size].all(earlier => earlier < enough + rounding)
}

test "a better priority wins over a lower chance that's listed first" {
  report = sheet_report(course_of("a b c<b", "a a a a b b b"), "-------")
  expect report.skills_with(:gap) == ["a", "b", "c"]
  expect report.findings[0].chance < report.findings[1].chance
  expect report.lesson?.skill == "b"
}

test "a lower chance decides the lesson, even when both are reported as 0" {
  report = sheet_report(course_of("a b", "a ".repeat(400) + "b ".repeat(401)), "-".repeat(801))
  expect report.findings.all(finding => finding.chance == 0.0)
  expect report.lesson?.skill == "b"
}

// Around 355 wrong answers, a chance is still above 0 but has only a few digits left. The question
// that needs b and c makes b weaker than a by less than those digits can show.
test "a lower chance decides the lesson, even when both have lost digits" {
  count = each(270..=360)
  questions = "a ".repeat(count) + "b ".repeat(count) + "c c c c bc"
  report = sheet_report(course_of("a b c", questions), "-".repeat(2 * count + 5))
  expect report.lesson?.skill == "b"
}

// Each wrong answer takes a third off the odds, so around 1,420 of them a's chance is just above
// 10^-250 and b's is just below. Only b is then weighed again, and the two still have to compare.
test "a lower chance decides the lesson, even when only one of them is weighed again" {
  count = each(1410..=1430)
  questions = "a ".repeat(count) + "b ".repeat(count + 1)
  course = course_of("a b c d e f g h", questions, Settings { slip: 0.4, guess: 0.4 })
  expect sheet_report(course, "-".repeat(2 * count + 1)).lesson?.skill == "b"
}

// Diagnoses a sheet with so many right and wrong answers on each of some unrelated skills, at equal
// rates. Only questions 0 and 1 are unanswered, and they need the first two skills.
fn report_at_equal_rates(rate: F64, counts: [(Int, Int)]) -> Report {
  skills = "a b c d e f g h i j k l m n".words().list().first_items(counts.size)
  var questions = "a b ", marks = ".."
  for at, (right, wrong) in counts {
    questions += "{skills[at]} ".repeat(right + wrong)
    marks += "+".repeat(right) + "-".repeat(wrong)
  }

  sheet_report(course_of(skills.join(" "), questions, Settings { slip: rate, guess: rate }), marks)
}

// A right and a wrong answer cancel at equal rates, so a and b are exactly alike. These are the
// sheets that README.md gives as examples of a tie that rounding breaks.
test "where rounding exceeds the margin, either of two equal questions may be offered" {
  long = report_at_equal_rates(0.01, [(2201, 2200), (4201, 4200)] + List.filled(12, (0, 2)))
  expect long.next_question is some(next) and next.index <= 1 and next.bits.to_fixed(4) == "0.3013"

  short = report_at_equal_rates(1e-300, [(2, 2), (46, 46), (2, 1)])
  expect short.next_question is some(next) and next.index <= 1 and next.bits.to_fixed(4) == "0.9183"
}
