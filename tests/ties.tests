// Ties between lessons and between questions, which go to the first listed.
import random
import skillgap { Report, Settings }
import ./helpers { course_of, four_places, has_chances, sheet_report }

test "of two equal gaps, the lesson is the first" {
  report = sheet_report(course_of("a b c", "a a b b c c"), "--+.--")
  expect report.skills_with(:gap) == ["a", "c"]
  expect has_chances(report, [0.0117, 0.6050, 0.0117], four_places)
  expect report.lesson?.skill == "a" and report.next_question?.index == 3
}

test "of two equally undecided skills, the lesson is the first" {
  report = sheet_report(course_of("a b c d", "a a b b c c d d"), "++-.++-.")
  expect report.skills_with(:undecided) == ["b", "d"]
  expect has_chances(report, [0.9378, 0.1786, 0.9378, 0.1786], four_places)
  expect report.lesson?.skill == "b" and report.next_question?.index == 3
}

test "of equal questions on different skills, the first is offered" {
  report = sheet_report(course_of("a b c", "a a b b c c"), "+.--+.")
  expect report.lesson?.skill == "b"
  expect report.next_question is some(next)
    and next.index == 1
    and next.bits.to_fixed(4) == "0.2990"
}

test "the first of equal questions is offered when there's no lesson" {
  report = sheet_report(course_of("a b c d", "a a b b c c d d"), "+++.+++.")
  expect report.lesson is none
  expect report.next_question is some(next)
    and next.index == 3
    and next.bits.to_fixed(4) == "0.1049"
}

test "a better lesson and a better question win, though they're listed last" {
  report = sheet_report(course_of("a b c", "a a b b c c"), "+.+...")
  expect report.lesson?.skill == "c"
  expect report.next_question is some(next)
    and next.index == 4
    and next.bits.to_fixed(4) == "0.3553"
}

// Unrelated skills with the same answers are exactly alike, so this needs no margin for rounding.
test "a skill is never chosen over an earlier one with the same answers" (seed: u32) {
  var rng = random.new(seed)
  skills = "a b c d e f g h"
  course = course_of(skills, skills.words().map(skill => "{skill} ".repeat(3)).join(""))
  for _ in 0..10 {
    marks = course.skills.map(_ => ["++.", "+-.", "--."][rng.below(3)])
    report = sheet_report(course, marks.join(""))
    if course.skills.find_where(skill => skill.name == report.lesson?.skill) is some(at) {
      expect marks.find(marks[at]) == at
    }

    expect report.next_question is some(next)
      and marks.find(marks[next.index / 3]) == next.index / 3
  }
}

test "the lesson is the first skill with the most wrong answers, on a long sheet" (seed: u32) {
  var rng = random.new(seed)
  fewest = 300 + rng.below(100)
  counts = List.filled_by(4, _ => fewest + rng.below(3))
  questions = List.filled_by(4, at => "{"abcd"[at..at + 1]} ".repeat(counts[at]))
  report = sheet_report(course_of("a b c d", questions.join("")), "-".repeat(counts.sum()))
  expect report.lesson == counts.find_max_by(count => count).map(at => report.findings[at])
}

// Diagnoses a sheet with so many right and wrong answers on each of some unrelated skills, at equal
// rates. Only questions 0 and 1 are unanswered, and they need the first two skills.
fn report_at_equal_rates(rate: F64, counts: [(Int, Int)]) -> Report {
  skills = "a b c d e f g h i j k l m n".words().list().first_items(counts.size)
  var questions = "a b ", marks = ".."
  for at, (right, wrong) in counts {
    questions += "{skills[at]} ".repeat(right + wrong)
    marks += "+".repeat(right) + "-".repeat(wrong)
  }

  sheet_report(course_of(skills.join(" "), questions, Settings { slip: rate, guess: rate }), marks)
}

// A right and a wrong answer cancel at equal rates, so a and b are exactly alike. These are the
// sheets that README.md gives as examples of a tie that rounding breaks.
test "where rounding exceeds the margin, either of two equal questions may be offered" {
  long = report_at_equal_rates(0.01, [(2201, 2200), (4201, 4200)] + List.filled(12, (0, 2)))
  expect long.next_question is some(next) and next.index <= 1 and next.bits.to_fixed(4) == "0.3013"

  short = report_at_equal_rates(1e-300, [(2, 2), (46, 46), (2, 1)])
  expect short.next_question is some(next) and next.index <= 1 and next.bits.to_fixed(4) == "0.9183"
}
