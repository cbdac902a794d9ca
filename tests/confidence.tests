// Verdicts on chances that are at the confidence, or just short of it.
import skillgap { Report, Settings }
import ./helpers { course_of, is_close, sheet_of, verdicts_in }

fn has_chances(report: Report, chances: [F64]) -> Bool {
  List
    .filled_by(chances.size, at => at)
    .all(at => is_close(report.findings[at].chance, chances[at]))
}

test "one right answer shows a prerequisite, with the default settings" {
  report = course_of("a b<a", "a b").diagnose(sheet_of("+."))
  expect has_chances(report, [0.9, 0.45])
  expect verdicts_in(report) == "a//b" and report.lesson?.skill == "b"
}

test "two skills at the confidence are both gaps, and the first is the lesson" {
  course = course_of("a b c d", "a a b b c c d d", Settings { slip: 0.1, guess: 0.1 })
  report = course.diagnose(sheet_of("..-.+.-."))
  expect has_chances(report, [1167.0 / 2950.0, 0.1, 459.0 / 590.0, 0.1])
  expect verdicts_in(report) == "/bd/ac" and report.lesson?.skill == "b"
}

test "a chance at the confidence, or within the margin, gets its verdict" {
  confidence = each(0.75, 0.750_000_000_5)
  course = course_of("a", "a", Settings { slip: 0.25, guess: 0.25, confidence })
  (right, wrong) = (course.diagnose([:right]), course.diagnose([:wrong]))
  expect has_chances(right, [0.75]) and has_chances(wrong, [0.25])
  expect verdicts_in(right) == "a//" and right.lesson is none
  expect verdicts_in(wrong) == "/a/" and wrong.lesson?.skill == "a"
}

test "a chance beyond the margin is undecided" {
  course = course_of("a", "a", Settings { slip: 0.25, guess: 0.25, confidence: 0.750_000_001 })
  report = course.diagnose(sheet_of(each("+", "-")))
  expect verdicts_in(report) == "//a" and report.lesson?.skill == "a"
}

test "a chance at the confidence gets its verdict on a long sheet" {
  course = course_of("a", "a ".repeat(1001), Settings { slip: 0.1, guess: 0.1 })
  (last, chance, expected) = each(("+", 0.9, "a//"), ("-", 0.1, "/a/"))
  report = course.diagnose(sheet_of("+-".repeat(500) + last))
  expect has_chances(report, [chance])
  expect verdicts_in(report) == expected
}

test "a chance at the confidence is undecided if the best fits disagree" {
  report = course_of("a b<a c<b", "a", Settings { confidence: 0.75 }).diagnose(sheet_of("."))
  expect has_chances(report, [0.75, 0.5, 0.25])
  expect verdicts_in(report) == "//abc" and report.lesson?.skill == "a"
}
