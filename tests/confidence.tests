// Verdicts on chances that are at the confidence, or just short of it.
import random
import skillgap { Course, Settings }
import ./helpers {
  course_of, has_chances, random_course, random_settings, random_sheet, sheet_report, verdicts_in,
}
import ./plain

test "one right answer shows a prerequisite, with the default settings" {
  report = sheet_report(course_of("a b<a", "a b"), "+.")
  expect has_chances(report, [0.9, 0.45])
  expect verdicts_in(report) == "a//b" and report.lesson?.skill == "b"
}

test "two skills at the confidence are both gaps, and the first is the lesson" {
  course = course_of("a b c d", "a a b b c c d d", Settings { slip: 0.1, guess: 0.1 })
  report = sheet_report(course, "..-.+.-.")
  expect has_chances(report, [1167.0 / 2950.0, 0.1, 459.0 / 590.0, 0.1])
  expect verdicts_in(report) == "/bd/ac" and report.lesson?.skill == "b"
}

test "a chance at the confidence, or within the margin, gets its verdict" {
  confidence = each(0.75, 0.750_000_000_5)
  course = course_of("a", "a", Settings { slip: 0.25, guess: 0.25, confidence })
  (right, wrong) = (course.diagnose([:right]), course.diagnose([:wrong]))
  expect has_chances(right, [0.75]) and has_chances(wrong, [0.25])
  expect verdicts_in(right) == "a//" and right.lesson is none
  expect verdicts_in(wrong) == "/a/" and wrong.lesson?.skill == "a"
}

test "a chance beyond the margin is undecided" {
  course = course_of("a", "a", Settings { slip: 0.25, guess: 0.25, confidence: 0.750_000_001 })
  report = sheet_report(course, each("+", "-"))
  expect verdicts_in(report) == "//a" and report.lesson?.skill == "a"
}

test "a chance at the confidence gets its verdict on a long sheet" {
  course = course_of("a", "a ".repeat(1001), Settings { slip: 0.1, guess: 0.1 })
  (last, chance, expected) = each(("+", 0.9, "a//"), ("-", 0.1, "/a/"))
  report = sheet_report(course, "+-".repeat(500) + last)
  expect has_chances(report, [chance], tolerance: 1e-9)
  expect verdicts_in(report) == expected
}

test "a chance at the confidence is undecided if the best fits disagree" {
  report = sheet_report(course_of("a b<a c<b", "a", Settings { confidence: 0.75 }), ".")
  expect has_chances(report, [0.75, 0.5, 0.25])
  expect verdicts_in(report) == "//abc" and report.lesson?.skill == "a"
}

// Here an even chance meets the confidence both ways, so the best fits say which verdict it gets.
test "the margin holds at the lowest confidence" {
  confidence = 0.500_000_000_000_000_1
  right = course_of("a b<a", "b", Settings { slip: 0.2, guess: 0.4, confidence }).diagnose([:right])
  expect has_chances(right, [0.75, 0.5]) and verdicts_in(right) == "ab//"
  wrong = course_of("a b<a", "a", Settings { slip: 0.4, guess: 0.2, confidence }).diagnose([:wrong])
  expect has_chances(wrong, [0.5, 0.25]) and verdicts_in(wrong) == "/ab/"
  blank = course_of("a", "a", Settings { confidence }).diagnose([:unanswered])
  expect has_chances(blank, [0.5]) and verdicts_in(blank) == "//a"
}

test "the margin holds at the highest confidence" {
  (rate, if_right, if_wrong) = each((0.99e-9, "a//", "/a/"), (1.01e-9, "//a", "//a"))
  course = course_of("a", "a", Settings { slip: rate, guess: rate, confidence: 1.0 - 1e-16 })
  expect verdicts_in(course.diagnose([:right])) == if_right
  expect verdicts_in(course.diagnose([:wrong])) == if_wrong
}

// A drawn confidence never lands on a chance, so this sets it from each skill's own.
test "verdicts match the plain version at the confidence, and each side of the margin" (seed: u32) {
  var rng = random.new(seed)
  settings = random_settings(edit rng)
  drawn = random_course(edit rng, rng.below(9), rng.below(40))
  sheet = random_sheet(edit rng, drawn)
  likely = plain.students(drawn.skills, drawn.questions, sheet, settings)
  best = plain.best_fits(drawn.skills, drawn.questions, sheet, settings)
  for at, skill in drawn.skills {
    chance = plain.chance_of_skill(likely, skill.name)
    for shortfall in [0.0, 0.99e-9, 1.01e-9] {
      confidence = max(chance, 1.0 - chance) / (1.0 - shortfall)
      if not (0.5 < confidence < 1.0) { continue }  // No course accepts it.
      course = Course.new(drawn.skills, drawn.questions, Settings { ..settings, confidence })
      deserved = plain.verdict(skill.name, likely, best, confidence)
      expect course.diagnose(sheet).findings[at].verdict == deserved
    }
  }
}

// Of these 1,296 sheets, 208 have a chance that's exactly at the confidence.
test "skills with the same answers get the same verdict, and the later is never the lesson" {
  course = course_of("a b c d", "a a b b c c d d", Settings { slip: 0.1, guess: 0.1 })
  pairs = ["..", "+.", "-.", "++", "+-", "--"]
  for number in 0..1296 {
    marks = [1, 6, 36, 216].map(place => pairs[number / place % 6])
    report = sheet_report(course, marks.join(""))
    for at, finding in report.findings {
      earlier = marks[..at].find(marks[at]) else continue
      expect finding.verdict == report.findings[earlier].verdict
      expect report.lesson?.skill != finding.skill
    }
  }
}
