import random
import skillgap { Answer, Course, Settings }
import ./helpers { course_of, random_course, random_settings, random_sheet, sheet_report }
import ./plain

fn lesson(course: Course, marks: Str) -> Text? {
  sheet_report(course, marks).lesson.map(finding => finding.skill)
}

test "the lesson is the first gap in a chain, though later ones are surer" {
  course = course_of("c<b b<a a", "a a a b b b c c c")
  expect lesson(course, "---------") == "a"
  expect lesson(course, "+++------") == "b"
  expect lesson(course, "++++++---") == "c"
  expect lesson(course, "+++++++++") is none
}

test "a new student starts at the beginning" {
  expect lesson(course_of("c<b b<a a", "a b c"), "...") == "a"
}

test "of two gaps, the surer one comes first" {
  course = course_of("a b", "a a a b b b")
  expect lesson(course, "--.---") == "b"
  expect lesson(course, "-----.") == "a"
}

test "a gap comes before an undecided skill" {
  expect lesson(course_of("a b<a c", "b b b c c"), "-----") == "c"
}

test "an undecided skill that a gap builds on comes before a weaker one" {
  course = course_of("a b c<b d<c", "a d d d d", Settings { confidence: 0.95 })
  report = sheet_report(course, "-----")
  expect report.skills_with(:gap) == ["d"]
  expect report.findings[0].chance < report.findings[1].chance
  expect lesson(course, "-----") == "b"
}

test "a student who lacks one of two inseparable skills still gets a lesson" {
  expect lesson(course_of("a b", "ab ab ab"), "---") == "a"
}

test "a better priority wins over a lower chance that's listed first" {
  report = sheet_report(course_of("a b c<b", "a a a a b b b"), "-------")
  expect report.skills_with(:gap) == ["a", "b", "c"]
  expect report.findings[0].chance < report.findings[1].chance
  expect report.lesson?.skill == "b"
}

test "a lower chance decides the lesson, even when both are tiny" {
  report = sheet_report(course_of("a b", "a ".repeat(20) + "b ".repeat(21)), "-".repeat(41))
  expect report.findings.map(finding => (finding.chance * 1e20).to_fixed(1)) == ["43.4", "5.4"]
  expect report.lesson?.skill == "b" and report.next_question is none
}

test "a lower chance decides the lesson, even when both are reported as 0" {
  report = sheet_report(course_of("a b", "a ".repeat(400) + "b ".repeat(401)), "-".repeat(801))
  expect report.findings.all(finding => finding.chance == 0.0)
  expect report.lesson?.skill == "b"
}

// Around 355 wrong answers, a chance is still above 0 but has only a few digits left. The question
// that needs b and c makes b weaker than a by less than those digits can show.
test "a lower chance decides the lesson, even when both have lost digits" {
  count = each(270..=360)
  questions = "a ".repeat(count) + "b ".repeat(count) + "c c c c bc"
  report = sheet_report(course_of("a b c", questions), "-".repeat(2 * count + 5))
  expect report.lesson?.skill == "b"
}

// Each wrong answer takes a third off the odds, so around 1,420 of them a's chance is just above
// 10^-250 and b's is just below. Only b is then weighed again, and the two still have to compare.
test "a lower chance decides the lesson, even when only one of them is weighed again" {
  count = each(1410..=1430)
  questions = "a ".repeat(count) + "b ".repeat(count + 1)
  course = course_of("a b c d e f g h", questions, Settings { slip: 0.4, guess: 0.4 })
  expect sheet_report(course, "-".repeat(2 * count + 1)).lesson?.skill == "b"
}

test "the student is ready for the lesson, and has one until all is mastered" (seed: u32) {
  var rng = random.new(seed)
  settings = random_settings(edit rng)
  course = random_course(edit rng, rng.below(11), rng.below(40), settings)
  report = course.diagnose(random_sheet(edit rng, course))
  strengths = report.skills_with(:strength)
  ready = course.skills.filter(skill => {
    not strengths.has(skill.name) and plain.has_all(strengths, skill.prerequisites)
  })

  expect (report.lesson is none) == (strengths.size == course.skills.size)
  if report.lesson is some(chosen) {
    expect ready.any(skill => skill.name == chosen.skill)
    expect (chosen.verdict == :gap) == ready.any(skill => report.skills_with(:gap).has(skill.name))
  }
}

test "the lesson matches the plain version" (seed: u32) {
  var rng = random.new(seed)
  settings = random_settings(edit rng)
  course = random_course(edit rng, rng.below(8), rng.below(20), settings)
  sheet = random_sheet(edit rng, course)
  report = course.diagnose(sheet)
  logs = plain.log_chances(course.skills, course.questions, sheet, settings)
  expect report.lesson?.skill == plain.lesson(course.skills, report, logs)
}

// With slips this rare, a few wrong answers do what hundreds would, so the chances run from near 1
// to far below the smallest float.
test "the lesson matches the plain version, however small the chances are" (seed: u32) {
  var rng = random.new(seed)
  settings = Settings { slip: 10.0.pow(-10.0 - 100.0 * rng.float()) }
  course = random_course(edit rng, rng.below(8), rng.below(60), settings)
  sheet = course.questions.map(_ => if rng.chance(0.8) { Answer.wrong } else { Answer.right })
  report = course.diagnose(sheet)
  logs = plain.log_chances(course.skills, course.questions, sheet, settings)
  expect report.lesson?.skill == plain.lesson(course.skills, report, logs)
}
