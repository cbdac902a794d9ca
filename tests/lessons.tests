import random
import skillgap { Course, Settings }
import ./helpers { course_of, random_course, random_settings, random_sheet, sheet_report }
import ./plain

fn lesson(course: Course, marks: Str) -> Text? {
  sheet_report(course, marks).lesson.map(finding => finding.skill)
}

test "the lesson is the first gap in a chain, though later ones are surer" {
  course = course_of("c<b b<a a", "a a a b b b c c c")
  expect lesson(course, "---------") == "a"
  expect lesson(course, "+++------") == "b"
  expect lesson(course, "++++++---") == "c"
  expect lesson(course, "+++++++++") is none
}

test "a new student starts at the beginning" {
  expect lesson(course_of("c<b b<a a", "a b c"), "...") == "a"
}

test "of two gaps, the surer one comes first" {
  course = course_of("a b", "a a a b b b")
  expect lesson(course, "--.---") == "b"
  expect lesson(course, "-----.") == "a"
}

test "a gap comes before an undecided skill" {
  expect lesson(course_of("a b<a c", "b b b c c"), "-----") == "c"
}

test "an undecided skill that a gap builds on comes before a weaker one" {
  course = course_of("a b c<b d<c", "a d d d d", Settings { confidence: 0.95 })
  report = sheet_report(course, "-----")
  expect report.skills_with(:gap) == ["d"]
  expect report.findings[0].chance < report.findings[1].chance
  expect lesson(course, "-----") == "b"
}

test "a student who lacks one of two inseparable skills still gets a lesson" {
  expect lesson(course_of("a b", "ab ab ab"), "---") == "a"
}

test "the student is ready for the lesson, and has one until all is mastered" (seed: u32) {
  var rng = random.new(seed)
  settings = random_settings(edit rng)
  course = random_course(edit rng, rng.below(11), rng.below(40), settings)
  report = course.diagnose(random_sheet(edit rng, course))
  strengths = report.skills_with(:strength)
  ready = course.skills.filter(skill => {
    not strengths.has(skill.name) and plain.has_all(strengths, skill.prerequisites)
  })

  expect (report.lesson is none) == (strengths.size == course.skills.size)
  if report.lesson is some(chosen) {
    expect ready.any(skill => skill.name == chosen.skill)
    expect (chosen.verdict == :gap) == ready.any(skill => report.skills_with(:gap).has(skill.name))
  }
}
