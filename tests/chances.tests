import random
import skillgap { Course, Settings, WrongSheetSize }
import ./helpers {
  course_of, is_close, random_course, random_settings, random_sheet, sheet_of, sheet_report,
}
import ./plain

fn chances(course: Course, marks: Str) -> List<F64> {
  sheet_report(course, marks).findings.map(finding => finding.chance)
}

test "one skill follows Bayes' rule, as worked by hand" {
  course = course_of("a", "a a")
  expect is_close(chances(course, "..")[0], 0.5)
  expect is_close(chances(course, "+.")[0], 0.9 / (0.9 + 0.2))
  expect is_close(chances(course, "-s")[0], 0.1 / (0.1 + 0.8))
  expect is_close(chances(course, "+-")[0], 0.09 / (0.09 + 0.16))
  expect course.diagnose([]) fails WrongSheetSize { questions: 2, answers: 0 }
}

test "wrong answers count against a skill that thirteen others build on" {
  course = course_of("a b<a c<a d<a e<a f<a g<a h<a i<a j<a k<a l<a m<a n<a", "a a a")
  expect is_close(chances(course, "...")[0], 14.0 / 15.0)
  expect chances(course, "---")[0] < 0.03
}

test "a long sheet that nobody fits still gives exact chances" {
  course = course_of("a", "a ".repeat(20_001), Settings { slip: 0.1, guess: 0.1 })
  expect is_close(chances(course, "+-".repeat(10_000) + "+")[0], 0.9)
}

test "the most extreme rates still give chances" {
  (slip, guess) = each((5e-324, 5e-324), (5e-324, 0.999_999_999), (0.5, 0.499_999_999_999_999_9))
  course = course_of("a b<a", "a a b b", Settings { slip, guess })
  expect chances(course, each("+-+-", "--++", "++++")).all(chance => 0.0 <= chance <= 1.0)
}

test "rates that make no sense are refused" {
  bad = each(0.0, -0.1, 0.5, 1.0, F64.infinity(), 0.0 / 0.0)
  expect course_of("a", "a", Settings { slip: bad, guess: 0.5 }) fails :bad_rates
  expect course_of("a", "a", Settings { slip: 0.5, guess: bad }) fails :bad_rates
}

test "chances match the plain version" (seed: u32) {
  var rng = random.new(seed)
  settings = random_settings(edit rng)
  course = random_course(edit rng, rng.below(9), rng.below(25), settings)
  sheet = random_sheet(edit rng, course)
  likely = plain.students(course.skills, course.questions, sheet, settings)
  findings = course.diagnose(sheet).findings
  expect findings.map(finding => finding.skill) == course.skills.map(skill => skill.name)
  expect findings.all(each => is_close(each.chance, plain.chance_of_skill(likely, each.skill)))
}

test "they match with fourteen skills and no prerequisites" {
  course = course_of("a b c d e f g h i j k l m n", "an bcm def gh ijk l n")
  sheet = sheet_of("+-+-+.-")
  likely = plain.students(course.skills, course.questions, sheet, Settings {})
  findings = course.diagnose(sheet).findings
  expect findings.all(each => is_close(each.chance, plain.chance_of_skill(likely, each.skill)))
}

test "questions that weren't answered might as well not be in the course" (seed: u32) {
  var rng = random.new(seed)
  course = random_course(edit rng, rng.below(10), rng.below(25))
  sheet = random_sheet(edit rng, course)
  answered = List.filled_by(sheet.size, at => at).filter(at => sheet[at] is :right | :wrong)
  shorter = Course.new(course.skills, answered.map(at => course.questions[at]))
  expect course.diagnose(sheet).findings == shorter.diagnose(answered.map(at => sheet[at])).findings
}
