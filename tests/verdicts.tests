import random
import skillgap { Answer, Course, Question, Settings, Skill }
import ./helpers {
  course_of, random_course, random_settings, random_sheet, sheet_report, verdicts_in,
}
import ./plain

fn summary(course: Course, marks: Str) -> Text { verdicts_in(sheet_report(course, marks)) }

test "enough answers settle a skill, and too few don't" {
  course = course_of("a b", "a a a b b b")
  expect summary(course, "+++---") == "a/b/"
  expect summary(course, "+++-..") == "a//b"
  expect summary(course, "+-.+-s") == "//ab"
}

test "a lower confidence settles a skill sooner" {
  expect summary(course_of("a", "a"), "-") == "//a"
  expect summary(course_of("a", "a", Settings { confidence: 0.8 }), "-") == "/a/"
  bad = each(0.5, 1.0, -1.0, 0.0 / 0.0)
  expect course_of("a", "a", Settings { confidence: bad }) fails :bad_confidence
}

test "a blank sheet decides nothing, even where the prior leans heavily" {
  chain = course_of("a b<a c<b d<c e<d f<e g<f h<g i<h j<i k<j l<k m<l n<m", "a n")
  expect summary(chain, ".s") == "//abcdefghijklmn"
}

test "when one of two skills that always appear together is missing, both are undecided" {
  course = course_of("a b", "ab ".repeat(50), Settings { confidence: 0.7 })
  expect sheet_report(course, "-".repeat(50)).findings.all(each => each.chance < 0.3)
  expect summary(course, "-".repeat(50)) == "//ab"
  expect summary(course, "+".repeat(50)) == "ab//"
}

test "a question that separates them only helps once it's answered" {
  course = course_of("a b", "ab ab ab ab a a a")
  expect summary(course, "----...") == "//ab"
  expect summary(course, "----+++") == "a/b/"
}

test "a skill is undecided if no question needs it, or if a gap hides it" {
  expect summary(course_of("a b", "a a a"), "+++") == "a//b"
  expect summary(course_of("a b", "a a a ab ab ab"), "------") == "/a/b"
}

test "prerequisites settle skills that weren't asked about" {
  course = course_of("a b<a c<b", "b b b")
  expect summary(course, "+++") == "ab//c"
  expect summary(course, "---") == "/bc/a"
}

test "verdicts match the plain version" (seed: u32) {
  var rng = random.new(seed)
  settings = random_settings(edit rng)
  course = random_course(edit rng, rng.below(8), rng.below(30), settings)
  sheet = random_sheet(edit rng, course)
  best = plain.best_fits(course.skills, course.questions, sheet, settings)
  likely = plain.students(course.skills, course.questions, sheet, settings)
  for finding in course.diagnose(sheet).findings {
    expect finding.verdict == plain.verdict(finding.skill, likely, best, settings.confidence)
  }
}

test "neither of two skills that always appear together is ever blamed" (seed: u32) {
  var rng = random.new(seed)
  settings = random_settings(edit rng)
  base = random_course(edit rng, rng.below(8), rng.below(30))
  course = Course.new(
    [Skill { name: "x" }, Skill { name: "y" }] + base.skills,
    base.questions.map(question => {
      if rng.chance(0.5) {
        Question { ..question, needs: question.needs + ["x", "y"] }
      } else {
        question
      }
    }),
    settings,
  )

  findings = course.diagnose(random_sheet(edit rng, course)).findings
  expect findings[0].verdict != :gap and findings[1].verdict == findings[0].verdict
}

test "a student who never slips or guesses gets no false verdict" (seed: u32) {
  var rng = random.new(seed)
  settings = random_settings(edit rng)
  course = random_course(edit rng, rng.below(11), rng.below(40), settings)
  mastered = course.names_in(course.combinations[rng.below(course.combinations.size)])
  sheet = course.questions.map(question => {
    if rng.chance(0.3) { return Answer.unanswered }
    if plain.has_all(mastered, question.needs) { Answer.right } else { Answer.wrong }
  })

  report = course.diagnose(sheet)
  expect report.skills_with(:strength).all(skill => mastered.has(skill))
  expect report.skills_with(:gap).all(skill => not mastered.has(skill))
}

test "a strength's prerequisites are strengths, and whatever builds on a gap is a gap" (seed: u32) {
  var rng = random.new(seed)
  settings = random_settings(edit rng)
  course = random_course(edit rng, rng.below(11), rng.below(40), settings)
  report = course.diagnose(random_sheet(edit rng, course))
  (strengths, gaps) = (report.skills_with(:strength), report.skills_with(:gap))
  for skill in course.skills {
    expect not strengths.has(skill.name) or plain.has_all(strengths, skill.prerequisites)
    expect gaps.has(skill.name) or not skill.prerequisites.any(name => gaps.has(name))
  }
}

// The first question needs nothing, so missing it costs every combination a slip. Beside that, a
// guess on the second costs less than rounding, and only the prior speaks for a.
test "a right answer that says next to nothing doesn't make a strength, on a short sheet" {
  skills = course_of("a b<a c<a d<a e<a f<a g<a h<a i<a j<a k<a l<a", "").skills
  questions = [Question { text: "", needs: [] }, Question { text: "", needs: ["a"] }]
  course = Course.new(skills, questions, Settings { slip: 1e-300, guess: 1.0 - 1e-13 })
  finding = sheet_report(course, "-+").findings[0]
  expect finding.chance > 0.9 and finding.verdict == :undecided
}
