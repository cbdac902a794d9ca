import random
import skillgap { Answer, Course, Settings }
import ./helpers { course_of, is_close, random_course, random_settings, random_sheet, sheet_report }
import ./plain

fn next_index(course: Course, marks: Str) -> Size? {
  sheet_report(course, marks).next_question?.index
}

test "a chain is searched from its middle" {
  course =
    course_of("a b<a c<b d<c e<d f<e g<f", "a b c d e f g", Settings { slip: 0.01, guess: 0.01 })
  expect next_index(course, ".......") == 3
  expect next_index(course, "...+...") == 5
  expect next_index(course, "...-...") == 1
}

test "a question that separates two skills beats another that needs both" {
  expect next_index(course_of("a b", "ab ab ab ab b"), "---..") == 4
}

test "of equal questions the first is offered, unless it's been answered or skipped" {
  course = course_of("a", "a a a")
  expect next_index(course, "...") == 0
  expect next_index(course, "s..") == 1
  expect next_index(course, "+-.") == 2
  expect next_index(course, "+-s") is none
}

test "a question that would reveal nothing isn't offered" {
  expect Course.new([], [skillgap.Question { text: "Hello?", needs: [] }])
      .diagnose([:unanswered]).next_question
    is none
  expect next_index(course_of("a", "a ".repeat(41)), "+".repeat(40) + ".") is none
  expect next_index(course_of("a", ""), "") is none
}

test "an even chance and no noise reveal one bit" {
  course = course_of("a", "a", Settings { slip: 5e-324, guess: 5e-324 })
  expect course.diagnose(course.blank_sheet()).next_question is some(next)
    and is_close(next.bits, 1.0)
}

test "no unanswered question would reveal more than the one that's chosen" (seed: u32) {
  var rng = random.new(seed)
  settings = random_settings(edit rng)
  course = random_course(edit rng, rng.below(8), rng.below(20), settings)
  sheet = random_sheet(edit rng, course)
    .map(each => if rng.chance(0.5) { Answer.unanswered } else { each })
  likely = plain.students(course.skills, course.questions, sheet, settings)
  bits = course.questions.map(question => plain.expected_bits(likely, question, settings))
  chosen = course.diagnose(sheet).next_question
  if chosen is some(next) {
    expect sheet[next.index] == :unanswered and is_close(next.bits, bits[next.index])
  }

  for at, answer in sheet {
    expect answer != :unanswered or bits[at] < (chosen?.bits else 0.0) + 1e-9
  }
}
