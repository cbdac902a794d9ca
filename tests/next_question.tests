import random
import skillgap { Answer, Course, Settings }
import ./helpers { course_of, is_close, random_course, random_settings, random_sheet, sheet_report }
import ./plain

fn next_index(course: Course, marks: Str) -> Size? {
  sheet_report(course, marks).next_question?.index
}

test "a chain is searched from its middle" {
  course =
    course_of("a b<a c<b d<c e<d f<e g<f", "a b c d e f g", Settings { slip: 0.01, guess: 0.01 })
  expect next_index(course, ".......") == 3
  expect next_index(course, "...+...") == 5
  expect next_index(course, "...-...") == 1
}

test "a question that separates two skills beats another that needs both" {
  expect next_index(course_of("a b", "ab ab ab ab b"), "---..") == 4
}

test "of equal questions the first is offered, unless it's been answered or skipped" {
  course = course_of("a", "a a a")
  expect next_index(course, "...") == 0
  expect next_index(course, "s..") == 1
  expect next_index(course, "+-.") == 2
  expect next_index(course, "+-s") is none
}

test "a question that would reveal nothing isn't offered" {
  expect Course.new([], [skillgap.Question { text: "Hello?", needs: [] }])
      .diagnose([:unanswered]).next_question
    is none
  expect next_index(course_of("a", "a ".repeat(41)), "+".repeat(40) + ".") is none
  expect next_index(course_of("a", ""), "") is none
}

test "an even chance and no noise reveal one bit" {
  course = course_of("a", "a", Settings { slip: 5e-324, guess: 5e-324 })
  expect course.diagnose(course.blank_sheet()).next_question is some(next)
    and is_close(next.bits, 1.0)
}

test "the next question is the first that the plain version ties with the best" (seed: u32) {
  for share_blanked in [0.5, 0.7] {
    var rng = random.new(seed)
    settings = random_settings(edit rng)
    course = random_course(edit rng, rng.below(8), rng.below(20), settings)
    sheet = random_sheet(edit rng, course)
      .map(each => if rng.chance(share_blanked) { Answer.unanswered } else { each })
    expect_plain_question(sheet, course, settings)
  }
}

fn expect_plain_question(sheet: [Answer], course: Course, settings: Settings) {
  likely = plain.students(course.skills, course.questions, sheet, settings)
  bits = List.filled_by(sheet.size, at => {
    if sheet[at] != :unanswered { return 0.0 }
    plain.expected_bits(likely, course.questions[at], settings)
  })

  most = bits.max() else 0.0
  chosen = course.diagnose(sheet).next_question
  expect most < (chosen?.bits else 0.0) + 1e-9

  // The two versions round differently, so they may disagree just at the edge of a tie.
  rounding = 1e-13
  enough = max(most - 1e-12, 1e-12)
  if chosen is some(next) {
    expect sheet[next.index] == :unanswered and is_close(next.bits, bits[next.index])
    expect bits[next.index] > enough - rounding
  }

  expect bits[..chosen?.index else bits.size].all(earlier => earlier < enough + rounding)
}
