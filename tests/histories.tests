import random
import skillgap { BadEvent, Event }
import ./helpers {
  course_of, four_places, has_chances, history_report, random_course, random_settings, random_sheet,
  verdicts_in,
}

test "a student who takes the lesson and learns isn't sent back to it" {
  course = course_of("a", "a a a a")
  failed = history_report(course, "0- 1-")
  expect verdicts_in(failed) == "/a/" and has_chances(failed, [1.0 / 65.0])

  taught = history_report(course, "0- 1- a")
  expect verdicts_in(taught) == "//a" and has_chances(taught, [197.0 / 325.0])
  expect taught.next_question?.index == 2

  checked = history_report(course, "0- 1- a 2+ 3+")
  expect verdicts_in(checked) == "a//" and has_chances(checked, [15_957.0 / 16_469.0])
  expect checked.lesson is none and checked.next_question?.index == 0

  untaught = history_report(course, "0- 1- 2+ 3+")
  expect verdicts_in(untaught) == "//a" and has_chances(untaught, [81.0 / 337.0])
  expect untaught.next_question is none
}

test "a student who doesn't learn gets the lesson again" {
  report = history_report(course_of("a", "a a a a"), "0- 1- a 2- 3-")
  expect verdicts_in(report) == "/a/" and has_chances(report, [197.0 / 8389.0])
  expect report.lesson?.skill == "a" and report.next_question?.index == 0
}

test "nobody forgets a skill" {
  report = history_report(course_of("a", "a a a a"), "2+ 3+ a 0- 1-")
  expect verdicts_in(report) == "//a" and has_chances(report, [417.0 / 929.0])
  expect report.next_question?.index == 2
}

test "lessons alone make a skill likely, but not a strength" {
  report = history_report(course_of("a", "a a"), "0- 1- a a a a a")
  expect verdicts_in(report) == "//a" and has_chances(report, [201_077.0 / 203_125.0])
  expect report.next_question?.index == 0
}

test "of equal questions, the least asked is offered" {
  report = history_report(course_of("a", "a a"), "0- 1- a 0- a")
  expect verdicts_in(report) == "//a" and has_chances(report, [4057.0 / 6105.0])
  expect report.next_question?.index == 1
}

test "a lesson only teaches a student who has its prerequisites by then" {
  course = course_of("a b<a", "a a b")
  early = history_report(course, "0- 1- 2- b a")
  expect verdicts_in(early) == "/b/a" and has_chances(early, [1581.0 / 2605.0, 29.0 / 2605.0])
  in_order = history_report(course, "0- 1- 2- a b")
  expect verdicts_in(in_order) == "//ab"
    and has_chances(in_order, [1581.0 / 2605.0, 4753.0 / 13_025.0])
  for report in [early, in_order] {
    expect report.lesson?.skill == "a" and report.next_question?.index == 0
  }
}

test "skills that always appear together are both shown, or both undecided" {
  course = course_of("a b", "ab ab ab")
  right = history_report(course, "0- 1- 2- a 0+ 1+ 2+")
  expect verdicts_in(right) == "ab//"
    and has_chances(right, [586_045.0 / 598_333.0, 567_613.0 / 598_333.0])
  wrong = history_report(course, "0- 1- 2- a 0- 1- 2-")
  expect verdicts_in(wrong) == "//ab"
    and has_chances(wrong, [480_855.0 / 742_999.0, 87_639.0 / 742_999.0])
  expect wrong.lesson?.skill == "b"
  expect right.next_question is none and wrong.next_question is none
}

test "only a lesson on a skill that a question lists opens it" {
  course = course_of("a b<a", "b")
  expect history_report(course, "0s").next_question is none
  expect history_report(course, "0s a").next_question is none
  opened = history_report(course, "0s a b")
  expect verdicts_in(opened) == "//ab" and has_chances(opened, [13.0 / 15.0, 49.0 / 75.0])
  expect opened.next_question?.index == 0

  skipped = history_report(course, "0s a b 0s")
  expect skipped.findings == opened.findings and skipped.next_question is none
}

test "a listed skill opens a question, even if another listed one implies it" {
  expect history_report(course_of("a b<a", "b ab"), "0s 1s a").next_question?.index == 1
}

test "a lesson opens its questions, even if the student had already shown the skill" {
  course = course_of("a", "a a")
  (shown, taught) = (history_report(course, "0+ 1+"), history_report(course, "0+ 1+ a"))
  expect verdicts_in(shown) == "a//" and has_chances(shown, [0.9529], four_places)
  expect shown.next_question is none
  expect verdicts_in(taught) == "a//" and has_chances(taught, [0.9812], four_places)
  expect taught.next_question?.index == 0
}

test "a skill comes back from a chance that's too small for a float" {
  report = history_report(course_of("a b", "a"), "0- ".repeat(1000) + "b " + "0+ ".repeat(2000))
  expect verdicts_in(report) == "a//b" and has_chances(report, [1.0, 13.0 / 15.0])
  expect report.findings[0].chance == 1.0
  expect report.lesson?.skill == "b" and report.next_question is none
}

test "a history is refused for its first unknown skill or question" {
  course = course_of("a", "a a a a")
  expect history_report(course, "0+ A 4+") fails BadEvent {
    position: 1,
    problem: :unknown_skill("A"),
  }

  expect history_report(course, each("0+ a 4+", "0+ a 4.", "0+ a 4s A")) fails BadEvent {
    position: 2,
    problem: :unknown_question(4),
  }

  expect history_report(course, "0+ a -1+") fails BadEvent {
    position: 2,
    problem: :unknown_question(-1),
  }

  far = Event.answer(each(0, Int.min_value(), Int.max_value()), :right)
  expect course_of("", "").diagnose_history([far]) fails BadEvent { position: 0, .. }
}

test "a refused history says what's wrong, and where" {
  expect "{BadEvent { position: 1, problem: :unknown_skill("A") }}"
    == `event 1: the course has no skill named "A"`
  expect "{BadEvent { position: 2, problem: :unknown_question(-1) }}"
    == "event 2: the course has no question at index -1"
}

test "an empty history gets the blank sheet's report" {
  course = each(course_of("a", "a a a a"), course_of("", ""))
  expect course.diagnose_history([]) == course.diagnose(course.blank_sheet())
}

test "a sheet's answers get exactly its report, in any order" (seed: u32) {
  var rng = random.new(seed)
  settings = random_settings(edit rng)
  course = random_course(edit rng, rng.below(12), rng.below(80), settings)
  sheet = random_sheet(edit rng, course)
  var history = List.filled_by(sheet.size, at => Event.answer(at, sheet[at]))
    + List.filled_by(sheet.size / 2, at => Event.answer(at, :unanswered))
  rng.shuffle(edit history)
  expect course.diagnose_history(history) == course.diagnose(sheet)
}

test "a repeated answer counts again, even with no lesson" {
  report = history_report(course_of("a", "a a"), "0- 0-")
  expect verdicts_in(report) == "/a/" and has_chances(report, [1.0 / 65.0])
  expect report.next_question?.index == 1

  mixed = history_report(course_of("a", "a"), "0- 0- 0+ 0+")
  expect verdicts_in(mixed) == "//a" and has_chances(mixed, [81.0 / 337.0])
}

test "skipping a question doesn't take back its answer" {
  course = course_of("a b", "a ab b")
  expect history_report(course, each("0s 0- 1+", "0- 1+ 0s 1s", "0- 0. 1+ 2."))
    == history_report(course, "0- 1+")
}
