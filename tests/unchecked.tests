import skillgap { Report }
import ./helpers { course_of, history_report, verdicts_in }

// So many lessons make a so nearly certain that no answer would reveal 10^-12 bits.
fn report_after(lessons: Size, events: Str = "") -> Report {
  history_report(course_of("a b<a", "a a b b"), "0- 1- 2- 3- " + "a ".repeat(lessons) + events)
}

test "lessons with no answers between them don't end the questions" {
  report = report_after(each(31, 40, 1000))
  expect verdicts_in(report) == "/b/a" and report.stuck == ["a"] and report.lesson?.skill == "a"
  expect report.next_question is some(next) and next.index == 0 and 0.0 <= next.bits <= 1e-12
}

test "an answer marked unanswered doesn't check a lesson" {
  report = report_after(40, "0.")
  expect report == report_after(40) and report.next_question?.index == 0
}

test "one right answer then shows the skill" {
  report = report_after(40, "0+")
  expect verdicts_in(report) == "a/b/" and report.stuck.is_empty()
  expect report.lesson?.skill == "b" and report.next_question is none
}

test "a skip ends the check, and the next lesson's is the least asked question" {
  expect report_after(40, "0s").next_question is none
  expect report_after(40, "0s a").next_question?.index == 1
}

test "a question that would reveal something comes before a check" {
  report = history_report(course_of("a b", "a a b"), "0- 1- " + "a ".repeat(60))
  expect verdicts_in(report) == "//ab" and report.next_question?.index == 2
}

test "a check passes over an open question that doesn't list the skill" {
  events = "0+ ".repeat(40) + "b 1- 2- 1- 2- " + "a ".repeat(60)
  report = history_report(course_of("a b", "b a a"), events + "1s 2s ".repeat(40) + "a")
  expect verdicts_in(report) == "b//a" and report.next_question?.index == 1
}

test "of two unchecked skills, the least asked question comes first, whichever is the lesson" {
  course = course_of("a b", "a a b b")
  events = "0- 1- 2- 3- 0- 1- 2- " + "a b ".repeat(60)
  report = history_report(course, events)
  expect verdicts_in(report) == "//ab" and report.stuck == ["a", "b"]
  expect report.lesson?.skill == "a" and report.next_question?.index == 3
  expect history_report(course, events + "3s").next_question?.index == 0
  expect history_report(course, events + "3s 0s").next_question is none
}
