// Reports that follow the rules, and yet could mislead a student or a teacher.
import ./helpers { course_of, four_places, has_chances, history_report, verdicts_in }

test "a student who keeps retaking a lesson can pass it by luck" {
  course = course_of("a", "a a")
  failures = "0- 1- " + "a 0- 1- ".repeat(11)
  failed = history_report(course, failures)
  expect verdicts_in(failed) == "/a/" and has_chances(failed, [0.0238], four_places)
  expect failed.stuck == ["a"]

  lucky = history_report(course, failures + "a 0+ 1+")
  expect verdicts_in(lucky) == "a//" and has_chances(lucky, [0.9693], four_places)
  expect lucky.stuck.is_empty() and lucky.lesson is none and lucky.next_question is none
}

test "a failing lesson can send a student back to a prerequisite that they had shown" {
  course = course_of("a b<a", "a a a b b b")
  quiz = "0+ 1+ 2+ 3- 4- "
  shown = history_report(course, quiz)
  expect verdicts_in(shown) == "a/b/" and has_chances(shown, [0.9893, 0.0152], four_places)
  expect shown.lesson?.skill == "b"

  failures = quiz + "b 3- 4- ".repeat(3)
  failed = history_report(course, failures)
  expect verdicts_in(failed) == "/b/a" and has_chances(failed, [0.8566, 0.0204], four_places)
  expect failed.stuck == ["b"] and failed.lesson?.skill == "a" and failed.next_question?.index == 5

  taught = history_report(course, failures + "a")
  expect verdicts_in(taught) == "a/b/" and has_chances(taught, [0.9426, 0.0204], four_places)
  expect taught.stuck == ["b"] and taught.lesson?.skill == "b" and taught.next_question?.index == 0
}

test "one right answer and a lesson can make a strength, with no check after it" {
  course = course_of("a", "a a a")
  (answered, taught) = (history_report(course, "0+"), history_report(course, "0+ a"))
  expect verdicts_in(answered) == "//a" and has_chances(answered, [0.8182], four_places)
  expect answered.lesson?.skill == "a" and answered.next_question?.index == 1
  expect verdicts_in(taught) == "a//" and has_chances(taught, [0.9273], four_places)
  expect taught.lesson is none and taught.next_question?.index == 1
}
