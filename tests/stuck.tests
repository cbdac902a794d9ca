import skillgap { Report }
import ./helpers { course_of, four_places, has_chances, history_report, sheet_report, verdicts_in }

const three_tries_at_a = "0- 1- a 0- 1- a 0- 1- a "
const three_tries_at_b = "2- 3- b 2- 3- b 2- 3- b "

test "a gap is stuck after its third lesson, and not its second" {
  course = course_of("a b", "a a b b")
  second = history_report(course, "0- 1- a 0- 1- a 0- 1-")
  expect verdicts_in(second) == "/a/b" and has_chances(second, [0.0238, 0.3333], four_places)
  expect second.stuck.is_empty() and second.next_question?.index == 2
  expect second.lesson?.skill == "a"

  third = history_report(course, three_tries_at_a + "0- 1-")
  expect verdicts_in(third) == "/a/b" and has_chances(third, [0.0238, 0.3333], four_places)
  expect third.stuck == ["a"] and third.next_question?.index == 2
  expect third.lesson?.skill == "b"
}

test "an undecided skill isn't stuck after three lessons" {
  course = course_of("a b", "a a b b")
  taught = history_report(course, "2+ " + three_tries_at_a)
  expect verdicts_in(taught) == "//ab" and has_chances(taught, [0.6095, 0.6923], four_places)
  expect taught.stuck.is_empty() and taught.lesson?.skill == "a"

  once = history_report(course, "2+ " + three_tries_at_a + "0-")
  expect verdicts_in(once) == "//ab" and has_chances(once, [0.1633, 0.6923], four_places)
  expect once.stuck.is_empty() and once.lesson?.skill == "a"

  twice = history_report(course, "2+ " + three_tries_at_a + "0- 1-")
  expect verdicts_in(twice) == "/a/b" and has_chances(twice, [0.0238, 0.6923], four_places)
  expect twice.stuck == ["a"] and twice.lesson?.skill == "b"
}

test "a skill that's learned at last is no longer stuck" {
  report = history_report(course_of("a b", "a a b b"), three_tries_at_a + "0- 1- a 0+ 1+")
  expect verdicts_in(report) == "a//b" and has_chances(report, [0.9693, 0.3333], four_places)
  expect report.stuck.is_empty() and report.lesson?.skill == "b"
}

test "every lesson counts, with or without answers between" {
  report = history_report(course_of("a b", "a a b b"), "a b a b a 0- 1- 0- 2- 3-")
  expect verdicts_in(report) == "/a/b" and has_chances(report, [0.0438, 0.1174], four_places)
  expect report.stuck == ["a"] and report.lesson?.skill == "b"
}

test "wrong answers alone leave nothing stuck" {
  course = course_of("a b", "a a b b")
  sheet = sheet_report(course, "----")
  expect verdicts_in(sheet) == "/ab/" and has_chances(sheet, [0.0079, 0.0079], four_places)
  for report in [sheet, history_report(course, "0- 0- 0- 0- 0-")] {
    expect report.stuck.is_empty() and report.lesson?.skill == "a"
  }
}

test "stuck skills are listed in the course's order" {
  events = three_tries_at_a + "0- 1- " + three_tries_at_b + "2- 3-"
  expect history_report(course_of("a b", "a a b b"), events).stuck == ["a", "b"]
  expect history_report(course_of("b a", "a a b b"), events).stuck == ["b", "a"]
}

test "a stuck skill is the lesson when nothing else is left" {
  report = history_report(course_of("a b", "a a b b"), three_tries_at_a + "0- 1- 2+ 3+")
  expect verdicts_in(report) == "b/a/" and has_chances(report, [0.0238, 0.9101], four_places)
  expect report.stuck == ["a"] and report.lesson?.skill == "a" and report.next_question is none
}

test "of stuck skills, the fewest lessons come first, and then the lowest chance" {
  course = course_of("a b", "a a b b")
  events = three_tries_at_a + "0- 1- " + three_tries_at_b + "2- 3- "
  tied = history_report(course, events)
  b_lower = history_report(course, events + "2-")
  a_taught = history_report(course, events + "a 0- 1- 0-")
  expect has_chances(tied, [0.0238, 0.0238], four_places) and tied.lesson?.skill == "a"
  expect has_chances(b_lower, [0.0238, 0.0030], four_places) and b_lower.lesson?.skill == "b"
  expect has_chances(a_taught, [0.0030, 0.0238], four_places) and a_taught.lesson?.skill == "b"
  for report in [tied, b_lower, a_taught] { expect report.stuck == ["a", "b"] }
}

test "the gaps that aren't stuck keep their order" {
  report = history_report(course_of("a b c", "a a b b c c"), three_tries_at_a + "0- 1- 0- 2- 4- 5-")
  expect verdicts_in(report) == "/abc/"
    and has_chances(report, [0.0030, 0.0404, 0.0056], four_places)
  expect report.stuck == ["a"] and report.lesson?.skill == "c" and report.next_question?.index == 3
}

test "nobody moves on to a skill that builds on the stuck one" {
  report = history_report(course_of("a b<a", "a a b b"), three_tries_at_a + "0- 1-")
  expect report.stuck == ["a"] and report.lesson?.skill == "a"
}

test "a stuck skill waits for its prerequisites, though it has had the fewest lessons" {
  report = history_report(
    course_of("a b<a", "a a b b"),
    "a " + three_tries_at_a + three_tries_at_b + "0- 1- 2- 3-",
  )
  expect report.stuck == ["a", "b"] and report.lesson?.skill == "a"
}

test "a skill that a stuck gap builds on keeps its priority" {
  report = history_report(course_of("a b c<b", "a b c"), "c c c 2- 2- 2- 2- 1+ 1+ 0- 0+")
  expect verdicts_in(report) == "/c/ab" and report.findings[0].chance < report.findings[1].chance
  expect report.stuck == ["c"] and report.lesson?.skill == "b"
}

test "a skill that a stuck undecided one builds on gains no priority" {
  report = history_report(course_of("a b c<b", "a b c"), "0- 0+ 1+ 1+ c c c c 2- 2-")
  expect verdicts_in(report) == "//abc"
  expect has_chances(report, [0.3056, 0.4339, 0.2550], four_places)
  expect report.stuck == ["c"] and report.lesson?.skill == "a" and report.next_question is none
}

test "of stuck skills with as many lessons, one that a gap builds on comes first" {
  report = history_report(
    course_of("a b c<b", "a a b b"),
    three_tries_at_a + three_tries_at_b + "0- 1- 0- 2- 3-",
  )
  expect verdicts_in(report) == "/abc/" and report.findings[0].chance < report.findings[1].chance
  expect report.stuck == ["a", "b"] and report.lesson?.skill == "b"
}

test "a skill with one question is stuck after its fourth failed lesson, though it's undecided" {
  third = history_report(course_of("a b", "a b b"), "1+ 0- " + "a 0- ".repeat(3))
  expect verdicts_in(third) == "//ab" and has_chances(third, [0.2128, 0.6933], four_places)
  expect third.stuck.is_empty() and third.lesson?.skill == "a" and third.next_question?.index == 2

  fourth = history_report(course_of("a b", "a b b"), "1+ 0- " + "a 0- ".repeat(4))
  expect verdicts_in(fourth) == "//ab" and has_chances(fourth, [0.2138, 0.6926], four_places)
  expect fourth.stuck == ["a"] and fourth.lesson?.skill == "b" and fourth.next_question?.index == 2

  expect history_report(course_of("a", "a"), "0- " + "a 0- ".repeat(49)).stuck == ["a"]
}

test "a stuck student stays listed through more lessons and skips, until they show the skill" {
  course = course_of("a", "a a")
  failed = three_tries_at_a + "0- 1- "
  gap = history_report(course, failed)
  expect verdicts_in(gap) == "/a/"
    and has_chances(gap, [0.0238], four_places)
    and gap.stuck == ["a"]

  taught = history_report(course, failed + "a")
  expect verdicts_in(taught) == "//a" and has_chances(taught, [0.6095], four_places)
  expect taught.stuck == ["a"] and taught.lesson?.skill == "a" and taught.next_question?.index == 0

  skipped = history_report(course, failed + "a 0s 1s")
  expect has_chances(skipped, [0.6095], four_places)
  expect skipped.stuck == ["a"] and skipped.next_question is none

  wrong = history_report(course, failed + "a 0- 1s")
  expect has_chances(wrong, [0.1633], four_places) and wrong.stuck == ["a"]

  right = history_report(course, failed + "a 0+ 1+")
  expect verdicts_in(right) == "a//"
    and has_chances(right, [0.9693], four_places)
    and right.stuck.is_empty()
}

// No question needs a, and both of those on b are wrong at first and after each lesson on it.
fn report_after_lessons(on_a: Size, on_b: Size) -> Report {
  history_report(course_of("a b", "b b"), "0- 1- " + "b 0- 1- ".repeat(on_b) + "a ".repeat(on_a))
}

test "a skill with no question doesn't shut out a stuck gap" {
  (third, fourth) = (report_after_lessons(3, 3), report_after_lessons(4, 3))
  expect has_chances(third, [0.9573, 0.0238], four_places)
  expect third.stuck == ["b"] and third.lesson?.skill == "a"
  expect has_chances(fourth, [0.9829, 0.0238], four_places)
  expect fourth.stuck == ["a", "b"] and fourth.lesson?.skill == "b"
  for report in [third, fourth] {
    expect verdicts_in(report) == "/b/a" and report.next_question is none
  }
}

test "of stuck skills of both kinds, the fewest lessons come first, and then the gap" {
  (fewer, level) = (report_after_lessons(4, 5), report_after_lessons(5, 5))
  expect fewer.stuck == ["a", "b"] and fewer.lesson?.skill == "a"
  expect level.stuck == ["a", "b"] and level.lesson?.skill == "b"
}

test "a prerequisite with no question of its own is listed from its fourth lesson" {
  (third, fourth, fiftieth) = (blocked_after(3), blocked_after(4), blocked_after(50))
  expect has_chances(third, [0.9680, 0.0010], four_places) and third.stuck.is_empty()
  expect has_chances(fourth, [0.9872, 0.0010], four_places)
    and fourth.stuck == ["a"]
    and fiftieth.stuck == ["a"]
  for report in [third, fourth, fiftieth] {
    expect verdicts_in(report) == "/b/a"
    expect report.lesson?.skill == "a" and report.next_question is none
  }

  // Right answers on the skill that builds on it show both.
  shown = history_report(course_of("a b<a", "b b b"), "0- 1- 2- a a a a b 0+ 1+ 2+")
  expect verdicts_in(shown) == "ab//" and has_chances(shown, [0.9998, 0.9925], four_places)
  expect shown.stuck.is_empty()
}

fn blocked_after(lessons: Size) -> Report {
  history_report(course_of("a b<a", "b b b"), "0- 1- 2- " + "a ".repeat(lessons))
}
