import skillgap { Report }
import ./helpers { course_of, history_of, sheet_of, verdicts_in }

const three_tries_at_a = "0- 1- a 0- 1- a 0- 1- a "
const three_tries_at_b = "2- 3- b 2- 3- b 2- 3- b "

fn report_on(events: Str, skills: Str = "a b", questions: Str = "a a b b") -> Report {
  course_of(skills, questions).diagnose_history(history_of(events))
}

fn chances_in(report: Report) -> List<Text> {
  report.findings.map(finding => finding.chance.to_fixed(4))
}

test "a gap is stuck after its third lesson, and not its second" {
  second = report_on("0- 1- a 0- 1- a 0- 1-")
  expect verdicts_in(second) == "/a/b" and chances_in(second)[0] == "0.0238"
  expect second.stuck.is_empty() and second.next_question?.index == 2

  third = report_on(three_tries_at_a + "0- 1-")
  expect verdicts_in(third) == "/a/b" and chances_in(third) == ["0.0238", "0.3333"]
  expect third.stuck == ["a"] and third.next_question?.index == 2
}

test "a skill isn't stuck while it's undecided" {
  taught = report_on("2+ " + three_tries_at_a)
  expect verdicts_in(taught) == "//ab" and chances_in(taught)[0] == "0.6095"
  expect taught.stuck.is_empty()

  once = report_on("2+ " + three_tries_at_a + "0-")
  expect verdicts_in(once) == "//ab" and chances_in(once)[0] == "0.1633"
  expect once.stuck.is_empty()

  twice = report_on("2+ " + three_tries_at_a + "0- 1-")
  expect verdicts_in(twice) == "/a/b" and chances_in(twice)[1] == "0.6923"
  expect twice.stuck == ["a"]
}

test "a skill that's learned at last is no longer stuck" {
  report = report_on(three_tries_at_a + "0- 1- a 0+ 1+")
  expect verdicts_in(report) == "a//b" and chances_in(report)[0] == "0.9693"
  expect report.stuck.is_empty()
}

test "every lesson counts, with or without answers between" {
  report = report_on("a b a b a 0- 1- 0- 2- 3-")
  expect verdicts_in(report) == "/a/b" and chances_in(report) == ["0.0438", "0.1174"]
  expect report.stuck == ["a"]
}

test "wrong answers alone leave nothing stuck" {
  sheet = course_of("a b", "a a b b").diagnose(sheet_of("----"))
  expect verdicts_in(sheet) == "/ab/" and chances_in(sheet) == ["0.0079", "0.0079"]
  for report in [sheet, report_on("0- 0- 0- 0- 0-")] {
    expect report.stuck.is_empty() and report.lesson?.skill == "a"
  }
}

test "stuck skills are listed in the course's order" {
  events = three_tries_at_a + "0- 1- " + three_tries_at_b + "2- 3-"
  expect report_on(events, "a b").stuck == ["a", "b"]
  expect report_on(events, "b a").stuck == ["b", "a"]
}
