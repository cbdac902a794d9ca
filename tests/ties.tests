import skillgap { Report }
import ./helpers { course_of, sheet_of }

// Diagnoses a sheet on unrelated skills, which have two questions each.
fn report_on(skills: Str, marks: Str) -> Report {
  questions = skills.words().map(skill => "{skill} {skill}").join(" ")
  course_of(skills, questions).diagnose(sheet_of(marks))
}

fn chances_in(report: Report) -> List<Text> {
  report.findings.map(finding => finding.chance.to_fixed(4))
}

test "of two equal gaps, the lesson is the first" {
  report = report_on("a b c", "--+.--")
  expect report.skills_with(:gap) == ["a", "c"]
  expect chances_in(report) is ["0.0117", _, "0.0117"]
  expect report.lesson?.skill == "a" and report.next_question?.index == 3
}

test "of two equally undecided skills, the lesson is the first" {
  report = report_on("a b c d", "++-.++-.")
  expect report.skills_with(:undecided) == ["b", "d"]
  expect chances_in(report) is [_, "0.1786", _, "0.1786"]
  expect report.lesson?.skill == "b" and report.next_question?.index == 3
}

test "of equal questions on different skills, the first is offered" {
  report = report_on("a b c", "+.--+.")
  expect report.lesson?.skill == "b"
  expect report.next_question is some(next)
    and next.index == 1
    and next.bits.to_fixed(4) == "0.2990"
}

test "the first of equal questions is offered when there's no lesson" {
  report = report_on("a b c d", "+++.+++.")
  expect report.lesson is none
  expect report.next_question is some(next)
    and next.index == 3
    and next.bits.to_fixed(4) == "0.1049"
}

test "a better lesson and a better question win, though they're listed last" {
  report = report_on("a b c", "+.+...")
  expect report.lesson?.skill == "c"
  expect report.next_question is some(next)
    and next.index == 4
    and next.bits.to_fixed(4) == "0.3553"
}

test "a lower chance decides the lesson, even when both are tiny" {
  report = course_of("a b", "a ".repeat(20) + "b ".repeat(21)).diagnose(sheet_of("-".repeat(41)))
  expect report.findings.map(finding => (finding.chance * 1e20).to_fixed(1)) == ["43.4", "5.4"]
  expect report.lesson?.skill == "b" and report.next_question is none
}
