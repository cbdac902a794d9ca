// Checks the package against plain counts, on all 16,384 combinations of fourteen skills and a
// sheet of 100,000 questions. test/full_size.sh runs it.
import skillgap { Verdict }
import ./checks { check }
import ./samples { LongSheet }

const mastered: u16 = 0b10_1101_0011_1010

fn check_lesson_on_wrong_sheet() {
  (course, sheet) = samples.wrong_sheet()
  check(course.diagnose(sheet).lesson?.skill == "skill 5", "the first of the two weakest skills")
}

fn main() {
  LongSheet { course, needs, sheet } = samples.long_sheet(mastered)
  report = course.diagnose(sheet)
  check(report.skills_with(:strength) == course.names_in(mastered), "the strengths")
  check(report.skills_with(:gap) == course.names_in(~mastered), "the gaps")
  check(report.lesson?.verdict == Verdict.gap, "the lesson")
  check_lesson_on_wrong_sheet()

  comparison = course.compare(sheet)
  check(course.combinations.size == 16_384, "the number of combinations")
  for at, combination in course.combinations {
    var slips = 0, guesses = 0
    for question, answer in sheet {
      is_able = (needs[question] & ~combination) == 0
      slips += Int(is_able & (answer == :wrong))
      guesses += Int((not is_able) & (answer == :right))
    }

    check(
      comparison.slips[at] == slips and comparison.guesses[at] == guesses,
      "the counts for {combination}",
    )
  }
}
