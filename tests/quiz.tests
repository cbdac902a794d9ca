import random
import skillgap { Answer }
import ./helpers { course_of }
import ./plain

test "twenty chosen questions settle most skills of students who slip and guess" {
  course = course_of("a b c<a d<a e<bc f<e g", "a b c d e f g ab cd eg dg bf ".repeat(5))
  var rng = random.new(1), true_verdicts = 0, false_verdicts = 0
  for _ in 0..100 {
    mastered = course.names_in(course.combinations[rng.below(course.combinations.size)])
    var sheet = course.blank_sheet()
    for _ in 0..20 {
      next = course.diagnose(sheet).next_question else panic("the bank has 60 questions")
      is_able = plain.has_all(mastered, course.questions[next.index].needs)
      sheet[next.index] = if rng.chance(if is_able { 0.9 } else { 0.2 }) {
        Answer.right
      } else {
        Answer.wrong
      }
    }

    for finding in course.diagnose(sheet).findings {
      if finding.verdict == :undecided { continue }
      is_true = mastered.has(finding.skill) == (finding.verdict == :strength)
      if is_true { true_verdicts += 1 } else { false_verdicts += 1 }
    }
  }

  // There are 700 findings. A confidence of 0.9 allows one verdict in ten to be false.
  expect true_verdicts > 560
  expect 10 * false_verdicts < true_verdicts + false_verdicts
}
