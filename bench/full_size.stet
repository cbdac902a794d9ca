// Checks the package against plain counts, on all 16,384 combinations of fourteen skills and a
// sheet of 100,000 questions. test/full_size.sh runs it.
import random
import skillgap { Answer, Course, Question, Skill, Verdict }

const question_count = 100_000
const mastered: u16 = 0b10_1101_0011_1010

fn check(is_true: Bool, what: Str) {
  if not is_true { panic("failed: {what}") }
}

// Every answer is wrong, so every chance rounds to 0. Two skills have an extra answer each.
fn check_lesson_on_wrong_sheet(skills: [Skill]) {
  asked = List.filled_by(question_count.round_up(14), at => at % 14) + [9, 5]
  course = Course.new(skills, asked.map(at => Question { text: "", needs: [skills[at].name] }))
  report = course.diagnose(List.filled(asked.size, Answer.wrong))
  check(report.lesson?.skill == "skill 5", "the first of the two weakest skills")
}

fn main() {
  var rng = random.new(7)
  skills = List.filled_by(14, at => Skill { name: "skill {at}" })
  needs = List.filled_by(question_count, _ => u16.wrap(rng.next() & rng.next() & rng.next()) >> 2)
  names = Course.new(skills, [])
  course = Course.new(skills, needs.map(set => Question { text: "", needs: names.names_in(set) }))
  sheet = needs.map(set => {
    if rng.chance(0.1) { return Answer.unanswered }
    if rng.chance(if (set & ~mastered) == 0 { 0.9 } else { 0.2 }) {
      Answer.right
    } else {
      Answer.wrong
    }
  })

  start = Clock.monotonic()
  report = course.diagnose(sheet)
  Console.print("diagnosed {question_count} questions in {Clock.monotonic() - start}")
  check(report.skills_with(:strength) == course.names_in(mastered), "the strengths")
  check(report.skills_with(:gap) == course.names_in(~mastered), "the gaps")
  check(report.lesson?.verdict == Verdict.gap, "the lesson")
  check_lesson_on_wrong_sheet(skills)

  comparison = course.compare(sheet)
  check(course.combinations.size == 16_384, "the number of combinations")
  for at, combination in course.combinations {
    var slips = 0, guesses = 0
    for question, answer in sheet {
      is_able = (needs[question] & ~combination) == 0
      slips += Int(is_able & (answer == :wrong))
      guesses += Int((not is_able) & (answer == :right))
    }

    check(
      comparison.slips[at] == slips and comparison.guesses[at] == guesses,
      "the counts for {combination}",
    )
  }
}
