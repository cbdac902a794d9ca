// Times `compare` and `diagnose` against plain counts, on all 16,384 combinations of fourteen
// skills. Then it times `diagnose` on sheets of 100,000 questions.
import random
import skillgap { Answer, Comparison, Course, Question, Skill }
import extra/timing
import /tests/programs/samples

fn random_needs(edit rng: random.Rng) -> u16 {
  (u16(1) << rng.below(14)) | (u16(1) << rng.below(14)) | (u16(1) << rng.below(14))
}

// This takes one combination and one answer at a time.
fn plain_compare(combinations: [u16], needs: [u16], sheet: [Answer]) -> Comparison {
  var comparison = Comparison { slips: [], guesses: [] }
  for combination in combinations {
    var slips: u32 = 0, guesses: u32 = 0
    for at, answer in sheet {
      is_able = (combination & needs[at]) == needs[at]
      if is_able and answer == :wrong { slips += 1 }
      if not is_able and answer == :right { guesses += 1 }
    }

    comparison.slips.push(slips)
    comparison.guesses.push(guesses)
  }

  comparison
}

fn time_course(question_count: Size, answered_count: Size) {
  var rng = random.new(1)
  skills = List.filled_by(14, at => Skill { name: "skill {at}" })
  names = Course.new(skills, [])
  needs = List.filled_by(question_count, _ => random_needs(edit rng))
  course = Course.new(skills, needs.map(set => Question { text: "", needs: names.names_in(set) }))

  // Each student has about three skills in four, and gives the expected answer four times in five.
  sheets = timing.inputs(List.filled_by(8, _ => {
    mastered = u16.wrap(rng.next() | rng.next())
    List.filled_by(question_count, at => {
      if at >= answered_count { return Answer.unanswered }
      is_able = (mastered & needs[at]) == needs[at]
      if is_able == rng.chance(0.8) { Answer.right } else { Answer.wrong }
    })
  }))

  report = timing.run((edit bench) => {
    bench.time("plain", sheets, sheet => plain_compare(course.combinations, needs, sheet))
    bench.time("compare", sheets, sheet => course.compare(sheet))
    bench.time("diagnose", sheets, sheet => course.diagnose(sheet))
  })

  Console.print("{answered_count} of {question_count} questions answered")
  Console.print(report.comparison_text("plain") + "\n")
}

fn time_long_sheets() {
  ordinary = samples.long_sheet(0b10_1101_0011_1010)
  mixed = timing.inputs([(ordinary.course, ordinary.sheet)])
  wrong = timing.inputs([samples.wrong_sheet()])
  report = timing.run((edit bench) => {
    bench.time("six gaps", mixed, ((course, sheet)) => course.diagnose(sheet))
    bench.time("all wrong", wrong, ((course, sheet)) => course.diagnose(sheet))
  })

  Console.print("100,000 questions\n{report.text()}")
}

fn main() {
  time_course(40, 30)
  time_course(1000, 30)
  time_course(1000, 1000)
  time_long_sheets()
}
