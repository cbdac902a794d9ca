// Compares the package with tests/reference.stet on drawn courses and sheets. The tests run small
// trials, and test/same_answers.sh runs many more, at full size and with real vector instructions.
import random
import skillgap { Answer, Course, Question, Settings, Skill }
import ./reference

// These include equal rates, which make ties, and rates so extreme that rounding takes over.
const rates: List<(F64, F64)> = [
  (0.1, 0.2),
  (0.1, 0.2),
  (0.1, 0.1),
  (0.01, 0.45),
  (0.45, 0.45),
  (0.9, 0.05),
  (1e-60, 0.2),
  (5e-324, 5e-324),
  (5e-324, 0.999_999_999),
  (0.3, 0.699),
  (0.5, 0.499_999),
  (0.5, 0.499_999_999_999_999_9),
]

fn any_course(
  edit rng: random.Rng,
  skill_count: Size,
  question_count: Size,
  settings: Settings,
) -> Course {
  names = List.filled_by(skill_count, at => "skill {at}")
  density = [0.0, 0.05, 0.15, 0.5][rng.below(4)]
  var skills = List.filled_by(skill_count, at => {
    Skill { name: names[at], prerequisites: names[..at].filter(_ => rng.chance(density)) }
  })

  if rng.chance(0.5) { rng.shuffle(edit skills) }
  most_needs = [1, 3, 3, 14][rng.below(4)]
  questions = List.filled_by(question_count, _ => {
    count = if skill_count == 0 or rng.chance(0.02) { 0 } else { 1 + rng.below(most_needs) }
    Question { text: "", needs: List.filled_by(count, _ => names[rng.below(skill_count)]) }
  })

  Course.new(skills, questions, settings)
}

// Draws a course and a student, who answers some questions and then a few that the package offers.
// Returns what differed, if anything did.
pub fn run(seed: u32, skill_count: Size, max_questions: Size) -> Text? {
  var rng = random.new(seed)
  (slip, guess) = rates[rng.below(rates.size)]
  settings = Settings { slip, guess, confidence: [0.6, 0.9, 0.9, 0.999][rng.below(4)] }
  course = any_course(edit rng, skill_count, rng.below(max_questions + 1), settings)
  mastered = course.names_in(course.combinations[rng.below(course.combinations.size)])
  noise = [0.0, 0.2, 0.2, 1.0][rng.below(4)]
  answers = course.questions.map(question => {
    if rng.chance(noise) { return [Answer.right, :wrong, :skipped][rng.below(3)] }
    if question.needs.all(name => mastered.has(name)) { Answer.right } else { Answer.wrong }
  })

  share = if rng.chance(0.5) {
    F64(rng.below(35)) / F64(answers.size + 1)
  } else {
    1.2 * rng.float()
  }

  var sheet = answers.map(answer => if rng.float() < share { answer } else { Answer.unanswered })
  if course.compare(sheet) != reference.compare(course, sheet) { return "the counts" }
  for _ in 0..3 {
    (report, expected) = (course.diagnose(sheet), reference.diagnose(course, settings, sheet))
    if report != expected { return "{report} and not {expected}" }
    next = report.next_question else break
    sheet[next.index] = answers[next.index]
  }

  none
}
