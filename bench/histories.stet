// Times histories on all 16,384 combinations of fourteen skills, and checks the reports on some
// very long ones. test/histories.sh runs it. The argument makes the long ones that many times
// longer.
import random
import skillgap { Answer, Course, Event, Question, Report, Skill }

fn check(is_true: Bool, what: Str) {
  if not is_true { panic("failed: {what}") }
}

// Returns the history of a student who starts with no skills and is taught the first `taught` in
// turn, and the skills that they end up with.
fn play(
  course: Course,
  taught: Size,
  lessons: Size,
  answers_each: Size,
  edit rng: random.Rng,
) -> (List<Event>, Set<Text>) {
  var history = List<Event>(), mastered = Set<Text>()
  for lesson in 0..lessons {
    skill = course.skills[lesson % taught].name
    history.push(:lesson(skill))
    if rng.chance(0.6) { mastered.add(skill) }
    for _ in 0..answers_each {
      index = rng.below(course.questions.size)
      is_able = course.questions[index].needs.all(name => mastered.has(name))
      is_right = rng.chance(if is_able { 0.9 } else { 0.2 })
      history.push(:answer(index, if is_right { Answer.right } else { Answer.wrong }))
    }
  }

  (history, mastered)
}

fn timed(course: Course, history: [Event]) -> (Report, Duration) {
  start = Clock.monotonic()
  report = course.diagnose_history(history)
  (report, Clock.monotonic() - start)
}

fn main() {
  scale = Env.args().first()?.to_int() else 1
  var rng = random.new(7)
  skills = List.filled_by(14, at => Skill { name: "skill {at}" })
  questions = List.filled_by(300, at => {
    Question { text: "", needs: List.filled_by(1 + at % 3, _ => skills[rng.below(14)].name) }
  })

  course = Course.new(skills, questions)
  times = List.filled_by(51, _ => timed(course, play(course, 14, 30, 10, edit rng).0).1).sorted()
  Console.print("300 answers and 30 lessons: {times[25]}, and from {times[0]} to {times[50]}")

  // This goes by the quickest, since the machine may be busy.
  check(times[0] < 10ms, "300 answers and 30 lessons in under 10 ms")

  for (lessons, answers_each) in [(20, 50_000 * scale), (5000 * scale, 2)] {
    (history, mastered) = play(course, 10, lessons, answers_each, edit rng)
    (report, time) = timed(course, history)
    Console.print("{lessons * answers_each} answers and {lessons} lessons: {time}")
    check(Set.of(report.skills_with(:strength)) == mastered, "the strengths")
    check(report.skills_with(:undecided).is_empty(), "the gaps")
  }
}
