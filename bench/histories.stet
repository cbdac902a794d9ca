// Times `diagnose_history` on all 16,384 combinations of fourteen skills. The argument makes the
// two long histories that many times longer.
import random
import skillgap { Course, Event, Settings }
import extra/timing
import /tests/programs/samples

fn time_histories(title: Str, course: Course, histories: [List<Event>]) {
  inputs = timing.inputs(histories)
  report = timing.run(timing.Options { rounds: 9 }, (edit bench) => {
    bench.time(title, inputs, history => course.diagnose_history(history))
  })

  Console.print(report.text() + "\n")
}

fn main() {
  scale = Env.args().first()?.to_int() else 1
  var rng = random.new(7)
  course = samples.history_course(edit rng)
  ordinary = List.filled_by(51, _ => samples.play(course, 14, 30, 10, edit rng).0)
  time_histories("300 answers and 30 lessons", course, ordinary)

  extreme = Course.new(course.skills, course.questions, Settings { slip: 1e-300, guess: 1e-300 })
  time_histories("the same, at rates of 1e-300", extreme, ordinary)

  for (lessons, answers_each) in [(20, 50_000 * scale), (5000 * scale, 2)] {
    (history, _) = samples.play(course, 10, lessons, answers_each, edit rng)
    time_histories("{lessons * answers_each} answers and {lessons} lessons", course, [history])
  }
}
