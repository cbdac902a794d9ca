// Checks that an ordinary history is diagnosed quickly enough, and that very long ones get the
// right reports. test/histories.sh runs it.
import random
import skillgap { Course }
import ./checks { check }
import ./samples

fn check_speed(course: Course, edit rng: random.Rng) {
  times = List.filled_by(51, _ => {
    (history, _) = samples.play(course, 14, 30, 10, edit rng)
    start = Clock.monotonic()
    check(course.diagnose_history(history).findings.size == 14, "a finding for each skill")
    Clock.monotonic() - start
  })

  // This goes by the quickest, since the machine may be busy.
  check(times.any(time => time < 10ms), "300 answers and 30 lessons in under 10 ms")
}

fn main() {
  var rng = random.new(7)
  course = samples.history_course(edit rng)
  check_speed(course, edit rng)
  for (lessons, answers_each) in [(20, 50_000), (5000, 2)] {
    (history, mastered) = samples.play(course, 10, lessons, answers_each, edit rng)
    report = course.diagnose_history(history)
    check(Set.of(report.skills_with(:strength)) == mastered, "the strengths")
    check(report.skills_with(:undecided).is_empty(), "the gaps")
  }
}
