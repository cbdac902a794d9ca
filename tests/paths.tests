import random
import skillgap { Settings }
import ./helpers { random_course, random_history, random_settings }
import ./plain
import ./plain_paths

fn expect_plain_report(edit rng: random.Rng, settings: Settings) {
  course = random_course(edit rng, 1 + rng.below(5), 1 + rng.below(8), settings)
  history = random_history(edit rng, course, rng.below(7), rng.below(25))
  report = course.diagnose_history(history)

  all = plain_paths.journeys(course.skills, course.questions, history, settings)
  likely = plain_paths.students(course.skills, all)
  best = plain_paths.best_ends(all)
  for finding in report.findings {
    chance = plain.chance_of_skill(likely, finding.skill)
    expect finding.chance.is_near(chance, 1e-9 * chance + 1e-300) and 0.0 <= finding.chance <= 1.0
    expect finding.verdict == plain.verdict(finding.skill, likely, best, settings.confidence)
  }

  logs = plain_paths.log_chances(course.skills, all)
  expect report.lesson?.skill == plain.lesson(course.skills, report, logs)

  // The two versions round differently, so they may disagree just at the edge of a tie.
  rounding = 1e-13
  open = plain_paths.open_questions(course.questions, history)
  bits = open.map(index => plain.expected_bits(likely, course.questions[index], settings))
  enough = max((bits.max() else 0.0) - 1e-12, 1e-12)
  var passed_over = bits.size
  if report.next_question is some(next) {
    passed_over = open.find(next.index) else panic("a closed question was offered")
    expect bits[passed_over] > enough - rounding and next.bits.is_near(bits[passed_over], 1e-9)
  }

  expect bits[..passed_over].all(earlier => earlier < enough + rounding)
}

test "a history's report matches a plain list of every path" (seed: u32) {
  var rng = random.new(seed)
  learning_rate = [0.01, 0.3, 0.6, 0.99][rng.below(4)]
  settings = Settings { ..random_settings(edit rng), learning_rate }
  expect_plain_report(edit rng, settings)
}

// With rates like these, a few events do what hundreds would.
test "it matches however small the chances get" (seed: u32) {
  var rng = random.new(seed)
  rates = [0.2, 1e-30, 1e-75, 1e-160]
  settings = Settings {
    slip: rates[rng.below(4)],
    guess: rates[rng.below(4)],
    learning_rate: [5e-324, 1e-80, 0.6, 1.0 - 1e-16][rng.below(4)],
  }

  expect_plain_report(edit rng, settings)
}
