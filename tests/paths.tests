import random
import skillgap { Answer, Course, Event, Question, Settings }
import ./helpers {
  course_of, history_of, history_report, is_close, random_course, random_history, random_settings,
  random_sheet, verdicts_in,
}
import ./plain
import ./plain_paths

fn expect_plain_report(edit rng: random.Rng, settings: Settings) {
  course = random_course(edit rng, 1 + rng.below(5), 1 + rng.below(8), settings)
  history = random_history(edit rng, course, rng.below(7), rng.below(25))
  expect_plain_report_on(history, course, settings)
}

fn expect_plain_report_on(history: [Event], course: Course, settings: Settings) {
  report = course.diagnose_history(history)

  all = plain_paths.journeys(course.skills, course.questions, history, settings)
  likely = plain_paths.students(course.skills, all)
  best = plain_paths.best_ends(all)
  for finding in report.findings {
    chance = plain.chance_of_skill(likely, finding.skill)
    expect finding.chance.is_near(chance, 1e-9 * chance + 1e-300) and 0.0 <= finding.chance <= 1.0
    expect finding.verdict == plain.verdict(finding.skill, likely, best, settings.confidence)
  }

  stuck = plain_paths.stuck(report, history)
  expect report.stuck == stuck.keys()
  logs = plain_paths.log_chances(course.skills, all)
  expect report.lesson?.skill == plain.lesson(course.skills, report, logs, stuck)

  // The two versions round differently, so they may disagree just at the edge of a tie.
  rounding = 1e-13
  open = plain_paths.open_questions(course.questions, history)
  bits = open.map(index => plain.expected_bits(likely, course.questions[index], settings))
  enough = max((bits.max() else 0.0) - 1e-12, 1e-12)
  var passed_over = bits.size
  if report.next_question is some(next) {
    at = open.find(next.index) else panic("a closed question was offered")
    expect next.bits >= 0.0 and next.bits.is_near(bits[at], 1e-9)
    if next.bits >= 1e-12 {
      expect bits[at] > enough - rounding
      passed_over = at
    }
  }

  expect bits[..passed_over].all(earlier => earlier < enough + rounding)

  // Where no question would reveal anything, one is only offered to check a lesson.
  if passed_over == bits.size {
    unchecked = plain_paths.unchecked(report, course.questions, history)
    checks = open.filter(index => course.questions[index].needs.any(name => unchecked.has(name)))
    expect report.next_question?.index == checks.first()
  }
}

test "a history's report matches a plain list of every path" (seed: u32) {
  var rng = random.new(seed)
  learning_rate = [0.01, 0.3, 0.6, 0.99][rng.below(4)]
  settings = Settings { ..random_settings(edit rng), learning_rate }
  expect_plain_report(edit rng, settings)
}

// With rates like these, a few events do what hundreds would.
test "it matches however small the chances get" (seed: u32) {
  var rng = random.new(seed)
  rates = [0.2, 1e-30, 1e-75, 1e-160]
  settings = Settings {
    slip: rates[rng.below(4)],
    guess: rates[rng.below(4)],
    learning_rate: [5e-324, 1e-80, 0.6, 1.0 - 1e-16][rng.below(4)],
  }

  expect_plain_report(edit rng, settings)
}

// The histories above seldom have three lessons on a gap. These have two to five on every skill,
// and end with a check on each, which is mostly failed.
test "it matches when lessons keep failing" (seed: u32) {
  var rng = random.new(seed)
  settings = random_settings(edit rng)
  skills = random_course(edit rng, 2 + rng.below(3), 0).skills
  questions = skills.map(skill => Question { text: "", needs: [skill.name] })
  course = Course.new(skills, questions, settings)
  var history = skills.flat_map(skill => List.filled(2 + rng.below(4), Event.lesson(skill.name)))
  rng.shuffle(edit history)
  for index in 0..questions.size {
    answer = if rng.chance(0.2) { Answer.right } else { Answer.wrong }
    history += List.filled(4 * rng.below(5), Event.answer(index, answer))
  }

  expect_plain_report_on(history, course, settings)
}

// At this learning rate, two lessons leave too little doubt for an answer to reveal anything. Skips
// then close some questions and check some skills, without changing any chance.
test "it matches when lessons go unchecked" (seed: u32) {
  var rng = random.new(seed)
  settings = Settings { ..random_settings(edit rng), learning_rate: 1.0 - 1e-9 }
  course = random_course(edit rng, 1 + rng.below(3), 1 + rng.below(8), settings)
  var history = random_history(edit rng, course, 0, rng.below(15))
  for _ in 0..4 {
    history += course.skills.map(skill => Event.lesson(skill.name))
  }

  history += random_history(edit rng, course, rng.below(3), rng.below(5)).map(event => {
    if event is :answer(index, :right | :wrong) { Event.answer(index, :skipped) } else { event }
  })

  expect_plain_report_on(history, course, settings)
}

test "the chances match on the largest courses" {
  skill_count = each(8, 11, 14)
  var rng = random.new(u32(skill_count))
  course = random_course(edit rng, skill_count, 20)
  history = random_history(edit rng, course, 6, 20)
  all = plain_paths.journeys(course.skills, course.questions, history, Settings {})
  (logs, total) = (plain_paths.log_chances(course.skills, all), plain_paths.log_total(all))
  for finding in course.diagnose_history(history).findings {
    expect is_close(finding.chance.ln(), logs[finding.skill] - total)
  }
}

test "answering the questions twice is like a sheet that has two of each" (seed: u32) {
  var rng = random.new(seed)
  settings = random_settings(edit rng)
  course = random_course(edit rng, rng.below(15), 1 + rng.below(30), settings)
  doubled = Course.new(course.skills, course.questions + course.questions, settings)
  sheet = random_sheet(edit rng, doubled)
  history = List.filled_by(sheet.size, at => Event.answer(at % course.questions.size, sheet[at]))
  (report, expected) = (course.diagnose_history(history), doubled.diagnose(sheet))
  expect verdicts_in(report) == verdicts_in(expected)
  expect report.lesson?.skill == expected.lesson?.skill
  for at, finding in report.findings {
    expect is_close(finding.chance, expected.findings[at].chance)
  }
}

test "lessons alone only raise their own skills' chances, and never make a gap a strength" (
  seed: u32,
) {
  var rng = random.new(seed)
  settings = Settings {
    ..random_settings(edit rng),
    learning_rate: [0.1, 0.6, 0.999][rng.below(3)],
  }

  course = random_course(edit rng, 1 + rng.below(6), 1 + rng.below(30), settings)
  var history = random_history(edit rng, course, rng.below(3), rng.below(20))
  var before = course.diagnose_history(history)
  gaps = before.skills_with(:gap)
  for _ in 0..20 {
    taught = course.skills[rng.below(course.skills.size)].name
    history.push(:lesson(taught))
    after = course.diagnose_history(history)
    for at, finding in after.findings {
      rise = finding.chance / before.findings[at].chance - 1.0
      expect rise > -1e-12 and (finding.skill == taught or rise < 1e-12)
      expect not (gaps.has(finding.skill) and finding.verdict == :strength)
    }

    before = after
  }
}

// At equal rates, lacking the skill throughout fits exactly as well as having it throughout. The
// lessons at the end lift its chance above the confidence.
test "rounding doesn't separate equal fits, however long the history" {
  rate = each(0.1, 0.3, 0.499_999)
  course = course_of("a b", "a", Settings { slip: rate, guess: rate })
  count = each(1, 7, 3000)
  events = "0+ b ".repeat(count) + "0- ".repeat(count) + "a a a a"
  finding = history_report(course, events).findings[0]
  expect is_close(finding.chance, 1.0 - 0.5 * 0.4.powi(4)) and finding.verdict == :undecided
}

// Eighteen right answers about cancel thirteen wrong ones, so both questions stay worth asking.
test "rounding doesn't break a tie between skills whose events came at different times" {
  count = each(1, 300)
  of_a = ("0+ ".repeat(18) + "0- ".repeat(13) + "c ").repeat(count) + "0- ".repeat(7) + "a "
  of_b = of_a.replace("0", "1").replace("a", "b")
  history = history_of(each(of_a + of_b, of_b + of_a))
  report = course_of("a b c", "a b").diagnose_history(history)
  expect report.lesson?.skill == "a" and report.next_question?.index == 0
}

test "wrong answers can outweigh any number of lessons" {
  report = history_report(course_of("a", "a"), "a ".repeat(5000) + "0- ".repeat(2205))
  odds = 2.0 * (2205.0 * 0.125.ln() - 5000.0 * 0.4.ln()).exp()
  expect is_close(report.findings[0].chance, odds / (1.0 + odds)) and verdicts_in(report) == "/a/"
}

test "a lower chance decides a history's lesson, even when both are reported as 0" {
  events = "a b " + "0- ".repeat(400) + "1- ".repeat(401)
  report = history_report(course_of("a b", "a b"), events)
  expect report.findings.all(finding => finding.chance == 0.0) and report.lesson?.skill == "b"
}

test "the smallest rates keep their digits" {
  course = course_of("a", "a", Settings { slip: 5e-324, guess: 0.3, learning_rate: 5e-324 })
  finding = history_report(course, "0- a " + "0+ ".repeat(618)).findings[0]
  odds = (1.0 + 1.0 / 0.7) * (5e-324.ln() - 618.0 * 0.3.ln()).exp()
  expect is_close(finding.chance, odds / (1.0 + odds))
}
