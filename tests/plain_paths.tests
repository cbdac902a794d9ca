// A plain version of histories, which lists every path and shares no code with the package. It
// keeps to logs, so that no rate is too small for it.
import skillgap { Event, Question, Report, Settings, Skill }
import ./plain { Names, Student }

// `log_prior` is for the path's start and its lessons, and `log_fit` is for its answers.
pub data Journey { mastered: Names, log_prior: F64, log_fit: F64 }

pub fn journeys(
  skills: [Skill],
  questions: [Question],
  history: [Event],
  settings: Settings,
) -> List<Journey> {
  var all = plain.students(skills, [], [], settings).map(student => {
    Journey { mastered: student.mastered, log_prior: student.chance.ln(), log_fit: 0.0 }
  })

  for event in history {
    match event {
      :lesson(name) => {
        skill = skills.first_where(each => each.name == name) else panic("unknown skill")
        all = all.flat_map(journey => after_lesson(journey, skill, settings.learning_rate))
      }
      :answer(index, answer) => for edit journey in all {
        chance = match (answer, plain.has_all(journey.mastered, questions[index].needs)) {
          (:right, true) => 1.0 - settings.slip
          (:right, false) => settings.guess
          (:wrong, true) => settings.slip
          (:wrong, false) => 1.0 - settings.guess
          else => 1.0
        }

        journey.log_fit += chance.ln()
      }
    }
  }

  all
}

fn after_lesson(journey: Journey, skill: Skill, rate: F64) -> List<Journey> {
  Journey { mastered, log_prior, log_fit } = journey
  if mastered.has(skill.name) or not plain.has_all(mastered, skill.prerequisites) {
    return [journey]
  }

  [
    Journey { mastered, log_prior: log_prior + (1.0 - rate).ln(), log_fit },
    Journey { mastered: mastered + [skill.name], log_prior: log_prior + rate.ln(), log_fit },
  ]
}

pub fn log_total(all: [Journey]) -> F64 {
  logs = all.map(journey => journey.log_prior + journey.log_fit)
  most = logs.max() else panic("some path ends in each combination")
  most + logs.sum(log => (log - most).exp()).ln()
}

// Returns the chance of each combination after the last event.
pub fn students(skills: [Skill], all: [Journey]) -> List<Student> {
  total = log_total(all)
  likely = plain.combinations(skills).map(mastered => {
    ending = all.filter(each => each.mastered.sorted() == mastered.sorted())
    Student { mastered, chance: (log_total(ending) - total).exp() }
  })

  // Large logs round, so the chances may not quite add up to 1 yet.
  sum = likely.sum(student => student.chance)
  likely.map(student => Student { ..student, chance: student.chance / sum })
}

pub fn log_chances(skills: [Skill], all: [Journey]) -> Map<Text, F64> {
  Map.of(
    skills,
    skill => (skill.name, log_total(all.filter(each => each.mastered.has(skill.name)))),
  )
}

// Returns how the paths end that make the answers likeliest.
pub fn best_ends(all: [Journey]) -> List<Names> {
  best = all.map(journey => journey.log_fit).max() else panic("there's always a path")
  all.filter(journey => journey.log_fit > best - 1e-9).map(journey => journey.mastered)
}

// Returns the stuck skills, with how many lessons each has had.
pub fn stuck(report: Report, history: [Event]) -> Map<Text, Int> {
  var counts = Map<Text, Int>()
  for finding in report.findings {
    lessons = history.count(event => event == :lesson(finding.skill))
    if (finding.verdict, lessons) is (:gap, 3..) | (:undecided, 4..) {
      counts[finding.skill] = lessons
    }
  }

  counts
}

// Returns the open questions, the least asked first.
pub fn open_questions(questions: [Question], history: [Event]) -> List<Int> {
  var closed = List<Int>(), asked = List<Int>()
  for event in history {
    match event {
      :lesson(name) => closed.retain(index => not questions[index].needs.has(name))
      :answer(_, :unanswered) => {}
      :answer(index, _) => {
        closed.push(index)
        asked.push(index)
      }
    }
  }

  List
    .filled_by(questions.size, index => Int(index))
    .filter(index => not closed.has(index))
    .sorted_by(index => asked.count(each => each == index))
}

// Returns the undecided skills that haven't been asked about since their latest lesson.
pub fn unchecked(report: Report, questions: [Question], history: [Event]) -> Names {
  report.skills_with(:undecided).filter(name => {
    latest = history.find_last_where(event => event == :lesson(name)) else return false
    not history[latest..].any(event => {
      event is :answer(index, :right | :wrong | :skipped) and questions[index].needs.has(name)
    })
  })
}
