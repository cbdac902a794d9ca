// A plain version of the package, which works on names and shares no code with it.
import skillgap { Answer, Question, Report, Settings, Skill, Verdict }

pub type Names = List<Text>

pub fn combinations(skills: [Skill]) -> List<Names> {
  var subsets: List<Names> = [[]]
  for skill in skills { subsets += subsets.map(subset => subset + [skill.name]) }
  subsets.filter(subset => {
    skills.all(skill => not subset.has(skill.name) or has_all(subset, skill.prerequisites))
  })
}

pub fn has_all(mastered: [Text], needed: [Text]) -> Bool { needed.all(name => mastered.has(name)) }

pub fn slips_and_guesses(mastered: [Text], questions: [Question], sheet: [Answer]) -> (Int, Int) {
  var slips = 0, guesses = 0
  for at, question in questions {
    is_able = has_all(mastered, question.needs)
    if is_able and sheet[at] == :wrong { slips += 1 }
    if not is_able and sheet[at] == :right { guesses += 1 }
  }

  (slips, guesses)
}

// A student that the sheet might have come from.
pub data Student { mastered: Names, chance: F64 }

// Applies Bayes' rule one answer at a time.
pub fn students(
  skills: [Skill],
  questions: [Question],
  sheet: [Answer],
  settings: Settings,
) -> List<Student> {
  all = combinations(skills)
  sizes = all.map(mastered => mastered.size)
  of_size = List.filled_by(skills.size + 1, size => sizes.count(each => each == size))
  var likely = all.map(mastered => {
    Student { mastered, chance: 1.0 / F64(of_size.size * of_size[mastered.size]) }
  })

  for at, question in questions {
    if sheet[at] is :right | :wrong { likely = after(likely, question, sheet[at], settings) }
  }

  likely
}

fn after(
  before: [Student],
  question: Question,
  answer: Answer,
  settings: Settings,
) -> List<Student> {
  total = chance_of_answer(before, question, answer, settings)
  before.map(student => {
    Student { ..student, chance: chance_of_answer([student], question, answer, settings) / total }
  })
}

fn chance_of_answer(
  likely: [Student],
  question: Question,
  answer: Answer,
  settings: Settings,
) -> F64 {
  likely.sum(student => {
    right = if has_all(student.mastered, question.needs) {
      1.0 - settings.slip
    } else {
      settings.guess
    }

    student.chance * (if answer == :right { right } else { 1.0 - right })
  })
}

pub fn chance_of_skill(likely: [Student], skill: Text) -> F64 {
  likely.sum(student => if student.mastered.has(skill) { student.chance } else { 0.0 })
}

// Returns the combinations that make the sheet most likely.
pub fn best_fits(
  skills: [Skill],
  questions: [Question],
  sheet: [Answer],
  settings: Settings,
) -> List<Names> {
  scored = combinations(skills).map(mastered => {
    var chance = 1.0
    for at, question in questions {
      if sheet[at] is :right | :wrong {
        chance *= chance_of_answer(
          [Student { mastered, chance: 1.0 }],
          question,
          sheet[at],
          settings,
        )
      }
    }

    Student { mastered, chance }
  })

  best = scored.max_by(each => each.chance) else panic("the empty combination is always valid")
  scored.filter(each => each.chance > best.chance * 0.999_999).map(each => each.mastered)
}

// Returns the verdict that a skill deserves, given the likely students and the best fits.
pub fn verdict(skill: Text, likely: [Student], best: [Names], confidence: F64) -> Verdict {
  enough = confidence * 0.999_999_999
  having = chance_of_skill(likely, skill)
  lacking = likely.sum(student => if student.mastered.has(skill) { 0.0 } else { student.chance })
  if having >= enough and best.all(mastered => mastered.has(skill)) { return :strength }
  if lacking >= enough and not best.any(mastered => mastered.has(skill)) { return :gap }
  :undecided
}

// Returns the natural log of each skill's chance, plus some constant. It keeps to logs throughout,
// so that no sheet is too long for it.
pub fn log_chances(
  skills: [Skill],
  questions: [Question],
  sheet: [Answer],
  settings: Settings,
) -> Map<Text, F64> {
  var logs = Map.of(skills, skill => (skill.name, -F64.infinity()))
  for student in students(skills, [], [], settings) {
    var log = student.chance.ln()
    for at, question in questions {
      is_able = has_all(student.mastered, question.needs)
      if sheet[at] == :right {
        log += (if is_able { 1.0 - settings.slip } else { settings.guess }).ln()
      }

      if sheet[at] == :wrong {
        log += (if is_able { settings.slip } else { 1.0 - settings.guess }).ln()
      }
    }

    for name in student.mastered {
      logs[name] = max(logs[name], log) + (-(logs[name] - log).abs()).exp().log1p()
    }
  }

  logs
}

// Returns the lesson that follows from a report's verdicts and the logs of the skills' chances.
// `stuck` has the stuck skills, with how many lessons each has had.
pub fn lesson(
  skills: [Skill],
  report: Report,
  logs: Map<Text, F64>,
  stuck: Map<Text, Int> = Map(),
) -> Text? {
  (strengths, gaps) = (report.skills_with(:strength), report.skills_with(:gap))
  var below_gaps = Names()
  for _ in skills {
    for skill in skills {
      if gaps.has(skill.name) or below_gaps.has(skill.name) {
        for name in skill.prerequisites { below_gaps.push_unique(name) }
      }
    }
  }

  var choices = skills
    .filter(skill => not strengths.has(skill.name) and has_all(strengths, skill.prerequisites))
    .map(skill => skill.name)
  if choices.any(name => not stuck.has(name)) {
    choices.retain(name => not stuck.has(name))
  } else if choices.map(name => stuck[name]).min() is some(fewest) {
    choices.retain(name => stuck[name] == fewest)
  }

  for preferred in [gaps, below_gaps] {
    if choices.any(name => preferred.has(name)) { choices.retain(name => preferred.has(name)) }
  }

  lowest = try choices.map(name => logs[name]).min()
  choices.first_where(name => (logs[name] - lowest).exp() <= 1.000_000_001)
}

// Tries both answers, and returns how far our uncertainty about the student is expected to fall.
pub fn expected_bits(likely: [Student], question: Question, settings: Settings) -> F64 {
  remaining = [Answer.right, :wrong].sum(answer => {
    chance_of_answer(likely, question, answer, settings)
      * uncertainty(after(likely, question, answer, settings))
  })

  uncertainty(likely) - remaining
}

fn uncertainty(likely: [Student]) -> F64 {
  likely.sum(student => if student.chance > 0.0 {
    -student.chance * student.chance.log2()
  } else {
    0.0
  })
}
