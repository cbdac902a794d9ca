// Courses and answer sheets that the tests share.
import random
import skillgap { Answer, Course, Event, Question, Report, Settings, Skill, Verdict }

// Returns a course whose skills are letters. The skill "c<ab" is c, with a and b as prerequisites,
// and the question "ab" needs a and b.
pub fn course_of(skills: Str, questions: Str, settings: Settings = Settings {}) -> Course {
  Course.new(
    skills.words().map(word => {
      (name, prerequisites) = word.cut('<')
      Skill { name, prerequisites: letters(prerequisites else "") }
    }),
    questions.words().map(word => Question { text: word, needs: letters(word) }),
    settings,
  )
}

fn letters(word: Str) -> List<Text> { word.char_list().map(letter => "{letter}") }

// Reads + as right, - as wrong, . as unanswered and s as skipped.
pub fn sheet_of(marks: Str) -> List<Answer> {
  marks.bytes.map(mark => match mark {
    '+' => Answer.right
    '-' => Answer.wrong
    '.' => Answer.unanswered
    's' => Answer.skipped
    else => panic("unknown mark")
  })
}

// Reads "0- a 1+" as question 0 wrong, a lesson on a, and question 1 right.
pub fn history_of(events: Str) -> List<Event> {
  events.words().map(word => {
    index = word[..word.size - 1].to_int() else return Event.lesson(word)
    Event.answer(index, sheet_of(word[word.size - 1..])[0])
  })
}

pub fn sheet_report(course: Course, marks: Str) -> Report { course.diagnose(sheet_of(marks)) }

pub fn history_report(course: Course, events: Str) -> Report {
  course.diagnose_history(history_of(events))
}

// Returns the strengths, the gaps and the undecided skills, as in "ab/c/d".
pub fn verdicts_in(report: Report) -> Text {
  Verdict.all.map(verdict => report.skills_with(verdict).join("")).join("/")
}

// Whether a report has just these chances, in the course's order. The default tolerance suits an
// exact fraction.
pub fn has_chances(report: Report, chances: [F64], tolerance: F64 = 1e-14) -> Bool {
  report.findings.size == chances.size
    and every at, chance in chances { (report.findings[at].chance - chance).abs() < tolerance }
}

// The tolerance for chances that are rounded to four places.
pub const four_places = 0.000_05

// The skills are shuffled, so a prerequisite may be listed after the skill that needs it. Some
// questions need nothing, and some skills are in no question.
pub fn random_course(
  edit rng: random.Rng,
  skill_count: Size,
  question_count: Size,
  settings: Settings = Settings {},
) -> Course {
  names = List.filled_by(skill_count, at => "skill {at}")
  density = rng.float() / 2.0
  var skills = List<Skill>()
  for at, name in names {
    skills.push(Skill { name, prerequisites: names[..at].filter(_ => rng.chance(density)) })
  }

  rng.shuffle(edit skills)
  questions = List.filled_by(question_count, at => {
    Question { text: "question {at}", needs: names.filter(_ => rng.below(skill_count) < 1) }
  })

  Course.new(skills, questions, settings)
}

// Returns the sheet of a student with a random combination, who strays from it now and then.
pub fn random_sheet(edit rng: random.Rng, course: Course) -> List<Answer> {
  mastered = course.names_in(course.combinations[rng.below(course.combinations.size)])
  noise = rng.float()
  course.questions.map(question => {
    if rng.chance(noise) { return Answer.all[rng.below(Answer.all.size)] }
    if question.needs.all(name => mastered.has(name)) { Answer.right } else { Answer.wrong }
  })
}

// Returns any lessons and answers, whether or not they'd have been offered.
pub fn random_history(
  edit rng: random.Rng,
  course: Course,
  lessons: Size,
  answers: Size,
) -> List<Event> {
  share_right = rng.float()
  var history = List.filled_by(answers, _ => {
    answer = if rng.chance(share_right) { Answer.right } else { Answer.wrong }
    index = rng.below(course.questions.size)
    Event.answer(index, if rng.chance(0.3) { Answer.all[rng.below(4)] } else { answer })
  })

  for _ in 0..lessons {
    history.push(:lesson(course.skills[rng.below(course.skills.size)].name))
  }

  rng.shuffle(edit history)
  history
}

pub fn random_settings(edit rng: random.Rng) -> Settings {
  rates = [0.01, 0.1, 0.2, 0.45]
  Settings {
    slip: rates[rng.below(4)],
    guess: rates[rng.below(4)],
    confidence: 0.51 + 0.48 * rng.float(),
  }
}

pub fn is_close(a: F64, b: F64) -> Bool { (a - b).abs() < 1e-9 }
