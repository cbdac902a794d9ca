// Sheets and histories on all 16,384 combinations of fourteen skills. The programs in this folder
// check their reports, and those in bench/ time them.
import random
import skillgap { Answer, Course, Event, Question, Skill }

const skills: List<Skill> = List.filled_by(14, at => Skill { name: "skill {at}" })
const long_sheet_size = 100_000

// `needs` has each question's skills as a mask.
pub data LongSheet { course: Course, needs: List<u16>, sheet: List<Answer> }

// The student has these skills, slips and guesses, and answers nine questions in ten.
pub fn long_sheet(mastered: u16) -> LongSheet {
  var rng = random.new(7)
  needs = List.filled_by(long_sheet_size, _ => u16.wrap(rng.next() & rng.next() & rng.next()) >> 2)
  names = Course.new(skills, [])
  course = Course.new(skills, needs.map(set => Question { text: "", needs: names.names_in(set) }))
  sheet = needs.map(set => {
    if rng.chance(0.1) { return Answer.unanswered }
    if rng.chance(if (set & ~mastered) == 0 { 0.9 } else { 0.2 }) {
      Answer.right
    } else {
      Answer.wrong
    }
  })

  LongSheet { course, needs, sheet }
}

// Every answer is wrong, so every chance rounds to 0. Skills 5 and 9 have an extra answer each.
pub fn wrong_sheet() -> (Course, List<Answer>) {
  asked = List.filled_by(long_sheet_size.round_up(14), at => at % 14) + [9, 5]
  course = Course.new(skills, asked.map(at => Question { text: "", needs: [skills[at].name] }))
  (course, List.filled(asked.size, Answer.wrong))
}

// Returns a course of 300 questions, which need up to three skills each.
pub fn history_course(edit rng: random.Rng) -> Course {
  questions = List.filled_by(300, at => {
    Question { text: "", needs: List.filled_by(1 + at % 3, _ => skills[rng.below(14)].name) }
  })

  Course.new(skills, questions)
}

// Returns the history of a student who starts with no skills and is taught the first `taught` in
// turn, and the skills that they end up with.
pub fn play(
  course: Course,
  taught: Size,
  lessons: Size,
  answers_each: Size,
  edit rng: random.Rng,
) -> (List<Event>, Set<Text>) {
  var history = List<Event>(), mastered = Set<Text>()
  for lesson in 0..lessons {
    skill = course.skills[lesson % taught].name
    history.push(:lesson(skill))
    if rng.chance(0.6) { mastered.add(skill) }
    for _ in 0..answers_each {
      index = rng.below(course.questions.size)
      is_able = course.questions[index].needs.all(name => mastered.has(name))
      is_right = rng.chance(if is_able { 0.9 } else { 0.2 })
      history.push(:answer(index, if is_right { Answer.right } else { Answer.wrong }))
    }
  }

  (history, mastered)
}
