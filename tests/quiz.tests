// Simulated students, who do what their reports tell them to.
import random
import skillgap { Answer, Course, Event, Question }
import ./helpers { course_of, random_course, random_settings }
import ./plain

// The rates start as the package's defaults.
type Student { mastered: List<Text>, slip: F64 = 0.1, guess: F64 = 0.2, learning_rate: F64 = 0.6 }

fn random_student(edit rng: random.Rng, course: Course) -> Student {
  Student { mastered: course.names_in(course.combinations[rng.below(course.combinations.size)]) }
}

fn Student.answer(self, question: Question, edit rng: random.Rng) -> Answer {
  is_able = plain.has_all(@mastered, question.needs)
  if rng.chance(if is_able { 1.0 - @slip } else { @guess }) { :right } else { :wrong }
}

fn Student.take_lesson(edit self, name: Text, course: Course, edit rng: random.Rng) {
  skill = course.skills.first_where(each => each.name == name) else panic("no such skill")
  can_learn = not @mastered.has(name) and plain.has_all(@mastered, skill.prerequisites)
  if can_learn and rng.chance(@learning_rate) { @mastered.push(name) }
}

test "twenty chosen questions settle most skills of students who slip and guess" {
  course = course_of("a b c<a d<a e<bc f<e g", "a b c d e f g ab cd eg dg bf ".repeat(5))
  var rng = random.new(1), true_verdicts = 0, false_verdicts = 0
  for _ in 0..100 {
    student = random_student(edit rng, course)
    var sheet = course.blank_sheet()
    for _ in 0..20 {
      next = course.diagnose(sheet).next_question else panic("the bank has 60 questions")
      sheet[next.index] = student.answer(course.questions[next.index], edit rng)
    }

    for finding in course.diagnose(sheet).findings {
      if finding.verdict == :undecided { continue }
      is_true = student.mastered.has(finding.skill) == (finding.verdict == :strength)
      if is_true { true_verdicts += 1 } else { false_verdicts += 1 }
    }
  }

  // There are 700 findings. A confidence of 0.9 allows one verdict in ten to be false.
  expect true_verdicts > 560
  expect 10 * false_verdicts < true_verdicts + false_verdicts
}

test "students who take the lessons and questions that they're offered finish the course" {
  course = course_of("a b c<a d<a e<bc f<e g", "a b c d e f g ab cd eg dg bf ".repeat(3))
  var rng = random.new(1), lessons = 0, needless_lessons = 0, unlearned = 0
  for _ in 0..50 {
    var student = random_student(edit rng, course)
    var history = List<Event>()
    loop {
      expect history.size < 300
      report = course.diagnose_history(history)
      lesson = report.lesson else break
      if report.next_question is some(next) and next.bits >= 0.05 {
        history.push(:answer(next.index, student.answer(course.questions[next.index], edit rng)))
        continue
      }

      history.push(:lesson(lesson.skill))
      lessons += 1
      if student.mastered.has(lesson.skill) { needless_lessons += 1 }
      student.take_lesson(lesson.skill, course, edit rng)
    }

    unlearned += course.skills.size - student.mastered.size
  }

  // They end with 350 strengths. A confidence of 0.9 allows one verdict in ten to be false.
  expect unlearned < 35 and 10 * needless_lessons < lessons
}

test "a student whose lesson on one skill never works goes on to all that don't build on it" {
  // The gap c builds on a, so a has the best priority until it's stuck.
  course = course_of("a b c<a d", "a b c d ".repeat(3))
  var student = Student { mastered: [], slip: 0.0, guess: 0.0, learning_rate: 1.0 }
  var rng = random.new(1), history = List<Event>(), lessons = List<Text>()
  while lessons.size < 7 {
    report = course.diagnose_history(history)
    if report.next_question is some(next) {
      history.push(:answer(next.index, student.answer(course.questions[next.index], edit rng)))
      continue
    }

    lesson = report.lesson else panic("a is never learned")
    history.push(:lesson(lesson.skill))
    lessons.push(lesson.skill)
    if lesson.skill != "a" { student.take_lesson(lesson.skill, course, edit rng) }
  }

  expect lessons == ["a", "a", "a", "b", "d", "a", "a"]
}

// Skills may have one question or none, and the student may ignore, skip or fail any of them.
test "on any course, a student who follows the lessons finishes, or the teacher is told" (
  seed: u32,
) {
  var rng = random.new(seed)
  settings = random_settings(edit rng)
  course = random_course(edit rng, 1 + rng.below(4), rng.below(8), settings)
  (share_asked, usual) = (rng.float(), Answer.all[rng.below(4)])
  var history = List<Event>(), lessons = 0
  loop {
    report = course.diagnose_history(history)
    lesson = report.lesson else break
    if not report.stuck.is_empty() { break }
    if report.next_question is some(next) and rng.chance(0.9 * share_asked) {
      answer = if rng.chance(0.8) { usual } else { Answer.all[rng.below(4)] }
      history.push(:answer(next.index, answer))
    } else {
      history.push(:lesson(lesson.skill))
      lessons += 1
      expect lessons <= 4 * course.skills.size
    }
  }
}
