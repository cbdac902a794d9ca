import random
import skillgap { Answer, Event }
import ./helpers { course_of, random_course, random_settings }
import ./plain

test "twenty chosen questions settle most skills of students who slip and guess" {
  course = course_of("a b c<a d<a e<bc f<e g", "a b c d e f g ab cd eg dg bf ".repeat(5))
  var rng = random.new(1), true_verdicts = 0, false_verdicts = 0
  for _ in 0..100 {
    mastered = course.names_in(course.combinations[rng.below(course.combinations.size)])
    var sheet = course.blank_sheet()
    for _ in 0..20 {
      next = course.diagnose(sheet).next_question else panic("the bank has 60 questions")
      is_able = plain.has_all(mastered, course.questions[next.index].needs)
      sheet[next.index] = if rng.chance(if is_able { 0.9 } else { 0.2 }) {
        Answer.right
      } else {
        Answer.wrong
      }
    }

    for finding in course.diagnose(sheet).findings {
      if finding.verdict == :undecided { continue }
      is_true = mastered.has(finding.skill) == (finding.verdict == :strength)
      if is_true { true_verdicts += 1 } else { false_verdicts += 1 }
    }
  }

  // There are 700 findings. A confidence of 0.9 allows one verdict in ten to be false.
  expect true_verdicts > 560
  expect 10 * false_verdicts < true_verdicts + false_verdicts
}

test "students who take the lessons and questions that they're offered finish the course" {
  course = course_of("a b c<a d<a e<bc f<e g", "a b c d e f g ab cd eg dg bf ".repeat(3))
  var rng = random.new(1), lessons = 0, needless_lessons = 0, unlearned = 0
  for _ in 0..50 {
    var mastered = course.names_in(course.combinations[rng.below(course.combinations.size)])
    var history = List<Event>()
    loop {
      expect history.size < 300
      report = course.diagnose_history(history)
      lesson = report.lesson else break
      if report.next_question is some(next) and next.bits >= 0.05 {
        is_able = plain.has_all(mastered, course.questions[next.index].needs)
        is_right = rng.chance(if is_able { 0.9 } else { 0.2 })
        history.push(:answer(next.index, if is_right { Answer.right } else { Answer.wrong }))
        continue
      }

      history.push(:lesson(lesson.skill))
      lessons += 1
      skill =
        course.skills.first_where(each => each.name == lesson.skill) else panic("no such skill")
      if mastered.has(skill.name) {
        needless_lessons += 1
      } else if plain.has_all(mastered, skill.prerequisites) and rng.chance(0.6) {
        mastered.push(skill.name)
      }
    }

    unlearned += course.skills.size - mastered.size
  }

  // They end with 350 strengths. A confidence of 0.9 allows one verdict in ten to be false.
  expect unlearned < 35 and 10 * needless_lessons < lessons
}

test "a student whose lesson on one skill never works goes on to all that don't build on it" {
  // The gap c builds on a, so a has the best priority until it's stuck.
  course = course_of("a b c<a d", "a b c d ".repeat(3))
  var history = List<Event>(), mastered = List<Text>(), lessons = List<Text>()
  while lessons.size < 7 {
    report = course.diagnose_history(history)
    if report.next_question is some(next) {
      is_able = plain.has_all(mastered, course.questions[next.index].needs)
      history.push(:answer(next.index, if is_able { Answer.right } else { Answer.wrong }))
      continue
    }

    lesson = report.lesson else panic("a is never learned")
    history.push(:lesson(lesson.skill))
    lessons.push(lesson.skill)
    if lesson.skill != "a" { mastered.push(lesson.skill) }
  }

  expect lessons == ["a", "a", "a", "b", "d", "a", "a"]
}

// Skills may have one question or none, and the student may ignore, skip or fail any of them.
test "on any course, a student who follows the lessons finishes, or the teacher is told" (
  seed: u32,
) {
  var rng = random.new(seed)
  settings = random_settings(edit rng)
  course = random_course(edit rng, 1 + rng.below(4), rng.below(8), settings)
  (share_asked, usual) = (rng.float(), Answer.all[rng.below(4)])
  var history = List<Event>(), lessons = 0
  loop {
    report = course.diagnose_history(history)
    lesson = report.lesson else break
    if not report.stuck.is_empty() { break }
    if report.next_question is some(next) and rng.chance(0.9 * share_asked) {
      answer = if rng.chance(0.8) { usual } else { Answer.all[rng.below(4)] }
      history.push(:answer(next.index, answer))
    } else {
      history.push(:lesson(lesson.skill))
      lessons += 1
      expect lessons <= 4 * course.skills.size
    }
  }
}
