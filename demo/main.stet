// Maya gets six questions wrong on a fractions quiz. We report what that shows, and then follow up
// with the questions that would reveal the most. Then she takes two lessons, and is checked on
// each.
import skillgap { Answer, Course, Event, Question, Report, Skill }

const skills: List<Skill> = [
  Skill { name: "times tables" },
  Skill { name: "adding like fractions" },
  Skill { name: "simplifying", prerequisites: ["times tables"] },
  Skill { name: "multiplying fractions", prerequisites: ["times tables"] },
  Skill { name: "common denominators", prerequisites: ["times tables"] },
  Skill {
    name: "adding unlike fractions",
    prerequisites: ["adding like fractions", "common denominators"],
  },
  Skill { name: "mixed numbers" },
  Skill { name: "reciprocals" },
]

const questions: List<Question> = [
  // The quiz.
  Question { text: "7 x 8", needs: ["times tables"] },
  Question { text: "1/5 + 2/5", needs: ["adding like fractions"] },
  Question { text: "1/8 + 3/8, in lowest terms", needs: ["adding like fractions", "simplifying"] },
  Question { text: "2/3 x 3/4, in lowest terms", needs: ["multiplying fractions", "simplifying"] },
  Question { text: "1/2 + 1/3", needs: ["adding unlike fractions"] },
  Question { text: "3/4 + 1/6", needs: ["adding unlike fractions"] },
  Question {
    text: "1/6 + 1/3, in lowest terms",
    needs: ["adding unlike fractions", "simplifying"],
  },

  // No question has one of these two skills without the other, so none can say which is missing.
  Question { text: "The reciprocal of 1 1/2", needs: ["mixed numbers", "reciprocals"] },
  Question { text: "The reciprocal of 2 1/3", needs: ["mixed numbers", "reciprocals"] },
  Question { text: "The reciprocal of 3 3/4", needs: ["mixed numbers", "reciprocals"] },

  // The rest of the bank.
  Question { text: "6 x 9", needs: ["times tables"] },
  Question { text: "2/7 + 3/7", needs: ["adding like fractions"] },
  Question { text: "6/9 in lowest terms", needs: ["simplifying"] },
  Question { text: "2/5 x 3/7", needs: ["multiplying fractions"] },
  Question { text: "1/3 x 4/5", needs: ["multiplying fractions"] },
  Question { text: "Write 1/4 and 1/6 over one denominator", needs: ["common denominators"] },
  Question { text: "Write 2/3 and 3/5 over one denominator", needs: ["common denominators"] },
  Question { text: "Write 1/2 and 3/7 over one denominator", needs: ["common denominators"] },
]

// This stands in for the student. The package never sees what she's missing, but only her answers.
fn ask_maya(question: Question, missing: [Text]) -> Answer {
  answer = if question.needs.any(skill => missing.has(skill)) { Answer.wrong } else { Answer.right }
  Console.print("  {answer.name}  {question.text}")
  answer
}

fn print_report(report: Report) {
  for finding in report.findings {
    percent = (100.0 * finding.chance).to_fixed(0).pad_start(3)
    Console.print("  {finding.skill.pad_end(24)} {percent}%  {finding.verdict.name}")
  }

  Console.print("  Study next: {report.lesson?.skill else "nothing"}")
}

// Asks questions after a lesson until its skill has a verdict, and returns the report after them.
// It stops at ten, since there may be no answer that could decide the skill.
fn check_lesson(
  course: Course,
  skill: Text,
  edit history: List<Event>,
  ask: fn(Question) -> Answer,
) -> Report {
  claim history.size <= (old history).size + 10

  var report = course.diagnose_history(history)
  for _ in 0..10 {
    if not report.skills_with(:undecided).has(skill) { break }
    next = report.next_question else break
    history.push(:answer(next.index, ask(course.questions[next.index])))
    report = course.diagnose_history(history)
  }

  report
}

fn main() {
  course = Course.new(skills, questions)
  var sheet = course.blank_sheet()
  var missing: List<Text> = ["common denominators", "adding unlike fractions", "reciprocals"]

  Console.print("The quiz")
  for at in 0..10 { sheet[at] = ask_maya(questions[at], missing) }
  Console.print("\nWhat it shows")
  print_report(course.diagnose(sheet))

  // We stop once a question would reveal too little to be worth her time.
  Console.print("\nFollow-up questions")
  while course.diagnose(sheet).next_question is some(next) and next.bits >= 0.05 {
    sheet[next.index] = ask_maya(questions[next.index], missing)
  }

  Console.print("\nWhat they show")
  print_report(course.diagnose(sheet))

  // A sheet would hold her old wrong answers against her for ever, so from here we keep a history.
  var history = List.filled_by(sheet.size, at => Event.answer(at, sheet[at]))
  for _ in 0..2 {
    lesson = course.diagnose_history(history).lesson else break
    Console.print("\nA lesson on {lesson.skill}, and a check on it")
    missing.retain(skill => skill != lesson.skill)
    history.push(:lesson(lesson.skill))
    report =
      check_lesson(course, lesson.skill, edit history, question => ask_maya(question, missing))

    Console.print("\nWhere she is now")
    print_report(report)
  }
}
