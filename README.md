# skillgap

A student got six questions wrong. What should they study? This Stet package works that out for an online course of up to fourteen skills. It compares the student's answers with those expected from every valid combination of skills, allowing for slips and lucky guesses. It returns their likely strengths and gaps, a lesson that they're ready for, and the question that would reveal the most. It can also follow them through their lessons, and tell a teacher which ones aren't working.

## Diagnosing a student

In your project, run `stet add PATH/TO/THIS/FOLDER school/skillgap`. These are the calls that it gives you.

| Call | What it does |
|-|-|
| `Course.new(skills, questions, settings)` | Prepares a course, which any number of students can share. The [settings](#settings-and-refusals) are optional. |
| `course.blank_sheet()` | Returns an answer sheet with nothing answered. |
| `course.diagnose(sheet)` | Returns a report on an answer sheet. |
| `course.diagnose_history(history)` | Returns a report on the student after a history of lessons and answers. |
| `report.skills_with(verdict)` | Lists the names of the skills whose verdict is `:strength`, `:gap` or `:undecided`. |
| `course.compare(sheet)` | Returns a sheet's raw counts of `slips` and `guesses`, for each of `course.combinations`. |
| `course.names_in(combination)` | Lists the names of a combination's skills. |

A course lists its skills, their prerequisites, and the skills that each question needs. A **sheet** has `:right`, `:wrong`, `:unanswered` or `:skipped` for each question. A **report** has `findings`, which give each skill's verdict and the chance that it's mastered. It also has a `lesson`, a `next_question`, and the names of any `stuck` skills.

```stet
import school/skillgap { Course, Question, Skill }

fn main() {
  course = Course.new(
    [Skill { name: "adding" }, Skill { name: "multiplying", prerequisites: ["adding"] }],
    [
      Question { text: "3 + 4", needs: ["adding"] },
      Question { text: "8 + 5", needs: ["adding"] },
      Question { text: "3 x 4", needs: ["multiplying"] },
      Question { text: "2 x 6 + 1", needs: ["adding", "multiplying"] },
      Question { text: "7 x 8", needs: ["multiplying"] },
    ],
  )

  report = course.diagnose([:right, :right, :wrong, :wrong, :unanswered])
  for finding in report.findings {
    Console.print("{finding.skill}: {finding.verdict.name} ({finding.chance.to_fixed(2)})")
  }

  if report.lesson is some(lesson) { Console.print("Study {lesson.skill}") }
  if report.next_question is some(next) { Console.print("Try {course.questions[next.index].text}") }
}
```
```text
adding: strength (0.95)
multiplying: gap (0.01)
Study multiplying
Try 7 x 8
```

## Following a student through lessons

A sheet holds old wrong answers against a student for ever. Once they start taking lessons, keep a **history** instead. That's a list of events, oldest first. Each is `:lesson(name)` or `:answer(index, answer)`, and may come any number of times.

Ask questions after each lesson, as `check_lesson` does here, since lessons alone can't close a gap, and the student would keep being sent back to it. You can end a quiz once the next question's `bits` get small, but don't end this check that way. A few lessons can make a skill so likely that its questions reveal almost nothing, though it still takes an answer to show it.

```stet
import school/skillgap { Answer, Course, Event, Question, Report, Skill }

// Asks questions after a lesson until its skill has a verdict, and returns the report after them.
// It stops at ten, since there may be no answer that could decide the skill.
fn check_lesson(
  course: Course,
  skill: Text,
  edit history: List<Event>,
  ask: fn(Question) -> Answer,
) -> Report {
  claim history.size <= (old history).size + 10

  var report = course.diagnose_history(history)
  for _ in 0..10 {
    if not report.skills_with(:undecided).has(skill) { break }
    next = report.next_question else break
    history.push(:answer(next.index, ask(course.questions[next.index])))
    report = course.diagnose_history(history)
  }

  report
}

fn show(report: Report) {
  adding = report.findings[0]
  Console.print("adding: {adding.verdict.name} ({adding.chance.to_fixed(2)})")
}

fn main() {
  course = Course.new(
    [Skill { name: "adding" }, Skill { name: "multiplying", prerequisites: ["adding"] }],
    [
      Question { text: "3 + 4", needs: ["adding"] },
      Question { text: "8 + 5", needs: ["adding"] },
      Question { text: "3 x 4", needs: ["multiplying"] },
    ],
  )

  var history: List<Event> = [:answer(0, :wrong), :answer(1, :wrong)]
  show(course.diagnose_history(history))

  // The student takes the lesson, which opens its questions again.
  history.push(:lesson("adding"))
  show(course.diagnose_history(history))

  // They're checked on it. This student gets everything right.
  report = check_lesson(course, "adding", edit history, question => {
    Console.print("Try {question.text}")
    Answer.right
  })

  show(report)
  if report.lesson is some(lesson) { Console.print("Study {lesson.skill}") }
}
```
```text
adding: gap (0.03)
adding: undecided (0.61)
Try 3 + 4
Try 8 + 5
adding: strength (0.97)
Study multiplying
```

When a lesson keeps failing, the report lists its skill as stuck, so that a teacher can step in.

```stet
import school/skillgap { Course, Event, Question, Skill }

fn main() {
  course = Course.new(
    [Skill { name: "adding" }, Skill { name: "shapes" }],
    [
      Question { text: "3 + 4", needs: ["adding"] },
      Question { text: "8 + 5", needs: ["adding"] },
      Question { text: "How many sides has a square?", needs: ["shapes"] },
    ],
  )

  // This student gets both sums wrong at first, and again after each lesson.
  var history: List<Event> = [:answer(0, :wrong), :answer(1, :wrong)]
  for taken in 1..=3 {
    history += [:lesson("adding"), :answer(0, :wrong), :answer(1, :wrong)]
    report = course.diagnose_history(history)
    if report.lesson is some(lesson) { Console.print("After lesson {taken}, study {lesson.skill}") }
    for name in report.stuck { Console.print("Tell the teacher about {name}") }
  }
}
```
```text
After lesson 1, study adding
After lesson 2, study adding
After lesson 3, study shapes
Tell the teacher about adding
```

demo/main.stet follows up a fractions quiz one question at a time, and then takes the student through two lessons. Run it with `stet build demo/main.stet -o tmp/demo && tmp/demo`. Before you use the package with real students, read its [limits](#limits).

## Settings and refusals

The settings start as `Settings { slip: 0.1, guess: 0.2, confidence: 0.9, learning_rate: 0.6 }`. The slip and guess rates must each be above 0, and their sum below 1. The learning rate must be above 0 and below 1. A course that breaks either rule is refused as `:bad_rates`. The confidence must be above 0.5 and below 1, or it's refused as `:bad_confidence`.

`Course.new` also refuses a repeated or unknown skill, circular prerequisites, and a course that's too large. A sheet is refused if it doesn't have one answer for each question. A history with an unknown skill or index is refused with a `BadEvent`, which has the first such event's `position`, from 0, and its `problem`.

## How it decides

- **Chances.** A student is expected to get a question right if they have every skill that it needs. A wrong answer with those skills is a slip, and a right one without them is a guess. A skip is no evidence, and an answer marked `:unanswered` is ignored. Bayes' rule turns the slips and guesses into chances. Before any answers, every number of mastered skills is equally likely, so doing well in some skills raises the chances of the rest.
- **Learning.** At a lesson, a student who lacks its skill and has all its prerequisites gains it, with the `learning_rate` as the chance. Nothing else changes their skills, and nobody forgets. A **path** is a starting combination, together with the lessons at which a skill was gained. A history's chances come from all paths, with each answer judged by the skills that the path had at that moment.
- **Verdicts.** The **best fits** are the combinations that make the answers likeliest by the slip and guess rates alone, or for a history the ends of the paths that do. A skill is a strength if every best fit has it, and the chance of having it meets the `confidence`. It's a gap if no best fit has it, and the chance of lacking it meets the confidence. Otherwise it's undecided. A chance still meets the confidence if it falls short by no more than one part in a billion of it.
- **Stuck skills** are the gaps that have had three or more lessons, and the undecided skills that have had four or more. Every lesson counts, wherever it comes and whether or not it was offered.
- **The lesson** is a skill that the student is **ready** for, which means that it isn't a strength but all its prerequisites are. A stuck skill waits behind any other that they're ready for. If all of those are stuck, the ones with the fewest lessons go first. After that, gaps come first, then undecided skills that a gap builds on, and then the rest. Within a priority, the lowest chance comes first, even between chances so small that they're reported as 0.
- **The next question** is the open one whose answer is expected to reveal the most `bits` about the student's combination, provided that's at least 10^-12. Answering or skipping a question closes it, and a later lesson on a skill that the question itself lists opens it again.
- **Checks.** A skill is **unchecked** when it's undecided, has had a lesson, and no question that lists it has been answered or skipped since its latest lesson. If no open question would reveal 10^-12 bits, the next question is one that lists an unchecked skill, and all of those are tied. If there's none of those either, there's no next question.
- **Ties.** A lesson whose chance is within one part in a billion of the lowest is tied with it, and so is a question within 10^-12 bits of the most. Of tied questions, the one that was answered or skipped the fewest times wins. Any other tie goes to the first listed, so list skills and questions in the order that you teach them.

## Limits

- **A course can have up to 14 skills and 4,294,967,295 questions.** The same rates apply to all its questions and lessons.
- **A skill with no questions of its own can block a student.** Say that b builds on a, and every question needs b. Wrong answers can't say whether the student has a, and lessons on a can't show it. So a stays the lesson and b isn't offered, even to a student who had a all along. Only right answers on b would show both, and otherwise it's up to the teacher once a is stuck. Such a course is accepted, so give every skill questions that need nothing else but its prerequisites.
- **A student's answers may never decide a skill.** If two skills only appear together and those answers are wrong, both stay undecided, unless the prerequisites settle it. The next question is chosen from the whole course, so a check that waited for a verdict could run to hundreds of questions on other skills. That's why `check_lesson` stops at ten.
- **A student who keeps retaking a lesson can pass it by luck,** since failed lessons don't raise the bar. Take a lone skill with two questions, both wrong at first and after each of eleven lessons. Two right answers after the twelfth make it a strength (0.9693), and it's no longer stuck.
- **A failing lesson can send a student back to a prerequisite that they had shown.** Say that b builds on a. After three right answers on a and two wrong on b, a is a strength (0.9893). After three lessons on b, each followed by two wrong answers, a is undecided (0.8566) and is the lesson.
- **One right answer and a lesson can make a strength, with no check after it.** One right answer leaves a lone skill undecided (0.8182), and its lesson then makes it a strength (0.9273). `check_lesson` asks nothing in that case, though the answer may have been a guess.
- **A skill can be listed as stuck just before the student passes.** A lesson usually leaves its skill undecided until it's checked, so from its fourth lesson on, the skill is listed before that check too.
- **Rounding can break a tie, and no length of sheet or history is known to be safe.** The margins are fixed, and the error grows with the number of slips and guesses, and as their rates get smaller. A later question or lesson may then be offered though an earlier one is exactly as good, and so may one that's worse by no more than the margin and the rounding. Between questions, it has happened at 12,826 answers with both rates at 0.01, and at 99 answers with both at 10^-300. Between lessons, it has happened at about 105,000 answers with both at 10^-300.

The chances in these examples are for the default settings.

## What's proved

These hold for every course that `Course.new` accepts, and every sheet and history. The proofs take the chances, the `bits` and the weights of a slip and a guess as they're worked out. That those numbers are right is only tested.

- No call can panic, short of running out of memory.
- A sheet or a history is refused for just the reasons given above, and a `BadEvent` names the first bad event.
- A course's combinations are exactly those that keep its prerequisites, and gaining a skill at a lesson never breaks one.
- Every strength or gap meets the confidence, and every best fit agrees with it.
- The student is ready for the lesson, and has one whenever they're ready for any.
- The step that chooses the lesson follows the order above, including ties.
- A closed question is never offered.

For a sheet, these are proved too:

- `compare` gives each combination's exact slips and guesses. It misses no right or wrong answer, and never counts an unanswered or skipped question.
- If a best fit and another combination expect the same answer to every answered question, each skill that they differ in is undecided.
- A skill that deserves a verdict gets it, provided that no worse fit was counted among the best.
- The next question follows the rules above, including ties, and there's one whenever an unanswered question has more than negligible bits.
- Nothing is stuck.

For a history, so are these:

- With no lesson and no repeated question, it gets exactly the report of the sheet with those answers, whatever their order.
- Lessons alone never turn a gap into a strength.
- `stuck` lists exactly the stuck skills, in the course's order. A lesson that has already been taken four times is only offered if it's on that list.
- The lesson is only a stuck skill if every skill that the student is ready for is stuck, and none of those has had fewer lessons.
- While a question lists an unchecked skill, there's a next question. One with under 10^-12 `bits` is only offered if it lists such a skill, and its `bits` are never negative.
- Each step in choosing the next question follows the rules above. Those steps find the open questions and the unchecked skills, count how often each question was asked, and choose among them.

The claims on the public calls are in skillgap.stet and parts/course.stet, and those on their steps are beside the code.

## What's only tested

The proofs leave these jobs to the tests:

- The arithmetic gives the right chances and `bits`, and the margins for ties and negligible bits are the sizes given above.
- The rates give a slip and a guess each a weight of at least 0 and under 1,000. The proofs need that to show that there's always a best fit, and for the rule on lessons alone.
- Finding a history's best fits one event at a time, as the proofs do, gives the same ones as listing every path.
- No worse fit is counted among the best, and a history's skill gets a verdict whenever it deserves one.
- The step that chooses the lesson is given the right chances, told which skills a gap builds on, and told that a sheet has had no lessons.
- The steps that choose a history's next question are joined up correctly.
- The right courses are accepted and refused, and `names_in` and `skills_with` list the right names. No test builds a course with too many questions, but it's proved that none is accepted.

This is what the tests find:

- Reports on drawn sheets match a plain version that works on names (tests/plain.tests), and reports on drawn histories match one that lists every path (tests/plain_paths.tests). That includes chances too small for a float, a sheet's chances at the confidence and each side of its margin, and lessons that keep failing or go unchecked.
- Reports on drawn sheets match the untuned arithmetic in tests/reference.stet to the last bit, on courses of every size, and on optimized builds with and without AVX-512.
- An optimized build gives the plain counts on 16,384 combinations and 100,000 questions. It finds a simulated student's skills after a million answers, and after 5,000 lessons.
- Dropping the unanswered questions from a course changes no chance or verdict, and a student who never slips or guesses gets no false verdict from a sheet.
- A lesson never lowers its skill's chance or changes another's, apart from rounding. On a few chosen histories of thousands of events, rounding doesn't separate equal fits or break a tie.
- Where each skill has three questions of its own, simulated students who follow the reports finish the course. One whose lesson never works goes on to the skills that don't build on it. On drawn courses, they finish or a skill is listed as stuck.
- The examples above print what's shown. Their `check_lesson` is the demo's, which is proved to add at most ten answers.

## Speed

These times are all from one core of an AMD EPYC with AVX-512, in January 2027. Every course has fourteen skills. To repeat one, build its program, as in `stet build bench/day.stet -o tmp/day && tmp/day`.

bench/day.stet times a school's day, which takes about 0.65 s, or 1.2 s when it's built without AVX-512. That's 1,000 adaptive quizzes of 30 questions and 1,000 papers of 60 to 300 answers, on each of three courses.

| Combinations | A diagnosis in a quiz | A paper, compared and diagnosed |
|-|-:|-:|
| 16,384 | 7.4 µs | 42 µs |
| 3,888 | 6.9 µs | 30 µs |
| 486 | 4.0 µs | 14 µs |

bench/sheets.stet and bench/histories.stet time longer diagnoses, on 16,384 combinations. Every call goes through the whole sheet or history.

| What's diagnosed | Time |
|-|-:|
| A sheet of 1,000 answers | 56 µs |
| A sheet of 100,000 questions, with six gaps | 4.8 ms |
| A sheet of 100,000 questions, all wrong | 11 ms |
| A history of 300 answers and 30 lessons, at the default rates or at 10^-300 | 3.2 ms |
| A history of a million answers and 20 lessons | 70 ms |
| A history of 10,000 answers and 5,000 lessons | 450 ms |

A long sheet takes longer with more gaps, since each skill whose chance is under 10^-250 is weighed again to choose the lesson.

## Working on the package

| Where | What's there |
|-|-|
| skillgap.stet | The public calls and their claims. |
| parts/ | The rest of that module: the public types, `Course.new`, the steps of a diagnosis, and the spec functions that the claims use. |
| core/ | The private modules, each of which begins by saying what it does. counting, grid, sums, short_sheets and row_classes are the vector code for sheets, and paths and weights follow a history. The lemmas are in core/proofs/. |
| proofs/ | The searches that `stet prove` has saved. |
| tests/ | Tests of the public calls, and the plain versions that they're compared with. `stet test` runs these, and the .tests files in core/ and demo/. |
| test/ | Scripts that check built programs, since only those use real vector instructions or run at full size. `stet test --scripts` runs them too. Most build a program from tests/programs/. |
| bench/ | Programs that time the package. They check nothing, and no test runs them. |

A change has to pass `stet prove --thorough`, and then `stet test --thorough --scripts`. NOTES.md has the rules that it has to keep.
