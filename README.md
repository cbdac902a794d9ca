# skillgap

A student got six questions wrong. What should they study? This Stet package compares their answer sheet with the answers expected from every valid combination of up to fourteen skills, allowing for slips and lucky guesses. It returns their likely strengths and gaps, a lesson that they're ready for, and the question that would reveal the most. Given a history of lessons and answers, it follows the student through a whole course as they learn, and says which lessons aren't working.

## Using it

In your project, run `stet add PATH/TO/THIS/FOLDER school/skillgap`. Then:

```stet
import school/skillgap { Course, Question, Skill }

fn main() {
  course = Course.new(
    [Skill { name: "adding" }, Skill { name: "multiplying", prerequisites: ["adding"] }],
    [
      Question { text: "3 + 4", needs: ["adding"] },
      Question { text: "8 + 5", needs: ["adding"] },
      Question { text: "3 x 4", needs: ["multiplying"] },
      Question { text: "2 x 6 + 1", needs: ["adding", "multiplying"] },
      Question { text: "7 x 8", needs: ["multiplying"] },
    ],
  )

  report = course.diagnose([:right, :right, :wrong, :wrong, :unanswered])
  for finding in report.findings {
    Console.print("{finding.skill}: {finding.verdict.name} ({finding.chance.to_fixed(2)})")
  }

  if report.lesson is some(lesson) { Console.print("Study {lesson.skill}") }
  if report.next_question is some(next) { Console.print("Try {course.questions[next.index].text}") }
}
```
```text
adding: strength (0.95)
multiplying: gap (0.01)
Study multiplying
Try 7 x 8
```

A sheet holds old wrong answers against a student for ever. Once they start taking lessons, keep a history instead:

```stet
import school/skillgap { Answer, Course, Event, Question, Report, Skill }

// Asks questions after a lesson until its skill has a verdict, and returns the report after them.
// It stops at ten, since there may be no answer that could decide the skill.
fn check_lesson(
  course: Course,
  skill: Text,
  edit history: List<Event>,
  ask: fn(Question) -> Answer,
) -> Report {
  claim history.size <= (old history).size + 10

  var report = course.diagnose_history(history)
  for _ in 0..10 {
    if not report.skills_with(:undecided).has(skill) { break }
    next = report.next_question else break
    history.push(:answer(next.index, ask(course.questions[next.index])))
    report = course.diagnose_history(history)
  }

  report
}

fn show(report: Report) {
  adding = report.findings[0]
  Console.print("adding: {adding.verdict.name} ({adding.chance.to_fixed(2)})")
}

fn main() {
  course = Course.new(
    [Skill { name: "adding" }, Skill { name: "multiplying", prerequisites: ["adding"] }],
    [
      Question { text: "3 + 4", needs: ["adding"] },
      Question { text: "8 + 5", needs: ["adding"] },
      Question { text: "3 x 4", needs: ["multiplying"] },
    ],
  )

  var history: List<Event> = [:answer(0, :wrong), :answer(1, :wrong)]
  show(course.diagnose_history(history))

  // The student takes the lesson, which opens its questions again.
  history.push(:lesson("adding"))
  show(course.diagnose_history(history))

  // They're checked on it. This student gets everything right.
  report = check_lesson(course, "adding", edit history, question => {
    Console.print("Try {question.text}")
    Answer.right
  })

  show(report)
  if report.lesson is some(lesson) { Console.print("Study {lesson.skill}") }
}
```
```text
adding: gap (0.03)
adding: undecided (0.61)
Try 3 + 4
Try 8 + 5
adding: strength (0.97)
Study multiplying
```

Ask questions after each lesson, as this does. A lesson alone never turns a gap into a strength, so the student would keep being sent back to it.

End that check after ten questions, even if the skill is still undecided. The student's answers may never decide it, as when it only appears together with another skill that they lack. The next question is chosen from the whole course, so the check could then run to hundreds of questions, mostly on skills that they have.

Stopping when `bits` gets small suits a quiz, but not this check. A few lessons can make a skill so likely that its questions reveal almost nothing, and yet it takes an answer to make it a strength. Stopping there would leave the student on that lesson.

A skill is **stuck** when it's a gap after three or more lessons on it, or undecided after four or more. The report lists those skills so that a teacher can step in, and moves the student on to another lesson if there is one:

```stet
import school/skillgap { Course, Event, Question, Skill }

fn main() {
  course = Course.new(
    [Skill { name: "adding" }, Skill { name: "shapes" }],
    [
      Question { text: "3 + 4", needs: ["adding"] },
      Question { text: "8 + 5", needs: ["adding"] },
      Question { text: "How many sides has a square?", needs: ["shapes"] },
    ],
  )

  // This student gets both sums wrong at first, and again after each lesson.
  var history: List<Event> = [:answer(0, :wrong), :answer(1, :wrong)]
  for taken in 1..=3 {
    history += [:lesson("adding"), :answer(0, :wrong), :answer(1, :wrong)]
    report = course.diagnose_history(history)
    if report.lesson is some(lesson) { Console.print("After lesson {taken}, study {lesson.skill}") }
    for name in report.stuck { Console.print("Tell the teacher about {name}") }
  }
}
```
```text
After lesson 1, study adding
After lesson 2, study adding
After lesson 3, study shapes
Tell the teacher about adding
```

**Give every skill questions of its own,** which need nothing else but its prerequisites. A course without them is accepted, but it can block a student. Say that b builds on a, and every question needs b. Wrong answers can't say whether the student has a, and lessons on a can't show it. So a stays undecided and stays the lesson, and b isn't offered, even to a student who had a all along. The report lists a as stuck from its fourth lesson, and then it's up to the teacher. Right answers on b would show both.

demo/main.stet goes further. It follows up a fractions quiz one question at a time, and then takes the student through two lessons. Build and run it with `stet build demo/main.stet -o tmp/demo && tmp/demo`.

| Call | What it does |
|-|-|
| `Course.new(skills, questions, settings)` | Prepares a course, which any number of sheets and histories can share. It refuses more than 14 skills or 4,294,967,295 questions, a repeated or unknown skill, circular prerequisites, and settings that are out of range. |
| `course.blank_sheet()` | Returns a sheet with nothing answered. A sheet has `:right`, `:wrong`, `:unanswered` or `:skipped` for each question, and one of another size is refused. |
| `course.diagnose(sheet)` | Returns a report with `findings`, a `lesson` and a `next_question`. Its `stuck` list is empty. |
| `course.diagnose_history(history)` | Returns the same kind of report, about the student after the last event. An event is `:lesson(name)` or `:answer(index, answer)`, oldest first, and any may come any number of times. An unknown skill or index is refused with a `BadEvent`, which has the first one's `position`, from 0, and its `problem`. |
| `report.skills_with(:gap)` | Lists the gaps by name. The other verdicts are `:strength` and `:undecided`. |
| `report.stuck` | Lists the stuck skills by name, in the course's order. Each is also among the gaps or the undecided skills. |
| `course.compare(sheet)` | Returns the raw counts of `slips` and `guesses`, for each of `course.combinations`. Histories have no raw counts. |
| `course.names_in(combination)` | Lists a combination's skills by name. |

The settings are optional, and start as `Settings { slip: 0.1, guess: 0.2, confidence: 0.9, learning_rate: 0.6 }`. The slip and guess rates apply to every question. Each must be above 0, and their sum below 1. The learning rate must be above 0 and below 1. A course that breaks either rule is refused as `:bad_rates`. The confidence must be above 0.5 and below 1.

## How it decides

- **Chances.** A student is expected to get a question right if they have every skill that it needs. A wrong answer with those skills is a slip, and a right one without them is a guess. Bayes' rule turns those counts into chances. Before any answers, every number of mastered skills is equally likely, so doing well in some skills raises the chances of the rest.
- **Verdicts.** A strength or a gap has to meet the `confidence`, and has to hold in every combination that fits the sheet best. Anything else is undecided. So if two skills only ever appear together and those answers are wrong, both stay undecided, however many such answers there are, unless the prerequisites settle it.
- **The confidence** is met by a chance that's at least as high, or that falls short by no more than one part in a billion of it. So a chance that's exactly at the confidence gets its verdict. A strength goes by the chance of having the skill, and a gap by the chance of lacking it.
- **The lesson** is a skill that isn't a strength, but whose prerequisites all are. Gaps come first, then undecided skills that a gap builds on, and then the rest. Within a priority, the lowest chance comes first.
- **The next question** is the unanswered one whose answer is expected to reveal the most bits about the student's combination. A skipped one isn't offered again. To keep a quiz short, stop when `bits` gets small, as the demo's quiz does, but don't end the check after a lesson that way.
- **Ties** go to the lesson or question that the course lists first, so list them in the order that you teach them. A chance within one part in a billion of the lowest is tied with it, and so is a question within 10^-12 bits of the most. Any larger difference decides, even between chances so small that they're reported as 0.
- **Rounding** can break a tie, since those margins are fixed and apply to the bits and chances as they're worked out. A later question or lesson may then be offered, though an earlier one is exactly as good, and so may one that's worse by no more than the margin and the rounding. The error grows with the number of slips and guesses, and as their rates get smaller. **No length of sheet or history is known to be safe.** Between questions, it has happened at 12,826 answers with both rates at 0.01, and at 99 answers with both at 10^-300. Between lessons, it has happened at about 105,000 answers with both at 10^-300. Those are examples, and not limits.

### Histories

- **Learning.** At a lesson, a student who lacks its skill and has all its prerequisites gains it, with the `learning_rate` as the chance. Nothing else changes their skills, and nobody forgets.
- **Chances.** A path is a starting combination, together with the lessons at which a skill was gained. Every right or wrong answer counts, and is judged by the combination at that moment. Bayes' rule over all paths gives the chances now. A skip is no evidence, and an answer marked `:unanswered` is ignored.
- **Verdicts.** The best fits are the paths that make the answers likeliest by the slip and guess rates alone. A verdict has to meet the confidence, and hold at the end of every best fit.
- **Stuck skills** are the gaps that have had three or more lessons, and the undecided skills that have had four or more. Every lesson counts, wherever it comes and whether or not it was offered. Only the present verdict matters, and a lesson usually makes its skill undecided until it's checked again. So from its fourth lesson on, a skill is listed whenever it isn't a strength, even before that lesson has been checked.
- **The lesson** is chosen as for a sheet, even if it was taken before, but from the skills that aren't stuck. Both kinds of stuck skill wait alike, behind any other that the student is ready for. If all the skills that the student is ready for are stuck, it's the one of those with the fewest lessons, and a sheet's order settles a tie. Nobody moves on to a skill that builds on a stuck one, and a stuck skill waits for its own prerequisites.
- **The next question** is the open one that would reveal the most. Answering or skipping a question closes it, and a later lesson on a skill that the question itself lists opens it again.
- **Unchecked skills.** A skill is unchecked when it's undecided, has had a lesson, and no question that lists it has been answered or skipped since its latest lesson. Lessons can make it so likely that no answer would reveal anything, though one could still show it. So if no open question would reveal 10^-12 bits, the next question is one that lists an unchecked skill: the least asked, and then the first listed. Its `bits` may be 0, but are never negative.
- **Ties** between questions go to the one that was answered or skipped the fewest times, and then to the first listed. Rounding can break one, as it can on a sheet.

## Speed

A school's day of quizzes takes about 0.8 s and 1 MB, on one core of a 2 GHz Xeon with AVX-512, or about 1.4 s with only AVX2. That's 1,000 adaptive quizzes of 30 questions and 1,000 papers of 60 to 300 answers, on each of three courses of fourteen skills. To repeat it, use `stet build bench/day.stet -o tmp/day && tmp/day`.

| Combinations | A diagnosis in a quiz | A paper, compared and diagnosed |
|-|-:|-:|
| 16,384 | 9 µs | 57 µs |
| 3,888 | 8 µs | 38 µs |
| 486 | 4.5 µs | 18 µs |

- Skill sets are 16-bit masks. core/counting.stet counts slips and guesses for 64 sets at a time, with one pass for each skill.
- core/grid.stet lays the combinations out in rows of eight, and core/sums.stet adds up only the chances that a skill or a question needs.
- On a sheet of up to 30 answers, and some longer ones, core/short_sheets.stet weighs just one row of each class of alike rows.
- core/next_question.stet scores each set of skills once, however many questions need it, and sixteen at a time. The times above are from before it scored them all, which added about 4% to the day.

None of this changes how a float is rounded, so it changes no report.

A sheet of 100,000 questions is diagnosed in 1.5 ms or more. Each skill whose chance is under 10^-250 has to be weighed again to choose the lesson, which adds about 130 µs on a sheet of 5,600, and over 1 ms on one of 100,000. bench/sheets.stet times `compare` and `diagnose` against plain counts.

A history of 300 answers and 30 lessons, on 16,384 combinations, takes about 2.5 ms on an AMD EPYC that runs the day above in 0.5 s, and up to 6 ms with extreme rates. On long histories each lesson adds about 60 µs, and a million answers about 55 ms. Every call goes through the whole history. core/paths.stet doesn't list the paths, but keeps a weight and a best fit for each combination, and core/weights.stet keeps those weights from rounding to 0. bench/histories.stet times it.

## What's proved

These rules hold for every course that `Course.new` accepts, and every sheet and history.

The proofs don't cover the arithmetic on the rates. So it's only tested that the chances are right, that a question's `bits` are what it would reveal, and that slips and guesses are weighed as their rates say. The rules below are proved whatever those numbers are, except where the end of this section says otherwise.

A **best fit** is a combination, or for a history a path, that explains the answers best once its slips and guesses are weighed. A student is **ready** for a skill that isn't a strength, but whose prerequisites all are.

For both sheets and histories:

- **No panics.** No call can panic, short of running out of memory.
- **Refusals.** A sheet is refused exactly when it's the wrong size. A history is refused exactly when it has an unknown skill or index, and the error has the first one and its position.
- **Combinations.** A course's combinations are exactly those that keep its prerequisites. Gaining a skill at a lesson never breaks a prerequisite.
- **Verdicts.** A strength or a gap meets the confidence, and every best fit agrees with it. It's only tested that a skill is never left undecided when it deserves a verdict. For a sheet, that's proved too, provided that no worse fit was counted among the best.
- **The lesson** is one that the student is ready for, and there's one whenever they're ready for any.
- **The order of lessons.** The step that chooses the lesson follows the order under "How it decides", including ties. It's only tested that it's given the right chances, told which skills a gap builds on, and told that a sheet has had no lessons.

For a sheet:

- **Counts.** `compare` gives each combination's exact slips and guesses. It misses no right or wrong answer, and never counts an unanswered or skipped question. That the chances follow from those counts is only tested.
- **Skills that can't be told apart.** If a best fit and another combination expect the same answer to every answered question, each skill that they differ in is undecided.
- **The next question** has never been answered or skipped. It's the unanswered one with the most `bits`, or the first listed in a tie. There's one whenever any has more than negligible bits.
- **Nothing is stuck.**

For a history:

- **The same report as a sheet.** With no lesson and no repeated question, it gets exactly the report of the sheet with those answers, whatever their order.
- **Lessons alone** never turn a gap into a strength.
- **Stuck skills.** The list has exactly the skills that are reported as gaps after three or more lessons, or as undecided after four or more, in the course's order. A lesson that has already been taken four times is only offered if it's on that list.
- **Moving on.** The lesson is only a stuck skill if every skill that the student is ready for is stuck, and none of those has had fewer lessons.
- **Repeats.** A question that was answered or skipped is never offered again, unless there has since been a lesson on a skill that it lists.
- **Checks.** While a question lists an unchecked skill, there's a next question. One with under 10^-12 `bits` is only offered if it lists such a skill, and no question's `bits` are negative.
- **The next question** is the open one with the most `bits`, or if those are negligible, one that lists an unchecked skill. A tie goes to the least asked and then the first listed. Finding the open questions and how often each was asked is proved, and so is choosing among them. That the steps are joined up correctly is only tested, and so are the `bits` of a question that's only offered as a check.

The proofs rely on two more things that are only tested:

- The rates give a slip and a guess each a weight of at least 0 and under 1,000. The proofs need that to show that there's always a best fit, and for the rule on lessons alone.
- Finding a history's best fits one event at a time, as the proofs do, gives the same ones as listing every path.

The claims are in skillgap.stet, and in lessons.stet, paths.stet, histories.stet and next_question.stet in core/. The lemmas are in core/proofs/.

## What's only tested

- The chances, and all that's worked out from logs. Chances, verdicts, the lesson and the next question match a plain version that works on names (tests/plain.tests). For the lesson, that includes chances too small for a float. Two more tests try chances near 10^-250, and those that have only a few digits left. Verdicts also match with the confidence set exactly at a skill's chance, and just each side of the margin (tests/confidence.tests).
- The size of each margin for ties between lessons or questions, and the 10^-12 bits that a question has to reveal.
- Every sheet's report matches the untuned arithmetic in tests/reference.stet to the last bit. That's tested on drawn courses of every size, and on optimized builds with and without AVX-512.
- The built program's real vector instructions give the plain counts, on 16,384 combinations and 100,000 questions.
- Dropping the unanswered questions from a course changes no chance or verdict, and a student who never slips or guesses never gets a false verdict.
- A history's chances, verdicts, stuck skills, lesson and next question match a plain version that lists every path (tests/plain_paths.tests), including with rates so small that chances round to 0, and with lessons that keep failing or go unchecked. A lesson never lowers its skill's chance or changes another's, apart from rounding.
- On a few chosen histories of thousands of events, rounding doesn't separate equal fits or break a tie. That doesn't make other histories of that length safe. The built program finds a simulated student's skills after a million answers, and after 5,000 lessons.
- On courses where each skill has three questions of its own, simulated students who follow the reports finish. One whose lesson never works goes on to the skills that don't build on it. On drawn courses, where a skill may have one question or none, they finish or a skill is listed as stuck.
- The examples above print what's shown, and their check after a lesson is the demo's, which is proved to add at most ten answers.
- Which courses are accepted and refused, and the names that `names_in` and `skills_with` list. No test builds a course with too many questions, but it's proved that none is accepted.

## Working on the package

| Where | What's there |
|-|-|
| tests/ | Tests of the public calls, and the plain versions that they're compared with. `stet test` runs these, and the .tests files in core/ and demo/. |
| test/ | Scripts that check built programs, since only those use real vector instructions or run at full size. `stet test --scripts` runs them too. Most build a program from tests/programs/. |
| bench/ | Programs that time the package. They check nothing, and no test runs them. |
