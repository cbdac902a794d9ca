# skillgap

A student got six questions wrong. What should they study? This Stet package compares their answer sheet with the answers expected from every valid combination of up to fourteen skills, allowing for slips and lucky guesses. It returns their likely strengths and gaps, a lesson that they're ready for, and the question that would reveal the most.

## Using it

In your project, run `stet add PATH/TO/THIS/FOLDER school/skillgap`. Then:

```stet
import school/skillgap { Course, Question, Skill }

fn main() {
  course = Course.new(
    [Skill { name: "adding" }, Skill { name: "multiplying", prerequisites: ["adding"] }],
    [
      Question { text: "3 + 4", needs: ["adding"] },
      Question { text: "8 + 5", needs: ["adding"] },
      Question { text: "3 x 4", needs: ["multiplying"] },
      Question { text: "2 x 6 + 1", needs: ["adding", "multiplying"] },
      Question { text: "7 x 8", needs: ["multiplying"] },
    ],
  )

  report = course.diagnose([:right, :right, :wrong, :wrong, :unanswered])
  for finding in report.findings {
    Console.print("{finding.skill}: {finding.verdict.name} ({finding.chance.to_fixed(2)})")
  }

  if report.lesson is some(lesson) { Console.print("Study {lesson.skill}") }
  if report.next_question is some(next) { Console.print("Try {course.questions[next.index].text}") }
}
```
```text
adding: strength (0.95)
multiplying: gap (0.01)
Study multiplying
Try 7 x 8
```

demo/main.stet goes further, and follows up a fractions quiz one question at a time. Build and run it with `stet build demo/main.stet -o tmp/demo && tmp/demo`.

| Call | What it does |
|-|-|
| `Course.new(skills, questions, settings)` | Prepares a course, which any number of sheets can share. It refuses more than 14 skills or 4,294,967,295 questions, a repeated or unknown skill, circular prerequisites, and settings that are out of range. |
| `course.blank_sheet()` | Returns a sheet with nothing answered. A sheet has `:right`, `:wrong`, `:unanswered` or `:skipped` for each question, and one of another size is refused. |
| `course.diagnose(sheet)` | Returns a report with `findings`, a `lesson` and a `next_question`. |
| `report.skills_with(:gap)` | Lists the gaps by name. The other verdicts are `:strength` and `:undecided`. |
| `course.compare(sheet)` | Returns the raw counts of `slips` and `guesses`, for each of `course.combinations`. |
| `course.names_in(combination)` | Lists a combination's skills by name. |

The settings are optional, and start as `Settings { slip: 0.1, guess: 0.2, confidence: 0.9 }`. The two rates apply to every question. Each must be above 0, and their sum below 1.

## How it decides

- **Chances.** A student is expected to get a question right if they have every skill that it needs. A wrong answer with those skills is a slip, and a right one without them is a guess. Bayes' rule turns those counts into chances. Before any answers, every number of mastered skills is equally likely, so doing well in some skills raises the chances of the rest.
- **Verdicts.** A strength or a gap has to meet the `confidence`, and has to hold in every combination that fits the sheet best. Anything else is undecided. So if two skills only ever appear together and those answers are wrong, both stay undecided, however many such answers there are, unless the prerequisites settle it.
- **The confidence** is met by a chance that's at least as high, or that falls short by no more than one part in a billion of it. So a chance that's exactly at the confidence gets its verdict. A strength goes by the chance of having the skill, and a gap by the chance of lacking it.
- **The lesson** is a skill that isn't a strength, but whose prerequisites all are. Gaps come first, then undecided skills that a gap builds on, and then the rest. Within a priority, the lowest chance comes first.
- **The next question** is the unanswered one whose answer is expected to reveal the most bits about the student's combination. A skipped one isn't offered again. To keep a quiz short, stop when `bits` gets small, as the demo does.
- **Ties** go to the lesson or question that the course lists first, so list them in the order that you teach them. A chance within one part in a billion of the lowest is tied with it, and so is a question within 10^-12 bits of the most. Any larger difference decides, even between chances so small that they're reported as 0.
- **Rounding** can break a tie between questions on a sheet of about 100,000 answers or more, so that the later one is offered. Their margin stays at 10^-12 bits however long the sheet is.

## Speed

A school's day of quizzes takes about 0.8 s and 1 MB, on one core of a 2 GHz Xeon with AVX-512, or about 1.4 s with only AVX2. That's 1,000 adaptive quizzes of 30 questions and 1,000 papers of 60 to 300 answers, on each of three courses of fourteen skills. To repeat it, use `stet build bench/day.stet -o tmp/day && tmp/day`.

| Combinations | A diagnosis in a quiz | A paper, compared and diagnosed |
|-|-:|-:|
| 16,384 | 9 µs | 57 µs |
| 3,888 | 8 µs | 38 µs |
| 486 | 4.5 µs | 18 µs |

- Skill sets are 16-bit masks. core/counting.stet counts slips and guesses for 64 sets at a time, with one pass for each skill.
- core/grid.stet lays the combinations out in rows of eight, and core/sums.stet adds up only the chances that a skill or a question needs.
- On a sheet of up to 30 answers, and some longer ones, core/short_sheets.stet weighs just one row of each class of alike rows.
- core/next_question.stet scores each set of skills once, however many questions need it, and sixteen at a time. The times above are from before it scored them all, which added about 4% to the day.

None of this changes how a float is rounded, so it changes no report.

A sheet of 100,000 questions is diagnosed in 1.5 ms or more. Each skill whose chance is under 10^-250 has to be weighed again to choose the lesson, which adds about 130 µs on a sheet of 5,600, and over 1 ms on one of 100,000. bench/main.stet times `compare` and `diagnose` against plain counts.

## What's proved

These hold for every course that `Course.new` accepts, and every sheet. The claims are in skillgap.stet, apart from the one on the lesson's priority, which is in core/lessons.stet. The lemmas are in core/proofs/.

- **No panics.** Nothing in the package can panic, short of running out of memory. A sheet is refused exactly when it's the wrong size.
- **Combinations.** A course's combinations include every one that keeps the prerequisites that it names, and none that breaks one.
- **Counts.** For each combination, `compare` gives exactly the number of wrong answers that it has the skills for, and of right answers that it lacks a skill for. So an unanswered or skipped question never counts, and no answered one is missed.
- **Verdicts.** A strength or a gap holds in every best fit, and its reported chance meets the confidence, with the margin of one part in a billion. A skill whose reported chance meets it gets its verdict, if the best fits that were found all agree. A best fit is a combination whose slips and guesses cost the least, and every sheet has one if each cost is from 0 to 1,000. If the answered questions can't tell a best fit from another combination, each skill that the two differ in is undecided. Working out the two costs from the rates is only tested, and so is that no worse fit is counted among the best, which could withhold a verdict.
- **The lesson** isn't a strength, and all of its prerequisites are. There's a lesson whenever some skill is like that.
- **The lesson's priority.** The function that chooses it takes the best priority of those that the student is ready for, and the first of that priority whose score is tied with the best. What `diagnose` passes it is only tested: that the scores follow the chances, and which skills a gap builds on.
- **The next question** has never been answered or skipped, and is reported with its own score. Of all the unanswered questions that score at least 10^-12, it's the first that's tied with the highest, and there's one whenever any scores that much. It's only tested that a question is scored on the skills that it needs, and that its score is the information it would reveal.

## What's only tested

- The chances, and all that's worked out from logs. Chances, verdicts, the lesson and the next question match a plain version that works on names (tests/plain.tests). For the lesson, that includes chances too small for a float. Two more tests try chances near 10^-250, and those that have only a few digits left. Verdicts also match with the confidence set exactly at a skill's chance, and just each side of the margin (tests/confidence.tests).
- The size of each margin for ties between lessons or questions, and the 10^-12 bits that a question has to reveal.
- Every report matches the untuned arithmetic in tests/reference.stet to the last bit. That's tested on drawn courses of every size, and on optimized builds with and without AVX-512.
- The built program's real vector instructions give the plain counts, on 16,384 combinations and 100,000 questions.
- Dropping the unanswered questions from a course changes no chance or verdict, and a student who never slips or guesses never gets a false verdict.
- Which courses are accepted and refused, and the names that `names_in` and `skills_with` list. No test builds a course with too many questions, but it's proved that none is accepted.
