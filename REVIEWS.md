# Reviews

## 2027-01-07, at fde2fcf

**No bugs found.** But four cases that follow the rules as they're written could hurt a student.

### For the owner to decide
These use the default settings unless they say otherwise.

1. **A prerequisite with no question of its own can block the course.** Let b build on a, and let all three questions need only b. After three wrong answers, b is a gap and the lesson is a. After 50 lessons on a, its chance is 1.0, but it's still undecided and still the lesson. There's no next question, nothing is stuck, and b has never been offered. That happens even to a student who had a all along, and also if the questions list both skills. Rules 4 and 5 require it, but `Course.new` accepts such a course without warning. Should it be refused, or should the student get to b some other way?
2. **A lesson can fail for ever without being stuck.** README.md says that a skill that's never shown to be a gap is never stuck, but not how easily that happens. Take a skill with one question, and a student who gets it wrong at first and after every lesson. Its chance settles at 0.2143, so it's undecided. After 49 lessons it's still offered, and the teacher hasn't been told. The last skill of both history examples in README.md is like that. So is a skill with two questions, at a learning rate of 0.9 or a confidence of 0.99, and so are two skills that only appear together.

   Such a skill also shuts out a stuck one. With two questions on b and none on an unrelated a, a student who's stuck on b is then offered a 47 times running, and never b. Should three lessons on an undecided skill count too?
3. **Lessons with no answers between them can end the questions.** Let b build on a, with two questions each. After all four are wrong and 31 lessons on a, a is undecided and is the lesson, and there's no next question, since none would reveal 10^-12 bits. More lessons don't help, though one right answer would show it and lead on to b. It takes 10 lessons at a learning rate of 0.95. It takes only 4 at the default rate if the caller stops asking below 0.05 bits, as the demo's quiz does. Should a question be offered when it could settle the lesson's verdict?
4. **A student who keeps retaking a lesson passes it by luck.** Take one skill with two questions, and a student who never learns it and guesses right one time in five. They're checked after each lesson, as in README.md's loop. Of 1,000 such students, 590 had it as a strength within 10 lessons, and 845 within 20. Failed lessons don't raise the bar: after eleven of them, two right answers give 0.9693, just as after three (the ticket's case 3), and the skill leaves the stuck list. Should a skill that was stuck take more to show?

### What I tried
All of it went through a separate program that imports the package.

- About 236,000 drawn sheets and histories, against a model that I wrote from README.md in 60-digit arithmetic. They had 0 to 14 skills, prerequisites in any order, repeats, skips, many ties, failing lessons, and rates from 5e-324 to a sum of 0.9999. About 11,000 had a stuck skill. The reports matched, apart from two lessons whose chances were on the very edge of the margin for ties. Builds with and without AVX-512 agreed exactly, and so did each sheet and its shuffled history. Sampled counts from `compare` were exact.
- The ticket's eight cases and README.md's three examples, which all give the answers shown, and the demo.
- Empty courses, non-ASCII names, circular, repeated and unknown skills, indexes out of range, and settings that are NaN, infinite or at their limits. Each was handled or refused as documented.
- Fourteen skills and a million questions, with ordinary and extreme rates. A sheet took under 0.3 s, and 5,000 lessons under 1 s.
- 1,600 simulated students who followed the reports through drawn courses, in which each skill had questions of its own. All 800 whose lessons could work finished.
- Two other gaps that the documents name, which seem harmless. Rounding broke a tie between questions only on sheets of 100,000 answers, and not of 50,000 or fewer. A stuck skill whose prerequisite isn't shown is listed, and the prerequisite is offered.

## 2027-01-08, at aa8de2c

This second review looked where the first didn't. **It found one very minor bug,** and four more cases for the owner.

### The bug
**Rounding breaks a tie between questions on much shorter sheets than README.md says.** No real student is likely to give this many answers, and the question that's offered is just as good.

- **Input.** Fourteen unrelated skills, with slip and guess both 0.01. Each question needs one skill. Question 0 needs a, question 1 needs b, and only those two are unanswered. The sheet has 2,201 right and 2,200 wrong on a, 4,201 right and 4,200 wrong on b, and two wrong on each other skill. That's 12,826 answers.
- **The right answer** is question 0. At equal rates a right and a wrong answer cancel, so a and b have exactly the same chance, and both questions reveal 0.30127479045708 bits. Rule 7 in NOTES.md gives a tie to the first listed, and README.md only excepts sheets of "about 100,000 answers or more".
- **The program** offers question 1, with 0.30127479045768 bits, on all five native builds below. It also offers question 1 with just a and b at rates of 0.1, after 17,701 right and 17,700 wrong on a, and 1,401 right and 1,400 wrong on b.

### For the owner to decide
These follow the rules as they're written, and use the default settings. The numbers go on from the first review's.

5. **A failing lesson sends the student back to a prerequisite that they've shown.** Let b build on a, with three questions each. After three right on a and two wrong on b, a is a strength (0.9893). After three lessons on b, each followed by two wrong on b, b is stuck, but a is now undecided (0.8566) and is the lesson. That lesson makes it a strength again without a question, and the next failure on b undoes it. A student who had a, never got it wrong and followed the reports spent 10 of 25 lessons on it. Should they get a question on a instead?
6. **One lucky guess and a lesson make a strength.** With one skill and ten questions, one right answer leaves it undecided (0.8182), and it's the lesson. Taking that makes it a strength (0.9273), so README.md's loop, which only asks while the skill is undecided, never checks the lesson. Two wrong, a lesson, one right and another lesson do the same (0.9495). Rule 12 only protects a gap. Should a lesson always be followed by a question before its skill is a strength?
7. **Skipping the check takes a student off the stuck list.** Take a student who's stuck on a skill with two questions. If they go on to 20 more lessons, and skip both questions after each, it's undecided, with a chance that rounds to 1, and isn't stuck. It's still the lesson, and there's no next question. Getting one wrong and skipping the other hides them too (0.2143). This is the first review's case 2, but a student who has given up can cause it on a sound course. Should skips after a lesson count towards being stuck?
8. **README.md's loop can ask hundreds of questions after one lesson.** Take fourteen unrelated skills. Twenty questions need both a and b, and each other skill has twenty of its own. A student who lacks only a and b, and never slips or guesses, is quizzed down to 0.05 bits, and takes the lesson on a. No answer of theirs can then decide a, so the loop asks 206 questions, 192 of them on skills that they have. Stopping below 0.05 bits would ask two, but see the first review's case 3. The demo has the same loop. Should the examples stop sooner?

### What I tried
I called the package from a new project that added it with `stet add`, as README.md says. That project also passed `stet release`.

- About 27,000 sheets and histories at the sizes where the code changes its method: 15 or 16 answers of each kind, 254 to 256 of one kind, batches of 4,096, and banks within one of a multiple of 64. They matched a 50-digit model of my own, apart from six lessons that a learning rate of 10^-9 put on the very edge of the margin for ties. Every count from `compare` was exact.
- Those cases on five native builds (plain, `--no-avx512`, `--dev`, `--min` and a release), which agreed to the last bit. The 147 tests also pass as Wasm and as JavaScript. An ARM build compiles, but I couldn't run it.
- One course shared by four cores, for 20,000 sheets and 2,000 histories. The reports were the same as on one.
- 30,000 histories against the package from before stuck skills. Nothing changed but the lesson when a skill was stuck, and the time was the same. Listing the skills in another order changed no verdict, stuck skill or next question.
- Speed with a question for each of the 16,384 sets of skills, and with rates down to 10^-300. A history of 300 answers and 30 lessons took under 7 ms, with or without AVX-512.
