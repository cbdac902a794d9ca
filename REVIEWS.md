# Reviews

## 2027-01-07, at fde2fcf

**No bugs found.** But four cases that follow the rules as they're written could hurt a student.

### For the owner to decide
These use the default settings unless they say otherwise.

1. **A prerequisite with no question of its own can block the course.** Let b build on a, and let all three questions need only b. After three wrong answers, b is a gap and the lesson is a. After 50 lessons on a, its chance is 1.0, but it's still undecided and still the lesson. There's no next question, nothing is stuck, and b has never been offered. That happens even to a student who had a all along, and also if the questions list both skills. Rules 4 and 5 require it, but `Course.new` accepts such a course without warning. Should it be refused, or should the student get to b some other way?
2. **A lesson can fail for ever without being stuck.** README.md says that a skill that's never shown to be a gap is never stuck, but not how easily that happens. Take a skill with one question, and a student who gets it wrong at first and after every lesson. Its chance settles at 0.2143, so it's undecided. After 49 lessons it's still offered, and the teacher hasn't been told. The last skill of both history examples in README.md is like that. So is a skill with two questions, at a learning rate of 0.9 or a confidence of 0.99, and so are two skills that only appear together.

   Such a skill also shuts out a stuck one. With two questions on b and none on an unrelated a, a student who's stuck on b is then offered a 47 times running, and never b. Should three lessons on an undecided skill count too?
3. **Lessons with no answers between them can end the questions.** Let b build on a, with two questions each. After all four are wrong and 31 lessons on a, a is undecided and is the lesson, and there's no next question, since none would reveal 10^-12 bits. More lessons don't help, though one right answer would show it and lead on to b. It takes 10 lessons at a learning rate of 0.95. It takes only 4 at the default rate if the caller stops asking below 0.05 bits, as the demo's quiz does. Should a question be offered when it could settle the lesson's verdict?
4. **A student who keeps retaking a lesson passes it by luck.** Take one skill with two questions, and a student who never learns it and guesses right one time in five. They're checked after each lesson, as in README.md's loop. Of 1,000 such students, 590 had it as a strength within 10 lessons, and 845 within 20. Failed lessons don't raise the bar: after eleven of them, two right answers give 0.9693, just as after three (the ticket's case 3), and the skill leaves the stuck list. Should a skill that was stuck take more to show?

### What I tried
All of it went through a separate program that imports the package.

- About 236,000 drawn sheets and histories, against a model that I wrote from README.md in 60-digit arithmetic. They had 0 to 14 skills, prerequisites in any order, repeats, skips, many ties, failing lessons, and rates from 5e-324 to a sum of 0.9999. About 11,000 had a stuck skill. The reports matched, apart from two lessons whose chances were on the very edge of the margin for ties. Builds with and without AVX-512 agreed exactly, and so did each sheet and its shuffled history. Sampled counts from `compare` were exact.
- The ticket's eight cases and README.md's three examples, which all give the answers shown, and the demo.
- Empty courses, non-ASCII names, circular, repeated and unknown skills, indexes out of range, and settings that are NaN, infinite or at their limits. Each was handled or refused as documented.
- Fourteen skills and a million questions, with ordinary and extreme rates. A sheet took under 0.3 s, and 5,000 lessons under 1 s.
- 1,600 simulated students who followed the reports through drawn courses, in which each skill had questions of its own. All 800 whose lessons could work finished.
- Two other gaps that the documents name, which seem harmless. Rounding broke a tie between questions only on sheets of 100,000 answers, and not of 50,000 or fewer. A stuck skill whose prerequisite isn't shown is listed, and the prerequisite is offered.
