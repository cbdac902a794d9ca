# Notes

## Open questions about the spec
None.

## Rules that must always hold
1. My slips and lucky guesses are counted exactly as a plain version would count them.
2. A question that I didn't answer never counts as wrong, or as right.
3. I'm compared with every combination of skills that keeps the prerequisites, and with no other.
4. If the questions can't tell whether I have a skill, it's reported as undecided.
5. I'm never sent to a lesson before I've shown its prerequisites, or to one that I've mastered.
6. My next question is one that would reveal the most, and never one that I've already been asked.
7. Of equally good lessons or questions, I get the one that my course lists first.
8. Being listed first never beats a lesson or a question that's really better.
9. Right answers to questions that need two skills show both, so two skills that always appear together may both be strengths. When my answers show that one is missing, and neither the questions nor the prerequisites say which, both are undecided.
10. Once my course is accepted, no sheet of mine can make the package panic.
11. If my chance meets the confidence and every best fit agrees, I get the verdict, and otherwise I don't.

## Other rules
- Skill names are compared exactly, so "Adding" and "adding" are two skills.
- A question may need no skills. Every combination is expected to get it right, so it changes no finding and is never offered.
- Among gaps that the student is ready for, one that another gap builds on has the better priority.
- Among the lessons of the best priority, a chance that exceeds the lowest by no more than one part in a billion of it is tied with it. Any larger difference decides, even between chances so small that both are reported as 0.
- Among the unanswered questions, one within 10^-12 bits of the most is tied with it. The question that's offered is reported with its own bits.
- A question that would reveal under 10^-12 bits is never offered, even if it's tied with the best. If all of them would, there's no next question.
- The confidence must be above 0.5 and below 1.
- The margin below the confidence is measured on the reported chance. So rounding decides a chance that's on the margin's very edge, as 0.9 is at a confidence of 0.9000000009, even between skills with the same answers.
