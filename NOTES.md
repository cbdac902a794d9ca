# Notes

## Open questions about the spec
- **Should a chance that's exactly at the confidence get its verdict?** Today rounding decides, and that can break rule 7. Any cure changes some verdicts, which the owner has asked to stay as they are, so the two wishes conflict.
  - Take unrelated skills a to d with two questions each, slip and guess at 0.1, and the sheet `..-.+.-.`. Nothing separates b from d, and both have a chance of exactly 0.1. But b is undecided and d is a gap, so the lesson is d, and not b.
  - The default settings reach it too. If b builds on a, one right answer on a gives it a chance of exactly 0.9. It's undecided, so the lesson is a, and not b.
  - On the first course, 208 of the 1,296 different sheets have such a chance, and 80 of them lose a verdict to rounding. We'd count a chance within one part in a billion of the confidence as meeting it, which changes those 80. The cautious alternative is to leave every such chance undecided, which changes 132.
- **Should the margin between questions grow on a very long sheet?** At about 100,000 answers, rounding in the chances can itself pass 10^-12 bits, which can also break rule 7. Take slip and guess at 0.1, with 20,416 right and 20,417 wrong on a, and 29,584 right and 29,585 wrong on b. Another question on either would reveal the same, but b's is offered though a's comes first. We saw none up to 40,000 answers, and the two questions are equally useful, so we keep the margin and the chances as the owner gave them.

## Rules that must always hold
1. My slips and lucky guesses are counted exactly as a plain version would count them.
2. A question that I didn't answer never counts as wrong, or as right.
3. I'm compared with every combination of skills that keeps the prerequisites, and with no other.
4. If the questions can't tell whether I have a skill, it's reported as undecided.
5. I'm never sent to a lesson before I've shown its prerequisites, or to one that I've mastered.
6. My next question is one that would reveal the most, and never one that I've already been asked.
7. Of equally good lessons or questions, I get the one that my course lists first.
8. Being listed first never beats a lesson or a question that's really better.
9. Right answers to questions that need two skills show both, so two skills that always appear together may both be strengths. When my answers show that one is missing, and neither the questions nor the prerequisites say which, both are undecided.
10. Once my course is accepted, no sheet of mine can make the package panic.

## Other rules
- Skill names are compared exactly, so "Adding" and "adding" are two skills.
- A question may need no skills. Every combination is expected to get it right, so it changes no finding and is never offered.
- Among gaps that the student is ready for, one that another gap builds on has the better priority.
- Among the lessons of the best priority, a chance that exceeds the lowest by no more than one part in a billion of it is tied with it. Any larger difference decides, even between chances so small that both are reported as 0.
- Among the unanswered questions, one within 10^-12 bits of the most is tied with it. The question that's offered is reported with its own bits.
- A question that would reveal under 10^-12 bits is never offered, even if it's tied with the best. If all of them would, there's no next question.
- The confidence must be above 0.5 and below 1.
