# Notes

## Open questions about the spec
None.

## Rules that must always hold
1. My slips and lucky guesses are counted exactly as a plain version would count them.
2. A question that I didn't answer never counts as wrong, or as right.
3. I'm compared with every combination of skills that keeps the prerequisites, and with no other. No path that I'm compared with breaks a prerequisite at any moment.
4. If the questions can't tell whether I have a skill, it's reported as undecided.
5. I'm never sent to a lesson before I've shown its prerequisites, or to one that I've mastered.
6. My next question is an open one that would reveal the most. I'm never offered a question again, unless I've since taken a lesson on a skill that it lists.
7. Of equally good lessons, I get the one that my course lists first. Of equally good questions, I get the one that I've answered or skipped the fewest times, and then the first listed. This rule, and rules 6 and 8, go by the bits and chances as they're worked out. Rounding can exceed the margin for a tie, so I may get a later one that's exactly as good. No length of sheet or history is known to be safe from that.
8. Being listed first never beats a lesson or a question that's really better.
9. Right answers to questions that need two skills show both, so two skills that always appear together may both be strengths. When my answers show that one is missing, and neither the questions nor the prerequisites say which, both are undecided.
10. Once my course is accepted, no sheet or history of mine can make the package panic.
11. If my chance meets the confidence and every best fit agrees, I get the verdict, and otherwise I don't. For a history, the best fits are the paths that make my answers likeliest by the slip and guess rates alone, and they have to agree at their ends.
12. Lessons alone never turn my gap into a strength. Until I answer again, a lesson never lowers its skill's chance or changes another's, apart from rounding.
13. Every right or wrong answer in my history counts, and is judged by the skills that I had at that moment. I only gain a skill at a lesson on it, and I never forget one.
14. My history with no lesson and no repeated question gets exactly the report of the sheet with those answers, whatever their order.
15. A skill is listed as stuck exactly when it's my gap after three or more of its lessons, or undecided after four or more.
16. I'm not sent back to a stuck lesson while there's another that I could take instead. If all that I'm ready for are stuck, I get one that I've taken the fewest times. A stuck skill waits for its prerequisites like any other.
17. I'm never offered a lesson that I've already taken four times, unless it's listed as stuck.
18. While a question lists a skill of mine that's unchecked, I have a next question.

## Other rules
- Skill names are compared exactly, so "Adding" and "adding" are two skills.
- A question may need no skills. Every combination is expected to get it right, so it changes no finding and is never offered.
- Among gaps that the student is ready for, one that another gap builds on has the better priority.
- A stuck skill keeps its verdict in the order of preference. So a skill that a stuck gap builds on keeps its better priority, and one that a stuck undecided skill builds on gains none.
- Among the lessons of the best priority, leaving out any stuck ones that have to wait, a chance that exceeds the lowest by no more than one part in a billion of it is tied with it. Any larger difference decides, even between chances so small that both are reported as 0.
- Among the open questions, which on a sheet are the unanswered ones, one within 10^-12 bits of the most is tied with it. The question that's offered is reported with its own bits.
- A question that would reveal under 10^-12 bits isn't offered while another would reveal that much, even if the two are tied. If none would, the questions that list an unchecked skill are all equally good, and no other is offered.
- The confidence must be above 0.5 and below 1.
- The margin below the confidence is measured on the reported chance. So rounding decides a chance that's on the margin's very edge, as 0.9 is at a confidence of 0.9000000009, even between skills with the same answers.
- A lesson opens the questions that list its skill even if the student wasn't ready for it, or had already shown the skill.
- An answer marked unanswered doesn't close its question, count as a repeat or take back an earlier answer. Its index still has to be in the course.
