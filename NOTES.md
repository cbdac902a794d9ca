# Notes

## Open questions about the spec
None.

## Rules that must always hold
1. My slips and lucky guesses are counted exactly as a plain version would count them. A question that I didn't answer never counts as wrong, or as right.
2. I'm compared with every combination of skills that keeps the prerequisites, and with no other. No path that I'm compared with breaks a prerequisite at any moment.
3. Every right or wrong answer in my history counts, and is judged by the skills that I had at that moment. I only gain a skill at a lesson on it, and I never forget one.
4. If my chance meets the confidence and every best fit agrees, I get the verdict, and otherwise I don't. For a history, the best fits are the paths that make my answers likeliest by the slip and guess rates alone, and they have to agree at their ends.
5. If neither the questions nor the prerequisites can tell whether I have a skill, it's undecided. So two skills that always appear together may both be strengths, but when one is missing and nothing says which, both are undecided.
6. Lessons alone never turn my gap into a strength. Until I answer again, a lesson never lowers its skill's chance or changes another's, apart from rounding.
7. I'm never sent to a lesson before I've shown its prerequisites, or to one that I've mastered.
8. A skill is listed as stuck exactly when it's my gap after three or more of its lessons, or undecided after four or more, so I'm never offered a lesson a fifth time unless it's listed. I'm only sent back to a stuck lesson if all that I'm ready for are stuck, and then to one that I've taken the fewest times.
9. I'm never offered a question again, unless I've since taken a lesson on a skill that it lists. While a question lists a skill of mine that's unchecked, I have a next question.
10. I get the best lesson, and an open question that would reveal the most. Being listed first only settles a tie, and between questions only after the fewest times answered or skipped. This goes by the chances and bits as they're worked out, so on a sheet or history of any length, rounding may give me a later one that's exactly as good.
11. My history with no lesson and no repeated question gets exactly the report of the sheet with those answers, whatever their order.
12. Once my course is accepted, no sheet or history of mine can make the package panic.

## Other rules
- Skill names are compared exactly, so "Adding" and "adding" are two skills.
- A question may need no skills. Every combination is expected to get it right, so it changes no finding and is never offered.
- Among gaps that the student is ready for, one that another gap builds on has the better priority.
- A question that wins a tie is reported with its own bits, and not with the most.
- A question that would reveal under 10^-12 bits isn't offered while another would reveal that much, even if the two are tied.
- The margin below the confidence is measured on the reported chance. So rounding decides a chance that's on the margin's very edge, as 0.9 is at a confidence of 0.9000000009, even between skills with the same answers.
- A lesson opens the questions that list its skill even if the student wasn't ready for it, or had already shown the skill.
- An answer marked unanswered still has to have an index that's in the course.
