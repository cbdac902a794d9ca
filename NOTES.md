# Notes

## Open questions about the spec
- **Are two skills that always appear together undecided even for a student who gets those questions right?** We say no. Right answers show that the student has both, so both become strengths. They're undecided whenever it matters which is which: when the answers say that one is missing, and neither the questions nor the prerequisites say which.

## Rules that must always hold
1. My slips and lucky guesses are counted exactly as a plain version would count them.
2. A question that I didn't answer never counts as wrong, or as right.
3. I'm compared with every combination of skills that keeps the prerequisites, and with no other.
4. If the questions can't tell whether I have a skill, it's reported as undecided.
5. I'm never sent to a lesson before I've shown its prerequisites, or to one that I've mastered.
6. My next question is the one that would reveal the most, and never one that I've already been asked.

## Other rules
- Skill names are compared exactly, so "Adding" and "adding" are two skills.
- A question may need no skills. Every combination is expected to get it right, so it changes no finding and is never offered.
- Among lessons of equal priority, the skill that's least likely to be mastered comes first. A tie between lessons, or between questions, goes to the one that the course lists first.
- There's no next question once every unanswered one would reveal under 10^-12 bits.
- The confidence must be above 0.5 and below 1.
