// Chooses the skill to study next.
import ./skill_sets { Prerequisites, SkillIndex, SkillSet, has }
import ./verdicts { Finding }

// A chance that exceeds the lowest by no more than one part in a billion is tied with it. That's
// this difference in their natural logs.
const tie_margin = 1e-9

// Of the skills that the student is ready for, this prefers a gap, and then an undecided skill that
// a gap builds on. After that it takes the first of those that tie as least likely to be mastered.
//
// A skill's weakness is minus the natural log of its chance. The findings' own chances won't do,
// since very small ones round to 0 and would look tied. `earlier` has each skill's prerequisites,
// both direct and indirect.
pub fn choose(
  findings: [Finding],
  weaknesses: [F64],
  prerequisites: Prerequisites,
  earlier: Prerequisites,
) -> SkillIndex? {
  require findings.size == prerequisites.size, weaknesses.size == findings.size
  require earlier.size == findings.size

  tested claim if result is some(skill) { ready_for(skill, findings, prerequisites) }
  tested claim if result is none {
    every skill in 0..findings.size { not ready_for(skill, findings, prerequisites) }
  }

  // Being listed first never beats a better lesson, and every earlier one is really worse.
  tested claim if result is some(skill) {
    not is_beaten(skill, findings, weaknesses, prerequisites, earlier)
  }

  tested claim if result is some(skill) {
    every before in 0..skill {
      if ready_for(before, findings, prerequisites) {
        is_beaten(before, findings, weaknesses, prerequisites, earlier)
      }
    }
  }

  var unshown: SkillSet = 0, gaps: SkillSet = 0
  for skill, finding in findings {
    unshown |= u16(Int(finding.verdict != :strength)) << skill
    gaps |= u16(Int(finding.verdict == :gap)) << skill
  }

  var ready: SkillSet = 0, below_gaps: SkillSet = 0
  for skill, needed in prerequisites {
    ready |= u16(Int((needed & unshown) == 0)) << skill
    below_gaps |= earlier[skill] * ((gaps >> skill) & 1)
  }

  choices = prefer(prefer(ready & unshown, gaps), below_gaps)
  if choices == 0 { return none }

  var highest = -F64.infinity()
  for skill, weakness in weaknesses {
    score = if has(choices, skill) { weakness } else { -F64.infinity() }
    highest = if score > highest { score } else { highest }
  }

  var beaten: SkillSet = 0
  for skill, weakness in weaknesses { beaten |= u16(Int(weakness < highest - tie_margin)) << skill }
  (choices & ~beaten).trailing_zeros()
}

// Narrows the choices to the preferred ones, if there are any.
fn prefer(choices: SkillSet, preferred: SkillSet) -> SkillSet {
  if (choices & preferred) != 0 { choices & preferred } else { choices }
}

spec fn is_below_gap(skill: SkillIndex, findings: [Finding], earlier: Prerequisites) -> Bool {
  any later, finding in findings { finding.verdict == :gap and has(earlier[later], skill) }
}

// Whether the student has shown all of a skill's prerequisites, but not the skill itself.
pub spec fn ready_for(skill: Int, findings: [Finding], prerequisites: Prerequisites) -> Bool {
  0 <= skill < findings.size
    and findings.size == prerequisites.size
    and findings[skill].verdict != :strength
    and every other, finding in findings {
      if has(prerequisites[skill], other) { finding.verdict == :strength }
    }
}

// Whether the student is ready for a lesson with a better priority than this one, or for one with
// the same priority and a chance that's lower by more than the margin.
spec fn is_beaten(
  skill: SkillIndex,
  findings: [Finding],
  weaknesses: [F64],
  prerequisites: Prerequisites,
  earlier: Prerequisites,
) -> Bool {
  own = (findings[skill].verdict != :gap, not is_below_gap(skill, findings, earlier))
  any other, finding in findings {
    theirs = (finding.verdict != :gap, not is_below_gap(other, findings, earlier))
    is_weaker = weaknesses[skill] < weaknesses[other] - tie_margin
    ready_for(other, findings, prerequisites) and (theirs < own or (theirs == own and is_weaker))
  }
}
