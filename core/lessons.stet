// Chooses the skill to study next.
import ./skill_sets { Prerequisites, SkillIndex, SkillSet, has }
import ./ties
import ./verdicts { Finding }

// A chance that exceeds the lowest by no more than one part in a billion is tied with it. That's
// this difference in their natural logs.
const tie_margin = 1e-9

// Of the skills that the student is ready for, this prefers a gap, and then an undecided skill that
// a gap builds on. After that it takes the first of those that tie as least likely to be mastered.
//
// A skill's weakness is minus the natural log of its chance. The findings' own chances won't do,
// since very small ones round to 0 and would look tied.
pub fn choose(findings: [Finding], weaknesses: [F64], prerequisites: Prerequisites) -> SkillIndex? {
  require findings.size == prerequisites.size, weaknesses.size == findings.size

  claim if result is some(skill) { ready_for(skill, findings, prerequisites) }
  claim if result is none {
    every skill in 0..findings.size { not ready_for(skill, findings, prerequisites) }
  }

  // Being listed first never beats a better lesson, and every earlier one is really worse.
  claim if result is some(skill) { not is_beaten(skill, findings, weaknesses, prerequisites) }
  claim if result is some(skill) {
    every earlier in 0..skill {
      if ready_for(earlier, findings, prerequisites) {
        is_beaten(earlier, findings, weaknesses, prerequisites)
      }
    }
  }

  below_gaps = skills_below_gaps(findings, prerequisites)
  var ready = List<SkillIndex>()
  for skill in 0..findings.size {
    if is_ready(skill, findings, prerequisites) { ready.push(skill) }
  }

  urgent = try ready.min_by(skill => priority(skill, findings, below_gaps))
  best = priority(urgent, findings, below_gaps)
  scores = List<F64?>.filled_by(findings.size, skill => {
    is_choice = ready.has(skill) and priority(skill, findings, below_gaps) == best
    if is_choice { weaknesses[skill] } else { none }
  })

  prove every skill in 0..findings.size {
    ready.has(skill) == ready_for(skill, findings, prerequisites)
  }

  prove every skill in 0..findings.size {
    if ready_for(skill, findings, prerequisites) {
      not (priority(skill, findings, below_gaps) < best)
    }
  }

  prove ready_for(urgent, findings, prerequisites)
  prove scores[urgent] is not none
  prove every skill in 0..findings.size {
    if ready_for(skill, findings, prerequisites) and priority(skill, findings, below_gaps) == best {
      scores[skill] is some(score) and identical(score, weaknesses[skill])
    } else {
      scores[skill] is none
    }
  }

  ties.first_of_best(scores, tie_margin)
}

// The lowest is the best.
fn priority(skill: SkillIndex, findings: [Finding], below_gaps: SkillSet) -> (Bool, Bool) {
  require skill < findings.size

  (findings[skill].verdict != :gap, not has(below_gaps, skill))
}

fn is_ready(skill: SkillIndex, findings: [Finding], prerequisites: Prerequisites) -> Bool {
  require skill < findings.size, findings.size == prerequisites.size

  claim result == ready_for(skill, findings, prerequisites)

  for other, finding in findings {
    if has(prerequisites[skill], other) and finding.verdict != :strength { return false }
  }

  findings[skill].verdict != :strength
}

fn skills_below_gaps(findings: [Finding], prerequisites: Prerequisites) -> SkillSet {
  var below: SkillSet = 0
  for skill, earlier in skill_sets.with_indirect(prerequisites) {
    if findings[skill].verdict == :gap { below |= earlier }
  }

  below
}

// Whether the student has shown all of a skill's prerequisites, but not the skill itself.
pub spec fn ready_for(skill: Int, findings: [Finding], prerequisites: Prerequisites) -> Bool {
  0 <= skill < findings.size
    and findings.size == prerequisites.size
    and findings[skill].verdict != :strength
    and every other, finding in findings {
      if has(prerequisites[skill], other) { finding.verdict == :strength }
    }
}

// Whether the student is ready for a lesson with a better priority than this one, or for one with
// the same priority and a chance that's lower by more than the margin.
spec fn is_beaten(
  skill: SkillIndex,
  findings: [Finding],
  weaknesses: [F64],
  prerequisites: Prerequisites,
) -> Bool {
  below_gaps = skills_below_gaps(findings, prerequisites)
  own = (findings[skill].verdict != :gap, not has(below_gaps, skill))
  any other, finding in findings {
    theirs = (finding.verdict != :gap, not has(below_gaps, other))
    is_weaker = weaknesses[skill] < weaknesses[other] - tie_margin
    ready_for(other, findings, prerequisites) and (theirs < own or (theirs == own and is_weaker))
  }
}
