// Chooses the skill to study next, and finds the skills that the student is stuck on.
import ./histories { LessonCounts }
import ./skill_sets { Prerequisites, SkillIndex, SkillSet, has, max_skills }
import ./verdicts { Finding }

part proofs/lessons

// A chance that exceeds the lowest by no more than one part in a billion is tied with it. That's
// this difference in their natural logs.
const tie_margin = 1e-9

// Whether a skill still hasn't been shown, after so many lessons on it that they seem not to be
// working. An undecided one gets a lesson more, since it may only be waiting for its check.
fn is_stuck(finding: Finding, taken: Size) -> Bool {
  match finding.verdict {
    :gap => taken >= 3
    :undecided => taken >= 4
    :strength => false
  }
}

// Returns the names of the stuck skills, in the course's order.
pub fn stuck_names(findings: [Finding], taken: LessonCounts) -> List<Text> {
  require findings.size <= max_skills

  claim result
    == range_list(0, findings.size)
      .filter(skill => lessons_if_stuck(findings[skill], taken[skill]) > 0)
      .map(skill => findings[skill].skill)

  var names = List<Text>()
  for skill, finding in findings {
    if is_stuck(finding, taken[skill]) { names.push(finding.skill) }
  }

  names
}

// This chooses from the skills that the student is ready for and isn't stuck on. If all that
// they're ready for are stuck, it chooses from those with the fewest lessons taken. Among them it
// prefers a gap, and then a skill that a gap builds on. After that it takes the first of those that
// tie as least likely to be mastered.
//
// A skill's weakness is minus the natural log of its chance. The findings' own chances won't do,
// since very small ones round to 0 and would look tied. `earlier` has each skill's prerequisites,
// both direct and indirect.
pub fn choose(
  findings: [Finding],
  weaknesses: [F64],
  taken: LessonCounts,
  prerequisites: Prerequisites,
  earlier: Prerequisites,
) -> SkillIndex? {
  require findings.size == prerequisites.size, weaknesses.size == findings.size
  require earlier.size == findings.size

  claim if result is some(skill) { ready_for(skill, findings, prerequisites) }
  claim if result is none {
    every skill in 0..findings.size { not ready_for(skill, findings, prerequisites) }
  }

  claim if result is some(skill) { not has_to_wait(skill, findings, taken, prerequisites) }

  // Being listed first never beats a better lesson, and every earlier one is really worse.
  claim if result is some(skill) {
    not is_beaten(skill, findings, weaknesses, taken, prerequisites, earlier)
  }

  claim if result is some(skill) {
    every before in 0..skill {
      if ready_for(before, findings, prerequisites) {
        is_beaten(before, findings, weaknesses, taken, prerequisites, earlier)
      }
    }
  }

  due = due_lessons(findings, taken, prerequisites)
  gaps = skills_where(findings.size, skill => findings[skill].verdict == :gap)
  below_gaps = skills_below(gaps, earlier)
  choices = prefer(prefer(due, gaps), below_gaps)
  weakest(choices, weaknesses)
}

// Returns the skills that the student is ready for and isn't stuck on. If there are none, it
// returns the stuck ones that they're ready for and have had the fewest lessons on.
inline fn due_lessons(
  findings: [Finding],
  taken: LessonCounts,
  prerequisites: Prerequisites,
) -> SkillSet {
  require findings.size == prerequisites.size

  claim result < 1 << max_skills

  // The lessons that are due are those that needn't wait, and some are if any is ready.
  claim every skill in 0..max_skills {
    has(result, skill)
      == (ready_for(skill, findings, prerequisites)
        and not has_to_wait(skill, findings, taken, prerequisites))
  }

  claim if any skill in 0..max_skills { ready_for(skill, findings, prerequisites) } {
    any skill in 0..max_skills { has(result, skill) }
  }

  unshown = skills_where(findings.size, skill => findings[skill].verdict != :strength)
  ready = skills_where(findings.size, skill => is_ready(skill, unshown, prerequisites[skill]))
  stuck = skills_where(findings.size, skill => is_stuck(findings[skill], taken[skill]))
  prove every skill in 0..max_skills {
    has(ready, skill) == ready_for(skill, findings, prerequisites)
  }

  if (ready & ~stuck) != 0 { ready & ~stuck } else { least_taken(ready, taken) }
}

fn is_ready(skill: SkillIndex, unshown: SkillSet, needed: SkillSet) -> Bool {
  claim if unshown < 1 << max_skills {
    result
      == (has(unshown, skill)
        and every other in 0..max_skills { not (has(needed, other) and has(unshown, other)) })
  }

  has(unshown, skill) & ((needed & unshown) == 0)
}

// Narrows the choices to those that have had the fewest lessons.
fn least_taken(choices: SkillSet, taken: LessonCounts) -> SkillSet {
  claim result < 1 << max_skills
  claim every skill in 0..max_skills {
    has(result, skill)
      == (has(choices, skill) and every other in 0..max_skills {
        not (has(choices, other) and taken[other] < taken[skill])
      })
  }

  claim if any skill in 0..max_skills { has(choices, skill) } {
    any skill in 0..max_skills { has(result, skill) }
  }

  var fewest = Int.max_value()
  for skill, count in taken {
    if has(choices, skill) { fewest = min(fewest, count) }
  }

  skills_where(max_skills, skill => has(choices, skill) and taken[skill] == fewest)
}

// Returns the first of the choices that tie as the weakest.
inline fn weakest(choices: SkillSet, weaknesses: [F64]) -> SkillIndex? {
  require weaknesses.size <= max_skills

  claim if result is some(skill) {
    skill < weaknesses.size and has(choices, skill) and not is_outdone(skill, choices, weaknesses)
  }

  claim every skill in 0..(result else weaknesses.size) {
    if has(choices, skill) {
      result is not none and is_outdone(skill, choices, weaknesses)
    }
  }

  var highest = -F64.infinity()
  for skill, weakness in weaknesses {
    invariant every done in 0..skill {
      if has(choices, done) { not (weaknesses[done] > highest) }
    }

    invariant highest == -F64.infinity()
      or any done in 0..skill { has(choices, done) and identical(weaknesses[done], highest) }

    score = if has(choices, skill) { weakness } else { -F64.infinity() }
    highest = if score > highest { score } else { highest }
  }

  proof margin_keeps_order(highest)
  for skill, weakness in weaknesses {
    if has(choices, skill) & (not (weakness < highest - tie_margin)) { return skill }
  }

  none
}

inline fn skills_where(count: Size, is_in: pure fn(SkillIndex) -> Bool) -> SkillSet {
  require count <= max_skills

  claim result < 1 << count
  claim every skill in 0..max_skills { has(result, skill) == (skill < count and is_in(skill)) }

  var skills: SkillSet = 0
  for skill in 0..count { skills |= u16(Int(is_in(skill))) << skill }

  skills
}

inline fn skills_below(gaps: SkillSet, earlier: Prerequisites) -> SkillSet {
  claim every skill in 0..max_skills {
    has(result, skill) == any gap in 0..earlier.size { has(gaps, gap) and has(earlier[gap], skill) }
  }

  var below: SkillSet = 0
  for at, needed in earlier {
    below |= if has(gaps, at) { needed } else { 0 }
  }

  below
}

// Narrows the choices to the preferred ones, if there are any.
fn prefer(choices: SkillSet, preferred: SkillSet) -> SkillSet {
  spec is_any_preferred = any skill in 0..max_skills {
    has(choices, skill) and has(preferred, skill)
  }

  claim result <= choices
  claim if choices < 1 << max_skills {
    every skill in 0..max_skills {
      has(result, skill)
        == (has(choices, skill) and (has(preferred, skill) or not is_any_preferred))
    }
  }

  if (choices & preferred) != 0 { choices & preferred } else { choices }
}

// The rest of this file says what the claims' words mean. None of it is built.

// Whether the student has shown all of a skill's prerequisites, but not the skill itself.
pub spec fn ready_for(skill: Int, findings: [Finding], prerequisites: Prerequisites) -> Bool {
  0 <= skill < findings.size
    and findings.size == prerequisites.size
    and findings[skill].verdict != :strength
    and every other, finding in findings {
      if has(prerequisites[skill], other) { finding.verdict == :strength }
    }
}

spec fn is_below_gap(skill: SkillIndex, findings: [Finding], earlier: Prerequisites) -> Bool {
  any later, finding in findings { finding.verdict == :gap and has(earlier[later], skill) }
}

// How many lessons a skill has had if it's stuck, and otherwise 0. This checks `is_stuck`, so it
// mustn't call it.
pub spec fn lessons_if_stuck(finding: Finding, taken: Int) -> Int {
  if (finding.verdict == :gap and taken >= 3) or (finding.verdict == :undecided and taken >= 4) {
    taken
  } else {
    0
  }
}

// Whether a skill is stuck, and the student is ready for one that isn't or has had fewer lessons.
pub spec fn has_to_wait(
  skill: SkillIndex,
  findings: [Finding],
  taken: LessonCounts,
  prerequisites: Prerequisites,
) -> Bool {
  any other, finding in findings {
    ready_for(other, findings, prerequisites)
      and lessons_if_stuck(finding, taken[other]) < lessons_if_stuck(findings[skill], taken[skill])
  }
}

// Lower is better. So a stuck skill comes after all the others, and after stuck ones that have had
// fewer lessons.
spec fn priority(
  skill: SkillIndex,
  findings: [Finding],
  taken: LessonCounts,
  earlier: Prerequisites,
) -> (Int, Bool, Bool) {
  (
    lessons_if_stuck(findings[skill], taken[skill]),
    findings[skill].verdict != :gap,
    not is_below_gap(skill, findings, earlier),
  )
}

// Whether the student is ready for a lesson with a better priority than this one, or for one with
// the same priority and a chance that's lower by more than the margin.
spec fn is_beaten(
  skill: SkillIndex,
  findings: [Finding],
  weaknesses: [F64],
  taken: LessonCounts,
  prerequisites: Prerequisites,
  earlier: Prerequisites,
) -> Bool {
  own = priority(skill, findings, taken, earlier)
  any other in 0..findings.size {
    theirs = priority(other, findings, taken, earlier)
    is_weaker = weaknesses[skill] < weaknesses[other] - tie_margin
    ready_for(other, findings, prerequisites) and (theirs < own or (theirs == own and is_weaker))
  }
}

spec fn is_outdone(skill: SkillIndex, choices: SkillSet, weaknesses: [F64]) -> Bool {
  any other, weakness in weaknesses {
    has(choices, other) and weaknesses[skill] < weakness - tie_margin
  }
}
