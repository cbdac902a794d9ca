// Sets of skills as bit masks, and the combinations of skills that a student could have.

pub const max_skills = 14

// A skill's position in its course.
pub type SkillIndex = Int where 0 <= it < max_skills

// Bit i is set if the set has skill i.
pub type SkillSet = u16

// Item i is the set of skills that must be mastered before skill i.
pub type Prerequisites = List<SkillSet> where it.size <= max_skills

pub fn only(skill: SkillIndex) -> SkillSet {
  claim every other in 0..max_skills { has(result, other) == (other == skill) }

  u16(1) << skill
}

pub fn has(skills: SkillSet, skill: SkillIndex) -> Bool { ((skills >> skill) & 1) == 1 }

pub fn has_all(skills: SkillSet, needed: SkillSet) -> Bool {
  claim if result {
    every skill in 0..max_skills {
      if has(needed, skill) { has(skills, skill) }
    }
  }

  (skills & needed) == needed
}

// Whether a student lacks a skill, and has all its prerequisites.
pub fn can_learn(skills: SkillSet, skill: SkillIndex, prerequisites: Prerequisites) -> Bool {
  require skill < prerequisites.size

  // Learning never breaks a prerequisite.
  claim if result and keeps(skills, prerequisites) { keeps(skills | only(skill), prerequisites) }

  not has(skills, skill) and has_all(skills, prerequisites[skill])
}

// Returns every set of skills that keeps the prerequisites, in rising order.
pub fn valid_combinations(prerequisites: Prerequisites) -> List<SkillSet> {
  claim are_rising(result, prerequisites.size)
  claim every combination in result { keeps(combination, prerequisites) }
  claim every combination: SkillSet {
    if combination < (1 << prerequisites.size) and keeps(combination, prerequisites) {
      result.has(combination)
    }
  }

  var valid = List<SkillSet>()
  for number in 0..1 << prerequisites.size {
    combination = u16(number)
    if is_valid(combination, prerequisites) { valid.push(combination) }
  }

  valid
}

fn is_valid(combination: SkillSet, prerequisites: Prerequisites) -> Bool {
  claim result == keeps(combination, prerequisites)

  for skill, needed in prerequisites {
    if not has_all(combination, needed) and has(combination, skill) { return false }
  }

  true
}

// Adds to each skill's prerequisites their own prerequisites, and so on.
pub fn with_indirect(prerequisites: Prerequisites) -> Prerequisites {
  claim result.size == prerequisites.size
  claim every combination: SkillSet {
    if keeps(combination, prerequisites) { keeps(combination, result) }
  }

  var earlier = prerequisites
  for middle in 0..earlier.size {
    for skill in 0..earlier.size {
      if has(earlier[skill], middle) { earlier[skill] |= earlier[middle] }
    }
  }

  earlier
}

// Drops from a set the skills that its others build on, directly or not. The same combinations have
// all of what's left.
pub fn without_implied(skills: SkillSet, earlier: Prerequisites) -> SkillSet {
  proved require every skill, implied in earlier { not has(implied, skill) }

  claim result <= skills
  claim every combination: SkillSet {
    if keeps(combination, earlier) { has_all(combination, result) == has_all(combination, skills) }
  }

  var left = skills
  for skill, implied in earlier {
    invariant every combination: SkillSet {
      if keeps(combination, earlier) { has_all(combination, left) == has_all(combination, skills) }
    }

    if has(left, skill) { left &= ~implied }
  }

  left
}

// Returns a skill that comes before itself, if there is one. `earlier` has each skill's
// prerequisites, both direct and indirect.
pub fn find_circular(earlier: Prerequisites) -> SkillIndex? {
  claim if result is some(skill) {
    skill < earlier.size
  } else {
    every skill, implied in earlier { not has(implied, skill) }
  }

  for skill, implied in earlier {
    if has(implied, skill) { return skill }
  }

  none
}

// Whether each skill in the combination comes with all of its prerequisites.
pub spec fn keeps(combination: SkillSet, prerequisites: Prerequisites) -> Bool {
  every skill, needed in prerequisites {
    if has(combination, skill) { (needed & ~combination) == 0 }
  }
}

// Whether these sets only have the first `skill_count` skills.
pub spec fn are_within(sets: [SkillSet], skill_count: Int) -> Bool {
  0 <= skill_count <= max_skills and every set in sets { set < 1 << skill_count }
}

// Whether they're also in rising order, with none repeated.
pub spec fn are_rising(sets: [SkillSet], skill_count: Int) -> Bool {
  are_within(sets, skill_count) and every at in 1..sets.size { sets[at - 1] < sets[at] }
}
