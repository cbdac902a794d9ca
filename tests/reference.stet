// The package's arithmetic as it was before it was tuned, one number at a time and in the same
// order. The package has to agree with it to the last bit, so that tuning changes no report.
import skillgap { Answer, Comparison, Course, Finding, NextQuestion, Report, Settings, Verdict }

fn set_of(names: [Text], course: Course) -> u16 {
  var set: u16 = 0
  for at, skill in course.skills {
    if names.has(skill.name) { set |= u16(1) << at }
  }

  set
}

fn has(set: u16, skill: Int) -> Bool { ((set >> skill) & 1) == 1 }

pub fn compare(course: Course, sheet: [Answer]) -> Comparison {
  var wrong = List<u16>(), right = List<u16>()
  for at, question in course.questions {
    if sheet[at] == :wrong { wrong.push(set_of(question.needs, course)) }
    if sheet[at] == :right { right.push(set_of(question.needs, course)) }
  }

  Comparison {
    slips: course.combinations.map(skills => u32(wrong.count(needs => (needs & ~skills) == 0))),
    guesses: course.combinations.map(skills => u32(right.count(needs => (needs & ~skills) != 0))),
  }
}

pub fn diagnose(course: Course, settings: Settings, sheet: [Answer]) -> Report {
  combinations = course.combinations
  counts = compare(course, sheet)
  per_slip = (1.0 - settings.guess).ln() - settings.slip.ln()
  per_guess = (1.0 - settings.slip).ln() - settings.guess.ln()
  misfits = List.filled_by(combinations.size, at => {
    per_slip * F64(counts.slips[at]) + per_guess * F64(counts.guesses[at])
  })

  var sums = List.filled(1 << course.skills.size, 0.0)
  for at, weight in weights(combinations, misfits) { sums[combinations[at]] = weight }
  for skill in 0..course.skills.size {
    for set in 0..sums.size {
      if not has(u16(set), skill) { sums[set] += sums[set + (1 << skill)] }
    }
  }

  var best = List<u16>()
  worst_of_best = least(misfits) * (1.0 + 1e-12)
  for at, misfit in misfits {
    if misfit <= worst_of_best { best.push(combinations[at]) }
  }

  margin = settings.confidence * 1e-9
  findings = List.filled_by(course.skills.size, skill => {
    chance = sums[1 << skill] / sums[0]
    var verdict = Verdict.undecided
    if settings.confidence - chance <= margin and best.all(each => has(each, skill)) {
      verdict = :strength
    } else if settings.confidence - (1.0 - chance) <= margin
        and not best.any(each => has(each, skill)) {
      verdict = :gap
    }

    Finding { skill: course.skills[skill].name, verdict, chance }
  })

  weaknesses = List.filled_by(findings.size, skill => {
    if findings[skill].chance >= 1e-250 { return -findings[skill].chance.ln() }
    with_skill = List.filled_by(misfits.size, at => {
      if has(combinations[at], skill) { misfits[at] } else { F64.infinity() }
    })

    (least(with_skill) - least(misfits)) - (weights(combinations, with_skill).sum() / sums[0]).ln()
  })

  bits = List<F64?>.filled_by(sheet.size, at => {
    if sheet[at] != :unanswered { return none }
    revealed = expected_bits(sums[set_of(course.questions[at].needs, course)] / sums[0], settings)
    if revealed >= 1e-12 { revealed } else { none }
  })

  Report {
    findings,
    lesson: lesson(course, findings, weaknesses).map(at => findings[at]),
    next_question: first_of_best(bits, 1e-12).map(index => {
      NextQuestion { index, bits: bits[index] else panic("the winner has a score") }
    }),
  }
}

fn least(misfits: [F64]) -> F64 {
  misfits.min() else panic("the empty combination is always valid")
}

fn weights(combinations: [u16], misfits: [F64]) -> List<F64> {
  var of_size = [0; 17]
  for combination in combinations { of_size[combination.count_ones()] += 1 }
  lowest = least(misfits)
  List.filled_by(misfits.size, at => {
    1.0 / F64(of_size[combinations[at].count_ones()]) * (lowest - misfits[at]).exp()
  })
}

fn lesson(course: Course, findings: [Finding], weaknesses: [F64]) -> Int? {
  prerequisites = course.skills.map(skill => set_of(skill.prerequisites, course))
  var strengths: u16 = 0, below_gaps: u16 = 0
  for _ in findings {
    for skill, finding in findings {
      if finding.verdict == :strength { strengths |= u16(1) << skill }
      if finding.verdict == :gap or has(below_gaps, skill) { below_gaps |= prerequisites[skill] }
    }
  }

  priorities = List<Int?>.filled_by(findings.size, skill => {
    if has(strengths, skill) or (prerequisites[skill] & ~strengths) != 0 { return none }
    2 * Int(findings[skill].verdict == :gap) + Int(has(below_gaps, skill))
  })

  highest = try priorities.filter_map(priority => priority).max()
  scores = List<F64?>.filled_by(findings.size, skill => {
    if priorities[skill] == highest { weaknesses[skill] } else { none }
  })

  first_of_best(scores, 1e-9)
}

fn first_of_best(scores: [F64?], margin: F64) -> Int? {
  highest = try scores.filter_map(score => score).max()
  scores.find_where(score => score is some(value) and value >= highest - margin)
}

fn expected_bits(able: F64, settings: Settings) -> F64 {
  right = able * (1.0 - settings.slip) + (1.0 - able) * settings.guess
  entropy(right) - able * entropy(settings.slip) - (1.0 - able) * entropy(settings.guess)
}

fn entropy(chance: F64) -> F64 {
  if chance <= 0.0 or chance >= 1.0 { return 0.0 }
  -chance * chance.log2() - (1.0 - chance) * (1.0 - chance).log2()
}
