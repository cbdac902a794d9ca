// A plain version of the package, which works on names and shares no code with it.
import skillgap { Answer, Question, Skill }

pub type Names = List<Text>

pub fn combinations(skills: [Skill]) -> List<Names> {
  var subsets: List<Names> = [[]]
  for skill in skills { subsets += subsets.map(subset => subset + [skill.name]) }
  subsets.filter(subset => {
    skills.all(skill => not subset.has(skill.name) or has_all(subset, skill.prerequisites))
  })
}

pub fn has_all(mastered: [Text], needed: [Text]) -> Bool { needed.all(name => mastered.has(name)) }

pub fn slips_and_guesses(mastered: [Text], questions: [Question], sheet: [Answer]) -> (Int, Int) {
  var slips = 0, guesses = 0
  for at, question in questions {
    is_able = has_all(mastered, question.needs)
    if is_able and sheet[at] == :wrong { slips += 1 }
    if not is_able and sheet[at] == :right { guesses += 1 }
  }

  (slips, guesses)
}
