// Checks a course, and prepares all that doesn't depend on the student.
part of skillgap

pub type Course {
  pub readonly skills: List<Skill>,
  pub readonly questions: List<Question>,
  pub readonly combinations: List<Combination>,
  prerequisites: Prerequisites,
  earlier: Prerequisites,  // Each skill's prerequisites, both direct and indirect.

  // What each question needs, as a set and as a cell of the grid.
  needs: List<Combination>,
  cells: List<Cell>,

  settings: Settings,
  costs: Costs,
  grid: Grid,
  plan: Plan,
  bank: Bank,
}
  claim have_own_names(@skills)
  claim @prerequisites.size == @skills.size and @needs.size == @questions.size
  claim @cells.size == @questions.size and @questions.size <= max_questions
  claim are_rising(@combinations, @skills.size) and are_within(@needs, @skills.size)
  claim are_within(@prerequisites, @skills.size) and @earlier.size == @skills.size
  claim @grid.row_skills == max(@skills.size - 3, 0)
    and @grid.is_of(@combinations)
    and @plan.is_for(@grid)
  claim are_cells_of(@cells, @needs, @grid, @combinations)
  claim @bank.sets.size == @questions.size and @skills.size < @bank.set_count == @plan.places.size
  claim 0.5 < @settings.confidence < 1.0 and 0.0 < @settings.learning_rate < 1.0

  // The masks have the skills that the course names.
  claim every at, skill in @skills { is_set_of(@prerequisites[at], skill.prerequisites, @skills) }
  claim every at, question in @questions { is_set_of(@needs[at], question.needs, @skills) }

  // A student is compared with the combinations that keep the prerequisites, and with no others.
  claim every combination in @combinations { skill_sets.keeps(combination, @prerequisites) }
  claim every combination: Combination {
    if combination < (1 << @prerequisites.size) and skill_sets.keeps(combination, @prerequisites) {
      @combinations.has(combination)
    }
  }

// Prepares a course, which any number of sheets and histories can share.
pub fn Course.new(
  skills: [Skill],
  questions: [Question],
  settings: Settings = Settings {},
) -> Course fails CourseError {
  claim if succeeds { result.skills == skills and result.questions == questions }
  claim if succeeds {
    identical(result.settings, settings)
      and identical(result.costs, Costs.of(Rates { slip: settings.slip, guess: settings.guess }))
  }

  // A rate of 0 would leave some sheets with no explanation. At a sum of 1 or more, a right answer
  // would no longer speak for the student.
  if not (settings.slip > 0.0 and settings.guess > 0.0 and settings.slip + settings.guess < 1.0) {
    fail :bad_rates
  }

  if not (0.0 < settings.learning_rate < 1.0) { fail :bad_rates }
  if not (0.5 < settings.confidence < 1.0) { fail :bad_confidence }
  if skills.size > max_skills { fail :too_many_skills(skills.size) }
  if questions.size > max_questions { fail :too_many_questions(questions.size) }
  for at, skill in skills {
    if skills[..at].any(other => other.name == skill.name) { fail :duplicate_skill(skill.name) }
  }

  prerequisites: Prerequisites = skills.map(skill => set_of(skill.prerequisites, skills))
  earlier = skill_sets.with_indirect(prerequisites)
  if skill_sets.find_circular(earlier) is some(at) { fail :circular_prerequisite(skills[at].name) }

  needs = questions.map(question => set_of(question.needs, skills))
  combinations = skill_sets.valid_combinations(prerequisites)
  rates = Rates { slip: settings.slip, guess: settings.guess }
  costs = Costs.of(rates)
  grid = Grid.new(skills.size, combinations)
  cells = cells_for(needs, grid, earlier, proof_only(combinations))

  (chosen, sets) = number_sets(cells, skills.size, grid)
  plan = Plan.new(grid, chosen)
  bank = Bank.new(sets, chosen.size, rates)
  Course {
    skills,
    questions,
    combinations,
    prerequisites,
    earlier,
    needs,
    cells,
    settings,
    costs,
    grid,
    plan,
    bank,
  }
}

fn set_of(names: [Text], skills: [Skill]) -> Combination fails CourseError {
  require skills.size <= max_skills
  proved require have_own_names(skills)

  claim if succeeds { is_set_of(result, names, skills) }

  var set: Combination = 0
  for name in names {
    at = skills.find_where(skill => skill.name == name) else fail :unknown_skill(name)
    set |= skill_sets.only(at)
  }

  set
}

// A question's cell leaves out the skills that its others imply, so that more questions share one.
fn cells_for(
  needs: [Combination],
  grid: Grid,
  earlier: Prerequisites,
  combinations: ProofOnly<List<Combination>>,
) -> List<Cell> {
  proved require every skill, implied in earlier { not skill_sets.has(implied, skill) }
  proved require every set in needs { set < 8 << grid.row_skills }
  proved require every set in combinations {
    set < 8 << grid.row_skills and skill_sets.keeps(set, earlier)
  }

  claim are_cells_of(result, needs, grid, combinations)

  cells = needs.map(set => grid.cell_of(skill_sets.without_implied(set, earlier)))
  prove every combination in combinations {
    every at, set in needs {
      ((cells[at] & ~grid.cell_of(combination)) == 0) == ((set & ~combination) == 0)
    }
  } by {
    left = skill_sets.without_implied(set, earlier)
    prove skill_sets.has_all(combination, left) == skill_sets.has_all(combination, set)
    prove ((left & ~combination) == 0) == ((set & ~combination) == 0)
    grids.cells_cover_alike(grid, combination, left)
  }

  cells
}

// A belief has a chance for the empty set, then for each skill, and then for what questions need.
// This returns those sets' cells, and the position of each question's among them.
fn number_sets(cells: [Cell], skill_count: Size, grid: Grid) -> (List<Cell>, List<u16>) {
  proved require skill_count <= grid.row_skills + 3, are_within(cells, max_skills)

  claim skill_count < result.0.size <= 1 << max_skills and are_within(result.0, max_skills)
  claim result.1.size == cells.size
    and every at, set in result.1 { set < result.0.size and result.0[set] == cells[at] }

  var numbers = Map.of_pairs([(Cell(0), u16(0))])
  for at in 0..skill_count {
    invariant are_numbered(numbers) and numbers.size == at + 1
    invariant every cell, number in numbers {
      cell == 0 or (0 < number <= at and cell == grid.cell_of(skill_sets.only(number - 1)))
    }

    proof skills_have_own_cells(grid, at)
    numbers[grid.cell_of(skill_sets.only(at))] = u16(at + 1)
  }

  var sets = List<u16>()
  sets.reserve_exact(cells.size)
  for done, cell in cells {
    invariant are_numbered(numbers) and numbers.size > skill_count and sets.size == done
    invariant every at, set in sets {
      set < numbers.size and numbers.entry_list()[set].key == cells[at]
    }

    proof few_sets(numbers)
    sets.push(numbers.get_or_insert(cell, u16(numbers.size)))
  }

  proof few_sets(numbers)
  (numbers.keys(), sets)
}
