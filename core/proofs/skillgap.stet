part of skillgap

// Counting among the marks is the same as counting on the sheet.
proof fn counts_of_marks(set: Combination, sheet: [Answer], needs: [Combination], end: Int) {
  require sheet.size == needs.size, 0 <= end <= sheet.size

  spec positions = range_list(0, end)
  spec wrong = sheets.needs_among(positions, :wrong, sheet, needs)
  spec right = sheets.needs_among(positions, :right, sheet, needs)
  claim positions.count(at => sheet[at] == :wrong and (needs[at] & ~set) == 0)
    == counting.plain_count(wrong, set)
  claim positions.count(at => sheet[at] == :right and (needs[at] & ~set) != 0)
    == right.size - counting.plain_count(right, set)

  if end > 0 { counts_of_marks(set, sheet, needs, end - 1) }
}

// Whether a combination's cell covers a question's exactly when it has the question's skills.
spec fn are_cells_of(
  cells: [Cell],
  needs: [Combination],
  grid: Grid,
  combinations: [Combination],
) -> Bool {
  cells.size == needs.size
    and are_within(cells, grid.row_skills + 3)
    and every combination in combinations {
      every at, set in needs {
        ((cells[at] & ~grid.cell_of(combination)) == 0) == ((set & ~combination) == 0)
      }
    }
}

spec fn Course.has_marks(self, sheet: [Answer], marks: Marks) -> Bool {
  sheet.size == @cells.size
    and marks.wrong == sheets.needs_of(:wrong, sheet, @cells)
    and marks.right == sheets.needs_of(:right, sheet, @cells)
}

// Combinations that have the skills for the same answered questions have the same counts.
proof fn same_counts(
  sheet: [Answer],
  set: Combination,
  needs: [Combination],
  other: Combination,
  other_needs: [Combination],
) {
  require sheet.size == needs.size == other_needs.size
  require every at, answer in sheet {
    if answer is :right | :wrong {
      ((needs[at] & ~set) == 0) == ((other_needs[at] & ~other) == 0)
    }
  }

  claim plain_slips(set, sheet, needs) == plain_slips(other, sheet, other_needs)
  claim plain_guesses(set, sheet, needs) == plain_guesses(other, sheet, other_needs)
}

// Each combination is in the grid, where it has its plain counts.
proof fn counts_in_grid(course: Course, sheet: [Answer], marks: Marks, set: Combination) {
  require course.has_marks(sheet, marks), course.combinations.has(set)

  spec cell = course.grid.cell_of(set)
  claim course.grid.has(cell / 8, cell % 8) and course.grid.set_at(cell / 8, cell % 8) == set
  claim belief.slips_at(cell / 8, cell % 8, marks) == plain_slips(set, sheet, course.needs)
  claim belief.guesses_at(cell / 8, cell % 8, marks) == plain_guesses(set, sheet, course.needs)

  grids.has_a_cell(course.grid, set)
  counts_of_marks(cell, sheet, course.cells, sheet.size)
  same_counts(sheet, set, course.needs, cell, course.cells)
}

proof fn an_expert_never_guesses(course: Course, sheet: [Answer], marks: Marks) {
  require course.has_marks(sheet, marks)

  claim short_sheets.needs_no_guesses(course.grid, marks)

  expert = u16((1 << course.skills.size) - 1)
  prove every set in course.needs { (set & ~expert) == 0 }
  counts_in_grid(course, sheet, marks, expert)
  prove plain_guesses(expert, sheet, course.needs) == 0
}

// A combination that fits best among the course's does so among the grid's.
proof fn best_in_grid(course: Course, sheet: [Answer], marks: Marks, best: Combination) {
  require course.has_marks(sheet, marks),
    course.combinations.has(best),
    course.fits_best(best, sheet)

  spec cell = course.grid.cell_of(best)
  claim belief.is_best(cell / 8, cell % 8, course.grid, course.costs, marks)
  claim course.grid.set_at(cell / 8, cell % 8) == best

  counts_in_grid(course, sheet, marks, best)
  prove every row in 0..grids.max_rows {
    every lane in 0..grids.lanes {
      if course.grid.has(row, lane) {
        verdicts.fits_best(
          course.misfit(best, sheet),
          belief.misfit_at(row, lane, course.costs, marks),
        )
      }
    }
  } by {
    other = course.grid.set_at(u16(row), u16(lane))
    grids.has_a_set(course.grid, row, lane)
    counts_in_grid(course, sheet, marks, other)
    prove identical(course.misfit(other, sheet), belief.misfit_at(row, lane, course.costs, marks))
  }
}

// So best fits that have all of the grid's have all of the course's.
proof fn best_fits_are_found(course: Course, sheet: [Answer], marks: Marks, found: BestFits) {
  require course.has_marks(sheet, marks)
  require belief.has_every_best(found, course.grid, course.costs, marks)

  claim every best in course.combinations {
    if course.fits_best(best, sheet) { verdicts.is_within(best, found) }
  } by {
    best_in_grid(course, sheet, marks, best)
  }
}

// A combination that expects the same answers as a best fit is one too.
proof fn same_answers_fit_alike(course: Course, sheet: [Answer]) {
  require sheet.size == course.questions.size

  claim every best in course.combinations {
    every other in course.combinations {
      if course.fits_best(best, sheet) and answer_alike(best, other, sheet, course.needs) {
        course.fits_best(other, sheet)
      }
    }
  } by {
    same_counts(sheet, best, course.needs, other, course.needs)
  }
}

// Whether each cell has its own position as its number.
spec fn are_numbered(numbers: Map<Cell, u16>) -> Bool {
  every at, entry in numbers.entry_list() { entry.value == at and entry.key < 1 << max_skills }
}

proof fn few_sets(numbers: Map<Cell, u16>) {
  require are_numbered(numbers)

  claim numbers.size <= 1 << max_skills

  pigeonhole_in_range(numbers.entry_list(), entry => Int(entry.key), 0, 1 << max_skills)
}

proof fn skills_have_own_cells(grid: Grid, skill: Int) {
  require 0 <= skill < grid.row_skills + 3

  spec cell = grid.cell_of(skill_sets.only(skill))
  claim 0 < cell < 1 << max_skills
  claim every earlier in 0..skill { grid.cell_of(skill_sets.only(earlier)) != cell }
}

proof fn misfit_is_a_number(course: Course, sheet: [Answer], set: Combination) {
  require sheet.size == course.questions.size, has_sane_costs(course)

  claim 0.0 <= course.misfit(set, sheet) <= course.misfit(set, sheet) * (1.0 + 1e-12)
}

// Returns one of the first `end` combinations that has the least misfit.
spec fn least_misfit_among(course: Course, sheet: [Answer], end: Int) -> Combination {
  require sheet.size == course.questions.size,
    has_sane_costs(course),
    0 < end <= course.combinations.size

  claim course.combinations.has(result)
  claim every at in 0..end {
    course.misfit(result, sheet) <= course.misfit(course.combinations[at], sheet)
  }

  last = course.combinations[end - 1]
  proof misfit_is_a_number(course, sheet, last)
  if end == 1 { return last }
  best = least_misfit_among(course, sheet, end - 1)
  if course.misfit(best, sheet) <= course.misfit(last, sheet) { best } else { last }
}

proof fn some_combination_fits_best(course: Course, sheet: [Answer]) {
  require sheet.size == course.questions.size, has_sane_costs(course)

  claim any best in course.combinations { course.fits_best(best, sheet) }

  prove skill_sets.keeps(0, course.prerequisites)

  best = least_misfit_among(course, sheet, course.combinations.size)
  prove every other in course.combinations {
    course.misfit(best, sheet) <= course.misfit(other, sheet) * (1.0 + 1e-12)
  }
}
