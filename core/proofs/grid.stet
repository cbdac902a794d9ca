part of grid

// A set is in just one lane of one row.
proof fn one_place(set: SkillSet, row_skills: RowSkills) {
  require set < 8 << row_skills

  spec own_row = set & ((u16(1) << row_skills) - 1)
  claim own_row < 1 << row_skills and set >> row_skills < lanes
  claim every row in 0..1 << row_skills {
    every lane in 0..lanes {
      (u16(row) | (u16(lane) << row_skills) == set)
        == (row == own_row and lane == set >> row_skills)
    }
  }
}

// A set's cell is a lane of a row, and `set_at` gives the set back.
pub proof fn has_a_cell(grid: Grid, set: SkillSet) {
  require set < 8 << grid.row_skills

  spec cell = grid.cell_of(set)
  claim cell < 8 << grid.row_skills and cell / 8 < 1 << grid.row_skills and cell < max_rows * lanes
  claim grid.set_at(cell / 8, cell % 8) == set
}

pub proof fn has_a_set(grid: Grid, row: Int, lane: Int) {
  require 0 <= row < 1 << grid.row_skills, 0 <= lane < lanes

  claim grid.cell_of(grid.set_at(u16(row), u16(lane))) == row * lanes + lane
}

// One cell covers another's bits exactly when its set has all of the other's skills.
pub proof fn cells_cover_alike(grid: Grid, set: SkillSet, needs: SkillSet) {
  require set < 8 << grid.row_skills, needs < 8 << grid.row_skills

  claim ((grid.cell_of(needs) & ~grid.cell_of(set)) == 0) == ((needs & ~set) == 0)
}
