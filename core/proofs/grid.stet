part of grid

// A set is in just one lane of one row.
proof fn one_place(set: SkillSet, row_skills: RowSkills) {
  require set < 8 << row_skills

  spec own_row = set & ((u16(1) << row_skills) - 1)
  claim own_row < 1 << row_skills and set >> row_skills < lanes
  claim every row in 0..1 << row_skills {
    every lane in 0..lanes {
      (u16(row) | (u16(lane) << row_skills) == set)
        == (row == own_row and lane == set >> row_skills)
    }
  }
}

proof fn one_lane(mask: u8, added: Int) {
  require 0 <= added < lanes

  claim every lane in 0..8 {
    ((((mask | (u8(1) << added)) >> lane) & 1) == 1) == (((mask >> lane) & 1) == 1 or lane == added)
  }
}
