// Lays out a course's combinations for vector code.
//
// A row holds the eight sets that differ only in the course's last three skills, one in each lane.
// Its number is the set of the other skills. A block is the sixteen rows that differ only in the
// first four. Blocks that have no combination are left out.
import ./skill_sets { SkillSet, max_skills }

pub const lanes = 8
pub const rows_per_block = 16

pub type Row = [F64; 8]
pub type Block = [Row; 16]

// A set's place in the grid: its row, followed by three bits for its lane. That only moves its bits
// around, so one cell covers another's bits exactly when its set has all of the other's skills.
pub type Cell = u16

pub type Grid {
  // How many skills a row's number has.
  pub readonly row_skills: RowSkills,

  // The rows of the blocks that are kept, in rising order. For each, bit k of `valid` says whether
  // lane k is a combination.
  pub readonly rows: List<u16>,
  pub readonly valid: List<u8>,

  // Item n is the prior for a row whose number has n skills.
  pub readonly priors: [Row; 12],
}

type RowSkills = Int where 0 <= it <= max_skills - 3

pub fn Grid.new(skill_count: Size, combinations: [SkillSet]) -> Grid {
  require skill_count <= max_skills

  var grid = Grid {
    row_skills: max(skill_count - 3, 0),
    rows: [],
    valid: [],
    priors: priors_of(combinations),
  }

  var valid = List.filled(max(1 << grid.row_skills, rows_per_block), u8(0))
  for combination in combinations {
    cell = grid.cell_of(combination)
    valid[cell >> 3] |= u8(1) << (cell & 7)
  }

  for first in 0..valid.size by rows_per_block {
    block = valid[first..first + rows_per_block]
    if block.all(row => row == 0) { continue }
    for row in first..first + rows_per_block { grid.rows.push(u16(row)) }
    grid.valid.extend(block)
  }

  grid
}

pub fn Grid.cell_of(self, set: SkillSet) -> Cell {
  ((set & ((u16(1) << @row_skills) - 1)) << 3) | (set >> @row_skills)
}

pub fn Grid.set_at(self, row: u16, lane: u16) -> SkillSet { row | (lane << @row_skills) }

// Returns how likely each combination is before any answers, up to a common factor.
//
// Every number of mastered skills is equally likely, and so is every combination of that size. If
// all combinations were equal, a skill that 13 others build on would start at 8,192 to 1, and four
// wrong answers wouldn't dent that. This way no skill starts at better or worse than 14 to 1.
fn priors_of(combinations: [SkillSet]) -> [Row; 12] {
  var of_size = [0; 17]
  for combination in combinations { of_size[combination.count_ones()] += 1 }

  var priors = [[0.0; 8]; 12]
  for size in 0..12 {
    for lane in 0..lanes {
      count = of_size[size + u8(lane).count_ones()]
      if count > 0 { priors[size][lane] = 1.0 / F64(count) }
    }
  }

  priors
}
