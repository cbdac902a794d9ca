// Lays out a course's combinations for vector code.
//
// A row holds the eight sets that differ only in the course's last three skills, one in each lane.
// Its number is the set of the other skills. A block is the sixteen rows that differ only in the
// first four.
import ./skill_sets { SkillSet, are_within, max_skills }

part proofs/grid

pub const lanes = 8
pub const rows_per_block = 16
pub const max_rows = 2048

pub type Row = [F64; 8]
pub type Block = [Row; 16]
pub type RowIndex = Int where 0 <= it < max_rows
pub type RowNumber = u16 where it < max_rows
pub type Lane = u16 where it < lanes
pub type BlockNumber = u8 where it < 128

// A set's place in the grid: its row, followed by three bits for its lane. That only moves its bits
// around, so one cell covers another's bits exactly when its set has all of the other's skills.
pub type Cell = u16

pub type Grid {
  // How many skills a row's number has.
  pub readonly row_skills: RowSkills,

  // Bit k of item r says whether lane k of row r is a combination.
  valid: [u8; 2048],

  // The blocks and the rows that have any combination, in rising order.
  pub readonly blocks: List<BlockNumber>,
  pub readonly filled_rows: List<RowNumber>,

  // Rows have the same shape if the same lanes of theirs are combinations. Shapes are numbered from
  // 1, and a row with no combination has 0.
  pub readonly shapes: [u16; 2048],
  pub readonly shape_count: Size,

  // Whether any of the filled rows has a lane that isn't a combination.
  pub readonly has_holes: Bool,

  // Item n is the prior for a row whose number has n skills.
  pub readonly priors: [Row; 12],
}
  claim are_rows_listed(@valid, 1 << @row_skills, @filled_rows)
  claim are_blocks_listed(@valid, 1 << @row_skills, @blocks)
  claim every row in 0..max_rows { @valid[row] == 0 or row < 1 << @row_skills }
  claim @shape_count <= max_rows
  claim every row in 0..max_rows {
    @shapes[row] <= @shape_count and (@shapes[row] == 0) == (@valid[row] == 0)
  }
  claim every row in 0..max_rows {
    every other in 0..max_rows {
      @shapes[row] != @shapes[other] or @valid[row] == @valid[other]
    }
  }
  claim @has_holes or every row in 0..max_rows { @valid[row] is 0 | 255 }

spec fn are_rows_listed(valid: [u8; 2048], end: Int, rows: [RowNumber]) -> Bool {
  rows.size <= end <= max_rows
    and (every row in rows { row < end and valid[row] != 0 })
    and every row in 0..end { valid[row] == 0 or rows.has(u16(row)) }
}

spec fn are_blocks_listed(valid: [u8; 2048], end: Int, blocks: [BlockNumber]) -> Bool {
  end <= max_rows
    and (every at, block in blocks { at <= block and Int(block) * rows_per_block < end })
    and (every at in 1..blocks.size { blocks[at - 1] < blocks[at] })
    and every row in 0..end { valid[row] == 0 or blocks.has(u8(row / rows_per_block)) }
}

// Whether this lane of this row is a combination.
pub spec fn Grid.has(self, row: Int, lane: Int) -> Bool {
  0 <= row < max_rows and 0 <= lane < lanes and ((@valid[row] >> lane) & 1) == 1
}

// Whether the grid has these combinations, and no others.
pub spec fn Grid.is_of(self, combinations: [SkillSet]) -> Bool {
  every row in 0..max_rows {
    every lane in 0..lanes {
      @has(row, lane) == (row < 1 << @row_skills and combinations.has(@set_at(u16(row), u16(lane))))
    }
  }
}

type RowSkills = Int where 0 <= it <= max_skills - 3

pub fn Grid.new(skill_count: Size, combinations: [SkillSet]) -> Grid {
  require skill_count <= max_skills
  proved require are_within(combinations, skill_count)

  claim result.row_skills == max(skill_count - 3, 0)
  claim result.is_of(combinations)

  row_skills = max(skill_count - 3, 0)
  valid = lanes_of(combinations, row_skills)
  var blocks = List<BlockNumber>(), filled_rows = List<RowNumber>()
  var shapes = [u16(0); 2048], masks = List<u8>()
  for row in 0..1 << row_skills {
    invariant every r in 0..max_rows {
      if r < row and valid[r] != 0 {
        0 < shapes[r] <= masks.size and masks[shapes[r] - 1] == valid[r]
      } else {
        shapes[r] == 0
      }
    }

    if valid[row] == 0 { continue }
    block = u8(row / rows_per_block)
    if blocks.last() != block { blocks.push(block) }
    filled_rows.push(u16(row))
    shape = masks.find(valid[row]) else masks.size
    if shape == masks.size { masks.push(valid[row]) }
    shapes[row] = u16(shape + 1)
  }

  priors = priors_of(combinations)
  Grid {
    row_skills,
    valid,
    blocks,
    filled_rows,
    shapes,
    shape_count: masks.size,
    has_holes: masks != [255],
    priors,
  }
}

// Returns, for each row, a mask of the lanes that are combinations.
inline fn lanes_of(combinations: [SkillSet], row_skills: RowSkills) -> [u8; 2048] {
  proved require are_within(combinations, row_skills + 3)

  claim are_lanes_of(result, combinations, row_skills)
  claim every row in 0..max_rows { result[row] == 0 or row < 1 << row_skills }

  var valid = [u8(0); 2048]
  for done, combination in combinations {
    invariant are_lanes_of(valid, combinations[..done], row_skills)

    proof one_place(combination, row_skills)
    valid[combination & ((u16(1) << row_skills) - 1)] |= u8(1) << (combination >> row_skills)
  }

  valid
}

spec fn are_lanes_of(valid: [u8; 2048], combinations: [SkillSet], row_skills: RowSkills) -> Bool {
  every row in 0..1 << row_skills {
    every lane in 0..lanes {
      (((valid[row] >> lane) & 1) == 1) == combinations.has(u16(row) | (u16(lane) << row_skills))
    }
  }
}

// Returns a mask of the lanes of a row that are combinations.
pub fn Grid.valid_in(self, row: RowIndex) -> u8 { @valid[row] }

pub fn Grid.cell_of(self, set: SkillSet) -> Cell {
  claim if set < 8 << @row_skills { result < 8 << @row_skills }

  ((set & ((u16(1) << @row_skills) - 1)) << 3) | (set >> @row_skills)
}

pub fn Grid.set_at(self, row: u16, lane: Lane) -> SkillSet { row | (lane << @row_skills) }

// Returns how likely a combination is before any answers, up to a common factor.
pub fn Grid.prior_of(self, set: SkillSet) -> F64 {
  proved require set < 1 << max_skills

  // Only its number of skills matters, so any three of them can stand for the lane.
  @priors[(set >> 3).count_ones()][set & 7]
}

// Returns how likely each combination is before any answers, up to a common factor.
//
// Every number of mastered skills is equally likely, and so is every combination of that size. If
// all combinations were equal, a skill that 13 others build on would start at 8,192 to 1, and four
// wrong answers wouldn't dent that. This way no skill starts at better or worse than 14 to 1.
fn priors_of(combinations: [SkillSet]) -> [Row; 12] {
  var of_size = [0; 17]
  for combination in combinations { of_size[combination.count_ones()] += 1 }

  var priors = [[0.0; 8]; 12]
  for size in 0..12 {
    for lane in 0..lanes {
      count = of_size[size + u8(lane).count_ones()]
      if count > 0 { priors[size][lane] = 1.0 / F64(count) }
    }
  }

  priors
}
