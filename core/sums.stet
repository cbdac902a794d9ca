// Adds up, for each of some chosen sets, the weights of the combinations that have all its skills.
//
// The plain way makes one pass for each skill, which adds to every set without that skill the set
// with it. This makes the same additions in the same order, so it rounds the same. But it makes up
// to four passes at a time in registers, and only keeps the sums that a chosen set will need.
import cpu/simd
import ./grid { Block, Cell, Grid, Row, lanes, max_rows, rows_per_block }

part proofs/sums

// A group is the eight blocks that differ only in the fifth, sixth and seventh skills. Its blocks
// are at `start..end` among the grid's, and it lacks those in `missing`.
data Group { start: u8, end: u8, missing: u8 }

// From its lowest bit up, a cell has three bits for its lane, seven for its row among a group's
// 128, and four for its group.
fn lane_of(cell: Cell) -> u16 { cell & 7 }
fn row_in_group(cell: Cell) -> u16 { (cell >> 3) & 127 }
fn group_of(cell: Cell) -> u16 { cell >> 10 }

// Says which sums of a group to keep: row `row` of each block in the mask `blocks`.
data Kept { row: u8, blocks: u8 }

pub type FirstRow = Int where 0 <= it <= max_rows - rows_per_block

pub type Plan {
  groups: List<Group>,
  kept_of_group: List<Kept>,

  // For each row that's kept of a group, a mask of the groups whose sums are kept in the end.
  kept_of_all: List<u16>,

  // Where each of the 16 groups' kept rows start. A missing group has a run of zeros.
  group_starts: [u16; 16],

  // Where each chosen set is among the rows that are kept in the end, counted in lanes.
  pub readonly places: List<u16>,
}
  claim @groups.size <= 16 and @kept_of_all.size == rows_kept(@kept_of_group) <= 128
  claim every start in @group_starts {
    start + @kept_of_all.size <= run_count(@groups.size) * @kept_of_all.size
  }
  claim every place in @places { place >> 3 < sums_kept(@kept_of_all) }

// Whether the plan's groups are among this grid's blocks.
pub spec fn Plan.is_for(self, grid: Grid) -> Bool { are_groups_of(@groups, grid.blocks.size) }

pub fn Plan.new(grid: Grid, chosen: [Cell]) -> Plan {
  proved require every cell in chosen { cell < max_rows * lanes }

  claim result.is_for(grid) and result.places.size == chosen.size

  (groups, numbers) = groups_of(grid)

  // Item r is a mask of the groups in which row r is wanted.
  var wanted = [u16(0); 128]
  for done, cell in chosen {
    invariant every earlier in chosen[..done] {
      has_bit(wanted[row_in_group(earlier)], group_of(earlier))
    }

    wanted[row_in_group(cell)] |= u16(1) << group_of(cell)
  }

  (kept_of_group, kept_of_all, first_place) = rows_to_keep(wanted)
  var group_starts = [u16(0); 16]
  for number in 0..16 {
    run = numbers.find(u8(number)) else numbers.size
    group_starts[number] = u16(run * kept_of_all.size)
  }

  count: ProofOnly<Int> = proof_only(sums_kept(kept_of_all))
  places = chosen.map(cell => place_of(cell, wanted, first_place, count))
  Plan { groups, kept_of_group, kept_of_all, group_starts, places }
}

// Returns the groups that have any of a grid's blocks, and their numbers.
fn groups_of(grid: Grid) -> (List<Group>, List<u8>) {
  claim result.0.size == result.1.size <= 16 and are_groups_of(result.0, grid.blocks.size)
  claim result.1.size < 16 or every number in 0..16 { result.1[number] == number }

  var groups = List<Group>(), numbers = List<u8>()
  for at, block in grid.blocks {
    invariant groups.size == numbers.size and are_groups_of(groups, at)
    invariant if at == 0 { numbers.size == 0 } else { numbers.last() == grid.blocks[at - 1] / 8 }
    invariant every i, number in numbers {
      i <= number <= numbers[numbers.size - 1] - (numbers.size - 1 - i)
    }

    if numbers.last() != block / 8 {
      numbers.push(block / 8)
      groups.push(Group { start: u8(at), end: u8(at), missing: 255 })
    }

    edit group = groups[groups.size - 1]
    group.end += 1
    group.missing &= ~(u8(1) << (block % 8))
  }

  (groups, numbers)
}

// Returns what to keep of each group and of them all, and where each row's kept sums start.
fn rows_to_keep(wanted: [u16; 128]) -> (List<Kept>, List<u16>, [Int; 128]) {
  claim result.1.size == rows_kept(result.0) <= 128 and sums_kept(result.1) <= max_rows
  claim every row in 0..128 { has_room(row, wanted, result.2, sums_kept(result.1)) }

  var kept_of_group = List<Kept>(), kept_of_all = List<u16>(), first_place = [0; 128], count = 0
  for row in 0..rows_per_block {
    invariant count == sums_kept(kept_of_all) and 0 <= count <= 16 * kept_of_all.size

    var blocks: u8 = 0
    for block in 0..8 {
      invariant blocks < 1 << block and kept_of_all.size <= 8 * row + block
      invariant kept_of_all.size == rows_kept(kept_of_group) + blocks.count_ones()
      invariant count == sums_kept(kept_of_all) and 0 <= count <= 16 * kept_of_all.size
      invariant every r in 0..128 {
        if r % 16 < row or (r % 16 == row and r / 16 < block) {
          has_room(r, wanted, first_place, count)
        }
      }

      in_group = block * rows_per_block + row
      if wanted[in_group] == 0 { continue }
      blocks |= u8(1) << block
      kept_of_all.push(wanted[in_group])
      first_place[in_group] = count
      count += wanted[in_group].count_ones()
    }

    if blocks != 0 { kept_of_group.push(Kept { row: u8(row), blocks }) }
  }

  (kept_of_group, kept_of_all, first_place)
}

// Returns where a wanted cell is among the `count` rows that are kept in the end, counted in lanes.
fn place_of(cell: Cell, wanted: [u16; 128], first_place: [Int; 128], count: ProofOnly<Int>) -> u16 {
  proved require cell < max_rows * lanes, has_bit(wanted[row_in_group(cell)], group_of(cell))
  proved require count <= max_rows, has_room(row_in_group(cell), wanted, first_place, count)

  claim result >> 3 < count

  in_group = row_in_group(cell)
  earlier = wanted[in_group] & ((u16(1) << group_of(cell)) - 1)
  prove earlier.count_ones() < wanted[in_group].count_ones()
  u16((first_place[in_group] + earlier.count_ones()) * lanes + Int(lane_of(cell)))
}

// Returns a sum for each chosen set. A combination's weight is its prior times its likelihood, and
// `likelihoods_at` gives those for the block that starts at some row.
pub inline fn Plan.add_up(self, grid: Grid, likelihoods_at: fn(FirstRow) -> Block) -> List<F64> {
  proved require @is_for(grid)

  claim result.size == @places.size

  var of_groups = List<Row>()
  of_groups.reserve_exact((@groups.size + 1) * @kept_of_all.size)

  var blocks = [[[0.0; 8]; 16]; 8], zeroed: u8 = 255
  for done, group in @groups {
    invariant of_groups.size == done * @kept_of_all.size

    for number in grid.blocks[group.start..group.end] {
      size = number.count_ones()
      var rows = likelihoods_at(Int(number) * rows_per_block)
      for row in 0..16 {
        for k in 0..lanes { rows[row][k] *= grid.priors[size + u8(row).count_ones()][k] }
      }

      sum_rows(edit rows)
      for row in 0..16 { blocks[number & 7][row] = rows[row] }
    }

    var stale = group.missing & ~zeroed
    while stale != 0 {
      for row in 0..16 { blocks[stale.trailing_zeros() & 7][row] = [0.0; 8] }
      stale &= stale - 1
    }

    zeroed = group.missing
    spec start = of_groups.size
    for at, kept in @kept_of_group {
      invariant of_groups.size == start + rows_kept(@kept_of_group[..at])

      var rows = [[0.0; 8]; 8]
      for block in 0..8 { rows[block] = blocks[block][kept.row & 15] }
      sum_rows(edit rows)
      spec before = of_groups.size
      for block in 0..8 {
        invariant of_groups.size == before + ones_below(kept.blocks, block)

        proof next_bit(kept.blocks, block)
        if (kept.blocks & (u8(1) << block)) != 0 { of_groups.push(rows[block]) }
      }
    }
  }

  if @groups.size < 16 { of_groups.grow_by(@kept_of_all.size, [0.0; 8]) }
  @add_up_groups(of_groups)
}

simd fn Plan.add_up_groups(self, of_groups: [Row]) -> List<F64> {
  proved require of_groups.size == run_count(@groups.size) * @kept_of_all.size

  claim result.size == @places.size

  simd.enable_gathers()

  var totals = List<Row>()
  totals.reserve_exact(min(@places.size, 2048))
  for at, kept in @kept_of_all {
    invariant totals.size == sums_kept(@kept_of_all[..at]) <= 16 * at

    // A small course has only the first group, and then there's nothing to add to it.
    if kept == 1 and @groups.size == 1 {
      totals.push(sum_lanes(of_groups[at]))
      continue
    }

    var rows = [[0.0; 8]; 16]
    for group in 0..16 { rows[group] = of_groups[Int(@group_starts[group]) + at] }
    sum_rows(edit rows)
    spec before = totals.size
    for group in 0..16 {
      invariant totals.size == before + ones_below(kept, group) <= before + group

      proof next_bit(kept, group)
      if (kept & (u16(1) << group)) != 0 { totals.push(sum_lanes(rows[group])) }
    }
  }

  @places.map(place => totals[place >> 3][place & 7])
}

// Makes a pass for each of the skills that these rows differ in.
inline fn sum_rows<n>(edit rows: [Row; n]) {
  for skill in 0..4 {
    for row in 0..n {
      if (row | (1 << skill)) < n and ((row >> skill) & 1) == 0 {
        for k in 0..lanes { rows[row][k] += rows[row | (1 << skill)][k] }
      }
    }
  }
}

inline fn sum_lanes(row: Row) -> Row {
  sum_lane_skill(sum_lane_skill(sum_lane_skill(row, 1), 2), 4)
}

inline fn sum_lane_skill(row: Row, bit: u8) -> Row {
  require bit <= 4

  var sums = row
  for k in 0..lanes {
    sums[k] += if (k & bit) == 0 { row[k | bit] } else { 0.0 }
  }

  sums
}
