// Why a plan's places are among the rows that it keeps.
part of sums

spec fn are_groups_of(groups: [Group], block_count: Int) -> Bool {
  every group in groups { group.start <= group.end <= block_count }
}

// How many rows are kept of each group.
spec fn rows_kept(kept: [Kept]) -> Int { kept.sum(each => each.blocks.count_ones()) }

// How many rows are kept in the end.
spec fn sums_kept(masks: [u16]) -> Int { masks.sum(mask => mask.count_ones()) }

// Each group has a run of kept rows, and the missing groups share one more.
spec fn run_count(group_count: Int) -> Int { min(group_count + 1, 16) }

// Whether a row's kept sums are among the first `count`.
spec fn has_room(row: Int, wanted: [u16; 128], first_place: [Int; 128], count: Int) -> Bool {
  require 0 <= row < 128

  wanted[row] == 0 or 0 <= first_place[row] <= count - wanted[row].count_ones()
}

spec fn ones_below(mask: u16, end: Int) -> Int {
  require 0 <= end <= 16

  (u32(mask) & ((u32(1) << end) - 1)).count_ones()
}

proof fn next_bit(mask: u16, at: Int) {
  require 0 <= at < 16

  claim ones_below(mask, at + 1) == ones_below(mask, at) + Int((mask & (u16(1) << at)) != 0)
}
