part of belief

// Whether these are the counts of their marks, for every cell of the grid.
spec fn Fits.are_for(self, grid: Grid) -> Bool {
  @able_wrong.is_of(grid.row_skills + 3, @marks.wrong)
    and @able_right.is_of(grid.row_skills + 3, @marks.right)
    and @right_count == @marks.right.size
}

// Whether a tally for the grid has this row. It has at least the first block.
spec fn is_counted(row: Int, grid: Grid) -> Bool {
  0 <= row < max_rows and (row + 1) * lanes <= max(1 << (grid.row_skills + 3), 128)
}

// Whether this is some combination's misfit, or infinity.
spec fn Fits.is_misfit(self, misfit: F64, grid: Grid) -> Bool {
  identical(misfit, F64.infinity()) or any row in 0..max_rows {
    any lane in 0..lanes {
      grid.has(row, lane) and identical(misfit, misfit_at(row, lane, @costs, @marks))
    }
  }
}

// Whether no combination in these rows has a lower misfit.
spec fn Fits.is_least_of(self, least: F64, grid: Grid, start: Int, end: Int) -> Bool {
  not least.is_nan() and every row in start..end {
    every lane in 0..lanes {
      not (grid.has(row, lane) and misfit_at(row, lane, @costs, @marks) < least)
    }
  }
}

// Whether the best fits have each combination in these rows that fits as well as `least`.
spec fn Fits.are_added(
  self,
  best_fits: BestFits,
  least: F64,
  grid: Grid,
  start: Int,
  end: Int,
) -> Bool {
  every row in start..end {
    every lane in 0..lanes {
      if grid.has(row, lane) and fits_best(misfit_at(row, lane, @costs, @marks), least) {
        is_within(grid.set_at(u16(row), u16(lane)), best_fits)
      }
    }
  }
}
