// Why the keys stand for the plain counts, and why the best of them are found.
part of short_sheets

spec fn has_few_keys(marks: Marks) -> Bool {
  marks.wrong.size < worst_key
    and marks.right.size < worst_key
    and (marks.wrong.size + 1) * (marks.right.size + 1) <= 256
}

spec fn key_at(row: Int, lane: Int, marks: Marks) -> Int {
  require 0 <= row < max_rows, 0 <= lane < lanes

  slips_at(row, lane, marks) * (marks.right.size + 1) + guesses_at(row, lane, marks)
}

// Whether these are the keys of the rows' lanes, padded with copies of the first row.
spec fn are_keys_of(keys: [Key], rows: [RowNumber], grid: Grid, marks: Marks) -> Bool {
  rows.size > 0
    and keys.size == rows.size.round_up(rows_per_run) * lanes
    and every at in 0..keys.size / lanes {
      every lane in 0..lanes {
        row = if at < rows.size { rows[at] } else { rows[0] }
        keys[at * lanes + lane]
          == if grid.has(row, lane) { key_at(row, lane, marks) } else { Int(worst_key) }
      }
    }
}

proof fn key_fits(row: Int, lane: Int, marks: Marks) {
  require 0 <= row < max_rows, 0 <= lane < lanes, has_few_keys(marks)

  spec key = key_at(row, lane, marks)
  claim 0 <= key <= worst_key
  claim key / (marks.right.size + 1) == slips_at(row, lane, marks)
  claim key % (marks.right.size + 1) == guesses_at(row, lane, marks)
  claim if key == worst_key {
    slips_at(row, lane, marks) == marks.wrong.size
      and guesses_at(row, lane, marks) == marks.right.size > 0
  }
}

// Eight keys in a u64.

spec fn byte_of(bytes: u64, lane: Int) -> u8 {
  require 0 <= lane < lanes

  u8((bytes >> (8 * lane)) & 255)
}

spec fn are_stored(keys: [Key], sums: [[u64; 8]; 4], end: Int) -> Bool {
  keys.size == 256 and every at in 0..min(end, rows_per_run) {
    every lane in 0..lanes {
      keys[at * lanes + lane] == byte_of(sums[at / 8][at % 8], lane)
    }
  }
}

proof fn filling_holes(keys: [Key], at: Int, valid: u8) {
  require 0 <= at, (at + 1) * lanes <= keys.size

  claim every lane in 0..8 {
    byte_of(keys.load_le64(at * lanes) | lanes_outside[valid], lane)
      == if ((valid >> lane) & 1) == 1 { keys[at * lanes + lane] } else { worst_key }
  } by {
    prove byte_of(lanes_outside[valid], lane) == if ((valid >> lane) & 1) == 1 { 0 } else { 255 }
  }
}

// The row skills that an answer needs, and what it adds to the keys of a row that has them. The
// wrong answers come first.
spec fn term_at(at: Int, marks: Marks) -> (u64, u64) {
  require 0 <= at < marks.wrong.size + marks.right.size, marks.right.size < worst_key

  if at < marks.wrong.size {
    needs = marks.wrong[at]
    (u64(needs >> 3), lanes_with[needs & 7] *% u64(marks.right.size + 1))
  } else {
    needs = marks.right[at - marks.wrong.size]
    (u64(needs >> 3), 0 -% lanes_with[needs & 7])
  }
}

spec fn sum_of(terms: [(u64, u64)], start: u64, row: RowNumber) -> u64 {
  (needs, added) = terms.last() else return start
  before = sum_of(terms[..terms.size - 1], start, row)
  if (~u64(row) & needs) == 0 { before +% added } else { before }
}

// A lane's key, after the first `done` answers.
spec fn key_after(done: Int, row: RowNumber, lane: Int, marks: Marks) -> Int {
  opaque

  require 0 <= done <= marks.wrong.size + marks.right.size, 0 <= lane < lanes

  cell = u16(Int(row) * lanes + lane)
  wrong = min(done, marks.wrong.size)
  plain_count(marks.wrong[..wrong], cell) * (marks.right.size + 1)
    + (marks.right.size - plain_count(marks.right[..done - wrong], cell))
}

proof fn next_answer(done: Int, row: RowNumber, lane: Int, marks: Marks) {
  require 0 <= done < marks.wrong.size + marks.right.size, 0 <= lane < lanes

  spec is_wrong = done < marks.wrong.size
  spec needs = if is_wrong { marks.wrong[done] } else { marks.right[done - marks.wrong.size] }
  spec is_able = (needs & ~u16(Int(row) * lanes + lane)) == 0
  claim key_after(done + 1, row, lane, marks)
    == key_after(done, row, lane, marks)
      + if not is_able { 0 } else if is_wrong { marks.right.size + 1 } else { -1 }
}

proof fn row_and_lane(needs: u16, row: RowNumber, lane: Int) {
  require 0 <= lane < lanes

  claim ((needs & ~u16(Int(row) * lanes + lane)) == 0)
    == ((~u64(row) & u64(needs >> 3)) == 0 and ((needs & 7) & ~u16(lane)) == 0)
}

proof fn bytes_of_term(skills: u16, width: u8, lane: Int) {
  require skills < 8, 0 <= lane < lanes

  claim byte_of(lanes_with[skills] *% u64(width), lane)
    == if (skills & ~u16(lane)) == 0 { width } else { 0 }

  claim byte_of(lanes_with[skills], lane) == if (skills & ~u16(lane)) == 0 { 1 } else { 0 }
}

// If no byte carries or borrows, a u64's bytes are added or subtracted one by one.
proof fn adding_bytes(a: u64, b: u64) {
  require every lane in 0..8 { Int(byte_of(a, lane)) + byte_of(b, lane) <= 255 }

  claim every lane in 0..8 { byte_of(a +% b, lane) == byte_of(a, lane) + byte_of(b, lane) } by bits
}

proof fn subtracting_bytes(a: u64, b: u64) {
  require every lane in 0..8 { byte_of(a, lane) >= byte_of(b, lane) }

  claim every lane in 0..8 {
    byte_of(a +% (0 -% b), lane) == byte_of(a, lane) - byte_of(b, lane)
  } by bits
}

spec fn are_terms_of(terms: [(u64, u64)], start: u64, marks: Marks) -> Bool {
  has_few_keys(marks)
    and start == lanes_with[0] *% u64(marks.right.size)
    and terms.size == marks.wrong.size + marks.right.size
    and every at, term in terms { term == term_at(at, marks) }
}

spec fn has_keys_after(done: Int, bytes: u64, row: RowNumber, marks: Marks) -> Bool {
  0 <= done <= marks.wrong.size + marks.right.size
    and every lane in 0..lanes { byte_of(bytes, lane) == key_after(done, row, lane, marks) }
}

proof fn next_term(done: Int, before: u64, row: RowNumber, marks: Marks) {
  require has_few_keys(marks),
    done < marks.wrong.size + marks.right.size,
    has_keys_after(done, before, row, marks)

  spec term = term_at(done, marks)
  claim has_keys_after(
    done + 1,
    if (~u64(row) & term.0) == 0 { before +% term.1 } else { before },
    row,
    marks,
  )

  is_wrong = done < marks.wrong.size
  needs = if is_wrong { marks.wrong[done] } else { marks.right[done - marks.wrong.size] }
  width = u8(marks.right.size + 1)
  change = if is_wrong { lanes_with[needs & 7] *% u64(width) } else { lanes_with[needs & 7] }
  is_able = (~u64(row) & term.0) == 0
  prove every lane in 0..lanes {
    0 <= key_after(done + 1, row, lane, marks) <= 255
      and key_after(done + 1, row, lane, marks)
        == Int(byte_of(before, lane))
          + if not is_able {
            0
          } else if is_wrong {
            Int(byte_of(change, lane))
          } else {
            -Int(byte_of(change, lane))
          }
  } by {
    next_answer(done, row, lane, marks)
    row_and_lane(needs, row, lane)
    bytes_of_term(needs & 7, width, lane)
  }

  if is_able and is_wrong { adding_bytes(before, change) }
  if is_able and not is_wrong { subtracting_bytes(before, change) }
}

proof fn terms_so_far(done: Int, terms: [(u64, u64)], start: u64, row: RowNumber, marks: Marks) {
  require are_terms_of(terms, start, marks), 0 <= done <= terms.size
  decreases done

  claim has_keys_after(done, sum_of(terms[..done], start, row), row, marks)

  if done > 0 {
    terms_so_far(done - 1, terms, start, row, marks)
    next_term(done - 1, sum_of(terms[..done - 1], start, row), row, marks)
  }
}

proof fn terms_make_keys(terms: [(u64, u64)], start: u64, row: RowNumber, lane: Int, marks: Marks) {
  require are_terms_of(terms, start, marks), 0 <= lane < lanes

  claim byte_of(sum_of(terms, start, row), lane) == key_at(row, lane, marks)

  terms_so_far(terms.size, terms, start, row, marks)
}

// The best keys.

spec fn misfit_of(key: Key, costs: Costs, width: Int) -> F64 {
  require 0 < width <= 255

  costs.misfit(F64(Int(key) / width), F64(Int(key) % width))
}

spec fn is_best_key(key: Key, keys: [Key], costs: Costs, width: Int) -> Bool {
  0 < width <= 255 and key < worst_key and keys.has(key) and every other in keys {
    if other < worst_key {
      fits_best(misfit_of(key, costs, width), misfit_of(other, costs, width))
    }
  }
}

spec fn are_telling(costs: Costs) -> Bool {
  1e-3 < costs.per_slip < 1e3 and 1e-3 < costs.per_guess < 1e3
}

// This is why `is_short` asks about the costs.
proof fn more_guesses_fit_worse(costs: Costs, slips: u8, guesses: u8, more: u8) {
  require are_telling(costs), guesses < more

  claim not fits_best(
    costs.misfit(F64(Int(slips)), F64(Int(more))),
    costs.misfit(F64(Int(slips)), F64(Int(guesses))),
  )
}

// A later key either has more guesses with the same slips, or has more slips.
proof fn later_key(key: Key, later: Key, costs: Costs, width: Int) {
  require are_telling(costs), 0 < width <= 255, key < later

  spec slips = Int(key) / width
  claim if later < (slips + 1) * width {
    not fits_best(misfit_of(later, costs, width), misfit_of(key, costs, width))
  } else {
    costs.misfit(F64(slips + 1), 0.0) <= misfit_of(later, costs, width)
  }

  if later < (slips + 1) * width {
    prove Int(later) / width == slips and Int(key) % width < Int(later) % width
    more_guesses_fit_worse(costs, u8(slips), u8(Int(key) % width), u8(Int(later) % width))
  } else {
    prove slips + 1 <= Int(later) / width
  }
}

proof fn later_keys(key: Key, costs: Costs, width: Int) {
  require are_telling(costs), 0 < width <= 255

  spec slips = Int(key) / width
  claim key < (slips + 1) * width <= 512
  claim 0.0 <= misfit_of(key, costs, width) <= 1e6
  claim every later: Key {
    if key < later < (slips + 1) * width {
      not fits_best(misfit_of(later, costs, width), misfit_of(key, costs, width))
    }
  } by {
    later_key(key, later, costs, width)
  }

  claim every later: Key {
    if later >= (slips + 1) * width {
      costs.misfit(F64(slips + 1), 0.0) <= misfit_of(later, costs, width)
    }
  } by {
    later_key(key, later, costs, width)
  }
}

// A best fit doesn't contradict every answer, since one that makes no guesses fits better.
proof fn best_is_not_worst(row: Int, lane: Int, grid: Grid, costs: Costs, marks: Marks) {
  require has_few_keys(marks),
    are_telling(costs),
    needs_no_guesses(grid, marks),
    is_best(row, lane, grid, costs, marks)

  claim key_at(row, lane, marks) < worst_key

  key_fits(row, lane, marks)
  if key_at(row, lane, marks) == worst_key {
    prove every r in 0..max_rows {
      every k in 0..lanes { not (grid.has(r, k) and guesses_at(r, k, marks) == 0) }
    } by {
      no_guesses_fit_better(
        costs,
        u8(slips_at(r, k, marks)),
        u8(marks.wrong.size),
        u8(marks.right.size),
      )
    }
  }
}

proof fn no_guesses_fit_better(costs: Costs, slips: u8, more: u8, guesses: u8) {
  require are_telling(costs), slips <= more, guesses > 0

  claim not fits_best(
    costs.misfit(F64(Int(more)), F64(Int(guesses))),
    costs.misfit(F64(Int(slips)), F64(0)),
  )
}

proof fn key_has_misfit(row: Int, lane: Int, costs: Costs, marks: Marks) {
  require 0 <= row < max_rows, 0 <= lane < lanes, has_few_keys(marks)

  claim 0 <= key_at(row, lane, marks) <= worst_key
  claim identical(
    misfit_of(Key(key_at(row, lane, marks)), costs, marks.right.size + 1),
    belief.misfit_at(row, lane, costs, marks),
  )
}

proof fn best_has_best_key(
  row: Int,
  lane: Int,
  keys: [Key],
  classes: Classes,
  grid: Grid,
  costs: Costs,
  marks: Marks,
) {
  require has_few_keys(marks),
    are_telling(costs),
    needs_no_guesses(grid, marks),
    is_best(row, lane, grid, costs, marks)
  require classes.are_for(grid, marks), are_keys_of(keys, classes.examples, grid, marks)

  spec at = Int(classes.class_of(row)) - 1
  claim 0 <= at < classes.examples.size and classes.is_with(row, classes.examples[at])
  claim is_best_key(keys[at * lanes + lane], keys, costs, marks.right.size + 1)

  best_is_not_worst(row, lane, grid, costs, marks)
  key_has_misfit(row, lane, costs, marks)
  prove grid.has(classes.examples[at], lane)
    and key_at(classes.examples[at], lane, marks) == key_at(row, lane, marks)
  prove every i, other in keys {
    if other < worst_key {
      fits_best(
        belief.misfit_at(row, lane, costs, marks),
        misfit_of(other, costs, marks.right.size + 1),
      )
    }
  } by {
    example = if i / lanes < classes.examples.size {
      classes.examples[i / lanes]
    } else {
      classes.examples[0]
    }

    key_has_misfit(example, i % lanes, costs, marks)
  }
}

// From keys to combinations.

// Whether the best fits have this lane of each row in an example's class.
spec fn has_class(
  best_fits: BestFits,
  lane: Int,
  example: RowNumber,
  classes: Classes,
  grid: Grid,
) -> Bool {
  0 <= lane < lanes and every row in 0..max_rows {
    if classes.is_with(row, example) { is_within(grid.set_at(u16(row), u16(lane)), best_fits) }
  }
}

// Whether they have each combination with this key, in the classes of the first `end` examples.
spec fn are_added(
  best_fits: BestFits,
  key: Key,
  keys: [Key],
  classes: Classes,
  grid: Grid,
  end: Int,
) -> Bool {
  classes.examples.size * lanes <= keys.size and every at in 0..min(end, classes.examples.size) {
    every lane in 0..lanes {
      if keys[at * lanes + lane] == key {
        has_class(best_fits, lane, classes.examples[at], classes, grid)
      }
    }
  }
}

proof fn spans_lanes(mask: u8, lane: Int) {
  require 0 <= lane < lanes, has_bit(mask, lane)

  claim lane_skills_in(mask) < 8
  claim has_all(u16(lane), 7 & ~lane_skills_in(mask.reverse_bits()))
    and has_all(lane_skills_in(mask), u16(lane))
}

proof fn keeps_order(grid: Grid, row: u16, lane: u16, later_row: u16, later_lane: u16) {
  require lane < 8, later_lane < 8, has_all(later_row, row), has_all(later_lane, lane)

  claim has_all(grid.set_at(later_row, later_lane), grid.set_at(row, lane))
}

proof fn between_fits(best_fits: BestFits, fewest: u16, set: u16, most: u16) {
  require is_within(fewest, best_fits),
    is_within(most, best_fits),
    has_all(set, fewest),
    has_all(most, set)

  claim is_within(set, best_fits)
}
