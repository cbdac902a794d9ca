// Why two rows with the same signature have the same slips and guesses.
//
// The wrong answers are in groups 0 to 7, and the right ones in groups 8 to 15. So each list of
// marks goes with its `base`, which is 0 or 8.
part of row_classes

// The questions, and what one of each group adds to a signature.
spec data Terms { marks: Marks, units: [u16; 16] }

spec fn is_in_group(needs: Cell, base: Int, group: Int) -> Bool {
  needs > 7 and base + (needs & 7) == group
}

spec fn group_size(cells: [Cell], base: Int, group: Int) -> Int {
  claim 0 <= result <= cells.size

  cells.count(needs => is_in_group(needs, base, group))
}

// How many of a group's questions a row has the skills for.
spec fn digit(cells: [Cell], base: Int, group: Int, row: Int) -> Int {
  claim 0 <= result <= group_size(cells, base, group)

  cells.count(needs => is_in_group(needs, base, group) and reaches(needs >> 3, row, 11))
}

// What a group's digit is worth. That's how many values the shape and the earlier digits can have.
spec fn place_value(marks: Marks, shape_count: Int, group: Int) -> Int {
  if group <= 0 { return shape_count }
  size = group_size(marks.wrong, 0, group - 1) + group_size(marks.right, 8, group - 1)
  place_value(marks, shape_count, group - 1) * (size + 1)
}

// What a question adds to a row after `done` passes, if its group is before `end`.
spec fn Terms.term(self, needs: Cell, base: Int, row: Int, done: Int, end: Int) -> Int {
  group = base + (needs & 7)
  if needs > 7 and 0 <= group < min(end, 16) and reaches(needs >> 3, row, done) {
    @units[group]
  } else {
    0
  }
}

spec fn Terms.total_before(self, end: Int, cells: [Cell], base: Int, row: Int, done: Int) -> Int {
  opaque

  claim if end <= 0 or cells.size == 0 { result == 0 }

  cells.sum(needs => @term(needs, base, row, done, end))
}

spec fn Terms.total(self, cells: [Cell], base: Int, row: Int, done: Int) -> Int {
  @total_before(16, cells, base, row, done)
}

spec fn Terms.sum_before(self, end: Int, row: Int, done: Int) -> Int {
  @total_before(end, @marks.wrong, 0, row, done) + @total_before(end, @marks.right, 8, row, done)
}

spec fn Terms.sum_at(self, row: Int, done: Int) -> Int { @sum_before(16, row, done) }

proof fn one_more(terms: Terms, cells: [Cell], at: Int, base: Int, done: Int, end: Int) {
  require 0 <= at < cells.size

  claim every row in 0..max_rows {
    terms.total_before(end, cells[..at + 1], base, row, done)
      == terms.total_before(end, cells[..at], base, row, done)
        + terms.term(cells[at], base, row, done, end)
  }
}

// The passes.

proof fn one_pass(terms: Terms, cells: [Cell], base: Int, row: Int, skill: Int) {
  require 0 <= row < max_rows, 0 <= skill < 11
  decreases cells.size

  claim terms.total(cells, base, row, skill + 1)
    == terms.total(cells, base, row, skill)
      + if ((row >> skill) & 1) == 1 {
        terms.total(cells, base, row - (1 << skill), skill)
      } else {
        0
      }

  if cells.size > 0 {
    last = cells.size - 1
    one_pass(terms, cells[..last], base, row, skill)
    passes.one_pass(cells[last] >> 3, row, skill)
  }
}

// Whether eight vectors that start here differ in just the three skills after the first `done`.
spec fn is_start(first: Int, done: Int) -> Bool {
  0 <= first < max_rows
    and first % 32 == 0
    and ((done == 5 and first % 256 == 0) or (done == 8 and first < 256))
}

// Whether this offset is in one of the first `count` vectors, which are `step` apart.
spec fn is_among(offset: Int, step: Int, count: Int) -> Bool {
  step > 0 and offset >= 0 and offset / step < count and offset % step < vector_size
}

proof fn place_in_vector(first: Int, done: Int, at: Int, k: Int, skill: Int) {
  require is_start(first, done), 0 <= at < 8, 0 <= k < 32, 0 <= skill < 3

  spec row = first + at * (1 << done) + k
  claim 0 <= row < max_rows
  claim ((row >> (done + skill)) & 1) == ((at >> skill) & 1)
  claim row - (1 << (done + skill)) == first + (at - (1 << skill)) * (1 << done) + k
}

proof fn pass_in_vectors(terms: Terms, first: Int, done: Int, skill: Int) {
  require is_start(first, done), 0 <= skill < 3

  claim every at in 0..8 {
    every k in 0..32 {
      row = first + at * (1 << done) + k
      without = first + (at - (1 << skill)) * (1 << done) + k
      terms.sum_at(row, done + skill + 1)
        == terms.sum_at(row, done + skill)
          + if ((at >> skill) & 1) == 1 { terms.sum_at(without, done + skill) } else { 0 }
    }
  } by {
    place_in_vector(first, done, at, k, skill)
    one_pass(terms, terms.marks.wrong, 0, first + at * (1 << done) + k, done + skill)
    one_pass(terms, terms.marks.right, 8, first + at * (1 << done) + k, done + skill)
  }
}

// The digits.

proof fn next_group(terms: Terms, cells: [Cell], base: Int, row: Int, group: Int) {
  require 0 <= group < 16, 0 <= row < max_rows
  decreases cells.size

  claim terms.total_before(group + 1, cells, base, row, 11)
    == terms.total_before(group, cells, base, row, 11)
      + terms.units[group] * digit(cells, base, group, row)

  if cells.size > 0 {
    last = cells.size - 1
    next_group(terms, cells[..last], base, row, group)
    one_more(terms, cells, last, base, 11, group + 1)
    one_more(terms, cells, last, base, 11, group)
  }
}

spec fn Terms.digit(self, group: Int, row: Int) -> Int {
  digit(@marks.wrong, 0, group, row) + digit(@marks.right, 8, group, row)
}

spec fn Terms.has_place_values(self, shape_count: Int) -> Bool {
  every group in 0..16 { @units[group] == place_value(@marks, shape_count, group) }
}

proof fn next_digit(terms: Terms, row: Int, group: Int) {
  require 0 <= group < 16, 0 <= row < max_rows

  claim terms.sum_before(group + 1, row, 11)
    == terms.sum_before(group, row, 11) + terms.units[group] * terms.digit(group, row)

  next_group(terms, terms.marks.wrong, 0, row, group)

  // The same goes for the right answers.
  next_group(terms, terms.marks.right, 8, row, group)
}

proof fn one_way_to_write(unit: Int, low: Int, digit: Int, other_low: Int, other_digit: Int) {
  require 0 < low <= unit,
    0 < other_low <= unit,
    low + unit * digit == other_low + unit * other_digit

  claim low == other_low and digit == other_digit
}

// The shape and the digits before a group add up to no more than that group's place value.
proof fn is_in_range(terms: Terms, shape_count: Int, shape: Int, row: Int, end: Int) {
  require terms.has_place_values(shape_count),
    0 < shape <= shape_count,
    0 <= end <= 16,
    0 <= row < max_rows
  decreases end

  claim 0 < shape + terms.sum_before(end, row, 11) <= place_value(terms.marks, shape_count, end)

  if end > 0 {
    group = end - 1
    is_in_range(terms, shape_count, shape, row, group)
    next_digit(terms, row, group)
  }
}

proof fn same_digits(terms: Terms, grid: Grid, row: Int, other: Int, end: Int) {
  require terms.has_place_values(grid.shape_count), 0 <= end <= 16
  require 0 <= row < max_rows, 0 <= other < max_rows, grid.shapes[row] != 0, grid.shapes[other] != 0
  require grid.shapes[row] + terms.sum_before(end, row, 11)
    == grid.shapes[other] + terms.sum_before(end, other, 11)
  decreases end

  claim grid.shapes[row] == grid.shapes[other]
  claim every group in 0..end { terms.digit(group, row) == terms.digit(group, other) }

  if end > 0 {
    group = end - 1
    is_in_range(terms, grid.shape_count, grid.shapes[row], row, group)
    is_in_range(terms, grid.shape_count, grid.shapes[other], other, group)
    next_digit(terms, row, group)

    // Both rows' sums split into a low part and a digit, and there's only one way to do that.
    next_digit(terms, other, group)
    one_way_to_write(
      terms.units[group],
      grid.shapes[row] + terms.sum_before(group, row, 11),
      terms.digit(group, row),
      grid.shapes[other] + terms.sum_before(group, other, 11),
      terms.digit(group, other),
    )
    same_digits(terms, grid, row, other, group)
  }
}

// From digits to counts.

// Whether a lane has a question's skills, and the question has no group or one before `end`.
spec fn is_counted_before(needs: Cell, row: Int, lane: Int, end: Int) -> Bool {
  require 0 <= lane < lanes, 0 <= row < max_rows

  (needs & ~u16(row * lanes + lane)) == 0 and (needs <= 7 or (needs & 7) < end)
}

proof fn row_and_lane(needs: Cell, row: Int, lane: Int) {
  require needs < max_rows * lanes, 0 <= lane < lanes, 0 <= row < max_rows

  claim ((needs & ~u16(row * lanes + lane)) == 0)
    == (reaches(needs >> 3, row, 11) and ((needs & 7) & ~u16(lane)) == 0)
  claim ((needs & ~u16(lane)) == 0) == is_counted_before(needs, row, lane, 0)
}

proof fn count_next_group(cells: [Cell], base: Int, row: Int, lane: Int, end: Int) {
  require every needs in cells { needs < max_rows * lanes }
  require 0 <= lane < lanes, 0 <= row < max_rows, 0 < end <= 8
  decreases cells.size

  claim cells.count(needs => is_counted_before(needs, row, lane, end))
    == cells.count(needs => is_counted_before(needs, row, lane, end - 1))
      + if (u16(end - 1) & ~u16(lane)) == 0 { digit(cells, base, base + end - 1, row) } else { 0 }

  if cells.size > 0 {
    count_next_group(cells[..cells.size - 1], base, row, lane, end)
    row_and_lane(cells[cells.size - 1], row, lane)
  }
}

proof fn same_counts(cells: [Cell], base: Int, row: Int, other: Int, lane: Int, end: Int) {
  require every needs in cells { needs < max_rows * lanes }
  require 0 <= lane < lanes, 0 <= row < max_rows, 0 <= other < max_rows, 0 <= end <= 8
  require every group in base..base + 8 {
    digit(cells, base, group, row) == digit(cells, base, group, other)
  }

  decreases end

  claim cells.count(needs => is_counted_before(needs, row, lane, end))
    == cells.count(needs => is_counted_before(needs, other, lane, end))

  if end > 0 {
    same_counts(cells, base, row, other, lane, end - 1)
    count_next_group(cells, base, row, lane, end)
    count_next_group(cells, base, other, lane, end)
  }
}

proof fn same_plain_counts(cells: [Cell], base: Int, row: Int, other: Int, lane: Int) {
  require every needs in cells { needs < max_rows * lanes }
  require 0 <= lane < lanes, 0 <= row < max_rows, 0 <= other < max_rows
  require every group in base..base + 8 {
    digit(cells, base, group, row) == digit(cells, base, group, other)
  }

  claim plain_count(cells, u16(row * lanes + lane)) == plain_count(cells, u16(other * lanes + lane))

  same_counts(cells, base, row, other, lane, 8)
}

proof fn same_signature(terms: Terms, grid: Grid, row: Int, other: Int) {
  require are_cells(terms.marks, grid), terms.has_place_values(grid.shape_count)
  require 0 <= row < max_rows, 0 <= other < max_rows, grid.shapes[row] != 0, grid.shapes[other] != 0
  require grid.shapes[row] + terms.sum_at(row, 11) == grid.shapes[other] + terms.sum_at(other, 11)

  claim are_alike(row, other, grid, terms.marks)

  same_digits(terms, grid, row, other, 16)
  (wrong, right) = (terms.marks.wrong, terms.marks.right)
  prove every group in 0..8 { digit(wrong, 0, group, row) == digit(wrong, 0, group, other) }

  prove every group in 8..16 { digit(right, 8, group, row) == digit(right, 8, group, other) }

  prove every lane in 0..lanes {
    slips_at(row, lane, terms.marks) == slips_at(other, lane, terms.marks)
      and guesses_at(row, lane, terms.marks) == guesses_at(other, lane, terms.marks)
  } by {
    same_plain_counts(wrong, 0, row, other, lane)
    same_plain_counts(right, 8, row, other, lane)
  }
}
