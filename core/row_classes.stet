// Sorts a grid's rows into classes whose lanes have the same slips and guesses, so that only one
// row of each class has to be weighed. A quiz of 15 answers leaves about 100 classes in 2,048 rows.
//
// Call two questions alike if they got the same answer and need the same lane skills. Two rows are
// in the same class if they have the same shape, and have the other skills for equally many of each
// group of alike questions. A row's signature has those numbers as its digits.
import masks
import cpu/simd512
import ./belief { are_cells, guesses_at, slips_at }
import ./counting { plain_count }
import ./grid { Cell, Grid, RowNumber, lanes, max_rows }
import ./proofs/passes { reaches }
import ./proofs/set_bits
import ./sheets { Marks }
import ./skill_sets { has_all }

part proofs/signatures

// A vector has the signatures of the 32 rows that differ only in the first five skills.
const vector_size = 32

// With more possible signatures than this for each row, sorting would cost more than it saves.
const signatures_per_row = 8
const max_signature = max_rows * signatures_per_row

const unseen = u16.max_value()

pub type Classes {
  // Item r is row r's signature, which is 0 if the row has no combination.
  signatures: [u16; 2048],

  // Gives the class of each signature that some row has. Class 0 is the rows with no combination.
  classes: List<u16>,

  // Item c is one of the rows of class c + 1.
  pub readonly examples: List<RowNumber>,

  // If this is false, each row has a class of its own.
  is_sorted: Bool,
}

// Whether two rows have the same combinations in their lanes, with the same slips and guesses.
pub spec fn are_alike(row: Int, other: Int, grid: Grid, marks: Marks) -> Bool {
  0 <= row < max_rows
    and 0 <= other < max_rows
    and grid.valid_in(row) == grid.valid_in(other)
    and every lane in 0..lanes {
      slips_at(row, lane, marks) == slips_at(other, lane, marks)
        and guesses_at(row, lane, marks) == guesses_at(other, lane, marks)
    }
}

// Whether every row has a class, and each that has a combination is like its class's example.
pub spec fn Classes.are_for(self, grid: Grid, marks: Marks) -> Bool {
  @examples.size <= max_signature + 64
    and (every example in @examples { grid.valid_in(example) != 0 })
    and every row in 0..max_rows {
      @has_class(row)
        and @class_of(row) <= @examples.size
        and if grid.valid_in(row) != 0 {
          @class_of(row) > 0
            and @is_with(row, @examples[@class_of(row) - 1])
            and are_alike(row, @examples[@class_of(row) - 1], grid, marks)
        }
    }
}

pub spec fn Classes.is_with(self, row: Int, example: RowNumber) -> Bool {
  0 <= row < max_rows
    and if @is_sorted { @signatures[row] == @signatures[example] } else { row == example }
}

pub inline fn Classes.new(grid: Grid, marks: Marks) -> Classes {
  proved require are_cells(marks, grid)

  claim result.are_for(grid, marks)

  var rows = Classes { signatures: [0; 2048], classes: [], examples: [], is_sorted: false }
  rows.sort(grid, marks)
  rows
}

pub inline fn Classes.class_of(self, row: Size) -> u16 {
  proved require @has_class(row)

  @classes[@signatures[row]]
}

pub spec fn Classes.has_class(self, row: Int) -> Bool {
  0 <= row < max_rows and @signatures[row] < @classes.size
}

// Returns the skills that all the rows of an example's class have, and those that any of them has.
pub simd fn Classes.span(self, example: RowNumber) -> (u16, u16) {
  claim every row in 0..max_rows {
    if @is_with(row, example) { has_all(u16(row), result.0) and has_all(result.1, u16(row)) }
  }

  simd512.enable()
  if not @is_sorted { return (example, example) }

  wanted = @signatures[example]
  var in_all = u16.max_value(), in_any: u16 = 0
  for row in 0..max_rows {
    is_in_class = @signatures[row] == wanted
    in_all &= if is_in_class { u16(row) } else { u16.max_value() }
    in_any |= if is_in_class { u16(row) } else { 0 }
  }

  (in_all, in_any)
}

simd fn Classes.sort(edit self, grid: Grid, marks: Marks) {
  proved require are_cells(marks, grid),
    not @is_sorted,
    every signature in @signatures { signature == 0 }

  claim @are_for(grid, marks)

  simd512.enable()
  count = sign(edit @signatures, grid, marks) else {
    for at, row in grid.filled_rows {
      invariant every r in 0..max_rows {
        @signatures[r] <= at and (@signatures[r] == 0 or grid.filled_rows[@signatures[r] - 1] == r)
      }

      invariant every done in grid.filled_rows[..at] { @signatures[done] != 0 }

      @signatures[row] = u16(at + 1)
    }

    @classes = List.filled_by(grid.filled_rows.size + 1, at => u16(at))
    @examples = grid.filled_rows
    return
  }

  // Each signature's place first gets one of its rows, and then the number of its class.
  var classes = List.filled((count + 1).round_up(64), unseen)
  for at, row in grid.filled_rows {
    invariant every signature, found in classes {
      found == unseen
        or (found < max_rows and grid.valid_in(found) != 0 and @signatures[found] == signature)
    }

    invariant every done in grid.filled_rows[..at] { classes[@signatures[done]] != unseen }

    classes[@signatures[row]] = row
  }

  examples = number_classes(edit classes, min(count, grid.filled_rows.size))
  classes[0] = 0
  (@classes, @examples, @is_sorted) = (classes, examples, true)
}

// Replaces each row among these places with the number of a new class, and returns those rows.
inline fn number_classes(edit places: [u16], most: Size) -> List<RowNumber> {
  proved require places.size % 64 == 0, places.size <= max_signature + 64
  proved require every row in places { row == unseen or row < max_rows }

  claim are_numbered(places, old places, result, places.size)

  var examples = List<RowNumber>()
  examples.reserve_exact(most)
  for first in 0..places.size by 64 {
    invariant are_numbered(places, old places, examples, first)

    var seen = masks.bitmask_x64(k => places[first..first + 64][k] != unseen)
    count = seen.count_ones()
    spec var from = Int(first)
    for done in 0..count {
      invariant first <= from <= first + 64 and seen.count_ones() == count - done
      invariant are_numbered(places, old places, examples, from)
      invariant every k in 0..64 {
        has_bit(seen, k) == (first + k >= from and (old places)[first + k] != unseen)
      }

      proof set_bits.count_down(seen)
      at = first + masks.first_set_bit(seen)
      spec from = at + 1
      examples.push(places[at])
      places[at] = u16(examples.size)
      seen = masks.clear_first_set_bit(seen)
    }

    proof set_bits.count_down(seen)
  }

  examples
}

// Whether the places before `end` have gone from having rows to having their classes' numbers.
spec fn are_numbered(places: [u16], rows: [u16], examples: [RowNumber], end: Int) -> Bool {
  places.size == rows.size
    and examples.size <= end
    and (every example in examples { rows.has(example) })
    and every at, row in rows {
      if at < end and row != unseen {
        0 < places[at] <= examples.size and examples[places[at] - 1] == row
      } else {
        places[at] == row
      }
    }
}

// Works out the signatures, which start as zeros, and returns the highest that's possible. If
// that's too high, it leaves them alone and returns none. So the sums in here can't wrap.
inline fn sign(edit signatures: [u16; 2048], grid: Grid, marks: Marks) -> Size? {
  proved require are_cells(marks, grid), every signature in signatures { signature == 0 }

  claim if result is none { signatures == old signatures }
  claim if result is some(count) {
    count <= max_signature and every row in 0..max_rows {
      signatures[row] <= count and (signatures[row] == 0) == (grid.valid_in(row) == 0)
    }
  }

  claim if result is not none {
    every row in 0..max_rows {
      every other in 0..max_rows {
        if 0 < signatures[row] == signatures[other] { are_alike(row, other, grid, marks) }
      }
    }
  }

  (units, count) = try units_of(grid, marks)
  spec terms = Terms { marks, units }

  // As in counting.stet, each question is entered at the row that it needs, and spread from there.
  for done, needs in marks.wrong {
    invariant every row in 0..max_rows {
      signatures[row] == terms.total(marks.wrong[..done], 0, row, 5) % 65_536
    }

    proof one_more(terms, marks.wrong, done, 0, 5, 16)
    enter(edit signatures, needs, units[needs & 7])
  }

  for done, needs in marks.right {
    invariant every row in 0..max_rows {
      signatures[row]
        == (terms.total(marks.wrong, 0, row, 5) + terms.total(marks.right[..done], 8, row, 5))
          % 65_536
    }

    proof one_more(terms, marks.right, done, 8, 5, 16)
    enter(edit signatures, needs, units[8 + (needs & 7)])
  }

  spread_all(edit signatures, proof_only(terms))
  for row in 0..max_rows {
    signatures[row] = if grid.shapes[row] == 0 { 0 } else { signatures[row] +% grid.shapes[row] }
  }

  prove every row in 0..max_rows {
    if grid.shapes[row] != 0 {
      0 < signatures[row] <= count and signatures[row] == grid.shapes[row] + terms.sum_at(row, 11)
    }
  } by {
    is_in_range(terms, grid.shape_count, grid.shapes[row], row, 16)
  }

  prove every row in 0..max_rows {
    every other in 0..max_rows {
      if 0 < signatures[row] == signatures[other] { are_alike(row, other, grid, marks) }
    }
  } by {
    same_signature(terms, grid, row, other)
  }

  count
}

// Returns what a question of each group adds to a signature, and the highest signature. It's none
// if that's too high.
inline fn units_of(grid: Grid, marks: Marks) -> ([u16; 16], Size)? {
  proved require are_cells(marks, grid)

  claim if result is some((units, count)) {
    count <= max_signature
      and count == place_value(marks, grid.shape_count, 16)
      and every group in 0..16 { units[group] == place_value(marks, grid.shape_count, group) }
  }

  // A question that only needs lane skills is the same for every row, and gets no digit.
  var alike = [0; 16]
  for done, needs in marks.wrong {
    invariant every group in 0..16 { alike[group] == group_size(marks.wrong[..done], 0, group) }

    alike[needs & 7] += Int(needs > 7)
  }

  for done, needs in marks.right {
    invariant every group in 0..16 {
      alike[group] == group_size(marks.wrong, 0, group) + group_size(marks.right[..done], 8, group)
    }

    alike[8 + (needs & 7)] += Int(needs > 7)
  }

  var units = [u16(0); 16], count = grid.shape_count
  for group in 0..16 {
    invariant count <= max_signature and count == place_value(marks, grid.shape_count, group)

    units[group] = u16(count)
    count *= alike[group] + 1
    if count > grid.filled_rows.size * signatures_per_row { return none }
  }

  (units, count)
}

// Enters a question, and makes its passes for the first five skills.
inline fn enter(edit signatures: [u16; 2048], needs: Cell, unit: u16) {
  proved require needs < max_rows * lanes

  claim every row in 0..max_rows {
    signatures[row]
      == (old signatures)[row] +% if needs > 7 and reaches(needs >> 3, row, 5) { unit } else { 0 }
  }

  added = if needs > 7 { unit } else { 0 }
  first_five = (needs >> 3) & 31
  edit vector = signatures[Int(needs >> 8) * vector_size..][..vector_size]
  for k in 0..vector_size {
    vector[k] = vector[k] +% (if (u16(k) & first_five) == first_five { added } else { 0 })
  }
}

// Makes the passes for the other six skills.
inline fn spread_all(edit signatures: [u16; 2048], terms: ProofOnly<Terms>) {
  proved require every row in 0..max_rows { signatures[row] == terms.sum_at(row, 5) % 65_536 }

  claim every row in 0..max_rows { signatures[row] == terms.sum_at(row, 11) % 65_536 }

  for at in 0..8 {
    invariant every row in 0..max_rows {
      signatures[row] == terms.sum_at(row, if row < at * 256 { 8 } else { 5 }) % 65_536
    }

    spread<5>(edit signatures, at * 8 * vector_size, terms)
  }

  for at in 0..8 {
    invariant every row in 0..max_rows {
      signatures[row] == terms.sum_at(row, if row % 256 < at * 32 { 11 } else { 8 }) % 65_536
    }

    spread<8>(edit signatures, at * vector_size, terms)
  }
}

// Makes the passes for the three skills after the first `done`, on eight vectors that differ in
// them.
inline fn spread<done>(edit signatures: [u16; 2048], first: Size, terms: ProofOnly<Terms>) {
  proved require is_start(first, done)
  proved require every row in 0..max_rows {
    if is_among(row - first, 1 << done, 8) { signatures[row] == terms.sum_at(row, done) % 65_536 }
  }

  claim every row in 0..max_rows {
    signatures[row]
      == if is_among(row - first, 1 << done, 8) {
        terms.sum_at(row, done + 3) % 65_536
      } else {
        Int((old signatures)[row])
      }
  }

  step = 1 << done
  var vectors = [[u16(0); 32]; 8]
  for at in 0..8 {
    invariant every r in 0..at {
      every k in 0..32 { vectors[r][k] == signatures[first + r * step + k] }
    }

    for k in 0..vector_size { vectors[at][k] = signatures[first + at * step + k] }
  }

  for skill in 0..3 {
    invariant every r in 0..8 {
      every k in 0..32 {
        vectors[r][k] == terms.sum_at(first + r * step + k, done + skill) % 65_536
      }
    }

    proof pass_in_vectors(terms, first, done, skill)
    add_pairs(edit vectors, skill)
  }

  for at in 0..8 {
    for k in 0..vector_size { signatures[first + at * step + k] = vectors[at][k] }
  }
}

// Adds to each vector that has the skill the one without it.
inline fn add_pairs(edit vectors: [[u16; 32]; 8], skill: Int) {
  proved require 0 <= skill < 3

  claim every at in 0..8 {
    every k in 0..32 {
      vectors[at][k]
        == (old vectors)[at][k]
          +% if ((at >> skill) & 1) == 1 { (old vectors)[at - (1 << skill)][k] } else { 0 }
    }
  }

  for at in 0..8 {
    invariant every r in 0..8 {
      every k in 0..32 {
        vectors[r][k]
          == (old vectors)[r][k]
            +% if r < at and ((r >> skill) & 1) == 1 {
              (old vectors)[r - (1 << skill)][k]
            } else {
              0
            }
      }
    }

    if ((at >> skill) & 1) == 1 {
      prove at ^ (1 << skill) == at - (1 << skill)
      spec before = vectors
      for k in 0..vector_size {
        invariant every j in 0..32 {
          vectors[at][j] == before[at][j] +% if j < k { before[at - (1 << skill)][j] } else { 0 }
        }

        vectors[at][k] = vectors[at][k] +% vectors[at ^ (1 << skill)][k]
      }
    }
  }
}
