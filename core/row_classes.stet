// Sorts a grid's rows into classes whose lanes have the same slips and guesses, so that only one
// row of each class has to be weighed. A quiz of 15 answers leaves about 100 classes in 2,048 rows.
//
// Call two questions alike if they got the same answer and need the same lane skills. Two rows are
// in the same class if they have the same shape, and have the other skills for equally many of each
// group of alike questions. A row's signature has those numbers as its digits.
import masks
import cpu/simd512
import ./grid { Cell, Grid, RowNumber, max_rows }
import ./sheets { Marks }

// A vector has the signatures of the 32 rows that differ only in the first five skills.
const vector_size = 32

// With more possible signatures than this for each row, sorting would cost more than it saves.
const signatures_per_row = 8

const unseen = u16.max_value()

pub type Classes {
  // Item r is row r's signature, which is 0 if the row has no combination.
  signatures: [u16; 2048],

  // Gives the class of each signature that some row has. Class 0 is the rows with no combination.
  classes: List<u16>,

  // Item c is one of the rows of class c + 1.
  pub readonly examples: List<RowNumber>,

  // If this is false, each row has a class of its own.
  is_sorted: Bool,
}

pub inline fn Classes.new(grid: Grid, marks: Marks) -> Classes {
  var rows = Classes { signatures: [0; 2048], classes: [], examples: [], is_sorted: false }
  rows.sort(grid, marks)
  rows
}

pub inline fn Classes.class_of(self, row: Size) -> u16 { @classes[@signatures[row]] }

// Returns the skills that all the rows of an example's class have, and those that any of them has.
pub simd fn Classes.span(self, example: RowNumber) -> (u16, u16) {
  simd512.enable()
  if not @is_sorted { return (example, example) }

  wanted = @signatures[example]
  var in_all = u16.max_value(), in_any: u16 = 0
  for row in 0..max_rows {
    is_in_class = @signatures[row] == wanted
    in_all &= if is_in_class { u16(row) } else { u16.max_value() }
    in_any |= if is_in_class { u16(row) } else { 0 }
  }

  (in_all, in_any)
}

simd fn Classes.sort(edit self, grid: Grid, marks: Marks) {
  simd512.enable()
  count = sign(edit @signatures, grid, marks) else {
    for at, row in grid.filled_rows { @signatures[row] = u16(at + 1) }
    @classes = List.filled_by(grid.filled_rows.size + 1, at => u16(at))
    @examples = grid.filled_rows
    return
  }

  // Each signature's place first gets one of its rows, and then the number of its class.
  var classes = List.filled((count + 1).round_up(64), unseen)
  for row in grid.filled_rows { classes[@signatures[row]] = row }

  var examples = List<RowNumber>()
  examples.reserve_exact(min(count, grid.filled_rows.size))
  for first in 0..classes.size by 64 {
    edit run = classes[first..first + 64]
    var seen = masks.bitmask_x64(k => run[k] != unseen)
    for _ in 0..seen.count_ones() {
      at = masks.first_set_bit(seen)
      examples.push(run[at])
      run[at] = u16(examples.size)
      seen = masks.clear_first_set_bit(seen)
    }
  }

  classes[0] = 0
  (@classes, @examples, @is_sorted) = (classes, examples, true)
}

// Works out the signatures, which start as zeros, and returns the highest that's possible. If
// that's too high, it leaves them alone and returns none. So the sums in here can't wrap.
inline fn sign(edit signatures: [u16; 2048], grid: Grid, marks: Marks) -> Size? {
  // A question that only needs lane skills is the same for every row, and gets no digit.
  var alike = [0; 16]
  for needs in marks.wrong { alike[needs & 7] += Int(needs > 7) }
  for needs in marks.right { alike[8 + (needs & 7)] += Int(needs > 7) }

  var units = [u16(0); 16], count = grid.shape_count
  for group in 0..16 {
    units[group] = u16(count)
    count *= alike[group] + 1
    if count > grid.filled_rows.size * signatures_per_row { return none }
  }

  // As in counting.stet, each question is entered at the row that it needs, and spread from there.
  for needs in marks.wrong { enter(edit signatures, needs, units[needs & 7]) }
  for needs in marks.right { enter(edit signatures, needs, units[8 + (needs & 7)]) }
  for at in 0..8 { spread(edit signatures, at * 8 * vector_size, vector_size) }
  for at in 0..8 { spread(edit signatures, at * vector_size, 8 * vector_size) }
  for row in 0..max_rows {
    signatures[row] = if grid.shapes[row] == 0 { 0 } else { signatures[row] +% grid.shapes[row] }
  }

  count
}

inline fn enter(edit signatures: [u16; 2048], needs: Cell, unit: u16) {
  added = if needs > 7 { unit } else { 0 }
  first_five = (needs >> 3) & 31
  edit vector = signatures[Int(needs >> 8) * vector_size..][..vector_size]
  for k in 0..vector_size {
    vector[k] = vector[k] +% (if (u16(k) & first_five) == first_five { added } else { 0 })
  }
}

// Makes the passes for the three skills that eight vectors differ in.
inline fn spread(edit signatures: [u16; 2048], first: Size, step: Size) {
  var vectors = [[u16(0); 32]; 8]
  for at in 0..8 {
    for k in 0..vector_size { vectors[at][k] = signatures[first + at * step + k] }
  }

  for skill in 0..3 {
    for at in 0..8 {
      if ((at >> skill) & 1) == 1 {
        for k in 0..vector_size {
          vectors[at][k] = vectors[at][k] +% vectors[at ^ (1 << skill)][k]
        }
      }
    }
  }

  for at in 0..8 {
    for k in 0..vector_size { signatures[first + at * step + k] = vectors[at][k] }
  }
}
