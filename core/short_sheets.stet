// Weighs a short sheet, such as a quiz in progress, and gets just what belief.stet would.
//
// On a short sheet a combination's slips and guesses fit together in one byte, its key. So there
// are few likelihoods to work out, and each class of rows looks its own up by their keys.
import masks
import cpu/simd
import cpu/simd512
import ./belief { Belief, Costs }
import ./grid { Grid, Row, RowNumber, lanes, rows_per_block }
import ./row_classes { Classes }
import ./sheets { Marks }
import ./sums { Plan }
import ./verdicts { BestFits }

// `belief.key_count` says how the counts make a key.
type Key = u8

// A lane that isn't a combination has this key. A combination only has it if it contradicts every
// answer, and then it isn't the best fit.
const worst_key: Key = 255

// Keys are worked out for this many rows at a time.
const rows_per_run = 32

// A row's eight keys make a u64. Item s has a 1 for each lane that has the lane skills s.
const lanes_with: List<u64> =
  List.filled_by(8, skills => bytes_where(lane => (lane & skills) == skills))

// Item m has the worst key for each lane that isn't in the mask m.
const lanes_outside: List<u64> =
  List.filled_by(256, mask => { bytes_where(lane => ((mask >> lane) & 1) == 0) * worst_key })

fn bytes_where(is_chosen: fn(Int) -> Bool) -> u64 {
  var bytes: u64 = 0
  for lane in 0..lanes {
    if is_chosen(lane) { bytes |= u64(1) << (8 * lane) }
  }

  bytes
}

// Any sheet of up to 30 answers is short, unless the rates make answers say next to nothing. That's
// ruled out so that one more slip or guess always fits worse by more than rounding.
pub fn is_short(marks: Marks, costs: Costs) -> Bool {
  (wrong, right) = (marks.wrong.size, marks.right.size)
  wrong < worst_key
    and right < worst_key
    and belief.key_count(marks) <= 256
    and costs.per_slip > 1e-3
    and costs.per_guess > 1e-3
}

pub simd fn weigh(grid: Grid, plan: Plan, costs: Costs, marks: Marks) -> Belief {
  require is_short(marks, costs)
  proved require belief.are_cells(marks, grid)

  simd512.enable()
  classes = Classes.new(grid, marks)
  keys = keys_of(classes.examples, grid, marks)
  (least, best_keys) = find_best(keys, costs, marks)
  var best_fits = BestFits.of_none()
  for key in best_keys { add_fits(edit best_fits, key, keys, classes, grid) }

  var of_key = [0.0; 256]
  costs.tabulate(edit of_key, least, marks)
  of_class = look_up(keys, classes.examples, grid, of_key)
  weights = plan.add_up(grid, first => {
    var block = [[0.0; 8]; 16]
    for row in 0..rows_per_block { block[row] = of_class[classes.class_of(first + row)] }
    block
  })

  Belief { weights, best_fits }
}

// Returns the keys of these rows' lanes. They're padded to a whole run with copies of the first
// row.
simd fn keys_of(rows: [RowNumber], grid: Grid, marks: Marks) -> List<Key> {
  simd512.enable()
  var padded = rows.list()
  padded.grow_to(rows.size.round_up(rows_per_run), rows[0])

  // Every right answer starts as a guess. The sums are meant to wrap, which takes those off.
  width = u64(marks.right.size + 1)
  start = lanes_with[0] * u64(marks.right.size)
  var terms = marks.wrong.map(needs => (u64(needs >> 3), lanes_with[needs & 7] *% width))
  for needs in marks.right { terms.push((u64(needs >> 3), 0 -% lanes_with[needs & 7])) }

  var keys = List.filled(padded.size * lanes, Key(0))
  for first in 0..padded.size by rows_per_run {
    run = padded[first..first + rows_per_run]
    var missing = [[u64(0); 8]; 4], sums = [[start; 8]; 4]
    for j in 0..4 {
      for k in 0..8 { missing[j][k] = ~u64(run[8 * j + k]) }
    }

    for (needs, added) in terms {
      for j in 0..4 {
        for k in 0..8 {
          sums[j][k] = if (missing[j][k] & needs) == 0 { sums[j][k] +% added } else { sums[j][k] }
        }
      }
    }

    edit out = keys[first * lanes..][..rows_per_run * lanes]
    for j in 0..4 {
      for k in 0..8 { out.store_le64(lanes * (8 * j + k), sums[j][k]) }
    }
  }

  if grid.has_holes {
    for at, row in padded {
      keys.store_le64(at * lanes, keys.load_le64(at * lanes) | lanes_outside[grid.valid_in(row)])
    }
  }

  keys
}

// Returns the least misfit, and the keys that fit best.
inline fn find_best(keys: [Key], costs: Costs, marks: Marks) -> (F64, List<Key>) {
  width = marks.right.size + 1
  var least = F64.infinity(), found = List<(Key, F64)>(), start = 0

  // Each pass finds the fewest guesses that go with the next number of slips.
  while start < worst_key {
    var nearest = worst_key
    for key in keys { nearest = min(nearest, key -% Key(start)) }
    next = start + nearest
    if next >= worst_key { break }

    (slips, guesses) = (next / width, next % width)
    misfit = costs.misfit(F64(slips), F64(guesses))
    found.push((Key(next), misfit))
    least = min(least, misfit)
    if not verdicts.fits_best(costs.misfit(F64(slips + 1), 0.0), least) { break }
    start = (slips + 1) * width
  }

  (
    least,
    found.filter_map(((key, misfit)) => if verdicts.fits_best(misfit, least) { key } else { none }),
  )
}

// Adds the combinations that have this key.
inline fn add_fits(edit best_fits: BestFits, key: Key, keys: [Key], classes: Classes, grid: Grid) {
  for first in 0..classes.examples.size by 8 {
    eight_rows = keys[first * lanes..][..64]
    found = masks.bitmask_x64(k => eight_rows[k] == key)
    if found == 0 { continue }
    for at, example in classes.examples[first..].first_items(8) {
      in_row = u8.wrap(found >> (lanes * at))
      if in_row == 0 { continue }

      // The skills that all of them have and those that any has stand in for the combinations.
      (in_all, in_any) = classes.span(example)
      best_fits.add(grid.set_at(in_all, 7 & ~lane_skills_in(in_row.reverse_bits())))
      best_fits.add(grid.set_at(in_any, lane_skills_in(in_row)))
    }
  }
}

// Returns the lane skills that any lane in this mask has. Reversed, it gives those that any lacks.
inline fn lane_skills_in(mask: u8) -> u16 {
  u16(Int((mask & 0xaa) != 0) + 2 * Int((mask & 0xcc) != 0) + 4 * Int((mask & 0xf0) != 0))
}

// Returns each class's row of likelihoods.
simd fn look_up(keys: [Key], examples: [RowNumber], grid: Grid, of_key: [F64; 256]) -> List<Row> {
  simd512.enable()
  simd.enable_gathers()
  List.filled_by(examples.size + 1, class => {
    var row = [0.0; 8]
    if class == 0 { return row }
    row_keys = keys[(class - 1) * lanes..class * lanes]
    valid = grid.valid_in(examples[class - 1])
    for k in 0..lanes { row[k] = of_key[row_keys[k]] }
    for k in 0..lanes {
      row[k] = if ((valid >> k) & 1) == 1 { row[k] } else { 0.0 }
    }

    row
  })
}
