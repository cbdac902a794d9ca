// Weighs a short sheet, such as a quiz in progress, and gets just what belief.stet would.
//
// On a short sheet a combination's slips and guesses fit together in one byte, its key. So there
// are few likelihoods to work out, and each class of rows looks its own up by their keys.
import masks
import cpu/simd
import cpu/simd512
import ./belief { Belief, Costs, guesses_at, has_every_best, is_best, slips_at }
import ./counting { plain_count }
import ./grid { Block, Grid, Row, RowNumber, lanes, max_rows, rows_per_block }
import ./row_classes { Classes }
import ./sheets { Marks }
import ./skill_sets { has_all }
import ./sums { FirstRow, Plan }
import ./verdicts { BestFits, fits_best, is_within }

part proofs/keys

// `belief.key_count` says how the counts make a key.
type Key = u8

// A lane that isn't a combination has this key. A combination only has it if it contradicts every
// answer, and then it isn't the best fit.
const worst_key: Key = 255

// Keys are worked out for this many rows at a time.
const rows_per_run = 32

// A row's eight keys make a u64. Item s has a 1 for each lane that has the lane skills s.
const lanes_with: List<u64> =
  List.filled_by(8, skills => bytes_where(lane => (lane & skills) == skills))

// Item m has the worst key for each lane that isn't in the mask m.
const lanes_outside: List<u64> =
  List.filled_by(256, mask => { bytes_where(lane => ((mask >> lane) & 1) == 0) * worst_key })

fn bytes_where(is_chosen: fn(Int) -> Bool) -> u64 {
  var bytes: u64 = 0
  for lane in 0..lanes {
    if is_chosen(lane) { bytes |= u64(1) << (8 * lane) }
  }

  bytes
}

// Any sheet of up to 30 answers is short, unless the rates make answers say next to nothing. That's
// ruled out so that one more slip or guess always fits worse by more than rounding. No rates make
// a cost as high as 1,000, but a proof can't see that, since it would have to work out a log.
pub fn is_short(marks: Marks, costs: Costs) -> Bool {
  (wrong, right) = (marks.wrong.size, marks.right.size)
  wrong < worst_key
    and right < worst_key
    and belief.has_keys_within(256, marks)
    and 1e-3 < costs.per_slip < 1e3
    and 1e-3 < costs.per_guess < 1e3
}

// Whether some combination makes no guesses, as the one with every skill does.
pub spec fn needs_no_guesses(grid: Grid, marks: Marks) -> Bool {
  any row in 0..max_rows {
    any lane in 0..lanes { grid.has(row, lane) and guesses_at(row, lane, marks) == 0 }
  }
}

pub simd fn weigh(grid: Grid, plan: Plan, costs: Costs, marks: Marks) -> Belief {
  require is_short(marks, costs)
  proved require belief.are_cells(marks, grid), needs_no_guesses(grid, marks), plan.is_for(grid)

  claim has_every_best(result.best_fits, grid, costs, marks)
  claim result.weights.size == plan.places.size

  simd512.enable()
  classes = Classes.new(grid, marks)
  keys = keys_of(classes.examples, grid, marks)
  (least, best_keys) = find_best(keys, costs, marks)
  var best_fits = BestFits.of_none()
  for at, key in best_keys {
    invariant every done in best_keys[..at] {
      are_added(best_fits, done, keys, classes, grid, classes.examples.size)
    }

    add_fits(edit best_fits, key, keys, classes, grid)
  }

  prove every row in 0..max_rows {
    every lane in 0..lanes {
      if is_best(row, lane, grid, costs, marks) {
        is_within(grid.set_at(u16(row), u16(lane)), best_fits)
      }
    }
  } by {
    best_has_best_key(row, lane, keys, classes, grid, costs, marks)
  }

  var of_key = [0.0; 256]
  costs.tabulate(edit of_key, least, marks)
  of_class = look_up(keys, classes.examples, grid, of_key)
  weights = plan.add_up(grid, first => block_at(first, classes, of_class))
  Belief { weights, best_fits }
}

// Returns the keys of these rows' lanes. They're padded to a whole run with copies of the first
// row.
simd fn keys_of(rows: [RowNumber], grid: Grid, marks: Marks) -> List<Key> {
  proved require has_few_keys(marks), belief.are_cells(marks, grid)
  proved require 0 < rows.size <= 1 << 15, every row in rows { grid.valid_in(row) != 0 }

  claim are_keys_of(result, rows, grid, marks)

  simd512.enable()
  var padded = rows.list()
  padded.grow_to(rows.size.round_up(rows_per_run), rows[0])

  // Every right answer starts as a guess. The sums are meant to wrap, which takes those off.
  width = u64(marks.right.size + 1)
  start = lanes_with[0] * u64(marks.right.size)
  var terms = marks.wrong.map(needs => (u64(needs >> 3), lanes_with[needs & 7] *% width))
  for done, needs in marks.right {
    invariant terms.size == marks.wrong.size + done
      and every at, term in terms { term == term_at(at, marks) }

    terms.push((u64(needs >> 3), 0 -% lanes_with[needs & 7]))
  }

  var keys = List.filled(padded.size * lanes, Key(0))
  for first in 0..padded.size by rows_per_run {
    invariant every at in 0..first {
      every lane in 0..lanes { keys[at * lanes + lane] == key_at(padded[at], lane, marks) }
    }

    run = padded[first..first + rows_per_run]
    sums = add_terms(run, start, terms)
    prove every at in 0..32 {
      every lane in 0..lanes {
        byte_of(sums[at / 8][at % 8], lane) == key_at(run[at], lane, marks)
      }
    } by {
      terms_make_keys(terms, start, run[at], lane, marks)
    }

    store_run(edit keys[first * lanes..][..rows_per_run * lanes], sums)
  }

  if grid.has_holes { fill_holes(edit keys, padded, grid) }

  keys
}

// Adds up, for each row, the terms whose skills it has.
inline fn add_terms(run: [RowNumber], start: u64, terms: [(u64, u64)]) -> [[u64; 8]; 4] {
  proved require run.size == rows_per_run

  claim every j in 0..4 {
    every k in 0..8 { result[j][k] == sum_of(terms, start, run[8 * j + k]) }
  }

  var missing = [[u64(0); 8]; 4], sums = [[start; 8]; 4]
  for j in 0..4 {
    for k in 0..8 { missing[j][k] = ~u64(run[8 * j + k]) }
  }

  for done, (needs, added) in terms {
    invariant every j in 0..4 {
      every k in 0..8 { sums[j][k] == sum_of(terms[..done], start, run[8 * j + k]) }
    }

    spec before = sums
    for j in 0..4 {
      invariant every i in 0..4 {
        every k in 0..8 {
          sums[i][k]
            == if i < j and (missing[i][k] & needs) == 0 {
              before[i][k] +% added
            } else {
              before[i][k]
            }
        }
      }

      for k in 0..8 {
        sums[j][k] = if (missing[j][k] & needs) == 0 { sums[j][k] +% added } else { sums[j][k] }
      }
    }
  }

  sums
}

inline fn store_run(edit keys: [Key], sums: [[u64; 8]; 4]) {
  proved require keys.size == rows_per_run * lanes

  claim are_stored(keys, sums, rows_per_run)

  for j in 0..4 {
    invariant are_stored(keys, sums, 8 * j)

    for k in 0..8 { store_row(edit keys, 8 * j + k, sums[j][k]) }
  }
}

inline fn store_row(edit keys: [Key], at: Size, bytes: u64) {
  proved require (at + 1) * lanes <= keys.size

  claim every i in 0..keys.size {
    keys[i] == if i / lanes == at { byte_of(bytes, i % lanes) } else { (old keys)[i] }
  }

  keys.store_le64(at * lanes, bytes)
}

// Gives the worst key to each lane that isn't a combination.
inline fn fill_holes(edit keys: [Key], rows: [RowNumber], grid: Grid) {
  proved require keys.size == rows.size * lanes

  claim every at, row in rows {
    every lane in 0..lanes {
      keys[at * lanes + lane]
        == if grid.has(row, lane) { (old keys)[at * lanes + lane] } else { worst_key }
    }
  }

  for at, row in rows {
    invariant every i in 0..keys.size {
      keys[i]
        == if i / lanes >= at or grid.has(rows[i / lanes], i % lanes) {
          (old keys)[i]
        } else {
          worst_key
        }
    }

    proof filling_holes(keys, at, grid.valid_in(row))
    store_row(edit keys, at, keys.load_le64(at * lanes) | lanes_outside[grid.valid_in(row)])
  }
}

// Returns the least misfit, and the keys that fit best.
inline fn find_best(keys: [Key], costs: Costs, marks: Marks) -> (F64, List<Key>) {
  proved require is_short(marks, costs)

  claim every key in keys {
    if is_best_key(key, keys, costs, marks.right.size + 1) { result.1.has(key) }
  }

  width = marks.right.size + 1
  var least = F64.infinity(), found = List<(Key, F64)>(), start = 0

  // Each pass finds the fewest guesses that go with the next number of slips.
  while start < worst_key {
    invariant 0 <= found.size <= start <= 512
    invariant identical(least, F64.infinity()) or any key in keys {
      key < worst_key and identical(least, misfit_of(key, costs, width))
    }

    invariant every key in keys {
      if key < start and is_best_key(key, keys, costs, width) {
        any pair in found {
          pair.0 == key and identical(pair.1, misfit_of(key, costs, width))
        }
      }
    }

    decreases 512 - start

    next = next_key(keys, Key(start))
    if next >= worst_key { break }

    (slips, guesses) = (next / width, next % width)
    misfit = costs.misfit(F64(slips), F64(guesses))
    found.push((Key(next), misfit))
    least = min(least, misfit)
    proof later_keys(Key(next), costs, width)
    start = (slips + 1) * width
    if not fits_best(costs.misfit(F64(slips + 1), 0.0), least) { break }
  }

  prove every key in keys {
    if is_best_key(key, keys, costs, width) {
      any pair in found { pair.0 == key and fits_best(pair.1, least) }
    }
  }

  (least, found.filter(pair => fits_best(pair.1, least)).map(pair => pair.0))
}

// Returns the lowest key from `start` on. If there's none, it returns at least the worst key.
inline fn next_key(keys: [Key], start: Key) -> Int {
  claim result >= start and (result >= worst_key or keys.has(Key(result)))
  claim every key in keys { key < start or key >= result }

  var nearest = worst_key
  for key in keys { nearest = min(nearest, key -% start) }

  Int(start) + nearest
}

// Adds the combinations that have this key.
inline fn add_fits(edit best_fits: BestFits, key: Key, keys: [Key], classes: Classes, grid: Grid) {
  proved require classes.examples.size.round_up(8) * lanes <= keys.size

  claim best_fits.extends(old best_fits)
  claim are_added(best_fits, key, keys, classes, grid, classes.examples.size)

  for first in 0..classes.examples.size by 8 {
    invariant best_fits.extends(old best_fits)
      and are_added(best_fits, key, keys, classes, grid, first)

    eight_rows = keys[first * lanes..][..64]
    found = masks.bitmask_x64(k => eight_rows[k] == key)

    if found == 0 { continue }
    for at, example in classes.examples[first..].first_items(8) {
      invariant best_fits.extends(old best_fits)
        and are_added(best_fits, key, keys, classes, grid, first + at)

      in_row = u8.wrap(found >> (lanes * at))

      if in_row != 0 { add_class(edit best_fits, in_row, example, classes, grid) }
    }
  }
}

// Adds the combinations that are in these lanes of any row of an example's class.
inline fn add_class(
  edit best_fits: BestFits,
  in_row: u8,
  example: RowNumber,
  classes: Classes,
  grid: Grid,
) {
  claim best_fits.extends(old best_fits)
  claim every lane in 0..lanes {
    if has_bit(in_row, lane) { has_class(best_fits, lane, example, classes, grid) }
  }

  // The skills that all of them have and those that any has stand in for the combinations.
  (in_all, in_any) = classes.span(example)
  fewest = grid.set_at(in_all, 7 & ~lane_skills_in(in_row.reverse_bits()))
  most = grid.set_at(in_any, lane_skills_in(in_row))
  best_fits.add(fewest)
  best_fits.add(most)
  prove every lane in 0..lanes {
    every row in 0..max_rows {
      if has_bit(in_row, lane) and classes.is_with(row, example) {
        is_within(grid.set_at(u16(row), u16(lane)), best_fits)
      }
    }
  } by {
    spans_lanes(in_row, lane)
    keeps_order(grid, in_all, 7 & ~lane_skills_in(in_row.reverse_bits()), u16(row), u16(lane))
    between_fits(best_fits, fewest, grid.set_at(u16(row), u16(lane)), most)
  }
}

// Returns the lane skills that any lane in this mask has. Reversed, it gives those that any lacks.
inline fn lane_skills_in(mask: u8) -> u16 {
  u16(Int((mask & 0xaa) != 0) + 2 * Int((mask & 0xcc) != 0) + 4 * Int((mask & 0xf0) != 0))
}

// Returns each class's row of likelihoods.
simd fn look_up(keys: [Key], examples: [RowNumber], grid: Grid, of_key: [F64; 256]) -> List<Row> {
  proved require examples.size * lanes <= keys.size

  claim result.size == examples.size + 1

  simd512.enable()
  simd.enable_gathers()
  List.filled_by(examples.size + 1, class => {
    var row = [0.0; 8]
    if class == 0 { return row }
    row_keys = keys[(class - 1) * lanes..class * lanes]
    valid = grid.valid_in(examples[class - 1])
    for k in 0..lanes { row[k] = of_key[row_keys[k]] }
    for k in 0..lanes {
      row[k] = if ((valid >> k) & 1) == 1 { row[k] } else { 0.0 }
    }

    row
  })
}

// Returns the likelihoods of the block that starts at some row.
inline fn block_at(first: FirstRow, classes: Classes, of_class: [Row]) -> Block {
  proved require every row in 0..max_rows {
    classes.has_class(row) and classes.class_of(row) < of_class.size
  }

  var block = [[0.0; 8]; 16]
  for row in 0..rows_per_block { block[row] = of_class[classes.class_of(first + row)] }
  block
}
