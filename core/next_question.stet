// Chooses the question whose answer would reveal the most.
//
// What a question reveals only depends on the chance that the student has its skills. It rises with
// that chance up to a peak, and then falls. So only the questions that are nearest to the peak, on
// either side, have to be scored.
import masks
import cpu/simd512
import ./belief { Belief, Rates }
import ./sheets { Answer }

// `index` is the question's position in the course. `bits` is how much its answer is expected to
// reveal, from 0 for nothing to 1 for an answer that would rule out half of what's likely.
pub data NextQuestion { index: Size, bits: F64 }

// Anything less than this is rounding error, and not information.
const negligible_bits = 1e-12

// A question within this many bits of the most is tied with it.
const tie_margin = 1e-12

// Returns the first of the unanswered questions on the shortlist that tie for revealing the most,
// if any would reveal something.
pub fn choose(sheet: [Answer], shortlist: [NextQuestion]) -> NextQuestion? {
  claim if result is some(next) {
    is_worth_asking(next, sheet) and shortlist.any(listed => identical(listed, next))
  }

  // There's a question exactly when one is worth asking, and being first never beats a better one.
  claim every other in shortlist {
    if is_worth_asking(other, sheet) {
      result is some(next) and next.bits >= other.bits - tie_margin
    }
  }

  // Every earlier question is too slight to offer, or really worse than some other.
  claim if result is some(next) {
    every earlier in shortlist {
      if earlier.index < next.index and is_worth_asking(earlier, sheet) {
        any other in shortlist {
          is_worth_asking(other, sheet) and earlier.bits < other.bits - tie_margin
        }
      }
    }
  }

  var most = 0.0
  for at, listed in shortlist {
    invariant every done in 0..at {
      if is_worth_asking(shortlist[done], sheet) { shortlist[done].bits <= most }
    }

    invariant most == 0.0 or any done in 0..at {
      is_worth_asking(shortlist[done], sheet) and identical(shortlist[done].bits, most)
    }

    if is_worth_asking(listed, sheet) and listed.bits > most { most = listed.bits }
  }

  proof margin_keeps_order(most)
  var first: NextQuestion? = none
  for at, listed in shortlist {
    invariant if first is some(next) {
      is_worth_asking(next, sheet)
        and next.bits >= most - tie_margin
        and any done in 0..at { identical(shortlist[done], next) }
    }

    invariant every done in 0..at {
      if is_worth_asking(shortlist[done], sheet)
          and not (shortlist[done].bits < most - tie_margin) {
        first is some(next) and next.index <= shortlist[done].index
      }
    }

    if not is_worth_asking(listed, sheet) or listed.bits < most - tie_margin { continue }
    if first is some(earlier) and earlier.index <= listed.index { continue }
    first = listed
  }

  first
}

// Taking the margin off never raises a number, or lifts it past a higher one, however it rounds.
proof fn margin_keeps_order(most: F64) {
  require most >= 0.0

  claim most - tie_margin <= most
  claim every lower: F64 {
    if lower <= most { lower - tie_margin <= most - tie_margin }
  }
}

fn is_worth_asking(question: NextQuestion, sheet: [Answer]) -> Bool {
  question.index < sheet.size
    and sheet[question.index] == :unanswered
    and question.bits >= negligible_bits
}

// A course's questions, by the set of skills that they need. Sets are numbered as in a Belief.
pub type Bank {
  rates: Rates,
  slip_entropy: F64,
  guess_entropy: F64,

  // The chance at which a question reveals the most.
  peak: F64,

  // A question that's this much further from the peak than another, on the same side, can't tie.
  reach: F64,

  // Question q needs the set `sets[q]`. Set s is needed by `counts[s]` questions, which are listed
  // in order from `starts[s]`, and the sets that none needs are in `unneeded`.
  sets: List<u16>,
  unneeded: List<Size>,
  questions: List<Size>,
  starts: List<Size>,
  counts: List<Int>,
}

pub fn Bank.new(sets: [u16], set_count: Size, rates: Rates) -> Bank {
  var counts = List.filled(set_count, 0)
  for set in sets { counts[set] += 1 }
  var starts = List<Size>(), total = 0
  for count in counts {
    starts.push(total)
    total += count
  }

  unneeded = List<Size>.filled_by(set_count, set => set).filter(set => counts[set] == 0)
  var questions = List<Size>.filled_by(sets.size, at => at)
  questions.sort_by_int(at => Int(sets[at]))

  // The peak is where the slope of `expected_bits` is 0. At a distance d past any question, the
  // bits have fallen by more than 2 (d * spread)^2, so at the reach that's many times the margin.
  // If the rates leave too little spread to find the peak, the reach covers every question.
  (slip_entropy, guess_entropy) = (entropy(rates.slip), entropy(rates.guess))
  spread = 1.0 - rates.slip - rates.guess
  (peak, reach) = if spread > 1e-4 {
    right = 1.0 / (1.0 + ((slip_entropy - guess_entropy) / spread).exp2())
    ((right - rates.guess) / spread, 2e-6 / spread)
  } else {
    (0.5, 2.0)
  }

  Bank {
    rates,
    slip_entropy,
    guess_entropy,
    peak,
    reach,
    sets,
    unneeded,
    questions,
    starts,
    counts,
  }
}

// Returns the first unanswered question of each set that might tie for revealing the most. `asked`
// has the positions of the sheet's other questions.
pub simd fn Bank.shortlist(
  self,
  sheet: [Answer],
  asked: [Size],
  student: Belief,
) -> List<NextQuestion> {
  simd512.enable()

  // A weight is a chance times the total, so the two are in the same order. A set that has no
  // question left gets NaN, as does the padding, since that fails every comparison.
  total = student.weights[0]
  var weights = List<F64>(), left = @counts
  weights.reserve_exact(student.weights.size.round_up(32))
  weights.extend(student.weights)
  weights.grow_to(student.weights.size.round_up(32), F64.nan())
  for set in @unneeded { weights[set] = F64.nan() }
  for at in asked {
    set = @sets[at]
    left[set] -= 1
    weights[set] = if left[set] == 0 { F64.nan() } else { weights[set] }
  }

  (below, above) = nearest(weights, @peak * total)
  (low, high) = (below - @reach * total, above + @reach * total)
  var shortlist = List<NextQuestion>()
  shortlist.reserve(8)
  for first in 0..weights.size by 32 {
    run = weights[first..first + 32]
    var near = masks.bitmask_x32(k => (low <= run[k]) & (run[k] <= high))
    for _ in 0..near.count_ones() {
      set = first + masks.first_set_bit(near)
      near &= near - 1
      index = @questions[@starts[set]..].first_where(at => sheet[at] == :unanswered)
        else panic("the set has a question left")
      shortlist.push(NextQuestion { index, bits: weights[set] })
    }
  }

  // So far `bits` has held the weight.
  for first in 0..shortlist.size by 4 {
    edit four = shortlist[first..].first_items(4)
    var able = [0.0; 4]
    for k in 0..4 { able[k] = four[min(k, four.size - 1)].bits / total }
    var bits = [0.0; 4]
    for k in 0..4 { bits[k] = @expected_bits(able[k]) }
    for k in 0..four.size { four[k].bits = bits[k] }
  }

  shortlist
}

// Returns the nearest weights to the peak on each side. If a side has none, it gets an infinity.
inline fn nearest(weights: [F64], peak: F64) -> (F64, F64) {
  var below = [-F64.infinity(); 16], above = [F64.infinity(); 16]
  for first in 0..weights.size by 16 {
    run = weights[first..first + 16]
    for k in 0..16 {
      lower = if run[k] <= peak { run[k] } else { -F64.infinity() }
      higher = if run[k] > peak { run[k] } else { F64.infinity() }
      below[k] = if lower > below[k] { lower } else { below[k] }
      above[k] = if higher < above[k] { higher } else { above[k] }
    }
  }

  var highest = -F64.infinity(), lowest = F64.infinity()
  for k in 0..16 {
    highest = max(highest, below[k])
    lowest = min(lowest, above[k])
  }

  (highest, lowest)
}

// Returns the mutual information between a question's answer and the student's combination. That's
// how unsure we are of the answer, less the part that's only down to slips and guesses. `able` is
// the chance that the student has the question's skills.
inline fn Bank.expected_bits(self, able: F64) -> F64 {
  right = able * (1.0 - @rates.slip) + (1.0 - able) * @rates.guess
  entropy(right) - able * @slip_entropy - (1.0 - able) * @guess_entropy
}

inline fn entropy(chance: F64) -> F64 {
  bits = -chance * chance.log2() - (1.0 - chance) * (1.0 - chance).log2()
  if chance <= 0.0 or chance >= 1.0 { 0.0 } else { bits }
}
