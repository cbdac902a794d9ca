// Chooses the question whose answer would reveal the most.
import ./belief { Rates }
import ./ties

// The last two both say nothing about the student. A question is skipped if the student saw it
// and passed over it.
pub type Answer = right | wrong | unanswered | skipped

// `index` is the question's position in the course. `bits` is how much its answer is expected to
// reveal, from 0 for nothing to 1 for an answer that would rule out half of what's likely.
pub data NextQuestion { index: Size, bits: F64 }

// Anything less than this is rounding error, and not information.
const negligible_bits = 1e-12

// A question within this many bits of the most is tied with it.
const tie_margin = 1e-12

// Returns the first of the unanswered questions that tie for revealing the most, if any would
// reveal something.
pub fn choose(sheet: [Answer], bits_of: pure fn(Size) -> F64) -> NextQuestion? {
  claim if result is some(next) {
    next.index < sheet.size
      and sheet[next.index] == :unanswered
      and next.bits == bits_of(next.index)
  }

  // There's a question exactly when one is worth asking, and being first never beats a better one.
  claim if result is some(next) { next.bits >= negligible_bits }
  claim every at, answer in sheet {
    if answer == :unanswered and bits_of(at) >= negligible_bits {
      result is some(next) and next.bits >= bits_of(at) - tie_margin
    }
  }

  // Every earlier question is too slight to offer, or really worse than some other.
  claim if result is some(next) {
    every earlier in 0..next.index {
      if sheet[earlier] == :unanswered and bits_of(earlier) >= negligible_bits {
        any at, answer in sheet {
          answer == :unanswered and bits_of(earlier) < bits_of(at) - tie_margin
        }
      }
    }
  }

  // A large bank is scored faster if `bits_of` is only called here, in a plain loop.
  var scores = List<F64?>.filled(sheet.size, none)
  for at, answer in sheet {
    if answer != :unanswered { continue }
    bits = bits_of(at)
    if bits >= negligible_bits { scores[at] = bits }
  }

  prove every at, answer in sheet {
    if answer == :unanswered and bits_of(at) >= negligible_bits {
      scores[at] is some(bits) and identical(bits, bits_of(at))
    } else {
      scores[at] is none
    }
  }

  prove every bits: F64 {
    if bits >= negligible_bits { bits - tie_margin >= 0.0 }
  }

  index = try ties.first_of_best(scores, tie_margin)
  scores[index].map(bits => NextQuestion { index, bits })
}

// Returns the mutual information between a question's answer and the student's combination. That's
// how unsure we are of the answer, less the part that's only down to slips and guesses.
// `able` is the chance that the student has the question's skills.
pub fn expected_bits(able: F64, rates: Rates) -> F64 {
  right = able * (1.0 - rates.slip) + (1.0 - able) * rates.guess
  entropy(right) - able * entropy(rates.slip) - (1.0 - able) * entropy(rates.guess)
}

fn entropy(chance: F64) -> F64 {
  if chance <= 0.0 or chance >= 1.0 { return 0.0 }
  -chance * chance.log2() - (1.0 - chance) * (1.0 - chance).log2()
}
