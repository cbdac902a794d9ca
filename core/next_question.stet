// Chooses the question to ask next, which is the open one whose answer would reveal the most. Where
// none would reveal anything, a history may get one that checks a lesson.
//
// What a question reveals only depends on the chance that the student has its skills, so each set
// of skills is scored once. This file has the bank of questions and that score. Sheets and
// histories each have their own way to choose, in next_question/.
import cpu/simd512
import ./belief { Rates }
import ./counting { max_questions }
import ./histories { Standing }
import ./sheets { Answer, asked_before }
import ./skill_sets { SkillSet }

part next_question/for_sheets, next_question/for_histories, proofs/next_question

// `index` is the question's position in the course. `bits` is how much its answer is expected to
// reveal, from 0 for nothing to 1 for an answer that would rule out half of what's likely.
pub data NextQuestion { index: Size, bits: F64 }

// Anything less than this is rounding error, and not information.
const negligible_bits = 1e-12

// A question within this many bits of the most is tied with it.
const tie_margin = 1e-12

// Sets are scored this many at a time.
const run_size = 16

// This comes after every question's position.
const no_question = u32.max_value()

// A course's questions, by the set of skills that they need. Sets are numbered as in a Belief.
pub type Bank {
  rates: Rates,
  slip_entropy: F64,
  guess_entropy: F64,
  pub readonly set_count: Size,

  // Question q needs the set `sets[q]`.
  pub readonly sets: List<u16>,

  // The first question that needs each set, padded to a whole run, and for each question the next
  // that needs the same set.
  firsts: List<u32>,
  nexts: List<u32>,
}
  claim 0 < @set_count <= @firsts.size < @set_count + run_size and @firsts.size % run_size == 0
  claim @nexts.size == @sets.size and @sets.size <= max_questions
  claim every set in @sets { set < @set_count }
  claim every set, first in @firsts { is_first_from(0, first, set, @sets) }
  claim every at, next in @nexts { is_first_from(at + 1, next, @sets[at], @sets) }

pub fn Bank.new(sets: [u16], set_count: Size, rates: Rates) -> Bank {
  proved require 0 < set_count <= 1 << 16,
    sets.size <= max_questions,
    every set in sets { set < set_count }

  claim result.sets == sets and result.set_count == set_count

  var firsts = List.filled(set_count.round_up(run_size), no_question)
  var nexts = List.filled(sets.size, no_question)
  for at in reverse 0..sets.size {
    invariant every set, first in firsts { is_first_from(at, first, set, sets) }

    nexts[at] = firsts[sets[at]]
    firsts[sets[at]] = u32(at)
  }

  (slip_entropy, guess_entropy) = (entropy(rates.slip), entropy(rates.guess))
  Bank { rates, slip_entropy, guess_entropy, set_count, sets, firsts, nexts }
}

// Returns the mutual information between a question's answer and the student's combination. That's
// how unsure we are of the answer, less the part that's only down to slips and guesses. `able` is
// the chance that the student has the question's skills.
inline fn Bank.expected_bits(self, able: F64) -> F64 {
  right = able * (1.0 - @rates.slip) + (1.0 - able) * @rates.guess
  entropy(right) - able * @slip_entropy - (1.0 - able) * @guess_entropy
}

inline fn entropy(chance: F64) -> F64 {
  bits = -chance * chance.log2() - (1.0 - chance) * (1.0 - chance).log2()
  if chance <= 0.0 or chance >= 1.0 { 0.0 } else { bits }
}

// The rest of this file says what the claims' words mean. None of it is built.

// Whether this is the first question from `start` on that needs the set.
spec fn is_first_from(start: Int, question: u32, set: Int, sets: [u16]) -> Bool {
  (question == no_question or (start <= question < sets.size and sets[question] == set))
    and every at, needs in sets { needs != set or at < start or question <= at }
}

// What a question would reveal, given the weights of a Belief.
pub spec fn Bank.bits_of(self, question: Int, weights: [F64]) -> F64 {
  require 0 <= question < @sets.size, weights.size == @set_count

  @expected_bits(weights[@sets[question]] / weights[0])
}
