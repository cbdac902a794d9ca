// Chooses the question whose answer would reveal the most.
//
// What a question reveals only depends on the chance that the student has its skills. So each set
// of skills is scored once, and stands for the first unanswered question that needs it.
import cpu/simd512
import ./belief { Rates }
import ./counting { max_questions }
import ./histories { Standing }
import ./sheets { Answer, asked_before }
import ./skill_sets { SkillSet }

// `index` is the question's position in the course. `bits` is how much its answer is expected to
// reveal, from 0 for nothing to 1 for an answer that would rule out half of what's likely.
pub data NextQuestion { index: Size, bits: F64 }

// Anything less than this is rounding error, and not information.
const negligible_bits = 1e-12

// A question within this many bits of the most is tied with it.
const tie_margin = 1e-12

// Sets are scored this many at a time.
const run_size = 16

// This comes after every question's position.
const no_question = u32.max_value()

// A course's questions, by the set of skills that they need. Sets are numbered as in a Belief.
pub type Bank {
  rates: Rates,
  slip_entropy: F64,
  guess_entropy: F64,
  pub readonly set_count: Size,

  // Question q needs the set `sets[q]`.
  pub readonly sets: List<u16>,

  // The first question that needs each set, padded to a whole run, and for each question the next
  // that needs the same set.
  firsts: List<u32>,
  nexts: List<u32>,
}
  claim 0 < @set_count <= @firsts.size < @set_count + run_size and @firsts.size % run_size == 0
  claim @nexts.size == @sets.size and @sets.size <= max_questions
  claim every set in @sets { set < @set_count }
  claim every set, first in @firsts { is_first_from(0, first, set, @sets) }
  claim every at, next in @nexts { is_first_from(at + 1, next, @sets[at], @sets) }

// Whether this is the first question from `start` on that needs the set.
spec fn is_first_from(start: Int, question: u32, set: Int, sets: [u16]) -> Bool {
  (question == no_question or (start <= question < sets.size and sets[question] == set))
    and every at, needs in sets { needs != set or at < start or question <= at }
}

pub fn Bank.new(sets: [u16], set_count: Size, rates: Rates) -> Bank {
  proved require 0 < set_count <= 1 << 16,
    sets.size <= max_questions,
    every set in sets { set < set_count }

  claim result.sets == sets and result.set_count == set_count

  var firsts = List.filled(set_count.round_up(run_size), no_question)
  var nexts = List.filled(sets.size, no_question)
  for at in reverse 0..sets.size {
    invariant every set, first in firsts { is_first_from(at, first, set, sets) }

    nexts[at] = firsts[sets[at]]
    firsts[sets[at]] = u32(at)
  }

  (slip_entropy, guess_entropy) = (entropy(rates.slip), entropy(rates.guess))
  Bank { rates, slip_entropy, guess_entropy, set_count, sets, firsts, nexts }
}

// What a question would reveal, given the weights of a Belief.
pub spec fn Bank.bits_of(self, question: Int, weights: [F64]) -> F64 {
  require 0 <= question < @sets.size, weights.size == @set_count

  @expected_bits(weights[@sets[question]] / weights[0])
}

// Whether this is the first of the unanswered questions that tie for revealing the most, with its
// own bits. It may only be none if none of them would reveal anything.
pub spec fn Bank.is_first_of_best(
  self,
  chosen: NextQuestion?,
  sheet: [Answer],
  weights: [F64],
) -> Bool {
  if sheet.size != @sets.size or weights.size != @set_count { return false }
  next = chosen else return every at in 0..sheet.size { not @is_worth_asking(at, sheet, weights) }
  @is_worth_asking(next.index, sheet, weights)
    and identical(next.bits, @bits_of(next.index, weights))
    and not @is_outdone(next.index, sheet, weights)
    and every earlier in 0..next.index {
      if @is_worth_asking(earlier, sheet, weights) { @is_outdone(earlier, sheet, weights) }
    }
}

spec fn Bank.is_worth_asking(self, question: Int, sheet: [Answer], weights: [F64]) -> Bool {
  require sheet.size == @sets.size, weights.size == @set_count

  0 <= question < sheet.size
    and sheet[question] == :unanswered
    and @bits_of(question, weights) >= negligible_bits
}

spec fn Bank.is_outdone(self, question: Int, sheet: [Answer], weights: [F64]) -> Bool {
  require 0 <= question < sheet.size == @sets.size, weights.size == @set_count

  any other, answer in sheet {
    answer == :unanswered and @bits_of(question, weights) < @bits_of(other, weights) - tie_margin
  }
}

// Returns the question to ask next. `asked` has the positions of those that the sheet has answered
// or skipped.
pub simd fn Bank.choose_for_sheet(
  self,
  sheet: ProofOnly<List<Answer>>,
  asked: [Size],
  weights: [F64],
) -> NextQuestion? {
  proved require sheet.size == @sets.size,
    asked == asked_before(sheet, sheet.size),
    weights.size == @set_count

  claim @is_first_of_best(result, sheet, weights)

  simd512.enable()
  questions = @first_unanswered(sheet, asked)
  scores = @scores(weights, questions)
  most = highest(scores)
  first = first_tied(scores, questions, most)
  proof margin_keeps_order(most)
  prove every at, answer in sheet {
    if answer == :unanswered {
      questions[@sets[at]] <= at and identical(scores[@sets[at]], @bits_of(at, weights))
    }
  }

  prove every set, question in questions {
    if scores[set] != 0.0 {
      question < sheet.size
        and sheet[question] == :unanswered
        and identical(scores[set], @bits_of(question, weights))
    }
  }

  if first == no_question { return none }
  NextQuestion { index: first, bits: scores[@sets[first]] }
}

// Whether this is an open question that ties for revealing the most, with its own bits, and of
// those the least asked and then the first. It may only be none if no open one would reveal
// anything.
pub spec fn Bank.is_least_asked_of_best(
  self,
  chosen: NextQuestion?,
  standings: [Standing],
  weights: [F64],
) -> Bool {
  if standings.size != @sets.size or weights.size != @set_count { return false }
  next = chosen else return every at, standing in standings {
    not (standing.is_open and @bits_of(at, weights) >= negligible_bits)
  }

  @is_among_best(next.index, standings, weights)
    and identical(next.bits, @bits_of(next.index, weights))
    and every other, standing in standings {
      if @is_among_best(other, standings, weights) {
        (standings[next.index].times, next.index) <= (standing.times, other)
      }
    }
}

spec fn Bank.is_among_best(self, question: Int, standings: [Standing], weights: [F64]) -> Bool {
  require standings.size == @sets.size, weights.size == @set_count

  0 <= question < standings.size
    and standings[question].is_open
    and @bits_of(question, weights) >= negligible_bits
    and every other, standing in standings {
      not (standing.is_open and @bits_of(question, weights) < @bits_of(other, weights) - tie_margin)
    }
}

// Returns the question to ask next in a history. `needs` has the skills that each question lists.
pub fn Bank.choose_for_history(
  self,
  unchecked: SkillSet,
  needs: [SkillSet],
  standings: [Standing],
  weights: [F64],
) -> NextQuestion? {
  proved require needs.size == standings.size == @sets.size, weights.size == @set_count

  @choose_open(standings, weights) else @choose_check(unchecked, needs, standings, weights)
}

// Chooses among the open questions that tie for revealing the most, unless that's negligible.
fn Bank.choose_open(self, standings: [Standing], weights: [F64]) -> NextQuestion? {
  proved require standings.size == @sets.size, weights.size == @set_count

  claim @is_least_asked_of_best(result, standings, weights)

  of_sets = weights.map(weight => @expected_bits(weight / weights[0]))
  prove every at in 0..standings.size { identical(of_sets[@sets[at]], @bits_of(at, weights)) }
  var most = 0.0
  for at, standing in standings {
    invariant most >= 0.0 and every done in 0..at {
      not (standings[done].is_open and of_sets[@sets[done]] > most)
    }

    invariant most == 0.0 or any done in 0..at {
      standings[done].is_open and identical(of_sets[@sets[done]], most)
    }

    if standing.is_open and of_sets[@sets[at]] > most { most = of_sets[@sets[at]] }
  }

  proof margin_keeps_order(most)
  prove every at, standing in standings {
    bits = of_sets[@sets[at]]
    @is_among_best(at, standings, weights)
      == (standing.is_open and bits >= negligible_bits and bits >= most - tie_margin)
  }

  index = try least_asked(standings, at => {
    standings[at].is_open
      and of_sets[@sets[at]] >= negligible_bits
      and of_sets[@sets[at]] >= most - tie_margin
  })

  NextQuestion { index, bits: of_sets[@sets[index]] }
}

// Chooses among the questions that list an unchecked skill. A
// lesson can make its skill so likely that no answer would reveal anything, and yet only an answer
// can show it. These questions are all open, since that lesson opened them.
fn Bank.choose_check(
  self,
  unchecked: SkillSet,
  needs: [SkillSet],
  standings: [Standing],
  weights: [F64],
) -> NextQuestion? {
  proved require needs.size == standings.size == @sets.size, weights.size == @set_count

  claim if result is some(next) {
    next.index < needs.size and (needs[next.index] & unchecked) != 0 and next.bits >= 0.0
  }

  claim every other, listed in needs {
    if (listed & unchecked) != 0 {
      result is some(next)
        and (standings[next.index].times, next.index) <= (standings[other].times, other)
    }
  }

  index = try least_asked(standings, at => (needs[at] & unchecked) != 0)

  // Rounding can put the bits just below 0.
  bits = @expected_bits(weights[@sets[index]] / weights[0])
  NextQuestion { index, bits: if bits > 0.0 { bits } else { 0.0 } }
}

// Returns the candidate that has been asked the fewest times, and of those the first listed.
inline fn least_asked(standings: [Standing], is_candidate: pure fn(Size) -> Bool) -> Size? {
  claim if result is some(index) { index < standings.size and is_candidate(index) }
  claim every other in 0..standings.size {
    if is_candidate(other) {
      result is some(index) and (standings[index].times, index) <= (standings[other].times, other)
    }
  }

  var chosen: Size? = none
  for at, standing in standings {
    invariant if chosen is some(index) { index < at and is_candidate(index) }
    invariant every done in 0..at {
      if is_candidate(done) {
        chosen is some(index) and (standings[index].times, index) <= (standings[done].times, done)
      }
    }

    if not is_candidate(at) { continue }
    if chosen is some(earlier) and standings[earlier].times <= standing.times { continue }
    chosen = at
  }

  chosen
}

// Returns the first unanswered question that needs each set.
inline fn Bank.first_unanswered(self, sheet: ProofOnly<List<Answer>>, asked: [Size]) -> List<u32> {
  proved require sheet.size == @sets.size, asked == asked_before(sheet, sheet.size)

  claim result.size == @firsts.size
  claim every set, question in result {
    question == no_question
      or (question < sheet.size and @sets[question] == set and sheet[question] == :unanswered)
  }

  claim every at, answer in sheet { answer != :unanswered or result[@sets[at]] <= at }

  proof sheets.asked_in_order(sheet, sheet.size)
  var questions = @firsts
  for done, at in asked {
    invariant every set, question in questions {
      question == no_question or (question < sheet.size and @sets[question] == set)
    }

    invariant every earlier in asked[..done] { questions[@sets[earlier]] != earlier }

    // A set only moves past a question that was asked, so it never passes an unanswered one.
    invariant every other, answer in sheet {
      answer != :unanswered or questions[@sets[other]] <= other
    }

    set = @sets[at]
    questions[set] = if questions[set] == at { @nexts[at] } else { questions[set] }
  }

  questions
}

// Returns what each set's question would reveal, which is 0 if it has none left.
inline fn Bank.scores(self, weights: [F64], questions: [u32]) -> List<F64> {
  proved require 0 < weights.size, questions.size == weights.size.round_up(run_size)

  claim result.size == questions.size
  claim every set, question in questions {
    if question == no_question {
      result[set] == 0.0
    } else if set < weights.size {
      identical(result[set], @expected_bits(weights[set] / weights[0]))
    }
  }

  total = weights[0]
  var scores = List<F64>()
  scores.reserve_exact(questions.size)
  scores.extend(weights)
  scores.grow_to(questions.size, total)
  spec padded = scores
  for first in 0..questions.size by run_size {
    invariant every set, question in questions {
      identical(
        scores[set],
        if set >= first {
          padded[set]
        } else if question == no_question {
          0.0
        } else {
          @expected_bits(padded[set] / total)
        },
      )
    }

    edit run = scores[first..first + run_size]
    left = questions[first..first + run_size]
    for k in 0..run_size {
      bits = @expected_bits(run[k] / total)
      run[k] = if left[k] == no_question { 0.0 } else { bits }
    }
  }

  scores
}

// Returns the highest score, or 0 if none is above that.
inline fn highest(scores: [F64]) -> F64 {
  proved require scores.size % run_size == 0

  claim result >= 0.0 and every score in scores { not (score > result) }
  claim result == 0.0 or any score in scores { identical(score, result) }

  var most = [0.0; 16]
  for first in 0..scores.size by run_size {
    invariant every k in 0..16 {
      most[k] >= 0.0 and (most[k] == 0.0 or any score in scores { identical(score, most[k]) })
    }

    invariant every set in 0..first { not (scores[set] > most[set % 16]) }

    run = scores[first..first + run_size]
    for k in 0..run_size {
      most[k] = if run[k] > most[k] { run[k] } else { most[k] }
    }
  }

  var best = 0.0
  for k, score in most {
    invariant best >= 0.0 and every done in 0..k { most[done] <= best }

    best = if score > best { score } else { best }
  }

  best
}

// Returns the first of the questions whose scores are tied with the most, and aren't negligible.
inline fn first_tied(scores: [F64], questions: [u32], most: F64) -> u32 {
  require scores.size == questions.size

  claim every set, score in scores {
    if score >= negligible_bits and score >= most - tie_margin { result <= questions[set] }
  }

  claim result == no_question or any set, score in scores {
    questions[set] == result and score >= negligible_bits and score >= most - tie_margin
  }

  enough = max(most - tie_margin, negligible_bits)
  var first = no_question
  for set, score in scores {
    first = min(first, if score >= enough { questions[set] } else { no_question })
  }

  first
}

// Taking the margin off never raises a number, or lifts it past a higher one, however it rounds.
proof fn margin_keeps_order(most: F64) {
  require most >= 0.0

  claim most - tie_margin <= most
  claim every lower: F64 {
    if lower <= most { lower - tie_margin <= most - tie_margin }
  }
}

// Returns the mutual information between a question's answer and the student's combination. That's
// how unsure we are of the answer, less the part that's only down to slips and guesses. `able` is
// the chance that the student has the question's skills.
inline fn Bank.expected_bits(self, able: F64) -> F64 {
  right = able * (1.0 - @rates.slip) + (1.0 - able) * @rates.guess
  entropy(right) - able * @slip_entropy - (1.0 - able) * @guess_entropy
}

inline fn entropy(chance: F64) -> F64 {
  bits = -chance * chance.log2() - (1.0 - chance) * (1.0 - chance).log2()
  if chance <= 0.0 or chance >= 1.0 { 0.0 } else { bits }
}
