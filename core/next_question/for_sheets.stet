// Chooses a sheet's next question. Only those that were never asked are open, so a tie goes to the
// first listed, and each set of skills can stand for the first unanswered question that needs it.
part of next_question

// Returns the question to ask next. `asked` has the positions of those that the sheet has answered
// or skipped.
pub simd fn Bank.choose_for_sheet(
  self,
  sheet: ProofOnly<List<Answer>>,
  asked: [Size],
  weights: [F64],
) -> NextQuestion? {
  proved require sheet.size == @sets.size,
    asked == asked_before(sheet, sheet.size),
    weights.size == @set_count

  claim @is_first_of_best(result, sheet, weights)

  simd512.enable()
  questions = @first_unanswered(sheet, asked)
  scores = @scores(weights, questions)
  most = highest(scores)
  first = first_tied(scores, questions, most)
  proof margin_keeps_order(most)
  prove every at, answer in sheet {
    if answer == :unanswered {
      questions[@sets[at]] <= at and identical(scores[@sets[at]], @bits_of(at, weights))
    }
  }

  prove every set, question in questions {
    if scores[set] != 0.0 {
      question < sheet.size
        and sheet[question] == :unanswered
        and identical(scores[set], @bits_of(question, weights))
    }
  }

  if first == no_question { return none }
  NextQuestion { index: first, bits: scores[@sets[first]] }
}

// Returns the first unanswered question that needs each set.
inline fn Bank.first_unanswered(self, sheet: ProofOnly<List<Answer>>, asked: [Size]) -> List<u32> {
  proved require sheet.size == @sets.size, asked == asked_before(sheet, sheet.size)

  claim result.size == @firsts.size
  claim every set, question in result {
    question == no_question
      or (question < sheet.size and @sets[question] == set and sheet[question] == :unanswered)
  }

  claim every at, answer in sheet { answer != :unanswered or result[@sets[at]] <= at }

  proof sheets.asked_in_order(sheet, sheet.size)
  var questions = @firsts
  for done, at in asked {
    invariant every set, question in questions {
      question == no_question or (question < sheet.size and @sets[question] == set)
    }

    invariant every earlier in asked[..done] { questions[@sets[earlier]] != earlier }

    // A set only moves past a question that was asked, so it never passes an unanswered one.
    invariant every other, answer in sheet {
      answer != :unanswered or questions[@sets[other]] <= other
    }

    set = @sets[at]
    questions[set] = if questions[set] == at { @nexts[at] } else { questions[set] }
  }

  questions
}

// Returns what each set's question would reveal, which is 0 if it has none left.
inline fn Bank.scores(self, weights: [F64], questions: [u32]) -> List<F64> {
  proved require 0 < weights.size, questions.size == weights.size.round_up(run_size)

  claim result.size == questions.size
  claim every set, question in questions {
    if question == no_question {
      result[set] == 0.0
    } else if set < weights.size {
      identical(result[set], @expected_bits(weights[set] / weights[0]))
    }
  }

  total = weights[0]
  var scores = List<F64>()
  scores.reserve_exact(questions.size)
  scores.extend(weights)
  scores.grow_to(questions.size, total)
  spec padded = scores
  for first in 0..questions.size by run_size {
    invariant every set, question in questions {
      identical(
        scores[set],
        if set >= first {
          padded[set]
        } else if question == no_question {
          0.0
        } else {
          @expected_bits(padded[set] / total)
        },
      )
    }

    edit run = scores[first..first + run_size]
    left = questions[first..first + run_size]
    for k in 0..run_size {
      bits = @expected_bits(run[k] / total)
      run[k] = if left[k] == no_question { 0.0 } else { bits }
    }
  }

  scores
}

// Returns the highest score, or 0 if none is above that.
inline fn highest(scores: [F64]) -> F64 {
  proved require scores.size % run_size == 0

  claim result >= 0.0 and every score in scores { not (score > result) }
  claim result == 0.0 or any score in scores { identical(score, result) }

  var most = [0.0; 16]
  for first in 0..scores.size by run_size {
    invariant every k in 0..16 {
      most[k] >= 0.0 and (most[k] == 0.0 or any score in scores { identical(score, most[k]) })
    }

    invariant every set in 0..first { not (scores[set] > most[set % 16]) }

    run = scores[first..first + run_size]
    for k in 0..run_size {
      most[k] = if run[k] > most[k] { run[k] } else { most[k] }
    }
  }

  var best = 0.0
  for k, score in most {
    invariant best >= 0.0 and every done in 0..k { most[done] <= best }

    best = if score > best { score } else { best }
  }

  best
}

// Returns the first of the questions whose scores are tied with the most, and aren't negligible.
inline fn first_tied(scores: [F64], questions: [u32], most: F64) -> u32 {
  require scores.size == questions.size

  claim every set, score in scores {
    if score >= negligible_bits and score >= most - tie_margin { result <= questions[set] }
  }

  claim result == no_question or any set, score in scores {
    questions[set] == result and score >= negligible_bits and score >= most - tie_margin
  }

  enough = max(most - tie_margin, negligible_bits)
  var first = no_question
  for set, score in scores {
    first = min(first, if score >= enough { questions[set] } else { no_question })
  }

  first
}

// The rest of this file says what the claims' words mean. None of it is built.

// Whether this is the first of the unanswered questions that tie for revealing the most, with its
// own bits. It may only be none if none of them would reveal anything.
pub spec fn Bank.is_first_of_best(
  self,
  chosen: NextQuestion?,
  sheet: [Answer],
  weights: [F64],
) -> Bool {
  if sheet.size != @sets.size or weights.size != @set_count { return false }
  next = chosen else return every at in 0..sheet.size { not @is_worth_asking(at, sheet, weights) }
  @is_worth_asking(next.index, sheet, weights)
    and identical(next.bits, @bits_of(next.index, weights))
    and not @is_outdone(next.index, sheet, weights)
    and every earlier in 0..next.index {
      if @is_worth_asking(earlier, sheet, weights) { @is_outdone(earlier, sheet, weights) }
    }
}

spec fn Bank.is_worth_asking(self, question: Int, sheet: [Answer], weights: [F64]) -> Bool {
  require sheet.size == @sets.size, weights.size == @set_count

  0 <= question < sheet.size
    and sheet[question] == :unanswered
    and @bits_of(question, weights) >= negligible_bits
}

spec fn Bank.is_outdone(self, question: Int, sheet: [Answer], weights: [F64]) -> Bool {
  require 0 <= question < sheet.size == @sets.size, weights.size == @set_count

  any other, answer in sheet {
    answer == :unanswered and @bits_of(question, weights) < @bits_of(other, weights) - tie_margin
  }
}
