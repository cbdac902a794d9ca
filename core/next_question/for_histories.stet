// Chooses a history's next question. A lesson can open a question again, and a tie goes to the
// least asked, so this has to look at every question and not just the first for each set of skills.
part of next_question

// Returns the question to ask next in a history. `needs` has the skills that each question lists.
pub fn Bank.choose_for_history(
  self,
  unchecked: SkillSet,
  needs: [SkillSet],
  standings: [Standing],
  weights: [F64],
) -> NextQuestion? {
  proved require needs.size == standings.size == @sets.size, weights.size == @set_count

  @choose_open(standings, weights) else @choose_check(unchecked, needs, standings, weights)
}

// Chooses among the open questions that tie for revealing the most, unless that's negligible.
fn Bank.choose_open(self, standings: [Standing], weights: [F64]) -> NextQuestion? {
  proved require standings.size == @sets.size, weights.size == @set_count

  claim @is_least_asked_of_best(result, standings, weights)

  of_sets = weights.map(weight => @expected_bits(weight / weights[0]))
  prove every at in 0..standings.size { identical(of_sets[@sets[at]], @bits_of(at, weights)) }
  var most = 0.0
  for at, standing in standings {
    invariant most >= 0.0 and every done in 0..at {
      not (standings[done].is_open and of_sets[@sets[done]] > most)
    }

    invariant most == 0.0 or any done in 0..at {
      standings[done].is_open and identical(of_sets[@sets[done]], most)
    }

    if standing.is_open and of_sets[@sets[at]] > most { most = of_sets[@sets[at]] }
  }

  proof margin_keeps_order(most)
  prove every at, standing in standings {
    bits = of_sets[@sets[at]]
    @is_among_best(at, standings, weights)
      == (standing.is_open and bits >= negligible_bits and bits >= most - tie_margin)
  }

  index = try least_asked(standings, at => {
    standings[at].is_open
      and of_sets[@sets[at]] >= negligible_bits
      and of_sets[@sets[at]] >= most - tie_margin
  })

  NextQuestion { index, bits: of_sets[@sets[index]] }
}

// Chooses among the questions that list an unchecked skill. A lesson can make its skill so likely
// that no answer would reveal anything, and yet only an answer can show it. These questions are all
// open, since that lesson opened them.
fn Bank.choose_check(
  self,
  unchecked: SkillSet,
  needs: [SkillSet],
  standings: [Standing],
  weights: [F64],
) -> NextQuestion? {
  proved require needs.size == standings.size == @sets.size, weights.size == @set_count

  claim if result is some(next) {
    next.index < needs.size and (needs[next.index] & unchecked) != 0 and next.bits >= 0.0
  }

  claim every other, listed in needs {
    if (listed & unchecked) != 0 {
      result is some(next)
        and (standings[next.index].times, next.index) <= (standings[other].times, other)
    }
  }

  index = try least_asked(standings, at => (needs[at] & unchecked) != 0)

  // Rounding can put the bits just below 0.
  bits = @expected_bits(weights[@sets[index]] / weights[0])
  NextQuestion { index, bits: if bits > 0.0 { bits } else { 0.0 } }
}

// Returns the candidate that has been asked the fewest times, and of those the first listed.
inline fn least_asked(standings: [Standing], is_candidate: pure fn(Size) -> Bool) -> Size? {
  claim if result is some(index) { index < standings.size and is_candidate(index) }
  claim every other in 0..standings.size {
    if is_candidate(other) {
      result is some(index) and (standings[index].times, index) <= (standings[other].times, other)
    }
  }

  var chosen: Size? = none
  for at, standing in standings {
    invariant if chosen is some(index) { index < at and is_candidate(index) }

    // Only a candidate that was asked fewer times replaces the choice, so the first keeps a tie.
    invariant every done in 0..at {
      if is_candidate(done) {
        chosen is some(index) and (standings[index].times, index) <= (standings[done].times, done)
      }
    }

    if not is_candidate(at) { continue }
    if chosen is some(earlier) and standings[earlier].times <= standing.times { continue }
    chosen = at
  }

  chosen
}

// The rest of this file says what the claims' words mean. None of it is built.

// Whether this is an open question that ties for revealing the most, with its own bits, and of
// those the least asked and then the first. It may only be none if no open one would reveal
// anything.
pub spec fn Bank.is_least_asked_of_best(
  self,
  chosen: NextQuestion?,
  standings: [Standing],
  weights: [F64],
) -> Bool {
  if standings.size != @sets.size or weights.size != @set_count { return false }
  next = chosen else return every at, standing in standings {
    not (standing.is_open and @bits_of(at, weights) >= negligible_bits)
  }

  @is_among_best(next.index, standings, weights)
    and identical(next.bits, @bits_of(next.index, weights))
    and every other, standing in standings {
      if @is_among_best(other, standings, weights) {
        (standings[next.index].times, next.index) <= (standing.times, other)
      }
    }
}

spec fn Bank.is_among_best(self, question: Int, standings: [Standing], weights: [F64]) -> Bool {
  require standings.size == @sets.size, weights.size == @set_count

  0 <= question < standings.size
    and standings[question].is_open
    and @bits_of(question, weights) >= negligible_bits
    and every other, standing in standings {
      not (standing.is_open and @bits_of(question, weights) < @bits_of(other, weights) - tie_margin)
    }
}
