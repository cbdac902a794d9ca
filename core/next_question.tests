import random
import ./sheets

fn choose_among(bits: [F64]) -> NextQuestion? {
  var scores = copy bits
  scores.grow_to(bits.size.round_up(run_size), 0.0)
  first = first_tied(scores, List.filled_by(scores.size, at => u32(at)), highest(scores))
  if first == no_question { none } else { NextQuestion { index: first, bits: bits[first] } }
}

test "a question within the margin of the best is tied with it, and keeps its own bits" {
  expect choose_among([0.5, 0.5 + 0.99e-12]) == NextQuestion { index: 0, bits: 0.5 }
  expect choose_among([0.5, 0.5 + 1.01e-12])?.index == 1
}

test "a tie is with the best question, and not with one that's only tied with it" {
  expect choose_among([0.5, 0.5 + 0.8e-12, 0.5 + 1.6e-12])?.index == 1
  expect choose_among([0.5, 0.5 + 1.6e-12, 0.5 + 0.8e-12])?.index == 1
}

test "a negligible question isn't offered, even if it's tied with one that is" {
  expect choose_among([0.9e-12, 1.5e-12])?.index == 1
  expect choose_among([1e-12, 1.5e-12])?.index == 0
  expect choose_among([0.5e-12, 0.9e-12]) is none
}

// Scores every question by itself, where the bank scores each set once.
fn plain_choice(bank: Bank, sheet: [Answer], chances: [F64]) -> NextQuestion? {
  bits = List.filled_by(sheet.size, at => {
    if sheet[at] == :unanswered { bank.expected_bits(chances[bank.sets[at]]) } else { 0.0 }
  })

  most = try bits.max()
  index = try bits.find_where(each => each >= 1e-12 and each >= most - 1e-12)
  NextQuestion { index, bits: bits[index] }
}

// Returns the chance at which a question reveals the most, where close chances are likeliest to
// tie.
fn peak_of(rates: Rates) -> F64 {
  spread = 1.0 - rates.slip - rates.guess
  right = 1.0 / (1.0 + ((entropy(rates.slip) - entropy(rates.guess)) / spread).exp2())
  (right - rates.guess) / spread
}

test "the bank chooses the question that scoring each one would, however close they are" (
  seed: u32,
) {
  var rng = random.new(seed)
  (slip, guess) =
    [(0.1, 0.2), (1e-300, 0.5), (0.5, 0.499), (0.5, 0.499_89), (0.5, 0.499_99)][rng.below(5)]
  rates = Rates { slip, guess }
  middle = [peak_of(rates), 0.0, 1.0, rng.float()][rng.below(4)]
  spread = 10.0.powi(-rng.below(15))
  chances = [1.0]
    + List.filled_by(rng.below(70), _ => (middle + spread * (rng.float() - 0.5)).clamp(0.0, 1.0))
  sets = List.filled_by(rng.below(140), _ => u16(rng.below(chances.size)))
  share = rng.float()
  sheet = sets.map(_ => if rng.chance(share) { Answer.all[rng.below(4)] } else { :unanswered })
  bank = Bank.new(sets, chances.size, rates)
  expect bank.choose_for_sheet(proof_only(sheet), sheets.asked_in(sheet), chances)
    == plain_choice(bank, sheet, chances)

  // In a history it's the same, but with the questions sorted by how often they've been asked.
  standings = sheet.map(answer => Standing { is_open: answer == :unanswered, times: rng.below(3) })
  order = List.filled_by(sets.size, at => at).sorted_by(at => standings[at].times)
  sorted_bank = Bank.new(order.map(at => sets[at]), chances.size, rates)
  expect bank.choose_open(standings, chances)
    == plain_choice(sorted_bank, order.map(at => sheet[at]), chances)
      .map(next => NextQuestion { ..next, index: order[next.index] })
}
