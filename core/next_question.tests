import random
import ./verdicts

fn choose_among(bits: [F64]) -> NextQuestion? {
  choose(
    List.filled(bits.size, Answer.unanswered),
    List.filled_by(bits.size, index => NextQuestion { index, bits: bits[index] }),
  )
}

test "a question within the margin of the best is tied with it, and keeps its own bits" {
  expect choose_among([0.5, 0.5 + 0.99e-12]) == NextQuestion { index: 0, bits: 0.5 }
  expect choose_among([0.5, 0.5 + 1.01e-12])?.index == 1
}

test "a tie is with the best question, and not with one that's only tied with it" {
  expect choose_among([0.5, 0.5 + 0.8e-12, 0.5 + 1.6e-12])?.index == 1
  expect choose_among([0.5, 0.5 + 1.6e-12, 0.5 + 0.8e-12])?.index == 1
}

test "a negligible question isn't offered, even if it's tied with one that is" {
  expect choose_among([0.9e-12, 1.5e-12])?.index == 1
  expect choose_among([1e-12, 1.5e-12])?.index == 0
  expect choose_among([0.5e-12, 0.9e-12]) is none
}

// Chooses among questions that each need a set of their own, with these chances.
fn choose_by_chances(chances: [F64], rates: Rates) -> (NextQuestion?, NextQuestion?) {
  bank = Bank.new(List.filled_by(chances.size, at => u16(at + 1)), chances.size + 1, rates)
  student = Belief { weights: [1.0] + chances, best_fits: verdicts.BestFits.of_none() }
  sheet = List.filled(chances.size, Answer.unanswered)
  all = choose_among(chances.map(chance => bank.expected_bits(chance)))
  (choose(sheet, bank.shortlist(sheet, [], student)), all)
}

test "the shortlist has the question that scoring them all would choose, however close they are" (
  seed: u32,
) {
  var rng = random.new(seed)
  (slip, guess) =
    [(0.1, 0.2), (1e-300, 0.5), (0.5, 0.499), (0.5, 0.499_89), (0.5, 0.499_99)][rng.below(5)]
  rates = Rates { slip, guess }
  middle = [Bank.new([], 0, rates).peak, 0.0, 1.0, rng.float()][rng.below(4)]
  spread = 10.0.powi(-rng.below(15))
  chances =
    List.filled_by(rng.below(70), _ => (middle + spread * (rng.float() - 0.5)).clamp(0.0, 1.0))
  (shortlisted, all) = choose_by_chances(chances, rates)
  expect shortlisted == all
}
