fn choose_among(bits: [F64]) -> NextQuestion? {
  choose(List.filled(bits.size, Answer.unanswered), at => bits[at])
}

test "a question within the margin of the best is tied with it, and keeps its own bits" {
  expect choose_among([0.5, 0.5 + 0.99e-12]) == NextQuestion { index: 0, bits: 0.5 }
  expect choose_among([0.5, 0.5 + 1.01e-12])?.index == 1
}

test "a tie is with the best question, and not with one that's only tied with it" {
  expect choose_among([0.5, 0.5 + 0.8e-12, 0.5 + 1.6e-12])?.index == 1
  expect choose_among([0.5, 0.5 + 1.6e-12, 0.5 + 0.8e-12])?.index == 1
}

test "a negligible question isn't offered, even if it's tied with one that is" {
  expect choose_among([0.9e-12, 1.5e-12])?.index == 1
  expect choose_among([1e-12, 1.5e-12])?.index == 0
  expect choose_among([0.5e-12, 0.9e-12]) is none
}
