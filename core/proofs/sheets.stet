part of sheets

proof fn none_asked(sheet: [Answer], from: Int, end: Int) {
  require 0 <= from <= end <= sheet.size, every at in from..end { sheet[at] == :unanswered }
  decreases end - from
  claim asked_before(sheet, end) == asked_before(sheet, from)

  if from < end { none_asked(sheet, from, end - 1) }
}

proof fn answered_are_asked(answer: Answer, sheet: [Answer], needs: [u16], end: Int) {
  require answer != :unanswered, 0 <= end <= sheet.size, sheet.size == needs.size
  claim needs_among(asked_before(sheet, end), answer, sheet, needs)
    == needs_among(range_list(0, end), answer, sheet, needs)

  if end > 0 { answered_are_asked(answer, sheet, needs, end - 1) }
}

pub proof fn asked_in_order(sheet: [Answer], end: Int) {
  require 0 <= end <= sheet.size

  spec asked = asked_before(sheet, end)
  claim every j in 0..asked.size {
    every i in 0..j { asked[i] < asked[j] }
  }

  claim every at in asked { sheet[at] != :unanswered }
  claim every at in 0..end { sheet[at] == :unanswered or asked.has(at) }

  if end > 0 { asked_in_order(sheet, end - 1) }
}
