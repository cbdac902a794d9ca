part of sheets

proof fn none_asked(sheet: [Answer], from: Int, end: Int) {
  require 0 <= from <= end <= sheet.size, every at in from..end { sheet[at] == :unanswered }
  decreases end - from
  claim asked_before(sheet, end) == asked_before(sheet, from)

  if from < end { none_asked(sheet, from, end - 1) }
}

proof fn answered_are_asked(answer: Answer, sheet: [Answer], needs: [u16], end: Int) {
  require answer != :unanswered, 0 <= end <= sheet.size, sheet.size == needs.size
  claim needs_among(asked_before(sheet, end), answer, sheet, needs)
    == needs_among(range_list(0, end), answer, sheet, needs)

  if end > 0 { answered_are_asked(answer, sheet, needs, end - 1) }
}
