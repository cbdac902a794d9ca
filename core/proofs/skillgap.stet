part of skillgap

// Counting among the marks is the same as counting on the sheet.
proof fn counts_of_marks(set: Combination, sheet: [Answer], needs: [Combination], end: Int) {
  require sheet.size == needs.size, 0 <= end <= sheet.size

  spec positions = range_list(0, end)
  spec wrong = sheets.needs_among(positions, :wrong, sheet, needs)
  spec right = sheets.needs_among(positions, :right, sheet, needs)
  claim positions.count(at => sheet[at] == :wrong and (needs[at] & ~set) == 0)
    == counting.plain_count(wrong, set)
  claim positions.count(at => sheet[at] == :right and (needs[at] & ~set) != 0)
    == right.size - counting.plain_count(right, set)

  if end > 0 { counts_of_marks(set, sheet, needs, end - 1) }
}
