import random

test "the asked questions are found at the edges of runs" {
  var rng = random.new(1)
  sheet = List.filled_by(each(0, 1, 63, 64, 65, 127, 128, 300), _ => Answer.all[rng.below(4)])
  positions = List.filled_by(sheet.size, at => at)
  expect asked_in(sheet) == positions.filter(at => sheet[at] != :unanswered)

  marks = Marks.of(sheet, asked_in(sheet), positions.map(at => u16(at)))
  expect marks.wrong.map(at => Int(at)) == positions.filter(at => sheet[at] == :wrong)
  expect marks.right.map(at => Int(at)) == positions.filter(at => sheet[at] == :right)
}
