// Picks out what an answer sheet says.
import masks
import cpu/simd512

// The last two both say nothing about the student. A question is skipped if the student saw it
// and passed over it.
pub type Answer = right | wrong | unanswered | skipped

// What the questions need, for those that were answered wrong and right.
pub data Marks { wrong: List<u16>, right: List<u16> }

// Returns the positions of the questions that were answered or skipped.
pub simd fn asked_in(sheet: [Answer]) -> List<Size> {
  tested claim result == range_list(0, sheet.size).filter(at => sheet[at] != :unanswered)

  simd512.enable()
  var asked = List<Size>()
  asked.reserve(32)
  if sheet.size < 64 {
    for at, answer in sheet {
      if answer != :unanswered { asked.push(at) }
    }

    return asked
  }

  for first in 0..sheet.size by 64 {
    // The last run is moved back to fit, and what it has in common with the one before is dropped.
    start = min(first, sheet.size - 64)
    run = sheet[start..start + 64]
    var found = masks.bitmask_x64(k => run[k] != :unanswered) >> (first - start)
    for _ in 0..found.count_ones() {
      asked.push(first + masks.first_set_bit(found))
      found = masks.clear_first_set_bit(found)
    }
  }

  asked
}

// Returns the needs of the asked questions that got each answer, and of no others.
pub fn Marks.of(sheet: [Answer], asked: [Size], needs: [u16]) -> Marks {
  require sheet.size == needs.size

  claim result.wrong == asked.filter(at => sheet[at] == :wrong).map(at => needs[at])
  claim result.right == asked.filter(at => sheet[at] == :right).map(at => needs[at])

  // Each question is written to both lists and then kept in at most one, since a branch on the
  // answer couldn't be predicted.
  var wrong = List.filled(asked.size, u16(0)), right = List.filled(asked.size, u16(0))
  var wrong_count = 0, right_count = 0
  for at in asked {
    wrong[wrong_count] = needs[at]
    right[right_count] = needs[at]
    wrong_count += Int(sheet[at] == :wrong)
    right_count += Int(sheet[at] == :right)
  }

  wrong.truncate(wrong_count)
  right.truncate(right_count)
  Marks { wrong, right }
}
