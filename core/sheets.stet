// Picks out what an answer sheet says.
import masks
import cpu/simd512
import ./proofs/set_bits

part proofs/sheets

// The last two both say nothing about the student. A question is skipped if the student saw it
// and passed over it.
pub type Answer = right | wrong | unanswered | skipped

// What the questions need, for those that were answered wrong and right.
pub data Marks { wrong: List<u16>, right: List<u16> }

// The positions before `end` of the questions that were answered or skipped.
pub spec fn asked_before(sheet: [Answer], end: Int) -> [Int] {
  require 0 <= end <= sheet.size
  claim result.size <= end and every at in result { 0 <= at < end }

  range_list(0, end).filter(at => sheet[at] != :unanswered)
}

// Returns the positions of the questions that were answered or skipped.
pub simd fn asked_in(sheet: [Answer]) -> List<Size> {
  claim result == asked_before(sheet, sheet.size)

  simd512.enable()
  var asked = List<Size>()
  asked.reserve(32)
  if sheet.size < 64 {
    for at, answer in sheet {
      if answer != :unanswered { asked.push(at) }
    }

    return asked
  }

  spec var done = 0
  for first in 0..sheet.size by 64 {
    push_asked(edit asked, sheet, first)
    spec done = min(first + 64, sheet.size)
  }

  asked
}

// Adds the asked questions among the 64 from `first` on.
inline fn push_asked(edit asked: List<Size>, sheet: [Answer], first: Size) {
  proved require 64 <= sheet.size, first < sheet.size, asked == asked_before(sheet, first)
  claim asked == asked_before(sheet, min(first + 64, sheet.size))

  // The last run is moved back to fit, and what it has in common with the one before is dropped.
  start = min(first, sheet.size - 64)
  run = sheet[start..start + 64]
  in_run = masks.bitmask_x64(k => run[k] != :unanswered)
  var found = in_run >> (first - start)
  proof set_bits.shift(in_run, first - start)
  count = found.count_ones()
  spec var from = Int(first)
  for done in 0..count {
    invariant first <= from <= min(first + 64, sheet.size) and found.count_ones() == count - done
    invariant asked == asked_before(sheet, from)
    invariant every k in 0..64 {
      has_bit(found, k) == (from <= first + k < sheet.size and sheet[first + k] != :unanswered)
    }

    proof set_bits.count_down(found)
    at = first + masks.first_set_bit(found)
    prove every skipped in from..at {
      not has_bit(found, skipped - first) and sheet[skipped] == :unanswered
    }

    proof none_asked(sheet, from, at)
    spec from = at + 1
    asked.push(at)
    found = masks.clear_first_set_bit(found)
  }

  proof set_bits.count_down(found)
  spec end = min(first + 64, sheet.size)
  prove every skipped in from..end {
    not has_bit(found, skipped - first) and sheet[skipped] == :unanswered
  }

  proof none_asked(sheet, from, end)
}

// What the questions need, for all those that got this answer and no others.
pub spec fn needs_of(answer: Answer, sheet: [Answer], needs: [u16]) -> [u16] {
  require sheet.size == needs.size
  claim result.size <= sheet.size
  claim every set in result { needs.has(set) }

  needs_among(range_list(0, sheet.size), answer, sheet, needs)
}

pub fn Marks.of(sheet: [Answer], asked: [Size], needs: [u16]) -> Marks {
  require sheet.size == needs.size
  proved require asked == asked_before(sheet, sheet.size)

  claim result.wrong == needs_of(:wrong, sheet, needs)
  claim result.right == needs_of(:right, sheet, needs)

  // Each question is written to both lists and then kept in at most one, since a branch on the
  // answer couldn't be predicted.
  var wrong = List.filled(asked.size, u16(0)), right = List.filled(asked.size, u16(0))
  var wrong_count = 0, right_count = 0
  for done, at in asked {
    invariant 0 <= wrong_count <= done and 0 <= right_count <= done
    invariant wrong[..wrong_count] == needs_among(asked[..done], :wrong, sheet, needs)
    invariant right[..right_count] == needs_among(asked[..done], :right, sheet, needs)

    wrong[wrong_count] = needs[at]
    right[right_count] = needs[at]
    wrong_count += Int(sheet[at] == :wrong)
    right_count += Int(sheet[at] == :right)
  }

  wrong.truncate(wrong_count)
  right.truncate(right_count)
  proof answered_are_asked(:wrong, sheet, needs, sheet.size)
  proof answered_are_asked(:right, sheet, needs, sheet.size)
  Marks { wrong, right }
}

pub spec fn needs_among(positions: [Int], answer: Answer, sheet: [Answer], needs: [u16]) -> [u16] {
  require sheet.size == needs.size, every at in positions { 0 <= at < sheet.size }

  positions.filter(at => sheet[at] == answer).map(at => needs[at])
}
