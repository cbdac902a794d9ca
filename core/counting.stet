// The vector kernel, which counts the questions that each combination is expected to get right.
//
// A combination is expected to get a question right if it has every skill that the question needs.
// That's so exactly when each of its four nibbles covers the same nibble of the needs. So for eight
// questions at a time, we make a 16-byte table for each nibble, whose bytes have a bit for each
// question. Four byte shuffles and three ANDs then give the expected answers of 32 combinations,
// and two more shuffles count them.
import ./skill_sets { SkillSet }

const lanes = 32
const questions_per_group = 8

// Counts are added up in bytes, which have room for 31 groups.
const questions_per_batch = 31 * questions_per_group

const ones_in_nibble: [u8; 16] = [0, 1, 1, 2, 1, 2, 2, 3, 1, 2, 2, 3, 2, 3, 3, 4]

// In table i, bit q of byte n says whether n covers nibble i of what question q needs.
type Group = [[u8; 16]; 4]

// Returns how many of the questions each combination has the skills for.
pub simd fn count_expected(combinations: [SkillSet], questions: [SkillSet]) -> List<u32> {
  tested claim same as plain_count_expected

  var counts = List.filled(combinations.size.round_up(lanes), u32(0))

  // The last block is padded, and the padding's counts are dropped at the end.
  whole = combinations.size - combinations.size % lanes
  var last_block = [u16(0); lanes]
  last_block[..combinations.size - whole].copy_from(combinations[whole..])

  var groups = List<Group>()
  for batch in questions.chunks(questions_per_batch) {
    groups.clear()
    for group in batch.chunks(questions_per_group) { groups.push(tables_for(group)) }

    for at in 0..whole by lanes {
      add_block(combinations[at..at + lanes], groups, edit counts[at..at + lanes])
    }

    if whole < counts.size { add_block(last_block, groups, edit counts[whole..]) }
  }

  counts.truncate(combinations.size)
  counts
}

// Returns how many of the questions each combination lacks a skill for.
pub simd fn count_unexpected(combinations: [SkillSet], questions: [SkillSet]) -> List<u32> {
  total = u32(questions.size)
  var counts = count_expected(combinations, questions)

  // This can't wrap, since no count is more than the total.
  for edit count in counts { count = total -% count }
  counts
}

inline fn tables_for(questions: [SkillSet]) -> Group {
  require questions.size <= questions_per_group

  var tables = [[u8(0); 16]; 4]
  for question, needs in questions {
    bit = u8(1) << question
    for nibble in 0..4 {
      needed = u8((needs >> (4 * nibble)) & 15)
      for k in 0..16 {
        tables[nibble][k] |= if (u8(k) & needed) == needed { bit } else { 0 }
      }
    }
  }

  tables
}

inline fn add_block(block: [SkillSet], groups: [Group], edit counts: [u32]) {
  require block.size == lanes, counts.size == lanes
  require groups.size * questions_per_group <= questions_per_batch

  var low = [u8(0); lanes], high = [u8(0); lanes], sums = [u8(0); lanes]
  for k in 0..lanes {
    low[k] = u8(block[k] & 255)
    high[k] = u8(block[k] >> 8)
  }

  for group in groups {
    (first, second, third, fourth) = (group[0], group[1], group[2], group[3])
    for k in 0..lanes {
      expected =
        first[low[k] & 15] & second[low[k] >> 4] & third[high[k] & 15] & fourth[high[k] >> 4]

      // These can't wrap, since a batch has at most 248 questions.
      sums[k] = sums[k] +% ones_in_nibble[expected & 15] +% ones_in_nibble[expected >> 4]
    }
  }

  for k in 0..lanes { counts[k] += sums[k] }
}

// What the kernel has to agree with. Only tests run it.
fn plain_count_expected(combinations: [SkillSet], questions: [SkillSet]) -> List<u32> {
  combinations.map(skills => u32(questions.count(needs => (needs & ~skills) == 0)))
}
