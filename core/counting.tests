import random
import ./helpers { sparse_set }

fn plain_count_expected(combinations: [SkillSet], questions: [SkillSet]) -> List<u32> {
  combinations.map(skills => u32(questions.count(needs => (needs & ~skills) == 0)))
}

test count_expected {
  2, [0b00, 0b01, 0b10, 0b11], [0b01, 0b11, 0b01] => [0, 2, 0, 3]
  1, [0b00, 0b01], [0b00]                         => [1, 1]
  1, [0b01], []                                   => [0]
  1, [], [0b01]                                   => []
}

test "it matches the plain version at the edges of vectors, pages and batches" {
  var rng = random.new(1)
  skill_count = each(0, 5, 6, 7, 10, 11, 12, 13, 14)
  combinations = List.filled_by(95, _ => u16(rng.below(1 << skill_count)))
  questions =
    List.filled_by(each(1, 7, 254, 255, 256, 510, 511), _ => sparse_set(edit rng, skill_count))
  distinct = Set.of(combinations).keys().sorted()
  expect count_expected(skill_count, distinct, questions)
    == plain_count_expected(distinct, questions)
}

test "it matches the plain version on every combination of fourteen skills" (seed: u32) {
  var rng = random.new(seed)
  combinations = List.filled_by(1 << 14, number => u16(number))
  questions = List.filled_by(11, _ => sparse_set(edit rng, 14))
  expect count_expected(14, combinations, questions)
    == plain_count_expected(combinations, questions)
}

test "a count can be too large for a byte, or for two" {
  size = each(255, 256, 70_000)
  expect count_expected(2, [0b01, 0b10], List.filled(size, u16(0b01))) == [u32(size), 0]
}
