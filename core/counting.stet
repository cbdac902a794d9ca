// Counts the questions that each set of skills is expected to get right.
//
// A set is expected to get a question right if it has every skill that the question needs. So each
// question is entered at the set that it needs, and then one pass for each skill adds every count
// to the set that has that skill as well. The passes cost the same however many questions there
// are, and add 64 counts at a time.
import cpu/simd512
import ./skill_sets { SkillSet, max_skills }

// A vector has the counts for every set of the first six skills, and a page for the first ten.
const vector_size = 64
const page_size = 16 * vector_size

// Counts are added up in bytes, so a batch has as many questions as a byte can count.
const batch_size = 255

// The counts for the last batch, and for those before it. Most sheets have just one, and then
// `earlier` is empty. Both lists are indexed by a set of skills.
pub type Tally { last: List<u8>, earlier: List<u32> }

// Counts these questions for every set of the first `skill_count` skills.
pub simd fn Tally.new(skill_count: Size, questions: [SkillSet]) -> Tally {
  require skill_count <= max_skills

  size = max(1 << skill_count, page_size)
  var earlier = List<u32>(), start: Size = 0
  while questions.size - start > batch_size {
    earlier.grow_to(size, 0)

    // This can't wrap, since no count is more than the number of questions.
    counts = count_batch(size, questions[start..start + batch_size])
    for at in 0..size { earlier[at] = earlier[at] +% u32(counts[at]) }
    start += batch_size
  }

  Tally { last: count_batch(size, questions[start..]), earlier }
}

// Returns the counts for eight consecutive sets. None is above the total, so none wraps.
pub inline fn Tally.eight_at(self, first: Size) -> [u32; 8] {
  var counts = [u32(0); 8]
  last = @last[first..first + 8]
  for k in 0..8 { counts[k] = u32(last[k]) }
  if not @earlier.is_empty() {
    earlier = @earlier[first..first + 8]
    for k in 0..8 { counts[k] = counts[k] +% earlier[k] }
  }

  counts
}

// Returns how many of the questions each combination has the skills for. The combinations are in
// rising order, and they and the questions only have the first `skill_count` skills.
pub simd fn count_expected(
  skill_count: Size,
  combinations: [SkillSet],
  questions: [SkillSet],
) -> List<u32> {
  require skill_count <= max_skills

  tested claim if is_rising(combinations)
      and (combinations + questions).all(set => set < 1 << skill_count) {
    result == plain_count_expected(combinations, questions)
  }

  simd512.enable()
  count_each(skill_count, combinations, questions, count => count)
}

// Returns how many of the questions each combination lacks a skill for.
pub simd fn count_unexpected(
  skill_count: Size,
  combinations: [SkillSet],
  questions: [SkillSet],
) -> List<u32> {
  simd512.enable()
  total = u32(questions.size)

  // This can't wrap, since no count is more than the total.
  count_each(skill_count, combinations, questions, count => total -% count)
}

inline fn count_each(
  skill_count: Size,
  combinations: [SkillSet],
  questions: [SkillSet],
  result_of: fn(u32) -> u32,
) -> List<u32> {
  // With very few combinations and questions, it's quicker to test each pair.
  if combinations.size * questions.size < max(1 << skill_count, page_size) / 16 {
    var counts = List.filled(combinations.size, u32(0))
    for needs in questions {
      for at, set in combinations { counts[at] = counts[at] +% u32(Int((needs & ~set) == 0)) }
    }

    for edit count in counts { count = result_of(count) }
    return counts
  }

  tally = Tally.new(skill_count, questions)
  if not tally.earlier.is_empty() {
    return combinations.map(set => result_of(tally.earlier[set] +% u32(tally.last[set])))
  }

  // With no prerequisites every set is a combination, so the counts are already in order.
  if combinations.size == 1 << skill_count {
    return tally.last[..combinations.size].map(count => result_of(count))
  }

  combinations.map(set => result_of(tally.last[set]))
}

// The sums in here can't wrap, since a batch has at most 255 questions.
simd fn count_batch(size: Size, questions: [SkillSet]) -> List<u8> {
  require questions.size <= batch_size

  simd512.enable()
  var counts = List.filled(size, u8(0))
  for needs in questions {
    first_six = u8(needs & 63)
    edit vector = counts[Int(needs >> 6) * vector_size..][..vector_size]
    for k in 0..vector_size {
      vector[k] = vector[k] +% u8(Int((u8(k) & first_six) == first_six))
    }
  }

  for at in 0..size by page_size { spread<16>(edit counts[at..at + page_size], vector_size) }
  match size / page_size {
    2 => spread<2>(edit counts, page_size)
    4 => spread<4>(edit counts, page_size)
    8 => spread<8>(edit counts, page_size)
    16 => spread<16>(edit counts, page_size)
    else => {}
  }

  counts
}

// The counts are n runs, which differ in up to four skills. This makes the passes for those skills
// in registers, taking a vector from each run at a time.
inline fn spread<n>(edit counts: [u8], run_size: Size) {
  require counts.size == n * run_size

  for at in 0..run_size by vector_size {
    var vectors = [[u8(0); 64]; n]
    for run in 0..n {
      for k in 0..vector_size { vectors[run][k] = counts[run * run_size + at + k] }
    }

    for skill in 0..4 {
      for run in 0..n {
        if ((run >> skill) & 1) == 1 {
          for k in 0..vector_size {
            vectors[run][k] = vectors[run][k] +% vectors[run ^ (1 << skill)][k]
          }
        }
      }
    }

    for run in 0..n {
      for k in 0..vector_size { counts[run * run_size + at + k] = vectors[run][k] }
    }
  }
}

// What the kernel has to agree with. Only tests run it.
fn plain_count_expected(combinations: [SkillSet], questions: [SkillSet]) -> List<u32> {
  combinations.map(skills => u32(questions.count(needs => (needs & ~skills) == 0)))
}

spec fn is_rising(sets: [SkillSet]) -> Bool {
  every at in 1..sets.size { sets[at - 1] < sets[at] }
}
