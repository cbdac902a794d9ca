// Counts the questions that each set of skills is expected to get right.
//
// A set is expected to get a question right if it has every skill that the question needs. So each
// question is entered at the set that it needs, and then one pass for each skill adds every count
// to the set that has that skill as well. The passes cost the same however many questions there
// are, and add 64 counts at a time.
import cpu/simd512
import ./proofs/passes { reaches }
import ./skill_sets { SkillSet, are_rising, are_within, max_skills }

part proofs/counting

// The most that a u32 can count.
pub const max_questions = 0xffff_ffff

// A vector has the counts for every set of the first six skills, and a page for the first ten.
const vector_size = 64
const page_size = 16 * vector_size

// Counts are added up in bytes, so a batch has as many questions as a byte can count.
const batch_size = 255

// What all of this has to agree with: how many of the questions a set has the skills for.
pub spec fn plain_count(questions: [SkillSet], set: SkillSet) -> Int {
  claim 0 <= result <= questions.size

  questions.count(needs => (needs & ~set) == 0)
}

// The counts for the last batch, and for those before it. Most sheets have just one, and then
// `earlier` is empty. Both lists are indexed by a set of skills.
pub type Tally { last: List<u8>, earlier: List<u32> }

// Whether the tally has the plain count for every set of the first `skill_count` skills. It goes on
// to the end of a page.
pub spec fn Tally.is_of(self, skill_count: Int, questions: [SkillSet]) -> Bool {
  0 <= skill_count <= max_skills
    and questions.size <= max_questions
    and @last.size == max(1 << skill_count, page_size)
    and (@earlier.size == 0 or @earlier.size == @last.size)
    and every set in 0..@last.size { @count_at(set) == plain_count(questions, u16(set)) }
}

pub spec fn Tally.size(self) -> Int {
  if @earlier.size == 0 { @last.size } else { min(@last.size, @earlier.size) }
}

pub spec fn Tally.count_at(self, set: Int) -> Int {
  require 0 <= set < @size()

  Int(@last[set]) + if @earlier.size == 0 { 0 } else { Int(@earlier[set]) }
}

// Counts these questions for every set of the first `skill_count` skills.
pub simd fn Tally.new(skill_count: Size, questions: [SkillSet]) -> Tally {
  require skill_count <= max_skills
  proved require are_within(questions, skill_count), questions.size <= max_questions

  claim result.is_of(skill_count, questions)

  size = max(1 << skill_count, page_size)
  var earlier = List<u32>(), start: Size = 0
  while questions.size - start > batch_size {
    invariant start <= questions.size and earlier.size == if start == 0 { 0 } else { size }
    invariant every set in 0..earlier.size {
      earlier[set] == plain_count(questions[..start], u16(set))
    }

    earlier.grow_to(size, 0)

    // This can't wrap, since no count is more than the number of questions.
    counts = count_batch(size, questions[start..start + batch_size])
    for at in 0..size { earlier[at] = earlier[at] +% u32(counts[at]) }

    start += batch_size
  }

  Tally { last: count_batch(size, questions[start..]), earlier }
}

// Returns the counts for eight consecutive sets. None is above the total, so none wraps.
pub inline fn Tally.eight_at(self, first: Size) -> [u32; 8] {
  proved require first + 8 <= @size()

  claim every k in 0..8 { result[k] == @count_at(first + k) % (1 << 32) }

  var counts = [u32(0); 8]
  last = @last[first..first + 8]
  for k in 0..8 { counts[k] = u32(last[k]) }
  if not @earlier.is_empty() {
    earlier = @earlier[first..first + 8]
    for k in 0..8 { counts[k] = counts[k] +% earlier[k] }
  }

  counts
}

// Returns how many of the questions each combination has the skills for. The combinations are in
// rising order, and they and the questions only have the first `skill_count` skills.
pub simd fn count_expected(
  skill_count: Size,
  combinations: [SkillSet],
  questions: [SkillSet],
) -> List<u32> {
  require skill_count <= max_skills
  proved require are_rising(combinations, skill_count)
  proved require are_within(questions, skill_count), questions.size <= max_questions

  claim result.size == combinations.size
  claim every at, set in combinations { result[at] == plain_count(questions, set) }

  simd512.enable()
  count_each(skill_count, combinations, questions, count => count)
}

// Returns how many of the questions each combination lacks a skill for.
pub simd fn count_unexpected(
  skill_count: Size,
  combinations: [SkillSet],
  questions: [SkillSet],
) -> List<u32> {
  proved require are_rising(combinations, skill_count)
  proved require are_within(questions, skill_count), questions.size <= max_questions

  claim result.size == combinations.size
  claim every at, set in combinations { result[at] == questions.size - plain_count(questions, set) }

  simd512.enable()
  total = u32(questions.size)

  // This can't wrap, since no count is more than the total.
  count_each(skill_count, combinations, questions, count => total -% count)
}

inline fn count_each(
  skill_count: Size,
  combinations: [SkillSet],
  questions: [SkillSet],
  result_of: pure fn(u32) -> u32,
) -> List<u32> {
  proved require are_rising(combinations, skill_count)
  proved require are_within(questions, skill_count), questions.size <= max_questions

  claim result.size == combinations.size
  claim every at, set in combinations { result[at] == result_of(u32(plain_count(questions, set))) }

  proof rising_sets(combinations, 1 << skill_count)

  // With very few combinations and questions, it's quicker to test each pair.
  if combinations.size * questions.size < max(1 << skill_count, page_size) / 16 {
    var counts = List.filled(combinations.size, u32(0))
    for done, needs in questions {
      invariant every at, set in combinations { counts[at] == plain_count(questions[..done], set) }

      for at, set in combinations { counts[at] = counts[at] +% u32(Int((needs & ~set) == 0)) }
    }

    for edit count in counts { count = result_of(count) }
    return counts
  }

  tally = Tally.new(skill_count, questions)
  if not tally.earlier.is_empty() {
    return combinations.map(set => result_of(tally.earlier[set] +% u32(tally.last[set])))
  }

  // With no prerequisites every set is a combination, so the counts are already in order.
  if combinations.size == 1 << skill_count {
    return tally.last[..combinations.size].map(count => result_of(count))
  }

  combinations.map(set => result_of(tally.last[set]))
}

// The sums in here can't wrap, since a batch has at most 255 questions.
simd fn count_batch(size: Size, questions: [SkillSet]) -> List<u8> {
  require questions.size <= batch_size
  proved require size is 1024 | 2048 | 4096 | 8192 | 16_384,
    every needs in questions { needs < size }

  claim result.size == size
  claim every set in 0..size { result[set] == plain_count(questions, u16(set)) }

  simd512.enable()
  var counts = List.filled(size, u8(0))
  for done, needs in questions {
    invariant counts.size == size and have_had(counts, questions[..done], 0, 6)

    enter(edit counts, needs)
  }

  for at in 0..size by page_size {
    invariant every set in 0..size {
      counts[set] == reached(questions, set, if set < at { 10 } else { 6 })
    }

    spread<6, 4>(edit counts[at..at + page_size], proof_only(Part { questions, first: at }))
  }

  match size / page_size {
    2 => spread<10, 1>(edit counts, proof_only(Part { questions, first: 0 }))
    4 => spread<10, 2>(edit counts, proof_only(Part { questions, first: 0 }))
    8 => spread<10, 3>(edit counts, proof_only(Part { questions, first: 0 }))
    16 => spread<10, 4>(edit counts, proof_only(Part { questions, first: 0 }))
    else => {}
  }

  spec done = match size {
    1024 => 10
    2048 => 11
    4096 => 12
    8192 => 13
    else => 14
  }

  prove every set in 0..size { counts[set] == plain_count(questions, u16(set)) } by {
    last_pass(questions, set, done)
  }

  counts
}

// Enters a question, and makes its passes for the first six skills.
inline fn enter(edit counts: [u8], needs: SkillSet) {
  proved require needs < counts.size <= 16_384, counts.size % vector_size == 0

  claim every set in 0..counts.size {
    counts[set] == (old counts)[set] +% u8(Int(reaches(needs, set, 6)))
  }

  first_six = u8(needs & 63)
  edit vector = counts[Int(needs >> 6) * vector_size..][..vector_size]
  for k in 0..vector_size {
    vector[k] = vector[k] +% u8(Int((u8(k) & first_six) == first_six))
  }
}

// The counts have had the passes for `done` skills, and are runs that differ in up to four more.
// This makes the passes for those in registers, taking a vector from each run at a time.
inline fn spread<done, more>(edit counts: [u8], part: ProofOnly<Part>) {
  require counts.size == 1 << (done + more)
  proved require part.questions.size <= batch_size
  proved require 0 <= part.first < 16_384, part.first % (1 << (done + more)) == 0
  proved require have_had(counts, part.questions, part.first, done)

  claim have_had(counts, part.questions, part.first, done + more)

  run_size = 1 << done
  for at in 0..run_size by vector_size {
    invariant every i in 0..counts.size {
      counts[i] == reached(
        part.questions,
        part.first + i,
        if i % run_size < at { done + more } else { done },
      )
    }

    var vectors = [[u8(0); 64]; 1 << more]
    for run in 0..1 << more {
      invariant every r in 0..run {
        every k in 0..64 { vectors[r][k] == counts[r * run_size + at + k] }
      }

      for k in 0..vector_size { vectors[run][k] = counts[run * run_size + at + k] }
    }

    for skill in 0..more {
      invariant every r in 0..1 << more {
        every k in 0..64 {
          vectors[r][k] == reached(part.questions, part.first + r * run_size + at + k, done + skill)
        }
      }

      proof pass_in_runs(part, done, more, at, skill)
      add_pairs(edit vectors, skill)
    }

    spec before = counts
    for run in 0..1 << more {
      invariant every i in 0..counts.size {
        counts[i]
          == if i / run_size < run and at <= i % run_size < at + 64 {
            vectors[i / run_size][i % run_size - at]
          } else {
            before[i]
          }
      }

      for k in 0..vector_size { counts[run * run_size + at + k] = vectors[run][k] }
    }
  }
}

// Adds to each vector that has the skill the one without it.
inline fn add_pairs<n>(edit vectors: [[u8; 64]; n], skill: Int) {
  proved require 0 <= skill < 4, n % (2 << skill) == 0

  claim every run in 0..n {
    every k in 0..64 {
      vectors[run][k]
        == (old vectors)[run][k]
          +% if ((run >> skill) & 1) == 1 { (old vectors)[run - (1 << skill)][k] } else { 0 }
    }
  }

  for run in 0..n {
    invariant every r in 0..n {
      every k in 0..64 {
        vectors[r][k]
          == (old vectors)[r][k]
            +% if r < run and ((r >> skill) & 1) == 1 {
              (old vectors)[r - (1 << skill)][k]
            } else {
              0
            }
      }
    }

    if ((run >> skill) & 1) == 1 {
      prove run ^ (1 << skill) == run - (1 << skill)
      spec before = vectors
      for k in 0..vector_size {
        invariant every j in 0..64 {
          vectors[run][j] == before[run][j] +% if j < k { before[run - (1 << skill)][j] } else { 0 }
        }

        vectors[run][k] = vectors[run][k] +% vectors[run ^ (1 << skill)][k]
      }
    }
  }
}
