part of counting

// Says what a stretch of counts is for: these questions, and the sets from `first` on.
spec data Part { questions: List<SkillSet>, first: Int }

// How many of the questions have reached a set, after the passes for the first `done` skills.
spec fn reached(questions: [SkillSet], set: Int, done: Int) -> Int {
  opaque

  claim 0 <= result <= questions.size

  questions.count(needs => reaches(needs, set, done))
}

// Whether these counts, which are for the sets from `first` on, have had `done` passes.
spec fn have_had(counts: [u8], questions: [SkillSet], first: Int, done: Int) -> Bool {
  every at in 0..counts.size { counts[at] == reached(questions, first + at, done) }
}

proof fn one_pass(questions: [SkillSet], set: Int, skill: Int) {
  require 0 <= set < 16_384, 0 <= skill < 14
  decreases questions.size
  claim reached(questions, set, skill + 1)
    == reached(questions, set, skill)
      + if ((set >> skill) & 1) == 1 { reached(questions, set - (1 << skill), skill) } else { 0 }

  if questions.size > 0 {
    end = questions.size - 1
    one_pass(questions[..end], set, skill)
    passes.one_pass(questions[end], set, skill)
  }
}

// The same, for the vector at `at` in each run.
proof fn pass_in_runs(part: Part, done: Int, more: Int, at: Int, skill: Int) {
  require done is 6 | 10, 0 <= skill < more <= 4, 0 <= at, at + 64 <= 1 << done
  require 0 <= part.first < 16_384, part.first % (1 << (done + more)) == 0

  claim every run in 0..1 << more {
    every k in 0..64 {
      set = part.first + run * (1 << done) + at + k
      without = part.first + (run - (1 << skill)) * (1 << done) + at + k
      reached(part.questions, set, done + skill + 1)
        == reached(part.questions, set, done + skill)
          + if ((run >> skill) & 1) == 1 {
            reached(part.questions, without, done + skill)
          } else {
            0
          }
    }
  } by {
    place_in_run(part.first, done, more, run, at + k, skill)
    one_pass(part.questions, part.first + run * (1 << done) + at + k, done + skill)
  }
}

proof fn place_in_run(first: Int, done: Int, more: Int, run: Int, at: Int, skill: Int) {
  require done is 6 | 10, 0 <= skill < more <= 4, 0 <= at < 1 << done, 0 <= run < 1 << more
  require 0 <= first < 16_384, first % (1 << (done + more)) == 0

  spec set = first + run * (1 << done) + at
  claim 0 <= set < 16_384
  claim ((set >> (done + skill)) & 1) == ((run >> skill) & 1)
  claim set - (1 << (done + skill)) == first + (run - (1 << skill)) * (1 << done) + at
}

proof fn last_pass(questions: [SkillSet], set: Int, done: Int) {
  require 0 <= done <= 14, 0 <= set < 1 << done, every needs in questions { needs < 1 << done }
  claim reached(questions, set, done) == plain_count(questions, u16(set))

  prove every needs in questions { reaches(needs, set, done) == ((needs & ~u16(set)) == 0) } by {
    passes.last_pass(needs, set, done)
  }
}

// If rising sets are as many as they can be, each is at its own position.
proof fn rising_sets(sets: [SkillSet], limit: Int) {
  require limit >= 0,
    every set in sets { set < limit },
    every at in 1..sets.size { sets[at - 1] < sets[at] }
  decreases sets.size
  claim sets.size <= limit
  claim if sets.size == limit {
    every at, set in sets { set == at }
  }

  if sets.size > 0 { rising_sets(sets[..sets.size - 1], sets[sets.size - 1]) }
}
