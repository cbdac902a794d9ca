// What the passes of counting.stet and row_classes.stet have done, part of the way through.

// Whether a question that was entered at `needs` has reached `set`, after the passes for the first
// `done` skills. The set has all that it needs, and no other skill from `done` on.
pub spec fn reaches(needs: u16, set: Int, done: Int) -> Bool {
  opaque
  0 <= set < 65_536
    and 0 <= done < 16
    and (needs & ~u16(set)) == 0
    and needs >> done == u16(set) >> done
}

// A pass brings to each set with its skill what had reached the set without it.
pub proof fn one_pass(needs: u16, set: Int, skill: Int) {
  require 0 <= set < 16_384, 0 <= skill < 14
  claim Int(reaches(needs, set, skill + 1))
    == Int(reaches(needs, set, skill))
      + Int(((set >> skill) & 1) == 1 and reaches(needs, set - (1 << skill), skill))
}

pub proof fn last_pass(needs: u16, set: Int, done: Int) {
  require 0 <= done <= 14, 0 <= set < 1 << done, needs < 1 << done
  claim reaches(needs, set, done) == ((needs & ~u16(set)) == 0)
}
