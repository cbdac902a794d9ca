// What the tests in this folder share.
import random
import ./skill_sets { SkillSet }

// Each bit is set one time in eight, so that many combinations have what a question needs.
pub fn sparse_set(edit rng: random.Rng, skill_count: Size) -> SkillSet {
  u16(rng.next() & rng.next() & rng.next() & u64((1 << skill_count) - 1))
}
