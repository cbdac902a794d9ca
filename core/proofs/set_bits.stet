// Lemmas for the loops that visit each set bit of a mask.
import masks

// Clearing the first set bit leaves one fewer, so the mask is empty after `count_ones` passes.
pub proof fn count_down(mask: u64) {
  claim (mask.count_ones() == 0) == (mask == 0)
  claim if mask != 0 {
    masks.clear_first_set_bit(mask).count_ones() == mask.count_ones() - 1
  }
}

pub proof fn shift(mask: u64, by: Int) {
  require 0 <= by < 64
  claim every k in 0..64 { has_bit(mask >> by, k) == has_bit(mask, k + by) }
}
