test "small courses get the reference's answers, to the last bit" (seed: u32) {
  expect run(seed, seed % 10, 60) is none
}

test "so do long sheets" (seed: u32) { expect run(seed, seed % 6, 700) is none }

test "so do the largest courses" { expect run(each(1, 2, 3), each(10..=14), 40) is none }
