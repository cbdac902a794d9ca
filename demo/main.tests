import system { FakeLog, FakeStdout }

test "the follow-up finds the gap behind Maya's wrong answers, and doesn't guess at the other" {
  var stdout = FakeStdout.new()
  code = with Console = edit stdout, Log = FakeLog.new() { main() }
  expect code == 0
  expect stdout.out.utf8_lossy().count("  wrong  ") == 8
  expect stdout.out.utf8_lossy().ends_with("""
    What they show
      times tables             100%  strength
      adding like fractions     99%  strength
      simplifying               99%  strength
      multiplying fractions     99%  strength
      common denominators        2%  gap
      adding unlike fractions    0%  gap
      mixed numbers             34%  undecided
      reciprocals               34%  undecided
      Study next: common denominators

    """)
}
