import system { FakeLog, FakeStdout }

// Returns what the demo prints before its first lesson, and from there on.
fn output() -> (Text, Text) {
  var stdout = FakeStdout.new()
  code = with Console = edit stdout, Log = FakeLog.new() { main() }
  expect code == 0
  text = stdout.out.utf8_lossy()
  start = text.find_bytes("\nA lesson") else panic("the demo has no lesson")
  (text[..start], text[start + 1..])
}

test "the follow-up finds the gap behind Maya's wrong answers, and doesn't guess at the other" {
  (quiz, _) = output()
  expect quiz.count("  wrong  ") == 8
  expect quiz.ends_with("""
    What they show
      times tables             100%  strength
      adding like fractions     99%  strength
      simplifying               99%  strength
      multiplying fractions     99%  strength
      common denominators        2%  gap
      adding unlike fractions    0%  gap
      mixed numbers             34%  undecided
      reciprocals               34%  undecided
      Study next: common denominators

    """)
}

test "Maya takes each lesson, is checked on it, and moves on" {
  expect output().1 == """
    A lesson on common denominators, and a check on it
      right  Write 1/2 and 3/7 over one denominator
      right  Write 1/4 and 1/6 over one denominator

    Where she is now
      times tables             100%  strength
      adding like fractions     99%  strength
      simplifying               99%  strength
      multiplying fractions     99%  strength
      common denominators       97%  strength
      adding unlike fractions    0%  gap
      mixed numbers             34%  undecided
      reciprocals               34%  undecided
      Study next: adding unlike fractions

    A lesson on adding unlike fractions, and a check on it
      right  1/6 + 1/3, in lowest terms
      right  1/2 + 1/3

    Where she is now
      times tables             100%  strength
      adding like fractions    100%  strength
      simplifying              100%  strength
      multiplying fractions     99%  strength
      common denominators      100%  strength
      adding unlike fractions   96%  strength
      mixed numbers             35%  undecided
      reciprocals               35%  undecided
      Study next: mixed numbers

    """
}
