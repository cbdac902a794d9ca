import system { FakeLog, FakeStdout }

// Returns what the demo prints before its first lesson, and from there on.
fn output() -> (Text, Text) {
  var stdout = FakeStdout.new()
  code = with Console = edit stdout, Log = FakeLog.new() { main() }
  expect code == 0
  text = stdout.out.utf8_lossy()
  start = text.find_bytes("\nA lesson") else panic("the demo has no lesson")
  (text[..start], text[start + 1..])
}

test "the follow-up finds the gap behind Maya's wrong answers, and doesn't guess at the other" {
  (quiz, _) = output()
  expect quiz.count("  wrong  ") == 8
  expect quiz.ends_with("""
    What they show
      times tables             100%  strength
      adding like fractions     99%  strength
      simplifying               99%  strength
      multiplying fractions     99%  strength
      common denominators        2%  gap
      adding unlike fractions    0%  gap
      mixed numbers             34%  undecided
      reciprocals               34%  undecided
      Study next: common denominators

    """)
}

test "Maya takes each lesson, is checked on it, and moves on" {
  expect output().1 == """
    A lesson on common denominators, and a check on it
      right  Write 1/2 and 3/7 over one denominator
      right  Write 1/4 and 1/6 over one denominator

    Where she is now
      times tables             100%  strength
      adding like fractions     99%  strength
      simplifying               99%  strength
      multiplying fractions     99%  strength
      common denominators       97%  strength
      adding unlike fractions    0%  gap
      mixed numbers             34%  undecided
      reciprocals               34%  undecided
      Study next: adding unlike fractions

    A lesson on adding unlike fractions, and a check on it
      right  1/6 + 1/3, in lowest terms
      right  1/2 + 1/3

    Where she is now
      times tables             100%  strength
      adding like fractions    100%  strength
      simplifying              100%  strength
      multiplying fractions     99%  strength
      common denominators      100%  strength
      adding unlike fractions   96%  strength
      mixed numbers             35%  undecided
      reciprocals               35%  undecided
      Study next: mixed numbers

    """
}

// No question has a without b, so no answer from a student who lacks both can decide either.
test "a check that can't decide its skill ends after ten questions" {
  names = "a b c d e f g h i j k l m n".words().map(name => "{name}")
  course = Course.new(
    names.map(name => Skill { name }),
    List.filled(20, Question { text: "", needs: names[..2] })
      + names[2..].flat_map(name => List.filled(20, Question { text: "", needs: [name] })),
  )

  var history = List<Event>()
  while course.diagnose_history(history).next_question is some(next) and next.bits >= 0.05 {
    history.push(:answer(next.index, without_a(course.questions[next.index])))
  }

  history.push(:lesson("a"))
  before = history.size
  report = check_lesson(course, "a", edit history, without_a)
  expect history.size - before == 10 and report.findings[0].verdict == :undecided
}

fn without_a(question: Question) -> Answer {
  if question.needs.has("a") { :wrong } else { :right }
}
