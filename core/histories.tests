// The only question lists skills 0 and 2.
fn standing_after(steps: [Step]) -> (Bool, Int) {
  standing = standings(steps, [0b101])[0]
  (standing.is_open, standing.times)
}

test "answering or skipping closes a question, until a later lesson on a skill that it lists" {
  asked = Step.answer(0, each(Answer.right, Answer.wrong, Answer.skipped))
  taught = Step.lesson(each(0, 2))
  expect standing_after([asked]) == (false, 1)
  expect standing_after([taught, asked]) == (false, 1)
  expect standing_after([asked, :lesson(1)]) == (false, 1)
  expect standing_after([asked, asked, taught, :lesson(1)]) == (true, 2)
  expect standing_after([asked, taught, taught, asked]) == (false, 2)
}

test "an answer marked unanswered changes no standing" {
  expect standing_after([:answer(0, :unanswered)]) == (true, 0)
  expect standing_after([:answer(0, :right), :answer(0, :unanswered)]) == (false, 1)
}
