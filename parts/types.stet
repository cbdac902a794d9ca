// The types that callers give to a course and get back from it.
part of skillgap

pub const max_skills = skill_sets.max_skills

// Slips and guesses are counted in 32 bits.
pub const max_questions = counting.max_questions

// Skills are named by their `name`, and may be listed in any order.
pub data Skill { name: Text, prerequisites: List<Text> = [] }

// A student is expected to get a question right if they have all the skills that it needs.
pub data Question { text: Text, needs: List<Text> }

// An answer is :right, :wrong, :unanswered or :skipped. The last two say nothing about the student,
// and differ only in what's offered next. Skipping a question closes it, as answering it does,
// until there's a lesson on a skill that it lists.
pub type Answer = sheets.Answer

// A history is a list of these, oldest first. A lesson has its skill's name, and an answer has its
// question's index. An answer that's :unanswered is ignored.
pub type Event = lesson(Text) | answer(Int, Answer)

// Bit i is set if the combination has the course's skill i.
pub type Combination = skill_sets.SkillSet

pub data Settings {
  // How often a student who has a question's skills gets it wrong, and how often one who doesn't
  // gets it right. Each has to be more than 0, and their sum less than 1.
  slip: F64 = 0.1,
  guess: F64 = 0.2,

  // How likely a strength or a gap has to be to be reported as one. It's between 0.5 and 1. A
  // chance that falls short by no more than one part in a billion of it still counts.
  confidence: F64 = 0.9,

  // How often a lesson teaches its skill to a student who lacks it and has all its prerequisites.
  // It has to be more than 0 and less than 1.
  learning_rate: F64 = 0.6,
}

pub type CourseError =
  | too_many_skills(Int)
  | duplicate_skill(Text)
  | unknown_skill(Text)
  | circular_prerequisite(Text)
  | bad_rates
  | bad_confidence
  | too_many_questions(Int)

CourseError is Shown {
  fn text(self) -> Text {
    match self {
      :too_many_skills(count) => "the course has {count} skills, and the limit is {max_skills}"
      :duplicate_skill(name) => "the course has two skills named \"{name}\""
      :unknown_skill(name) => "the course has no skill named \"{name}\""
      :circular_prerequisite(name) => "the skill \"{name}\" is among its own prerequisites"
      :bad_rates => "slip and guess have to be more than 0, and add up to less than 1, "
        + "and the learning rate has to be more than 0 and less than 1"
      :bad_confidence => "confidence has to be more than 0.5 and less than 1"
      :too_many_questions(count) =>
        "the course has {count} questions, and the limit is {max_questions}"
    }
  }
}

// A sheet must have one Answer for each of the course's questions.
pub data WrongSheetSize { questions: Int, answers: Int }

WrongSheetSize is Shown {
  fn text(self) -> Text {
    answers = @answers.with_noun("answer", "answers")
    "the sheet has {answers}, but the course has {@questions.with_noun("question", "questions")}"
  }
}

// The first event of a history that the course has no skill or question for. Its `position` counts
// from 0.
pub data BadEvent { position: Int, problem: EventProblem }

pub type EventProblem = unknown_skill(Text) | unknown_question(Int)

BadEvent is Shown {
  fn text(self) -> Text {
    match @problem {
      :unknown_skill(name) => "event {@position}: the course has no skill named \"{name}\""
      :unknown_question(index) => "event {@position}: the course has no question at index {index}"
    }
  }
}

// Each list has an item for each of the course's combinations, in the same order.
pub data Comparison {
  slips: List<u32>,    // Wrong answers that the combination has the skills for.
  guesses: List<u32>,  // Right answers that it lacks a skill for.
}

// A verdict is :strength, :gap or :undecided.
pub type Verdict = verdicts.Verdict

// A finding has a `skill`'s name, its `verdict`, and the `chance` that the student has mastered it.
pub type Finding = verdicts.Finding

// This has the question's `index` in the course, and the `bits` that it's expected to reveal.
pub type NextQuestion = next_question.NextQuestion

pub data Report {
  findings: List<Finding>,  // One for each skill, in the course's order.
  lesson: Finding?,         // The skill to study next. It's none only if every skill is a strength.

  // It's none if no open question would reveal anything, or check a lesson on an undecided skill.
  next_question: NextQuestion?,

  // The names of the gaps that have had three or more lessons, and of the undecided skills that
  // have had four or more, in the course's order. A sheet has no lessons, so it has none.
  stuck: List<Text> = [],
}
