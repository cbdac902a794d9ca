import random
import skillgap { Course, Question, Settings, Skill, WrongSheetSize }
import ./helpers {
  course_of, four_places, has_chances, history_report, random_course, random_sheet, sheet_of,
  verdicts_in,
}
import ./plain

test "a course that makes no sense is refused" {
  expect course_of("a b c d e f g h i j k l m n", "an") succeeds
  expect course_of("a b c d e f g h i j k l m n o", "") fails :too_many_skills(15)
  expect course_of("a b a", "") fails :duplicate_skill("a")
  expect course_of("a b<x", "") fails :unknown_skill("x")
  expect course_of("a b", "a by") fails :unknown_skill("y")
  expect course_of("a<a", "") fails :circular_prerequisite("a")
  expect course_of("d<a a<c b<a c<b", "") fails :circular_prerequisite("a")
}

test "the learning rate starts at 0.6, and has to be above 0 and below 1" {
  expect Settings {}.learning_rate == 0.6
  bad = each(0.0, 1.0, F64.nan(), -0.1, 1.1, F64.infinity())
  expect course_of("a", "a a a a", Settings { learning_rate: bad }) fails :bad_rates
  expect course_of("a", "a a a a", Settings { learning_rate: each(5e-324, 1.0 - 1e-16) }) succeeds
}

test "a refusal says what's wrong" {
  expect "{skillgap.CourseError.bad_rates}".ends_with(
    "and the learning rate has to be more than 0 and less than 1"
  )
  expect "{skillgap.CourseError.too_many_skills(15)}"
    == "the course has 15 skills, and the limit is 14"
  expect "{skillgap.CourseError.too_many_questions(1 << 32)}"
    == "the course has 4294967296 questions, and the limit is 4294967295"
  expect "{WrongSheetSize { questions: 2, answers: 1 }}"
    == "the sheet has 1 answer, but the course has 2 questions"
}

test "a skill may be named twice in a list" {
  expect course_of("a b<aa", "bb").compare(sheet_of("-")).slips == [0, 0, 1]
}

test "names that differ in case are two skills, and a question may need neither" {
  course = Course.new(
    [Skill { name: "Adding" }, Skill { name: "adding" }],
    [
      Question { text: "", needs: [] },
      Question { text: "", needs: ["Adding"] },
      Question { text: "", needs: ["adding"] },
    ],
  )

  // Question 0 changes no finding, and is never offered.
  events = "1+ 1+ 2- 2- adding"
  report = history_report(course, each(events, "0- {events} 0+"))
  expect verdicts_in(report) == "Adding//adding"
  expect has_chances(report, [0.9120, 0.6113], four_places)
  expect report.lesson?.skill == "adding" and report.next_question?.index == 2
  expect history_report(course, "{events} 2s").next_question is none
}

test "a sheet has to have an answer for each question" {
  course = course_of("a", "a a")
  expect course.compare(sheet_of("+")) fails WrongSheetSize { questions: 2, answers: 1 }
  expect course.compare(sheet_of("+++")) fails WrongSheetSize { questions: 2, answers: 3 }
}

test "slips and guesses are counted for each combination" {
  course = course_of("a b<a", "a a b ab")
  comparison = course.compare(sheet_of("+-+-"))
  expect course.combinations.map(each => course.names_in(each).join("")) == ["", "a", "ab"]
  expect comparison.slips == [0, 1, 2]
  expect comparison.guesses == [2, 1, 0]
}

test "a question that's unanswered or skipped is neither a slip nor a guess" {
  course = course_of("a b", "a b")
  comparison = course.compare(each(course.blank_sheet(), sheet_of(".s")))
  expect comparison.slips == [0, 0, 0, 0] and comparison.guesses == [0, 0, 0, 0]
}

fn expect_plain_counts(edit rng: random.Rng, course: Course) {
  sheet = random_sheet(edit rng, course)
  comparison = course.compare(sheet)
  combinations = plain.combinations(course.skills)
  expect course.combinations.map(each => course.names_in(each)) == combinations
  expect comparison.slips.size == combinations.size and comparison.guesses.size == combinations.size
  for at, mastered in combinations {
    counts = (Int(comparison.slips[at]), Int(comparison.guesses[at]))
    expect counts == plain.slips_and_guesses(mastered, course.questions, sheet)
  }
}

test "combinations and counts match the plain version" (seed: u32) {
  var rng = random.new(seed)
  course = random_course(edit rng, rng.below(10), rng.below(40))
  expect_plain_counts(edit rng, course)
}

test "they match with fourteen skills and a long sheet" {
  var rng = random.new(each(1, 2, 3))
  course = random_course(edit rng, 14, 800)
  expect_plain_counts(edit rng, course)
}
