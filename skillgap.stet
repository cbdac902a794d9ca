// Works out which skills a student is missing, by comparing their answers with those expected of
// every combination of skills that the course's prerequisites allow. It can also follow them
// through a history of lessons and answers.

pub module

// No course that `Course.new` accepts can panic, on any sheet or history. This covers the modules
// in core/ too.
must not panic

import ./core/belief { Belief, Costs, Rates }
import ./core/counting
import ./core/grid as grids { Cell, Grid }
import ./core/histories { Step, no_lessons }
import ./core/lessons
import ./core/next_question { Bank }
import ./core/paths { Paths, Rules }
import ./core/sheets { Marks }
import ./core/short_sheets
import ./core/skill_sets { Prerequisites, are_rising, are_within }
import ./core/sums { Plan }
import ./core/verdicts { BestFits }

part core/proofs/skillgap, core/proofs/histories

pub const max_skills = skill_sets.max_skills

// Slips and guesses are counted in 32 bits.
pub const max_questions = counting.max_questions

// Skills are named by their `name`, and may be listed in any order.
pub data Skill { name: Text, prerequisites: List<Text> = [] }

// A student is expected to get a question right if they have all the skills that it needs.
pub data Question { text: Text, needs: List<Text> }

// An answer is :right, :wrong, :unanswered or :skipped. The last two say nothing about the student,
// and differ only in what's offered next. Skipping a question closes it, as answering it does,
// until there's a lesson on a skill that it lists.
pub type Answer = sheets.Answer

// A history is a list of these, oldest first. A lesson has its skill's name, and an answer has its
// question's index. An answer that's :unanswered is ignored.
pub type Event = lesson(Text) | answer(Int, Answer)

// Bit i is set if the combination has the course's skill i.
pub type Combination = skill_sets.SkillSet

pub data Settings {
  // How often a student who has a question's skills gets it wrong, and how often one who doesn't
  // gets it right. Each has to be more than 0, and their sum less than 1.
  slip: F64 = 0.1,
  guess: F64 = 0.2,

  // How likely a strength or a gap has to be to be reported as one. It's between 0.5 and 1. A
  // chance that falls short by no more than one part in a billion of it still counts.
  confidence: F64 = 0.9,

  // How often a lesson teaches its skill to a student who lacks it and has all its prerequisites.
  // It has to be more than 0 and less than 1.
  learning_rate: F64 = 0.6,
}

pub type CourseError =
  | too_many_skills(Int)
  | duplicate_skill(Text)
  | unknown_skill(Text)
  | circular_prerequisite(Text)
  | bad_rates
  | bad_confidence
  | too_many_questions(Int)

CourseError is Shown {
  fn text(self) -> Text {
    match self {
      :too_many_skills(count) => "the course has {count} skills, and the limit is {max_skills}"
      :duplicate_skill(name) => "the course has two skills named \"{name}\""
      :unknown_skill(name) => "the course has no skill named \"{name}\""
      :circular_prerequisite(name) => "the skill \"{name}\" is among its own prerequisites"
      :bad_rates => "slip and guess have to be more than 0, and add up to less than 1, "
        + "and the learning rate has to be more than 0 and less than 1"
      :bad_confidence => "confidence has to be more than 0.5 and less than 1"
      :too_many_questions(count) =>
        "the course has {count} questions, and the limit is {max_questions}"
    }
  }
}

// A sheet must have one Answer for each of the course's questions.
pub data WrongSheetSize { questions: Int, answers: Int }

WrongSheetSize is Shown {
  fn text(self) -> Text {
    answers = @answers.with_noun("answer", "answers")
    "the sheet has {answers}, but the course has {@questions.with_noun("question", "questions")}"
  }
}

// The first event of a history that the course has no skill or question for. Its `position` counts
// from 0.
pub data BadEvent { position: Int, problem: EventProblem }

pub type EventProblem = unknown_skill(Text) | unknown_question(Int)

BadEvent is Shown {
  fn text(self) -> Text {
    match @problem {
      :unknown_skill(name) => "event {@position}: the course has no skill named \"{name}\""
      :unknown_question(index) => "event {@position}: the course has no question at index {index}"
    }
  }
}

// Each list has an item for each of the course's combinations, in the same order.
pub data Comparison {
  slips: List<u32>,    // Wrong answers that the combination has the skills for.
  guesses: List<u32>,  // Right answers that it lacks a skill for.
}

// A verdict is :strength, :gap or :undecided.
pub type Verdict = verdicts.Verdict

// A finding has a `skill`'s name, its `verdict`, and the `chance` that the student has mastered it.
pub type Finding = verdicts.Finding

// This has the question's `index` in the course, and the `bits` that it's expected to reveal.
pub type NextQuestion = next_question.NextQuestion

pub data Report {
  findings: List<Finding>,  // One for each skill, in the course's order.
  lesson: Finding?,         // The skill to study next. It's none only if every skill is a strength.

  // It's none if no open question would reveal anything, or check a lesson on an undecided skill.
  next_question: NextQuestion?,

  // The names of the gaps that have had three or more lessons, and of the undecided skills that
  // have had four or more, in the course's order. A sheet has no lessons, so it has none.
  stuck: List<Text> = [],
}

// Returns the names of the skills that have this verdict.
pub fn Report.skills_with(self, verdict: Verdict) -> List<Text> {
  @findings.filter(finding => finding.verdict == verdict).map(finding => finding.skill)
}

pub type Course {
  pub readonly skills: List<Skill>,
  pub readonly questions: List<Question>,
  pub readonly combinations: List<Combination>,
  prerequisites: Prerequisites,
  earlier: Prerequisites,  // Each skill's prerequisites, both direct and indirect.

  // What each question needs, as a set and as a cell of the grid.
  needs: List<Combination>,
  cells: List<Cell>,

  settings: Settings,
  costs: Costs,
  grid: Grid,
  plan: Plan,
  bank: Bank,
}
  claim have_own_names(@skills)
  claim @prerequisites.size == @skills.size and @needs.size == @questions.size
  claim @cells.size == @questions.size and @questions.size <= max_questions
  claim are_rising(@combinations, @skills.size) and are_within(@needs, @skills.size)
  claim are_within(@prerequisites, @skills.size) and @earlier.size == @skills.size
  claim @grid.row_skills == max(@skills.size - 3, 0)
    and @grid.is_of(@combinations)
    and @plan.is_for(@grid)
  claim are_cells_of(@cells, @needs, @grid, @combinations)
  claim @bank.sets.size == @questions.size and @skills.size < @bank.set_count == @plan.places.size
  claim 0.5 < @settings.confidence < 1.0 and 0.0 < @settings.learning_rate < 1.0

  // The masks have the skills that the course names.
  claim every at, skill in @skills { is_set_of(@prerequisites[at], skill.prerequisites, @skills) }
  claim every at, question in @questions { is_set_of(@needs[at], question.needs, @skills) }

  // A student is compared with the combinations that keep the prerequisites, and with no others.
  claim every combination in @combinations { skill_sets.keeps(combination, @prerequisites) }
  claim every combination: Combination {
    if combination < (1 << @prerequisites.size) and skill_sets.keeps(combination, @prerequisites) {
      @combinations.has(combination)
    }
  }

pub fn Course.new(
  skills: [Skill],
  questions: [Question],
  settings: Settings = Settings {},
) -> Course fails CourseError {
  claim if succeeds { result.skills == skills and result.questions == questions }
  claim if succeeds {
    identical(result.settings, settings)
      and identical(result.costs, Costs.of(Rates { slip: settings.slip, guess: settings.guess }))
  }

  // A rate of 0 would leave some sheets with no explanation. At a sum of 1 or more, a right answer
  // would no longer speak for the student.
  if not (settings.slip > 0.0 and settings.guess > 0.0 and settings.slip + settings.guess < 1.0) {
    fail :bad_rates
  }

  if not (0.0 < settings.learning_rate < 1.0) { fail :bad_rates }
  if not (0.5 < settings.confidence < 1.0) { fail :bad_confidence }
  if skills.size > max_skills { fail :too_many_skills(skills.size) }
  if questions.size > max_questions { fail :too_many_questions(questions.size) }
  for at, skill in skills {
    if skills[..at].any(other => other.name == skill.name) { fail :duplicate_skill(skill.name) }
  }

  prerequisites: Prerequisites = skills.map(skill => set_of(skill.prerequisites, skills))
  earlier = skill_sets.with_indirect(prerequisites)
  if skill_sets.find_circular(earlier) is some(at) { fail :circular_prerequisite(skills[at].name) }

  needs = questions.map(question => set_of(question.needs, skills))
  combinations = skill_sets.valid_combinations(prerequisites)
  rates = Rates { slip: settings.slip, guess: settings.guess }
  costs = Costs.of(rates)
  grid = Grid.new(skills.size, combinations)
  cells = cells_for(needs, grid, earlier, proof_only(combinations))

  (chosen, sets) = number_sets(cells, skills.size, grid)
  plan = Plan.new(grid, chosen)
  bank = Bank.new(sets, chosen.size, rates)
  Course {
    skills,
    questions,
    combinations,
    prerequisites,
    earlier,
    needs,
    cells,
    settings,
    costs,
    grid,
    plan,
    bank,
  }
}

// A question's cell leaves out the skills that its others imply, so that more questions share one.
fn cells_for(
  needs: [Combination],
  grid: Grid,
  earlier: Prerequisites,
  combinations: ProofOnly<List<Combination>>,
) -> List<Cell> {
  proved require every skill, implied in earlier { not skill_sets.has(implied, skill) }
  proved require every set in needs { set < 8 << grid.row_skills }
  proved require every set in combinations {
    set < 8 << grid.row_skills and skill_sets.keeps(set, earlier)
  }

  claim are_cells_of(result, needs, grid, combinations)

  cells = needs.map(set => grid.cell_of(skill_sets.without_implied(set, earlier)))
  prove every combination in combinations {
    every at, set in needs {
      ((cells[at] & ~grid.cell_of(combination)) == 0) == ((set & ~combination) == 0)
    }
  } by {
    left = skill_sets.without_implied(set, earlier)
    prove skill_sets.has_all(combination, left) == skill_sets.has_all(combination, set)
    prove ((left & ~combination) == 0) == ((set & ~combination) == 0)
    grids.cells_cover_alike(grid, combination, left)
  }

  cells
}

// A belief has a chance for the empty set, then for each skill, and then for what questions need.
// This returns those sets' cells, and the position of each question's among them.
fn number_sets(cells: [Cell], skill_count: Size, grid: Grid) -> (List<Cell>, List<u16>) {
  proved require skill_count <= grid.row_skills + 3, are_within(cells, max_skills)

  claim skill_count < result.0.size <= 1 << max_skills and are_within(result.0, max_skills)
  claim result.1.size == cells.size
    and every at, set in result.1 { set < result.0.size and result.0[set] == cells[at] }

  var numbers = Map.of_pairs([(Cell(0), u16(0))])
  for at in 0..skill_count {
    invariant are_numbered(numbers) and numbers.size == at + 1
    invariant every cell, number in numbers {
      cell == 0 or (0 < number <= at and cell == grid.cell_of(skill_sets.only(number - 1)))
    }

    proof skills_have_own_cells(grid, at)
    numbers[grid.cell_of(skill_sets.only(at))] = u16(at + 1)
  }

  var sets = List<u16>()
  sets.reserve_exact(cells.size)
  for done, cell in cells {
    invariant are_numbered(numbers) and numbers.size > skill_count and sets.size == done
    invariant every at, set in sets {
      set < numbers.size and numbers.entry_list()[set].key == cells[at]
    }

    proof few_sets(numbers)
    sets.push(numbers.get_or_insert(cell, u16(numbers.size)))
  }

  proof few_sets(numbers)
  (numbers.keys(), sets)
}

fn set_of(names: [Text], skills: [Skill]) -> Combination fails CourseError {
  require skills.size <= max_skills
  proved require have_own_names(skills)

  claim if succeeds { is_set_of(result, names, skills) }

  var set: Combination = 0
  for name in names {
    at = skills.find_where(skill => skill.name == name) else fail :unknown_skill(name)
    set |= skill_sets.only(at)
  }

  set
}

// Returns the names of a combination's skills, in the course's order.
pub fn Course.names_in(self, combination: Combination) -> List<Text> {
  var names = List<Text>()
  for at, skill in @skills {
    if skill_sets.has(combination, at) { names.push(skill.name) }
  }

  names
}

// Returns a sheet on which nothing has been answered yet.
pub fn Course.blank_sheet(self) -> List<Answer> { List.filled(@questions.size, Answer.unanswered) }

// Counts the slips and lucky guesses that each combination would need to produce this sheet.
pub fn Course.compare(self, sheet: [Answer]) -> Comparison fails WrongSheetSize {
  claim fails == (sheet.size != @questions.size)

  // The counts are exactly the plain ones, in which only a wrong answer can be a slip and only a
  // right one a guess.
  claim if succeeds {
    result.slips.size == @combinations.size and result.guesses.size == @combinations.size
  }

  claim if succeeds {
    every at, combination in @combinations {
      result.slips[at] == plain_slips(combination, sheet, @needs)
        and result.guesses[at] == plain_guesses(combination, sheet, @needs)
    }
  }

  if sheet.size != @questions.size {
    fail WrongSheetSize { questions: @questions.size, answers: sheet.size }
  }

  marks = Marks.of(sheet, sheets.asked_in(sheet), @needs)
  prove every set in @combinations {
    plain_slips(set, sheet, @needs) == counting.plain_count(marks.wrong, set)
      and plain_guesses(set, sheet, @needs)
        == marks.right.size - counting.plain_count(marks.right, set)
  } by {
    counts_of_marks(set, sheet, @needs, sheet.size)
  }

  Comparison {
    slips: counting.count_expected(@skills.size, @combinations, marks.wrong),
    guesses: counting.count_unexpected(@skills.size, @combinations, marks.right),
  }
}

// Works out what a sheet says about each skill, and what the student should do next.
pub fn Course.diagnose(self, sheet: [Answer]) -> Report fails WrongSheetSize {
  claim fails == (sheet.size != @questions.size)
  claim if succeeds { result.findings.size == @skills.size }

  // A verdict is as likely as the settings ask, and holds in every combination that fits best.
  claim if succeeds {
    every at, finding in result.findings {
      finding.skill == @skills[at].name
        and (finding.verdict != :strength or @is_likely_enough(finding.chance))
        and (finding.verdict != :gap or @is_likely_enough(1.0 - finding.chance))
    }
  }

  claim if succeeds {
    every best in @combinations {
      if @fits_best(best, sheet) { agrees_with(best, result.findings) }
    }
  }

  // A skill that's likely enough gets its verdict, if the best fits that were found all agree.
  claim if succeeds {
    found = @weigh(Marks.of(sheet, sheets.asked_in(sheet), @cells)).best_fits
    every at, finding in result.findings {
      if skill_sets.has(found.in_all, at) {
        (finding.verdict == :strength) == @is_likely_enough(finding.chance)
      } else if not skill_sets.has(found.in_any, at) {
        (finding.verdict == :gap) == @is_likely_enough(1.0 - finding.chance)
      }
    }
  }

  // Every sheet has a best fit. That the rates give such costs is only tested.
  claim if succeeds and has_sane_costs(self) {
    any best in @combinations { @fits_best(best, sheet) }
  } by {
    some_combination_fits_best(self, sheet)
  }

  // If the answered questions can't tell a best fit from another combination, each skill that the
  // two differ in is undecided.
  claim if succeeds {
    every best in @combinations {
      every other in @combinations {
        if @fits_best(best, sheet) and answer_alike(best, other, sheet, @needs) {
          every at in 0..@skills.size {
            skill_sets.has(best, at) == skill_sets.has(other, at)
              or result.findings[at].verdict == :undecided
          }
        }
      }
    }
  }

  // The student is ready for the lesson, and gets one if they're ready for any.
  claim if succeeds {
    if result.lesson is some(lesson) {
      any at, finding in result.findings {
        identical(finding, lesson) and lessons.ready_for(at, result.findings, @prerequisites)
      }
    } else {
      every at in 0..@skills.size { not lessons.ready_for(at, result.findings, @prerequisites) }
    }
  }

  claim if succeeds { result.stuck.is_empty() }

  // The next question is the first of the best among all that are unanswered, with its own bits.
  claim if succeeds {
    student = @weigh(Marks.of(sheet, sheets.asked_in(sheet), @cells))
    @bank.is_first_of_best(result.next_question, sheet, student.weights)
  }

  // Nobody is asked a question that they've answered or skipped.
  claim if succeeds and result.next_question is some(next) {
    next.index < sheet.size and sheet[next.index] == :unanswered
  }

  if sheet.size != @questions.size {
    fail WrongSheetSize { questions: @questions.size, answers: sheet.size }
  }

  asked = sheets.asked_in(sheet)
  marks = Marks.of(sheet, asked, @cells)
  proof an_expert_never_guesses(self, sheet, marks)
  student = @weigh(marks)
  var (chances, weaknesses) = student.of_skills(@skills.size)
  findings = @findings_of(chances, student.best_fits)

  prove every best in @combinations {
    if @fits_best(best, sheet) { verdicts.is_within(best, student.best_fits) }
  } by {
    best_in_grid(self, sheet, marks, best)
  }

  prove every best in @combinations {
    every other in @combinations {
      if @fits_best(best, sheet) and answer_alike(best, other, sheet, @needs) {
        @fits_best(other, sheet)
      }
    }
  } by {
    same_counts(sheet, best, @needs, other, @needs)
  }

  for at in 0..@skills.size {
    if chances[at] < belief.smallest_precise_chance {
      weaknesses[at] = student.weigh_again(at, @grid, @costs, marks)
    }
  }

  lesson = lessons.choose(
    findings,
    weaknesses[..@skills.size],
    no_lessons,
    @prerequisites,
    @earlier,
  ).map(at => findings[at])
  next = @bank.choose_for_sheet(proof_only(sheet), asked, student.weights)
  Report { findings, lesson, next_question: next }
}

fn Course.weigh(self, marks: Marks) -> Belief {
  proved require belief.are_cells(marks, @grid), short_sheets.needs_no_guesses(@grid, marks)

  claim belief.has_every_best(result.best_fits, @grid, @costs, marks)
  claim result.weights.size == @plan.places.size

  // A course of a few rows isn't worth sorting into classes.
  if @grid.filled_rows.size > 8 and short_sheets.is_short(marks, @costs) {
    short_sheets.weigh(@grid, @plan, @costs, marks)
  } else {
    Belief.new(@grid, @plan, @costs, marks)
  }
}

// Works out what a history says about each skill after its last event, and what the student should
// do next.
pub fn Course.diagnose_history(self, history: [Event]) -> Report fails BadEvent {
  // A history is refused for its first event that isn't in the course, and for nothing else.
  claim fails == any event in history { not @knows(event) }
  claim if fails BadEvent(bad) { @is_first_bad(bad, history) }

  // A verdict holds at the end of every path that fits best, and is as likely as the settings ask.
  claim if succeeds {
    (steps, rules) = (@steps_of(history), @rules())
    every end in @combinations {
      if paths.is_best_end(end, steps, rules) { agrees_with(end, result.findings) }
    }
  }

  claim if succeeds { result.findings.size == @skills.size }
  claim if succeeds {
    every at, finding in result.findings {
      finding.skill == @skills[at].name
        and (finding.verdict != :strength or @is_likely_enough(finding.chance))
        and (finding.verdict != :gap or @is_likely_enough(1.0 - finding.chance))
    }
  }

  // The student is ready for the lesson, and gets one if they're ready for any.
  claim if succeeds {
    if result.lesson is some(lesson) {
      any at, finding in result.findings {
        identical(finding, lesson) and lessons.ready_for(at, result.findings, @prerequisites)
      }
    } else {
      every at in 0..@skills.size { not lessons.ready_for(at, result.findings, @prerequisites) }
    }
  }

  // The stuck skills are listed in the course's order, with no others.
  claim if succeeds {
    result.stuck == result.findings
      .filter(finding => is_stuck_after(finding, history))
      .map(finding => finding.skill)
  }

  // Nobody is sent to a lesson for a fifth time without the teacher being told.
  claim if succeeds and result.lesson is some(lesson) and lessons_on(lesson.skill, history) >= 4 {
    result.stuck.has(lesson.skill)
  }

  // Nobody is sent back to a stuck lesson while they're ready for one that isn't stuck, or that
  // they've taken fewer times.
  claim if succeeds and result.lesson is some(lesson) and is_stuck_after(lesson, history) {
    every at, other in result.findings {
      if lessons.ready_for(at, result.findings, @prerequisites) {
        is_stuck_after(other, history)
          and lessons_on(other.skill, history) >= lessons_on(lesson.skill, history)
      }
    }
  }

  // Nobody is offered a question again, unless they've since had a lesson on a skill that it lists.
  claim if succeeds and result.next_question is some(next) { @may_ask(next.index, history) }

  // Nobody is left without a question while one could check a lesson.
  claim if succeeds and result.next_question is none {
    every index in 0..@questions.size { not @would_check(index, result.findings, history) }
  }

  // That's the only reason to offer a question that would reveal nothing.
  claim if succeeds and result.next_question is some(next) {
    next.bits >= 1e-12 or (next.bits >= 0.0 and @would_check(next.index, result.findings, history))
  }

  // A history with no lesson and no repeated question gets exactly the report of the sheet with
  // those answers, whatever their order.
  claim if succeeds {
    every sheet: List<Answer> {
      if sheet.size == @questions.size and lists_sheet(history, sheet) {
        identical(result, @diagnose(sheet))
      }
    }
  }

  steps = @steps_of(history)
  rules = @rules()
  prove every at, skill in @skills {
    lessons_on(skill.name, history) == steps.count(step => histories.teaches(step, at))
  } by {
    same_lessons(self, history, steps, at)
  }

  // Paths round differently, and a history that's just a sheet has to get its report exactly.
  if histories.as_sheet(steps, @questions.size) is some(sheet) {
    proof best_ends_fit_best(self, steps, sheet, rules)
    prove every name: Text { lessons_on(name, history) == 0 }
    return @diagnose(sheet) catch _ { panic("the sheet has an answer for each question") }
  }

  followed = Paths.through(steps, rules, @grid)
  student = followed.belief(rules, @grid, @plan)
  var (chances, weaknesses) = student.of_skills(@skills.size)
  findings = @findings_of(chances, student.best_fits)
  for at in 0..@skills.size {
    if chances[at] < belief.smallest_precise_chance {
      weaknesses[at] = followed.weakness(at, rules)
    }
  }

  taken = histories.count_lessons(steps)
  stuck = lessons.stuck_names(findings, taken)
  proof same_stuck(findings, taken, history, findings.size)
  lesson = lessons.choose(findings, weaknesses[..@skills.size], taken, @prerequisites, @earlier)
    .map(at => findings[at])
  standings = histories.standings(steps, @needs)
  unchecked = histories.unchecked(findings, steps, @needs)
  prove every index, listed in @needs {
    ((listed & unchecked) != 0) == @would_check(index, findings, history)
  } by {
    same_checks(self, history, steps, findings, unchecked, index)
  }

  next = @bank.choose_for_history(unchecked, @needs, standings, student.weights)
  prove if next is some(chosen) { @may_ask(chosen.index, history) } by {
    if next is some(chosen) { open_may_be_asked(self, history, steps, chosen.index) }
  }

  Report { findings, lesson, next_question: next, stuck }
}

// Lessons alone never turn a gap into a strength. That the rates give such costs is only tested.
pub proof fn lessons_alone_show_nothing(course: Course, before: [Event], after: [Event]) {
  require has_sane_costs(course), before.size <= after.size, after[..before.size] == before
  require every event in after[before.size..] { event is :lesson(_) }

  claim if course.diagnose_history(before) returns earlier
      and course.diagnose_history(after) returns later {
    every at in 0..course.skills.size {
      earlier.findings[at].verdict != :gap or later.findings[at].verdict != :strength
    }
  }

  if course.steps_of(before) returns first
      and course.steps_of(after) returns steps
      and course.rules() returns rules {
    prove every at, step in steps {
      if at < first.size { step == first[at] } else { step is :lesson(_) }
    }

    prove steps[..first.size] == first

    // Some best fit ends without any of the gaps, and it's still a best fit after the lessons.
    best = paths.best_end_among(rules.combinations.size, first, rules)
    paths.lessons_keep_best_ends(best, first.size, steps, rules)
  }
}

fn Course.steps_of(self, history: [Event]) -> List<Step> fails BadEvent {
  claim fails == any event in history { not @knows(event) }
  claim if fails BadEvent(bad) { @is_first_bad(bad, history) }
  claim if succeeds { @are_steps_of(history, result) }
  claim if succeeds {
    histories.are_in_course(result, @skills.size, @questions.size)
  }

  var steps = List<Step>()
  steps.reserve_exact(history.size)
  for position, event in history {
    match event {
      :lesson(name) => {
        at = @skills.find_where(skill => skill.name == name)
          else fail BadEvent { position, problem: :unknown_skill(name) }
        steps.push(:lesson(at))
      }
      :answer(index, answer) => {
        if not (0 <= index < @questions.size) {
          fail BadEvent { position, problem: :unknown_question(index) }
        }

        steps.push(:answer(index, answer))
      }
    }
  }

  steps
}

fn Course.rules(self) -> Rules {
  Rules {
    combinations: @combinations,
    prerequisites: @prerequisites,
    needs: @needs,
    rates: Rates { slip: @settings.slip, guess: @settings.guess },
    costs: @costs,
    learning_rate: @settings.learning_rate,
  }
}

inline fn Course.findings_of(self, chances: [F64; 16], best_fits: BestFits) -> List<Finding> {
  List.filled_by(@skills.size, at => {
    verdict = verdicts.judge(at, chances[at], best_fits, @settings.confidence)
    Finding { skill: @skills[at].name, verdict, chance: chances[at] }
  })
}

// Whether a history has each of a sheet's answers once, and nothing else but unanswered ones.
spec fn lists_sheet(history: [Event], sheet: [Answer]) -> Bool {
  has_no_others = every at, event in history {
    event is :answer(index, answer)
      and 0 <= index < sheet.size
      and (answer == :unanswered
        or (answer == sheet[index] and every earlier in 0..at { history[earlier] != event }))
  }

  has_no_others and every index, answer in sheet {
    answer == :unanswered or any event in history {
      event is :answer(asked, given) and asked == index and given == answer
    }
  }
}

spec fn Course.knows(self, event: Event) -> Bool {
  match event {
    :lesson(name) => any skill in @skills { skill.name == name }
    :answer(index, _) => 0 <= index < @questions.size
  }
}

spec fn Course.is_first_bad(self, bad: BadEvent, history: [Event]) -> Bool {
  event = history.get(bad.position) else return false
  is_named = match event {
    :lesson(name) => bad.problem is :unknown_skill(unknown) and unknown == name
    :answer(index, _) => bad.problem is :unknown_question(unknown) and unknown == index
  }

  is_named and not @knows(event) and every earlier in 0..bad.position { @knows(history[earlier]) }
}

// Whether each time that a question was answered or skipped, a lesson on a skill that it lists came
// later.
spec fn Course.may_ask(self, index: Int, history: [Event]) -> Bool {
  0 <= index < @questions.size and every at, event in history {
    if event is :answer(asked, answer) and asked == index and answer != :unanswered {
      any later in at + 1..history.size {
        history[later] is :lesson(name) and @questions[index].needs.has(name)
      }
    }
  }
}

// Whether a question lists an unchecked skill.
spec fn Course.would_check(self, index: Int, findings: [Finding], history: [Event]) -> Bool {
  0 <= index < @questions.size and any finding in findings {
    @questions[index].needs.has(finding.skill)
      and finding.verdict == :undecided
      and @awaits_check(finding.skill, history)
  }
}

// Whether a skill has had a lesson, after which no question that lists it was answered or skipped.
spec fn Course.awaits_check(self, name: Text, history: [Event]) -> Bool {
  any at, event in history {
    event is :lesson(taught)
      and taught == name
      and every later in at + 1..history.size { not @asks_about(name, history[later]) }
  }
}

spec fn Course.asks_about(self, name: Text, event: Event) -> Bool {
  event is :answer(index, answer)
    and answer != :unanswered
    and 0 <= index < @questions.size
    and @questions[index].needs.has(name)
}

spec fn lessons_on(name: Str, history: [Event]) -> Int {
  history.count(event => event is :lesson(taught) and taught == name)
}

spec fn is_stuck_after(finding: Finding, history: [Event]) -> Bool {
  (finding.verdict == :gap and lessons_on(finding.skill, history) >= 3)
    or (finding.verdict == :undecided and lessons_on(finding.skill, history) >= 4)
}

spec fn have_own_names(skills: [Skill]) -> Bool {
  every at, skill in skills {
    every other in skills[..at] { other.name != skill.name }
  }
}

// Whether a set has the skills with these names, and no others.
spec fn is_set_of(set: Combination, names: [Text], skills: [Skill]) -> Bool {
  skills.size <= max_skills
    and set < 1 << skills.size
    and every at, skill in skills { skill_sets.has(set, at) == names.has(skill.name) }
}

// The wrong answers to questions that a combination has the skills for.
spec fn plain_slips(combination: Combination, sheet: [Answer], needs: [Combination]) -> Int {
  require sheet.size == needs.size

  range_list(0, sheet.size).count(at => sheet[at] == :wrong and (needs[at] & ~combination) == 0)
}

// The right answers to questions that it lacks a skill for.
spec fn plain_guesses(combination: Combination, sheet: [Answer], needs: [Combination]) -> Int {
  require sheet.size == needs.size

  range_list(0, sheet.size).count(at => sheet[at] == :right and (needs[at] & ~combination) != 0)
}

// Whether a chance is at least the confidence, or short by no more than a billionth of it.
spec fn Course.is_likely_enough(self, chance: F64) -> Bool {
  chance >= @settings.confidence or @settings.confidence - chance <= @settings.confidence * 1e-9
}

// Whether no combination explains the sheet better than this one, apart from rounding.
spec fn Course.fits_best(self, combination: Combination, sheet: [Answer]) -> Bool {
  require sheet.size == @needs.size

  every other in @combinations {
    @misfit(combination, sheet) <= @misfit(other, sheet) * (1.0 + 1e-12)
  }
}

spec fn has_sane_costs(course: Course) -> Bool {
  0.0 <= course.costs.per_slip < 1e3 and 0.0 <= course.costs.per_guess < 1e3
}

spec fn Course.misfit(self, combination: Combination, sheet: [Answer]) -> F64 {
  require sheet.size == @needs.size

  @costs.per_slip * F64(plain_slips(combination, sheet, @needs))
    + @costs.per_guess * F64(plain_guesses(combination, sheet, @needs))
}

// Whether no skill that a combination has is called a gap, and none that it lacks a strength.
spec fn agrees_with(combination: Combination, findings: [Finding]) -> Bool {
  findings.size <= max_skills and every at, finding in findings {
    finding.verdict != if skill_sets.has(combination, at) { Verdict.gap } else { Verdict.strength }
  }
}

// Whether two combinations expect the same answer to every question that was answered.
spec fn answer_alike(
  one: Combination,
  other: Combination,
  sheet: [Answer],
  needs: [Combination],
) -> Bool {
  require sheet.size == needs.size

  every at, answer in sheet {
    if answer is :right | :wrong { ((needs[at] & ~one) == 0) == ((needs[at] & ~other) == 0) }
  }
}
