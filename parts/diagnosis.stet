// The steps of `diagnose` and `diagnose_history`.
part of skillgap

// Returns the findings and the lesson that follow from a belief. `precise_weakness` gives minus the
// natural log of a skill's chance. It's slow, so it's only asked about a chance that's too small to
// have kept its digits.
inline fn Course.assess(
  self,
  student: Belief,
  taken: LessonCounts,
  precise_weakness: pure fn(SkillIndex) -> F64,
) -> (List<Finding>, Finding?) {
  proved require student.weights.size == @plan.places.size

  var (chances, weaknesses) = student.of_skills(@skills.size)
  findings = @findings_of(chances, student.best_fits)
  for at in 0..@skills.size {
    if chances[at] < belief.smallest_precise_chance { weaknesses[at] = precise_weakness(at) }
  }

  lesson = lessons.choose(findings, weaknesses[..@skills.size], taken, @prerequisites, @earlier)
    .map(at => findings[at])
  (findings, lesson)
}

inline fn Course.findings_of(self, chances: [F64; 16], best_fits: BestFits) -> List<Finding> {
  claim @are_confident(result)
  claim every best: Combination {
    if verdicts.is_within(best, best_fits) { agrees_with(best, result) }
  }

  List.filled_by(@skills.size, at => {
    verdict = verdicts.judge(at, chances[at], best_fits, @settings.confidence)
    Finding { skill: @skills[at].name, verdict, chance: chances[at] }
  })
}

fn Course.weigh(self, marks: Marks) -> Belief {
  proved require belief.are_cells(marks, @grid), short_sheets.needs_no_guesses(@grid, marks)

  claim belief.has_every_best(result.best_fits, @grid, @costs, marks)
  claim result.weights.size == @plan.places.size

  // A course of a few rows isn't worth sorting into classes.
  if @grid.filled_rows.size > 8 and short_sheets.is_short(marks, @costs) {
    short_sheets.weigh(@grid, @plan, @costs, marks)
  } else {
    Belief.new(@grid, @plan, @costs, marks)
  }
}

fn Course.steps_of(self, history: [Event]) -> List<Step> fails BadEvent {
  claim fails == any event in history { not @knows(event) }
  claim if fails BadEvent(bad) { @is_first_bad(bad, history) }
  claim if succeeds { @are_steps_of(history, result) }
  claim if succeeds {
    histories.are_in_course(result, @skills.size, @questions.size)
  }

  var steps = List<Step>()
  steps.reserve_exact(history.size)
  for position, event in history {
    match event {
      :lesson(name) => {
        at = @skills.find_where(skill => skill.name == name)
          else fail BadEvent { position, problem: :unknown_skill(name) }
        steps.push(:lesson(at))
      }
      :answer(index, answer) => {
        if not (0 <= index < @questions.size) {
          fail BadEvent { position, problem: :unknown_question(index) }
        }

        steps.push(:answer(index, answer))
      }
    }
  }

  steps
}

fn Course.rules(self) -> Rules {
  Rules {
    combinations: @combinations,
    prerequisites: @prerequisites,
    needs: @needs,
    rates: Rates { slip: @settings.slip, guess: @settings.guess },
    costs: @costs,
    learning_rate: @settings.learning_rate,
  }
}

// Returns the question to ask after a history, given its steps and what they show.
fn Course.question_after(
  self,
  steps: [Step],
  findings: [Finding],
  student: Belief,
  history: ProofOnly<List<Event>>,
) -> NextQuestion? {
  proved require @are_steps_of(history, steps), @are_confident(findings)
  proved require histories.are_in_course(steps, @skills.size, @questions.size)
  proved require student.weights.size == @plan.places.size

  claim if result is some(next) { @may_ask(next.index, history) }
  claim if result is some(next) {
    next.bits >= 1e-12 or (next.bits >= 0.0 and @would_check(next.index, findings, history))
  } else {
    every index in 0..@questions.size { not @would_check(index, findings, history) }
  }

  standings = histories.standings(steps, @needs)
  unchecked = histories.unchecked(findings, steps, @needs)
  proof same_checks(self, history, steps, findings, unchecked)
  proof open_may_be_asked(self, history, steps)
  @bank.choose_for_history(unchecked, @needs, standings, student.weights)
}
