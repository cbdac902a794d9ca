// The steps of `diagnose` and `diagnose_history`.
part of skillgap

inline fn Course.findings_of(self, chances: [F64; 16], best_fits: BestFits) -> List<Finding> {
  List.filled_by(@skills.size, at => {
    verdict = verdicts.judge(at, chances[at], best_fits, @settings.confidence)
    Finding { skill: @skills[at].name, verdict, chance: chances[at] }
  })
}

fn Course.weigh(self, marks: Marks) -> Belief {
  proved require belief.are_cells(marks, @grid), short_sheets.needs_no_guesses(@grid, marks)

  claim belief.has_every_best(result.best_fits, @grid, @costs, marks)
  claim result.weights.size == @plan.places.size

  // A course of a few rows isn't worth sorting into classes.
  if @grid.filled_rows.size > 8 and short_sheets.is_short(marks, @costs) {
    short_sheets.weigh(@grid, @plan, @costs, marks)
  } else {
    Belief.new(@grid, @plan, @costs, marks)
  }
}

fn Course.steps_of(self, history: [Event]) -> List<Step> fails BadEvent {
  claim fails == any event in history { not @knows(event) }
  claim if fails BadEvent(bad) { @is_first_bad(bad, history) }
  claim if succeeds { @are_steps_of(history, result) }
  claim if succeeds {
    histories.are_in_course(result, @skills.size, @questions.size)
  }

  var steps = List<Step>()
  steps.reserve_exact(history.size)
  for position, event in history {
    match event {
      :lesson(name) => {
        at = @skills.find_where(skill => skill.name == name)
          else fail BadEvent { position, problem: :unknown_skill(name) }
        steps.push(:lesson(at))
      }
      :answer(index, answer) => {
        if not (0 <= index < @questions.size) {
          fail BadEvent { position, problem: :unknown_question(index) }
        }

        steps.push(:answer(index, answer))
      }
    }
  }

  steps
}

fn Course.rules(self) -> Rules {
  Rules {
    combinations: @combinations,
    prerequisites: @prerequisites,
    needs: @needs,
    rates: Rates { slip: @settings.slip, guess: @settings.guess },
    costs: @costs,
    learning_rate: @settings.learning_rate,
  }
}
