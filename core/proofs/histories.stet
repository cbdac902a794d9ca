part of skillgap

spec fn Course.are_steps_of(self, history: [Event], steps: [Step]) -> Bool {
  steps.size == history.size and every at, event in history { @is_step_of(event, steps[at]) }
}

spec fn Course.is_step_of(self, event: Event, step: Step) -> Bool {
  match event {
    :lesson(name) => step is :lesson(at) and @skills.find_where(skill => skill.name == name) == at
    :answer(index, answer) => histories.gives(step, index, answer)
  }
}

proof fn open_may_be_asked(course: Course, history: [Event], steps: [Step], index: Int) {
  require course.are_steps_of(history, steps), 0 <= index < course.questions.size
  require not histories.is_closed_from(0, index, course.needs[index], steps)

  claim course.may_ask(index, history)

  prove every at, event in history {
    if event is :answer(asked, answer) and asked == index and answer != :unanswered {
      histories.asks(steps[at], index)
    }
  }

  prove is_set_of(course.needs[index], course.questions[index].needs, course.skills)
  prove every at, step in steps {
    if step is :lesson(skill) and skill_sets.has(course.needs[index], skill) {
      history[at] is :lesson(name) and course.questions[index].needs.has(name)
    }
  }
}
