// What a student has done so far, oldest first.
import ./sheets { Answer }
import ./skill_sets { SkillIndex }

// An event whose skill or question has been found in the course.
pub type Step = lesson(SkillIndex) | answer(Size, Answer)

pub spec fn are_in_course(steps: [Step], skill_count: Int, question_count: Int) -> Bool {
  every step in steps {
    match step {
      :lesson(skill) => skill < skill_count
      :answer(question, _) => question < question_count
    }
  }
}
