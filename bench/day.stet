// Times a school's day of quizzes on three courses of fourteen skills. On each, 1,000 students take
// an adaptive quiz and 1,000 more hand in a paper. The argument is the number of days.
//
// Standard output gets a digest of every answer, down to the last bit, so that two builds can be
// compared. The times go to standard error.
import random
import skillgap { Answer, Course, Question, Report, Skill }

const students = 1000
const bank_size = 300
const quiz_size = 30

// Each pair is a skill and one of its prerequisites.
const few_prerequisites: List<(Int, Int)> = [(3, 0), (6, 2), (9, 5), (12, 8), (13, 10)]

const ordinary_prerequisites: List<(Int, Int)> = [
  (2, 0),
  (3, 0),
  (4, 1),
  (5, 2),
  (6, 3),
  (6, 4),
  (8, 7),
  (10, 8),
  (11, 6),
  (12, 7),
  (13, 10),
]

// A school keeps the needs as masks too, to play the students' part.
data Subject { course: Course, needs: List<u16> }

fn subject_with(prerequisites: [(Int, Int)], edit rng: random.Rng) -> Subject {
  skills = List.filled_by(14, at => {
    earlier = prerequisites.filter(pair => pair.0 == at).map(pair => "skill {pair.1}")
    Skill { name: "skill {at}", prerequisites: earlier }
  })

  var needs = List<u16>(), questions = List<Question>()
  for at in 0..bank_size {
    count = 1 + rng.below(3)
    var set: u16 = 0, names = List<Text>()
    while names.size < count {
      skill = rng.below(14)
      set |= u16(1) << skill
      names.push_unique(skills[skill].name)
    }

    needs.push(set)
    questions.push(Question { text: "question {at}", needs: names })
  }

  Subject { course: Course.new(skills, questions), needs }
}

fn any_student(course: Course, edit rng: random.Rng) -> u16 {
  course.combinations[rng.below(course.combinations.size)]
}

fn answer_of(mastered: u16, needs: u16, edit rng: random.Rng) -> Answer {
  if rng.chance(0.05) { return :skipped }
  if rng.chance(if (needs & ~mastered) == 0 { 0.9 } else { 0.2 }) { :right } else { :wrong }
}

fn mix(digest: u64, value: u64) -> u64 { digest.rotate_left(7) +% value }

fn digest_of(report: Report) -> u64 {
  var digest =
    mix(u64(report.next_question?.index else 999), (report.next_question?.bits else 0.0).bits())
  for finding in report.findings {
    digest = mix(digest, finding.chance.bits() +% u64(Int(finding.verdict)))
  }

  if report.lesson is some(lesson) {
    digest = mix(digest, u64(lesson.skill.bytes.sum(byte => Int(byte))))
  }

  digest
}

fn take_quiz(subject: Subject, edit rng: random.Rng) -> u64 {
  mastered = any_student(subject.course, edit rng)
  var sheet = subject.course.blank_sheet(), digest: u64 = 0
  var report = subject.course.diagnose(sheet)
  for _ in 0..quiz_size {
    next = report.next_question else break
    sheet[next.index] = answer_of(mastered, subject.needs[next.index], edit rng)
    report = subject.course.diagnose(sheet)
    digest = mix(digest, digest_of(report))
  }

  digest
}

fn hand_in_paper(subject: Subject, edit rng: random.Rng) -> u64 {
  mastered = any_student(subject.course, edit rng)
  var sheet = subject.course.blank_sheet(), left = 60 + rng.below(bank_size - 59)
  for at, needs in subject.needs {
    if rng.below(bank_size - at) >= left { continue }
    sheet[at] = answer_of(mastered, needs, edit rng)
    left -= 1
  }

  comparison = subject.course.compare(sheet)
  at = rng.below(comparison.slips.size)
  mix(mix(digest_of(subject.course.diagnose(sheet)), comparison.slips[at]), comparison.guesses[at])
}

fn main() {
  days = Env.args().first()?.to_int() else 1
  var rng = random.new(1)
  subjects = [
    subject_with([], edit rng),
    subject_with(few_prerequisites, edit rng),
    subject_with(ordinary_prerequisites, edit rng),
  ]

  for subject in subjects {
    var digest: u64 = 0
    start = Clock.monotonic()
    for _ in 0..days * students { digest = mix(digest, take_quiz(subject, edit rng)) }
    middle = Clock.monotonic()
    for _ in 0..days * students { digest = mix(digest, hand_in_paper(subject, edit rng)) }
    (quizzes, papers) = ((middle - start) / days, (Clock.monotonic() - middle) / days)

    size = subject.course.combinations.size
    Console.print("{size} combinations: {digest}")
    Log.line(
      "{size} combinations, a day: quizzes {quizzes.micros()} us, papers {papers.micros()} us"
    )
  }
}
