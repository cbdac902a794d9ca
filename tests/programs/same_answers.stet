// Runs the trials in tests/trials.stet on courses of every size. The argument is how many.
import /tests/trials

fn main() {
  count = Env.args().first()?.to_int() else 3000
  for seed in 0..count {
    if trials.run(u32(seed), max(seed % 20 - 5, 0), [40, 300, 700][seed % 3]) is some(difference) {
      panic("trial {seed}: {difference}")
    }
  }

  Console.print("{count} trials gave the reference's answers")
}
