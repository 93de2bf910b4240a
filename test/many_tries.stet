// Checks that a survey counts the layouts that it never runs, without keeping them. It takes too
// many of them for a test that isn't optimized.

import tasks
import ../fieldshuffle { Field, Record, survey }

fn words(count: Size) -> List<Field> {
  List.filled_by(count, i => Field { name: "f{i}", size: 4, alignment: 4 })
}

fn counts_every_try() -> Bool {
  record = Record(words(400))

  // This leaves room for the rest of a program of 32 MiB.
  found = tasks.isolated(limits: tasks.Limits { memory: 24 << 20 }, () => {
    survey(record, seed: 1, tries: 100_000, budget: 5, test: _ => true)
  })

  Console.print("{found}")
  found.runs == 5 and found.is_stopped_by_budget and found.layouts == 100_001
}

fn main() -> u8 {
  if counts_every_try() { 0 } else { 1 }
}
