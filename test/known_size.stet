// Checks that one order takes few runs in a large record whose size is known, whatever the seed.
// That takes too many searches for a test that isn't optimized.

import ../fieldshuffle { Assumption, Field, Layout, Record, explore, survey }

fn words(count: Size) -> List<Field> {
  List.filled_by(count, i => Field { name: "f{i}", size: 4, alignment: 4 })
}

data TooManyRuns {}

// Returns what a search names for a test of this order, if it finds a failure within `max_runs`.
fn named(record: Record, seed: Int, first: Str, second: Str, max_runs: Int) -> List<Assumption>? {
  var runs = 0
  finding = explore(record, seed, test: layout => {
    runs += 1
    if runs > max_runs { fail TooManyRuns {} }
    layout.offset(first) < layout.offset(second)
  }) catch TooManyRuns(_) {
    Console.print("{first} before {second}, with seed {seed}, takes over {max_runs} runs")
    return none
  }

  finding?.assumptions
}

fn is_quick_on_400() -> Bool {
  record = Record(words(400), known: [:size(1600)])
  found = List.filled_by(200, seed => named(record, seed, "f10", "f390", 200))
  found.all(one => one is not none) and found[91] is some([only]) and only == :order("f10", "f390")
}

fn is_quick_on_5000() -> Bool {
  named(Record(words(5_000), known: [:size(20_000)]), 19, "f100", "f4990", 300) is not none
}

fn is_quick_to_survey() -> Bool {
  found = survey(Record(words(400)), seed: 91, test: layout => {
    layout.offset("f10") < layout.offset("f390") and layout.size() == 1600
  })

  Console.print("{found}")
  found.is_complete
    and found.assumptions() == [:order("f10", "f390"), :size(1600)]
    and found.runs <= 400
}

fn main() -> u8 {
  outcomes = [is_quick_on_400(), is_quick_on_5000(), is_quick_to_survey()]
  if outcomes.has(false) { 1 } else { 0 }
}
