// Checks searches and surveys against a user's test that goes wrong: it fails with an error, is
// flaky, or breaks partway. That includes rule 11 of NOTES.md.

import random
import sim
import tasks
import ./fieldshuffle { Assumption, Layout, Record, TestError, explore, original, survey }
import ./samples { Breaking, DiskFull, Limit, Pick, Subject, expect_minimal, numbers, touch, words }
import ./test/helpers { keeps_all }

// Tests that fail on the original, or have an error or a panic of their own.

test "a test that fails on the original is refused" {
  expect explore(words(3), 1, test: _ => false) fails TestError.original_fails
}

test "a refused test is put into words" {
  (working, message) = each(
    (0, "the test fails on the original layout"),
    (1, "the test both passed and failed on the same layout"),
  )

  var test = Breaking { working }
  expect explore(words(3, [0]), 1, test: layout => test.run(layout)) fails TestError(why)
    and "{why}" == message
}

test "a test's own error ends the search" {
  expect explore(words(3), 1, test: layout => {
    if layout.size() > 12 { fail DiskFull {} }
    true
  }) fails DiskFull {}
}

test "a panic that's caught as the demo does is narrowed like any failure" {
  sim.allow_panics(50)
  old_buffer = [u8(0); 12]
  finding = try explore(words(3), 1, test: layout => {
    tasks.isolated(() => old_buffer[layout.size() - 1] == 0) catch tasks.StopReport(_) { false }
  })

  expect finding.assumptions == [:size(12)]
}

test "a survey fails for the same reasons as a search" {
  record = words(3)
  expect survey(record, each(0..10), test: _ => false) fails TestError.original_fails
  expect survey(record, 1, test: layout => {
    if layout != original(record) { fail DiskFull {} }
    true
  }) fails DiskFull {}
}

test "a test's own error is passed on, even from the last run of a budget" {
  record = words(3)
  expect survey(record, 1, budget: 2, test: layout => {
    if layout != original(record) { fail DiskFull {} }
    true
  }) fails DiskFull {}
}

// Flaky tests, which sometimes give the wrong verdict.

test "a test that fails just once, or never recovers, isn't blamed on a layout" {
  var runs = 0
  turn = each(2..6)
  recovers = each(true, false)
  expect explore(words(8), 1, test: _ => {
    runs += 1
    runs < turn or (recovers and runs > turn)
  }) fails TestError.unrepeatable
}

test "one wrong verdict, on any run, never leads to a false finding" {
  record = words(8)
  seed = each(0..4)
  honest = try explore(record, seed, test: layout => touch(layout, "f3", "f4"))
  turn = each(2..honest.runs + 1)
  var runs = 0
  finding = try (explore(record, seed, test: layout => {
    runs += 1
    touch(layout, "f3", "f4") != (runs == turn)
  }) catch :unrepeatable {
    return
  })

  expect_minimal(record, finding, layout => touch(layout, "f3", "f4"))
}

test "a test that fails just once isn't blamed on a layout" {
  var runs = 0
  turn = each(2..6)
  expect survey(words(8), 1, test: _ => {
    runs += 1
    runs != turn
  }) fails TestError.unrepeatable
}

test "one wrong verdict, on any run, never leads to a false example" {
  planted: List<Assumption> = [:order("f0", "f2"), :size(16)]
  honest = survey(words(4), 1, tries: 10, test: layout => keeps_all(planted, layout))
  turn = each(2..honest.runs + 1)
  var runs = 0
  found = survey(words(4), 1, tries: 10, test: layout => {
    runs += 1
    keeps_all(planted, layout) != (runs == turn)
  }) catch :unrepeatable {
    return
  }

  expect found.entries.all(entry => not keeps_all(planted, entry.example))
}

test "one wrong verdict never leads to a false example, wherever a budget stops the survey" {
  planted: List<Assumption> = [:order("f0", "f2"), :size(16)]
  honest = survey(words(4), 1, tries: 10, test: layout => keeps_all(planted, layout))
  turn = each(2..honest.runs)
  for budget in turn..honest.runs {
    var runs = 0
    found = survey(words(4), 1, tries: 10, budget: budget, test: layout => {
      runs += 1
      keeps_all(planted, layout) != (runs == turn)
    }) catch :unrepeatable {
      expect runs <= budget
      continue
    }

    expect runs <= budget
    expect found.entries.all(entry => not keeps_all(planted, entry.example))
  }
}

test "a test that fails one run in ten at random gets a survey or an error, within its budget" {
  (record, budget) = (words(6), each(none, some(40)))
  for seed in 0..1000 {
    var rng = random.new(seed), runs = 0
    _ = survey(record, seed, budget: budget, test: layout => {
      runs += 1
      rng.below(10) > 0 and touch(layout, "f1", "f2")
    }) catch TestError(_) {}

    if budget is some(most) { expect runs <= most }
  }
}

// What a drawn test of this subject relies on while it works.
fn planted_in(subject: Subject, relied: [Pick]) -> List<Assumption> {
  subject.sample().assumptions(relied.first_items(3))
}

// For some runs in a row, a test gives verdicts of one kind.
data Spell { verdict: Verdict, runs: SpellLength }
type Verdict = right | wrong | passes | fails_anyway
type SpellLength = Int where 1 <= it <= 16

// A test that goes through its spells again and again, once it has passed on the original.
data Flaky { planted: List<Assumption>, verdicts: List<Verdict>, runs: Int = 0 }

fn Flaky.new(planted: [Assumption], spells: [Spell]) -> Flaky {
  verdicts = spells.flat_map(spell => List.filled(spell.runs, spell.verdict))
  Flaky { planted, verdicts: [Verdict.right] + verdicts }
}

fn Flaky.run(edit self, layout: Layout) -> Bool {
  verdict = @verdicts[@runs % @verdicts.size]
  @runs += 1
  works = keeps_all(@planted, layout)
  match verdict {
    :right => works
    :wrong => not works
    :passes => true
    :fails_anyway => false
  }
}

test "whatever its test's verdicts, a search or a survey returns, or says that they disagree" (
  drawn: Subject,
  relied: List<Pick>,
  spells: List<Spell>,
  first_seed: u32,
  limit: Limit,
  budget: u8?,
) {
  subject = drawn.small()
  (record, planted) = (subject.record(), planted_in(subject, relied))
  for seed in Int(first_seed)..Int(first_seed) + 10 {
    var searched = Flaky(planted, spells), surveyed = Flaky(planted, spells)
    _ = explore(
      record,
      seed,
      tries: 20,
      test: layout => searched.run(layout),
    ) catch :unrepeatable {}
    _ = survey(
      record,
      seed,
      tries: 20,
      limit: limit,
      budget: budget.map(spare => Int(spare) + 1),
      test: layout => surveyed.run(layout),
    ) catch :unrepeatable {}
  }
}

// Tests that break partway, and then fail whatever the layout.

test "a test that breaks isn't blamed on a layout, even if no change can be undone" {
  fields = numbers([("f0", 4), ("f1", 2), ("f2", 2), ("f3", 4)])
  (record, seed) = (Record(fields, known: [:size(12)]), each(0..10))
  for working in 1..=100 {
    var test = Breaking { working }
    expect explore(record, seed, test: layout => test.run(layout)) fails TestError.unrepeatable
  }
}

test "a test that breaks late doesn't get the wrong assumption named" {
  (record, seed, planted) = (words(12), each(0..10), Assumption.distance("f2", "f7", 20))
  for working in 1..=200 {
    var test = Breaking { planted: [planted], working }
    found = explore(record, seed, test: layout => test.run(layout)) catch :unrepeatable { continue }
    expect found is some(finding) and finding.assumptions == [planted]
  }
}

test "a test that ignores its layout, and breaks, is refused, with or without a budget" {
  (record, seed, budget) = (words(6), each(0..10), each(none, some(200)))
  for working in 1..=50 {
    var test = Breaking { working }
    expect survey(
      record,
      seed,
      budget: budget,
      test: layout => test.run(layout),
    ) fails TestError.unrepeatable
  }
}

test "a test that breaks late is refused, or gets just its own assumption listed" {
  (record, seed, planted) = (words(12), each(0..10), Assumption.distance("f2", "f7", 20))
  for working in 1..=200 {
    var test = Breaking { planted: [planted], working }
    found = survey(record, seed, test: layout => test.run(layout)) catch :unrepeatable { continue }
    expect found.is_complete and found.assumptions() == [planted]
  }
}

test "a survey whose last change can't be undone still notices that its test has broken" {
  record = words(8, known: [:distance("f4", "f6", 8), :size(32)])
  planted: List<Assumption> = [:order("f1", "f7"), :offset("f6", 24)]
  whole = survey(record, 5588, tries: 10, limit: 2, test: layout => keeps_all(planted, layout))
  for working in 1..whole.runs {
    var test = Breaking { planted, working }
    expect survey(
      record,
      5588,
      tries: 10,
      limit: 2,
      test: layout => test.run(layout),
    ) fails TestError.unrepeatable
  }
}

test "whenever its test breaks, a search says so, or gives the answer that it would have" (
  drawn: Subject,
  relied: List<Pick>,
  seed: Int,
) {
  subject = drawn.small()
  (record, planted) = (subject.record(), planted_in(subject, relied))
  var sound = Breaking { planted, working: Int.max_value() }
  whole = explore(record, seed, tries: 10, test: layout => sound.run(layout))
  for working in 1..=sound.runs {
    var test = Breaking { planted, working }
    found = explore(record, seed, tries: 10, test: layout => test.run(layout)) catch :unrepeatable {
      expect working < sound.runs
      continue
    }

    expect found == whole
  }
}

test "whenever its test breaks, so does a survey, unless its budget stops it" (
  drawn: Subject,
  relied: List<Pick>,
  seed: Int,
  limit: Limit,
  is_budgeted: Bool,
) {
  subject = drawn.small()
  (record, planted) = (subject.record(), planted_in(subject, relied))
  var sound = Breaking { planted, working: Int.max_value() }
  whole = survey(record, seed, tries: 10, limit: limit, test: layout => sound.run(layout))
  budget = if is_budgeted { some(whole.runs) } else { none }
  for working in 1..=whole.runs {
    var test = Breaking { planted, working }
    found = survey(
      record,
      seed,
      tries: 10,
      limit: limit,
      budget: budget,
      test: layout => test.run(layout),
    ) catch :unrepeatable {
      expect working < whole.runs
      continue
    }

    expect found == whole or (found.is_stopped_by_budget and test.runs == budget)
  }
}
