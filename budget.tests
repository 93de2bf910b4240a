// Checks what a budget does to a survey, which is rule 10 of NOTES.md. A budget on a test that
// can't be relied on is in unreliable.tests.

import ./fieldshuffle { Assumption, Layout, Record, Survey, TestError, explore, survey }
import ./samples {
  Limit, Subject, around_an_order, expect_sound, is_lucky, last_of_six, of_packet, packet, words,
}
import ./test/helpers { keeps_all }

// Takes a survey with a budget, and checks its count of runs against the test's own.
fn budgeted(
  record: Record,
  seed: Int,
  tries: Int = 100,
  limit: Int = 32,
  budget: Int,
  test: fn(Layout) -> Bool,
) -> Survey {
  var runs = 0
  found = survey(record, seed, tries, limit: limit, budget: budget, test: layout => {
    runs += 1
    test(layout)
  })

  expect found.runs == runs and runs <= budget
  if found.is_stopped_by_budget { expect runs == budget and not found.is_complete }
  found
}

test "a budget that's just enough changes nothing, and one run less stops the survey" {
  (record, seed) = (words(30), each(0..10))
  whole = survey(record, seed, test: _ => true)
  expect whole.is_complete and whole.runs == 101 and not whole.is_stopped_by_budget
  expect budgeted(record, seed, budget: 101, test: _ => true) == whole

  stopped = budgeted(record, seed, budget: 100, test: _ => true)
  expect stopped.is_stopped_by_budget and stopped.entries.is_empty()
  expect "{stopped}"
    == "Incomplete after 100 runs, because its budget ran out. "
      + "With this list declared, a search has 101 different layouts to try."
}

test "a survey that lists three assumptions is the same with a budget of just its runs" {
  (record, seed) = (words(30), each(0..10))
  whole = survey(record, seed, test: layout => keeps_all(around_an_order, layout))
  found =
    budgeted(record, seed, budget: whole.runs, test: layout => keeps_all(around_an_order, layout))
  expect found.is_complete and found == whole
}

test "a survey that outgrows its limit doesn't blame its budget" {
  (record, seed) = (words(6), each(0..10))
  found = budgeted(
    record,
    seed,
    limit: 3,
    budget: 100_000,
    test: layout => keeps_all(last_of_six(), layout),
  )
  expect not found.is_complete and not found.is_stopped_by_budget
  expect found == survey(record, seed, limit: 3, test: layout => keeps_all(last_of_six(), layout))
}

test "one run is enough where nothing can move, or to see that the original fails" {
  (record, seed) = (words(2, [0], [:size(8)]), each(0..10))
  found = budgeted(record, seed, budget: 1, test: _ => true)
  expect found.is_complete and found.entries.is_empty() and found.runs == 1
  expect survey(record, seed, budget: 1, test: _ => false) fails TestError.original_fails
}

test "a survey that its budget stops lists what it has found" {
  (record, seed) = (words(30), each(0..10))
  one: List<Assumption> = [:distance("f2", "f10", 32)]
  two: List<Assumption> = [:adjacent("f2", "f3"), :adjacent("f20", "f21")]
  planted = each(one, two)
  found =
    budgeted(record, seed, tries: 2_000, budget: 500, test: layout => keeps_all(planted, layout))
  expect found.is_stopped_by_budget and found.assumptions() == planted
  expect_sound(
    found,
    seed,
    2_000,
    known => words(30, known: known),
    layout => keeps_all(planted, layout),
  )
}

test "with a budget of 60, the survey in README.md prints what's shown there" {
  found = budgeted(packet(), 1, budget: 60, test: layout => keeps_all(of_packet, layout))
  expect found.is_stopped_by_budget and found.assumptions() == [of_packet[0], of_packet[2]]
  expect "{found}".lines() == [
    "- address comes before port, which is broken by: port moves before address",
    "- the record's size is 20 bytes, which is broken by: a gap of 4 bytes at the end",
    "Incomplete after 60 runs, because its budget ran out. "
      + "With this list declared, a search has 21 different layouts to try.",
  ]
}

test "a budget that's one run short gives all of README.md's list, but as incomplete" {
  found = budgeted(packet(), 1, budget: 104, test: layout => keeps_all(of_packet, layout))
  expect found.is_stopped_by_budget and found.assumptions() == of_packet and found.layouts == 6
}

// The layouts that a survey runs its test on, in order.
fn layouts_run(record: Record, seed: Int, budget: Int?, test: fn(Layout) -> Bool) -> List<Layout> {
  var layouts = List<Layout>()
  _ = survey(record, seed, tries: 10, budget: budget, test: layout => {
    layouts.push(layout)
    test(layout)
  })

  layouts
}

test "wherever a budget stops a survey, it has made the same runs, and its list is sound" {
  planted: List<Assumption> = [
    :distance("f0", "f3", 12),
    :order("f1", "f2"),
    :distance("f2", "f5", 12),
  ]
  (record, seed) = (words(7), each(0..3))
  whole = layouts_run(record, seed, none, layout => keeps_all(planted, layout))
  for budget in 1..whole.size {
    expect layouts_run(record, seed, budget, layout => keeps_all(planted, layout))
      == whole[..budget]
    found =
      budgeted(record, seed, tries: 10, budget: budget, test: layout => keeps_all(planted, layout))
    expect found.is_stopped_by_budget
    expect_sound(
      found,
      seed,
      10,
      known => words(7, known: known),
      layout => keeps_all(planted, layout),
    )
  }
}

test "a budget never gets one fixed distance misnamed, or loses it once it's listed" {
  (record, seed) = (words(20, pinned: [6]), each(0..10))
  planted: List<Assumption> = [:distance("f2", "f10", 32)]
  whole = survey(record, seed, tries: 10, test: layout => keeps_all(planted, layout))
  var is_listed = false
  for budget in 1..whole.runs {
    found =
      budgeted(record, seed, tries: 10, budget: budget, test: layout => keeps_all(planted, layout))
    expect found.assumptions() == planted or (found.entries.is_empty() and not is_listed)
    is_listed = not found.entries.is_empty()
  }

  expect is_listed
}

test "a survey that outgrows both its limit and its budget has a full list, and blames its budget" {
  (record, seed, limit) = (words(6), each(0..10), each(1, 3))
  whole = survey(record, seed, limit: limit, test: layout => keeps_all(last_of_six(), layout))
  found = budgeted(
    record,
    seed,
    limit: limit,
    budget: whole.runs - 1,
    test: layout => keeps_all(last_of_six(), layout),
  )
  expect found.is_stopped_by_budget and found.entries.size == limit
  expect found.assumptions() == last_of_six().filter(one => found.assumptions().has(one))
}

test "whatever the test, a budget gives the whole survey if it's enough, and a sound one if not" (
  drawn: Subject,
  seed: Int,
  salt: u8,
  limit: Limit,
  spare: u16,
) {
  subject = drawn.small()
  (record, tenths) = (subject.record(), Int(salt) % 10 + 1)
  whole = survey(
    record,
    seed,
    tries: 10,
    limit: limit,
    test: layout => is_lucky(layout, record, salt, tenths),
  )
  for budget in [Int(spare) % whole.runs + 1, max(whole.runs - 1, 1), whole.runs, Int.max_value()] {
    found =
      budgeted(record, seed, 10, limit, budget, layout => is_lucky(layout, record, salt, tenths))
    expect found.is_stopped_by_budget == (budget < whole.runs)
    if budget >= whole.runs {
      expect found == whole
      continue
    }

    expect found.entries.size <= limit
    expect_sound(
      found,
      seed,
      10,
      more => subject.record(more),
      layout => is_lucky(layout, record, salt, tenths),
    )
    expect budgeted(
      record,
      seed,
      10,
      limit,
      budget,
      layout => is_lucky(layout, record, salt, tenths),
    ) == found
  }
}

test "a guess that the test has passed without is dropped at once, in case the budget runs out" {
  planted: List<Assumption> = [
    :distance("f2", "f14", 48),
    :distance("f8", "f20", 48),
    :offset("f11", 44),
  ]
  (record, seed) = (words(24), each(0..3))
  runs = layouts_run(record, seed, none, layout => keeps_all(planted, layout))
  for budget in 1..runs.size {
    found =
      budgeted(record, seed, tries: 10, budget: budget, test: layout => keeps_all(planted, layout))
    passed = runs[..budget].filter(layout => keeps_all(planted, layout))
    expect passed.all(layout => keeps_all(found.assumptions(), layout))
  }
}

test "a test may run a search of its own, and those runs don't come out of the budget" {
  record = words(3)
  found = budgeted(record, 1, budget: 5, test: _ => explore(record, 1, test: _ => true) is none)
  expect found.is_stopped_by_budget
}
