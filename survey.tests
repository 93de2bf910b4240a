// Checks what a survey lists, and how its limit cuts that short. Its budget is in budget.tests.

import ./fieldshuffle { explore, original, rearranged, survey }
import ./samples {
  Limit, Subject, around_an_order, connection, expect_sound, is_lucky, last_of_six, of_packet,
  packet, words,
}
import ./test/helpers { is_kept, keeps_all }

// Expects a complete list of just the planted assumptions that aren't known.
fn expect_exact(planted: [Assumption], known: [Assumption], described: fn([Assumption]) -> Record) {
  seed = each(0..10)
  found = survey(described(known), seed, test: layout => keeps_all(planted, layout))
  expect found.is_complete and found.assumptions() == planted.filter(one => not known.has(one))
  expect_sound(
    found,
    seed,
    100,
    more => described(known + more),
    layout => keeps_all(planted, layout),
  )
}

const of_connection: List<Assumption> = [:order("flags", "id"), :adjacent("rx", "tx"), :size(64)]

test "an order, two neighbors and a size are listed together, apart from what's known" {
  expect_exact(of_connection, each(List<Assumption>(), [:size(64)]), known => connection(known))
}

test "an order inside a known distance is listed" {
  expect_exact([:order("f1", "f2")], [:distance("f0", "f2", 8)], known => words(4, known: known))
}

test "a field that has to come last gets an order for each of the others" {
  expect_exact(last_of_six(), [], known => words(6, known: known))
}

test "a limit that's just enough gives the whole list, and a lower one gives part of it" {
  (seed, limit) = (each(0..10), each(1, 3, 4, 5, Int.max_value()))
  found = survey(words(6), seed, limit: limit, test: layout => keeps_all(last_of_six(), layout))
  expect found.is_complete == (limit >= 5) and found.entries.size == min(limit, 5)
  expect found.assumptions() == last_of_six().filter(one => found.assumptions().has(one))
  expect_sound(
    found,
    seed,
    100,
    known => words(6, known: known),
    layout => keeps_all(last_of_six(), layout),
  )
}

test "a list has up to 32 assumptions unless another limit is given" {
  count = each(32, 33)
  record = words(count)
  found = survey(
    record,
    1,
    test: layout => layout.placement.offsets == original(record).placement.offsets,
  )
  expect found.entries.size == 32 and found.is_complete == (count == 32)
}

test "two distances with an order between them are listed" {
  expect_exact(around_an_order, [], known => words(30, known: known))
}

test "distances that overlap aren't tied to each other, or to a bystander" {
  planted: List<Assumption> = [
    :distance("f2", "f14", 48),
    :distance("f8", "f20", 48),
    :offset("f11", 44),
  ]
  expect_exact(planted, [], known => words(24, known: known))
}

test "in a small record with no room to spare, offsets don't stand in for two neighbors" {
  expect_exact(of_packet, [], known => packet(known))
}

test "the survey in README.md prints what's shown there" {
  found = survey(packet(), 1, test: layout => keeps_all(of_packet, layout))
  expect found.is_complete and found.assumptions() == of_packet
  expect "{found}" == """
    - address comes before port, which is broken by: port moves before address
    - received directly follows sent, which is broken by: sent moves before port
    - the record's size is 20 bytes, which is broken by: a gap of 4 bytes at the end
    Complete after 105 runs. With this list declared, a search passes on 6 different layouts.
    """
}

test "a lower limit cuts README.md's survey short, and no budget is blamed" {
  (limit, listed, runs, layouts) =
    each((2, [of_packet[0], of_packet[2]].list(), 113, 21), (1, [of_packet[2]].list(), 109, 37))

  found = survey(packet(), 1, limit: limit, test: layout => keeps_all(of_packet, layout))
  expect found.assumptions() == listed and found.runs == runs and found.layouts == layouts
  expect not found.is_complete and not found.is_stopped_by_budget
}

test "a record with no fields can still be surveyed, for its size" {
  clean = survey(words(0), 1, test: _ => true)
  expect clean == Survey { entries: [], is_complete: true, layouts: 17, runs: 17 }

  sized = survey(words(0), 1, test: layout => layout.size() == 0)
  expect sized.is_complete and sized.assumptions() == [:size(0)]
  expect sized.runs == 13 and sized.layouts == 1
}

test "a test that always passes gets an empty list, which is complete" {
  expect_exact([], [], known => words(5, known: known))
}

test "a clean result says how few layouts it covers" {
  (pinned, layouts) = each((List<Int>(), 2), ([0], 1))
  found = survey(words(2, pinned, [:size(8)]), each(0..10), test: _ => true)
  expect found.is_complete and found.entries.is_empty() and found.layouts == layouts
}

test "the search that a survey vouches for has the survey's tries and gaps" {
  record = words(1)
  expect survey(record, 1, max_gap: 4, test: _ => true).layouts == 4
  expect survey(record, 1, tries: 1, test: _ => true).layouts <= 2
  expect survey(record, 1, max_gap: 4, test: layout => layout.size() <= 12).entries.is_empty()
  expect survey(record, 1, test: layout => layout.size() <= 12).assumptions() == [:size(4)]
}

test "a survey is printed with a line for each assumption, and a last line with the rest" {
  example = original(words(3))
  entries = [
    Entry {
      assumption: :order("f0", "f1"),
      example,
      changes: [:move_after("f0", "f2"), :gap_before("f1", 4)],
    },
    Entry { assumption: :size(12), example, changes: [:gap_at_end(4)] },
  ]

  expect "{Survey { entries, is_complete: true, layouts: 3, runs: 40 }}".lines() == [
    "- f0 comes before f1, which is broken by: f0 moves after f2, and a gap of 4 bytes before f1",
    "- the record's size is 12 bytes, which is broken by: a gap of 4 bytes at the end",
    "Complete after 40 runs. With this list declared, a search passes on 3 different layouts.",
  ]

  expect "{Survey { entries: [], is_complete: false, layouts: 1, runs: 9 }}"
    == "Incomplete after 9 runs. With this list declared, a search has 1 layout to try."
}

test "a test that fits no assumption exactly gets the nearest" {
  (record, seed) = (words(12), each(0..10))
  limit = survey(record, seed, test: layout => layout.size() <= 72)
  expect limit.is_complete and limit.assumptions() == [:size(48)]

  // Either of these is enough, so declaring one is too.
  either: List<Assumption> = [:adjacent("f1", "f2"), :adjacent("f8", "f9")]
  found = survey(record, seed, test: layout => either.any(one => is_kept(one, layout)))
  expect found.is_complete and found.assumptions() is [named] and either.has(named)
}

test "a survey of a test with no logic to it ends, even with no limit" {
  (record, seed) = (words(12), each(0..3))
  found =
    survey(record, seed, limit: Int.max_value(), test: layout => is_lucky(layout, record, 0, 1))
  expect_sound(
    found,
    seed,
    100,
    known => words(12, known: known),
    layout => is_lucky(layout, record, 0, 1),
  )
}

test "whatever the test and whatever is declared, a survey is sound, and repeats" (
  drawn: Subject,
  seed: Int,
  salt: u8,
  limit: Limit,
) {
  subject = drawn.small()
  record = subject.record()
  tenths = Int(salt) % 10 + 1
  var runs = 0
  found = survey(record, seed, tries: 10, limit: limit, test: layout => {
    runs += 1
    subject.expect_legal(layout)
    is_lucky(layout, record, salt, tenths)
  })

  expect found.runs == runs and found.entries.size <= limit
  expect found.is_complete or not found.entries.is_empty()
  expect_sound(
    found,
    seed,
    10,
    more => subject.record(more),
    layout => is_lucky(layout, record, salt, tenths),
  )
  expect survey(
    record,
    seed,
    tries: 10,
    limit: limit,
    test: layout => is_lucky(layout, record, salt, tenths),
  ) == found
}
