// Checks what a search tries, and that its example keeps rule 4 of NOTES.md. The limits on its runs
// are in narrow.tests, and the assumptions that it names are in blame.tests.

import ./fieldshuffle { explore, original, rearranged, shuffled }
import ./samples { Sample, Sketch, Subject, expect_minimal, is_lucky, touch, words }
import ./test/helpers { is_kept }

test "a test that assumes nothing gets the original, and then the seed's arrangements" {
  record = words(5)
  var seen = List<Layout>()
  finding = explore(record, 9, tries: 3, max_gap: 40, test: layout => {
    seen.push(layout)
    true
  })

  expect finding is none
  expect seen == [original(record)] + [0, 1, 2].map(index => shuffled(record, 9, index, 40))
}

test "a search tries 100 arrangements, with the same gaps as shuffled, unless it's told otherwise" {
  record = words(5)
  var seen = List<Layout>()
  _ = explore(record, 9, test: layout => {
    seen.push(layout)
    true
  })

  expect seen[1..] == List.filled_by(100, index => shuffled(record, 9, index))
}

test "a failure is narrowed down to one change" {
  record = words(12)
  seed = each(0..20)
  var runs = 0
  finding = try explore(record, seed, test: layout => {
    runs += 1
    touch(layout, "f3", "f4")
  })

  expect finding.changes.size == 1 and finding.runs == runs and finding.seed == seed
  expect not touch(shuffled(record, seed, finding.index), "f3", "f4")
  expect_minimal(record, finding, layout => touch(layout, "f3", "f4"))
}

test "a failure that takes two changes keeps both" {
  record = words(12)
  finding = try explore(record, each(0..20), test: layout => {
    touch(layout, "f1", "f2") or touch(layout, "f8", "f9")
  })

  expect_minimal(record, finding, layout => touch(layout, "f1", "f2") or touch(layout, "f8", "f9"))
  expect finding.changes == [:gap_before("f9", 4), :gap_before("f2", 4)]
}

test "whatever the test, the example is minimal, and only legal layouts are tried" (
  sketches: List<Sketch>,
  seed: Int,
  salt: u8,
) {
  sample = Sample(sketches)
  record = sample.record()
  tenths = Int(salt) % 10 + 1
  finding = explore(record, seed, test: layout => {
    sample.expect_legal(layout)
    is_lucky(layout, record, salt, tenths)
  }) else return

  expect_minimal(record, finding, layout => is_lucky(layout, record, salt, tenths))
  expect explore(record, seed, test: layout => is_lucky(layout, record, salt, tenths)) == finding
}

test "whatever is declared, the example is minimal, and only layouts that keep it are tried" (
  subject: Subject,
  seed: Int,
  salt: u8,
) {
  record = subject.record()
  tenths = Int(salt) % 10 + 1
  finding = explore(record, seed, tries: 20, test: layout => {
    subject.expect_legal(layout)
    is_lucky(layout, record, salt, tenths)
  }) else return

  expect_minimal(record, finding, layout => is_lucky(layout, record, salt, tenths))
  expect subject.record(finding.assumptions) succeeds
}

test "a field between two at a known distance can leave, and that's named" {
  record = words(4, known: [:distance("f0", "f2", 8)])
  planted = Assumption.order("f1", "f2")
  finding = explore(record, each(0..10), test: layout => is_kept(planted, layout))
    else panic("no arrangement failed")
  expect finding.assumptions.all(named => named == planted)
  expect_minimal(record, finding, layout => is_kept(planted, layout))
}
