// Runs a test under many legal arrangements of a record's fields, and narrows a failure down to the
// layout assumption behind it.

pub module

import ./assumption
import ./change { to_edits }
import ./layout
import ./mend { first_broken }
import ./record
import ./search { find }
import ./shuffle { default_max_gap, shuffled_edits }
import ./survey as surveys

pub type Field = record.Field
pub type Record = record.Record
pub type DescriptionError = record.DescriptionError
pub type Layout = layout.Layout
pub type Change = change.Change
pub type ChangeError = change.ChangeError
pub type GapLimit = shuffle.GapLimit
pub type Finding = search.Finding
pub type Assumption = assumption.Assumption
pub type TestError = search.TestError
pub type Survey = surveys.Survey
pub type Entry = surveys.Entry

// A search that tried nothing would look like one that found nothing.
pub type Tries = Int where it >= 1

// The most assumptions that a survey may list.
pub type ListLimit = Int where it >= 1

// The most times that a survey may run the test.
pub type Budget = Int where it >= 1

// Runs `test` on the original layout, and then on a seed's arrangements. The test returns true if
// it passes. Returns none if it always does, and otherwise narrows down the first failure.
//
// If `test` fails with an error of its own, that ends the search, and is passed on.
pub fn explore<E>(
  record: Record,
  seed: Int,
  tries: Tries = 100,
  max_gap: GapLimit = default_max_gap,
  test: fn(Layout) -> Bool fails E,
) -> Finding? fails E | TestError {
  find(record, seed, tries, max_gap, test)
}

// Lists up to `limit` assumptions that `test` relies on, beyond the known ones. It fails for the
// same reasons as `explore`. If it needs more runs than `budget`, it stops there, and returns what
// it has found.
pub fn survey<E>(
  record: Record,
  seed: Int,
  tries: Tries = 100,
  max_gap: GapLimit = default_max_gap,
  limit: ListLimit = 32,
  budget: Budget? = none,
  test: fn(Layout) -> Bool fails E,
) -> Survey fails E | TestError {
  surveys.take_survey(record, seed, tries, max_gap, limit, budget, test)
}

// Returns the layout that the record was described with.
pub fn original(record: Record) -> Layout { Layout(record, []) }

// Returns the layout that these changes lead to. Use it to keep an example as a regression test.
// They're refused if that layout breaks a known assumption, whatever each would do by itself.
pub fn rearranged(record: Record, changes: [Change]) -> Layout fails ChangeError {
  edits = to_edits(record, changes)
  if first_broken(record, edits) is some(broken) { fail :breaks(broken) }
  Layout(record, edits)
}

// Returns one of a seed's arrangements. The same arguments always give the same layout.
pub fn shuffled(
  record: Record,
  seed: Int,
  index: Int,
  max_gap: GapLimit = default_max_gap,
) -> Layout {
  Layout(record, shuffled_edits(record, seed, index, max_gap))
}
