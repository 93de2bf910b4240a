// Runs a test under many legal arrangements of a record's fields, and narrows a failure down to the
// layout assumption behind it.

pub module

import ./change { to_edits }
import ./layout { original_placement }
import ./place { place }
import ./record
import ./shuffle { default_max_gap, shuffled_edits }

pub type Field = record.Field
pub type Record = record.Record
pub type DescriptionError = record.DescriptionError
pub type Layout = layout.Layout
pub type Change = change.Change
pub type ChangeError = change.ChangeError
pub type GapLimit = shuffle.GapLimit

// Returns the layout that the record was described with.
pub fn original(record: Record) -> Layout { Layout(record, original_placement(record)) }

// Returns the layout that these changes lead to. Use it to keep an example as a regression test.
pub fn rearranged(record: Record, changes: [Change]) -> Layout fails ChangeError {
  Layout(record, place(record, to_edits(record, changes)))
}

// Returns one of a seed's arrangements. The same arguments always give the same layout.
pub fn shuffled(
  record: Record,
  seed: Int,
  index: Int,
  max_gap: GapLimit = default_max_gap,
) -> Layout {
  Layout(record, place(record, shuffled_edits(record, seed, index, max_gap)))
}
