// Runs a test under many legal arrangements of a record's fields, and narrows a failure down to the
// layout assumption behind it.

pub module

import ./change { to_edits }
import ./layout { original_placement }
import ./place { place }
import ./record

pub type Field = record.Field
pub type Record = record.Record
pub type DescriptionError = record.DescriptionError
pub type Layout = layout.Layout
pub type Change = change.Change
pub type ChangeError = change.ChangeError

// Returns the layout that the record was described with.
pub fn original(record: Record) -> Layout { Layout(record, original_placement(record)) }

// Returns the layout that these changes lead to. Use it to keep an example as a regression test.
pub fn rearranged(record: Record, changes: [Change]) -> Layout fails ChangeError {
  Layout(record, place(record, to_edits(record, changes)))
}
