// Runs a test under many legal arrangements of a record's fields, and narrows a failure down to the
// layout assumption behind it.

pub module

import ./layout { original_placement }
import ./record

pub type Field = record.Field
pub type Record = record.Record
pub type DescriptionError = record.DescriptionError
pub type Layout = layout.Layout

// Returns the layout that the record was described with.
pub fn original(record: Record) -> Layout { Layout(record, original_placement(record)) }
