// Runs a test under many legal arrangements of a record's fields, and narrows a failure down to the
// layout assumption behind it.

pub module

import ./record

pub type Field = record.Field
pub type Record = record.Record
pub type DescriptionError = record.DescriptionError
