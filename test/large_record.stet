// Checks rules 6 and 7 of NOTES.md on 10,000 fields, which is too many for a test that isn't
// optimized.

import ../fieldshuffle { Assumption, Field, Layout, Record, explore }
import ./helpers { word_fields }

fn is_quick(
  record: Record,
  planted: Assumption,
  max_runs: Int = 60,
  test: fn(Layout) -> Bool,
) -> Bool {
  finding = explore(record, seed: 1, test: test) else panic("no arrangement failed")
  Console.print("{finding.assumptions} in {finding.runs} runs")
  finding.assumptions == [planted] and finding.runs <= max_runs
}

fn main() -> u8 {
  fields = word_fields(10_000)
  record = Record(fields, pinned: List.filled_by(200, i => fields[i * 50].name[..]))
  outcomes = [
    is_quick(record, :adjacent("f7501", "f7502"), test: layout => {
      layout.offset("f7501") + 4 == layout.offset("f7502")
    }),
    is_quick(record, :distance("f2501", "f7501", 20_000), max_runs: 120, test: layout => {
      layout.offset("f2501") + 20_000 == layout.offset("f7501")
    }),
    is_quick(record, :order("f2501", "f7501"), test: layout => {
      layout.offset("f2501") < layout.offset("f7501")
    }),
    is_quick(record, :offset("f7501", 30_004), test: layout => layout.offset("f7501") == 30_004),
    is_quick(record, :size(40_000), test: layout => layout.size() == 40_000),
  ]

  if outcomes.has(false) { 1 } else { 0 }
}
