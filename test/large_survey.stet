// Surveys 10,000 fields with assumptions declared, which is too many for a test that isn't
// optimized.

import ../fieldshuffle { Assumption, Field, Layout, Record, survey }
import ./helpers { word_fields }

fn works(layout: Layout) -> Bool {
  layout.offset("f2501") < layout.offset("f7501")
    and layout.offset("f8001") + 4 == layout.offset("f8002")
}

fn main() -> u8 {
  fields = word_fields(10_000)
  pinned = List.filled_by(200, i => fields[i * 50].name[..])
  record = Record(fields, pinned, known: [:size(40_000), :distance("f101", "f301", 800)])
  var strays = 0
  found = survey(record, seed: 1, test: layout => {
    strays += Int(layout.size() != 40_000 or layout.offset("f101") + 800 != layout.offset("f301"))
    works(layout)
  })

  Console.print("{found}")
  planted: List<Assumption> = [:order("f2501", "f7501"), :adjacent("f8001", "f8002")]
  if strays > 0 or not found.is_complete or found.assumptions() != planted { return 1 }

  var runs = 0
  stopped = survey(record, seed: 1, budget: found.runs - 1, test: layout => {
    runs += 1
    works(layout)
  })

  Console.print("{stopped}")
  is_right = stopped.is_stopped_by_budget and stopped.assumptions() == planted
  if is_right and runs == found.runs - 1 { 0 } else { 1 }
}
