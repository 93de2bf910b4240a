// Surveys 10,000 fields with assumptions declared, which is too many for a test that isn't
// optimized.

import ../fieldshuffle { Assumption, Field, Record, survey }

fn main() -> u8 {
  fields = List.filled_by(10_000, i => Field { name: "f{i}", size: 4, alignment: 4 })
  pinned = List.filled_by(200, i => fields[i * 50].name[..])
  record = Record(fields, pinned, known: [:size(40_000), :distance("f101", "f301", 800)])
  var strays = 0
  found = survey(record, seed: 1, test: layout => {
    strays += Int(layout.size() != 40_000 or layout.offset("f101") + 800 != layout.offset("f301"))
    layout.offset("f2501") < layout.offset("f7501")
      and layout.offset("f8001") + 4 == layout.offset("f8002")
  })

  Console.print("{found}")
  planted: List<Assumption> = [:order("f2501", "f7501"), :adjacent("f8001", "f8002")]
  if strays == 0 and found.is_complete and found.assumptions() == planted { 0 } else { 1 }
}
