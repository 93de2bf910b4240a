import ./change { Change }
import ./fieldshuffle { explore }
import ./samples { touch, words }

fn changes(seed: Int, test: fn(Layout) -> Bool) -> List<Change> {
  finding = explore(words(12), seed, test: test) else panic("no arrangement failed")
  finding.changes
}

test "parted neighbors come down to a gap between them" {
  expect changes(each(0..30), layout => touch(layout, "f3", "f4")) == [:gap_before("f4", 4)]
}

test "a fixed offset comes down to a gap just before its field" {
  expect changes(each(0..30), layout => layout.offset("f7") == 28) == [:gap_before("f7", 4)]
}

test "a fixed size comes down to a gap at the end" {
  expect changes(each(0..30), layout => layout.size() == 48) == [:gap_at_end(4)]
}

test "a fixed order comes down to one field that just passes the other" {
  found = changes(each(0..30), layout => layout.offset("f3") < layout.offset("f8"))
  expect found == [:move_after("f3", "f8")] or found == [:move_before("f8", "f3")]
}

test "gaps that only fail together come down to one wide gap" {
  found = changes(each(0..30), layout => layout.size() < 60)
  expect found is [:gap_at_end(bytes)] and bytes >= 12
}
