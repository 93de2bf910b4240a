import ./layout { Layout }
import ./samples { Sample, Sketch, numbers }

fn shown(record: Record, edits: [Edit]) -> Text { "{Layout(record, edits)}" }

test "fields close up behind one that moves, and slide along after a gap" {
  record = Record(numbers([("a", 1), ("b", 4), ("c", 2)]))
  expect shown(record, []) == "a@0 b@4 c@8 (12 bytes)"
  expect shown(record, [:move(0, 3)]) == "b@0 c@4 a@6 (12 bytes)"
  expect shown(record, [:move(2, 0), :move(1, 0)]) == "c@0 b@4 a@8 (12 bytes)"
  expect shown(record, [gap_at(record, 1, 1)]) == "a@0 b@8 c@12 (16 bytes)"
  expect shown(record, [gap_at(record, 3, 1)]) == "a@0 b@4 c@8 (16 bytes)"
}

test "fields flow around a pinned one" {
  record = Record(numbers([("a", 2), ("b", 2), ("pin", 4), ("c", 2)]), pinned: ["pin"])
  expect shown(record, [:gap(0, 2)]) == "a@2 pin@4 b@8 c@10 (12 bytes)"
  expect shown(record, [:move(3, 0)]) == "c@0 a@2 pin@4 b@8 (12 bytes)"
}

test "a group that starts with its least aligned field keeps them all aligned" {
  record = Record(numbers([("a", 1), ("tag", 1), ("value", 8)]), groups: [["tag", "value"]])
  expect shown(record, [:move(1, 0)]) == "tag@1 value@8 a@16 (24 bytes)"
}

test "with no edits, the layout is the one that was described" (sketches: List<Sketch>) {
  sample = Sample(sketches)
  expect place(sample.record(), []) == Placement { offsets: sample.offsets, size: sample.size }
}

test "any edits give a legal layout" (sketches: List<Sketch>, picks: List<(Bool, u8, u8)>) {
  sample = Sample(sketches)
  record = sample.record()
  count = record.blocks.size
  edits = picks.map(((is_move, a, b)) => if is_move and count > 0 {
    Edit.move(Int(a) % count, Int(b) % (count + 1))
  } else {
    Edit.gap(Int(a) % (count + 1), b)
  })

  sample.expect_legal(Layout(record, edits))
}
