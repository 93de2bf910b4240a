import ./fieldshuffle { shuffled }
import ./place { place, shift_of }
import ./samples { Sample, Sketch, words }

test "the blocks that slide along aren't edits of their own" {
  expect restate(words(4), [0, 0, 0, 0]) == []
  expect restate(words(4), [0, 4, 4, 4]) == [:gap(1, 4)]
  expect restate(words(4), [12, -4, -4, -4]) == [:move(0, 4)]
  expect restate(words(4), [4, 4, 4, -12]) == [:move(3, 0)]
}

test "a pinned block is never the one that moves" {
  expect restate(words(4, [1]), [16, 0, 0, -12]) == [:move(3, 0), :move(0, 3), :gap(0, 4)]
}

test "an arrangement's edits can be worked out from where its blocks are" (
  sketches: List<Sketch>,
  seed: Int,
) {
  // A block that flows past a pinned one can lose the padding before it, so these have none.
  record = Sample(sketches.map(sketch => Sketch { ..sketch, skipped: 0 })).record()
  placement = shuffled(record, seed, 0).placement
  shifts = List.filled_by(record.blocks.size, index => shift_of(record, placement, index))
  expect place(record, restate(record, shifts)).offsets == placement.offsets
}
