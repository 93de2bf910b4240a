import random
import ./samples { random_record, words }

// Bisects some gaps, with a test that only fails if a layout is far larger than any that has.
// Returns the size of the last that did. A few wide gaps stand in for those of thousands of fields.
fn bisect_growing(record: Record, gaps: Size, bytes: Size) -> Int {
  edits = List.filled_by(gaps, i => gap_at(record, i % record.blocks.size, bytes))
  width = place(record, edits).size
  var trials = Trials(record), widest = width
  _ = trials.passes(edits, _ => false)
  _ = bisect(edit trials, edits, layout => {
    if layout.size() < widest + width / 2 { return true }
    widest = layout.size()
    false
  })

  widest
}

test "the wide gaps that stand in for others don't add up to an overflow" {
  expect bisect_growing(words(3), 64, 1 << 46) <= 1 << 55
}

type GapCount = Int where 1 <= it <= 128
type Halvings = Int where 0 <= it <= 12

test "whatever gaps fail, bisecting keeps within the limit on gaps" (
  seed: Int,
  gaps: GapCount,
  halvings: Halvings,
) {
  var rng = random.new(seed)
  record = random_record(edit rng, 8, has_pins: false)
  expect bisect_growing(record, gaps, ((1 << 53) / gaps) >> halvings) <= 1 << 55
}
