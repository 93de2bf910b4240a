// Picks out the one distance that a test relies on, however many suspects there are. It runs
// layouts that keep some blocks as they are, and upset all of the others. Their verdicts aren't
// kept as evidence, since a test with several assumptions fails them for any of those.

import ./assumption { Fact }
import ./layout { Layout }
import ./mend { arrange }
import ./place { Edit, gap_at, shift_past_pins }
import ./record { Record }
import ./trials { OutOfRuns, Trials }
import ./unit { has_known_size }

// If the test relies on just one of the suspects, and that's a distance, returns it. Other tests
// can lead the search to a bystander, so a fact is only returned if the test passes with it alone.
internal fn sole_cause<E>(
  edit trials: Trials,
  suspects: [Fact],
  guess: Fact,
  test: fn(Layout) -> Bool fails E,
) -> Fact? fails E | OutOfRuns {
  claim trials.has_counted(old trials) except [test]

  if not suspects.any(fact => fact.is_distance()) { return none }
  if suspects.has(guess) and is_enough(edit trials, guess, test) { return guess }
  found = single_out(edit trials, suspects, test)
  if found != guess and is_enough(edit trials, found, test) { found } else { none }
}

// Makes two binary searches, for the ends of the shortest stretch of blocks that the test needs in
// place. Returns the simplest suspect that fits their verdicts. If the test relies on one distance,
// those are its two ends, and no other distance fits.
fn single_out<E>(edit trials: Trials, suspects: [Fact], test: fn(Layout) -> Bool fails E) -> Fact
    fails E | OutOfRuns {
  claim trials.has_counted(old trials) except [test]
  claim trials.extends(old trials)
  claim trials.runs <= old trials.runs + 2 * trials.record.catalog.members.size.bit_width()

  bits = trials.record.catalog.members.size.bit_width()
  var left = copy suspects, start = 0, end = trials.record.blocks.size + 1
  for bit in reverse 0..bits {
    // Each bit takes at most one run, here and in the second search.
    invariant trials.extends(old trials) and trials.runs <= old trials.runs + bits - bit

    if sift(edit trials, edit left, start, end - (1 << bit), test) { end -= 1 << bit }
  }

  for bit in reverse 0..bits {
    if sift(edit trials, edit left, start + (1 << bit), end, test) { start += 1 << bit }
  }

  left[0]
}

// Whether the test passes with just the blocks from `start` to `end` in place. It only runs if the
// suspects disagree on that, and then those that were wrong are dropped.
fn sift<E>(
  edit trials: Trials,
  edit suspects: List<Fact>,
  start: Int,
  end: Int,
  test: fn(Layout) -> Bool fails E,
) -> Bool fails E | OutOfRuns {
  claim trials.has_counted(old trials) except [test]

  record = trials.record
  edits = keeping(record, 0, index => start <= index < end)
  placement = arrange(record, edits)
  holding = suspects.count(fact => fact.holds(record, placement))
  if holding == 0 or holding == suspects.size { return holding > 0 }

  passed = trials.run(edits, test)
  suspects.retain(fact => fact.holds(record, placement) == passed)
  passed
}

// Whether this is a distance, and the test passes when it's the only one that's kept.
fn is_enough<E>(edit trials: Trials, fact: Fact, test: fn(Layout) -> Bool fails E) -> Bool
    fails E | OutOfRuns {
  claim trials.has_counted(old trials) except [test]

  if not fact.is_distance() { return false }
  record = trials.record
  blocks = fact.blocks()

  // If the two ends of a distance stayed in place, their offsets would be kept too. But a known
  // size leaves nowhere else for them to go.
  shift = if fact is :distance(_, _) and not has_known_size(record) {
    shift_past_pins(record)
  } else {
    0
  }

  trials.run(keeping(record, shift, index => blocks.has(index)), test)
}

// Returns edits that move the kept blocks by `shift`, which is either 0 or takes them past every
// pinned one. The other free blocks follow in reverse order, so no two of them move equally far.
// The record's end counts as one more block.
fn keeping(record: Record, shift: Int, is_kept: fn(Size) -> Bool) -> List<Edit> {
  count = record.blocks.size
  var edits = List<Edit>(), end = 0
  for index, block in record.blocks {
    if block.is_pinned {
      end = max(end, block.end())
    } else if is_kept(index) {
      // This fills the holes that pinned and departed blocks leave, which would otherwise close up.
      edits.push(:gap(index, block.start - block.padding + shift - end))
      end = block.end() + shift
    }
  }

  // The extra byte parts blocks that have no bytes of their own.
  var room = record.size + shift - end
  for index, block in reverse record.blocks {
    if block.is_pinned or is_kept(index) { continue }
    edits.extend([:move(index, count), :gap(index, room + 1)])
    room = 0
  }

  if not is_kept(count) { edits.push(gap_at(record, count, 1)) }
  edits
}
