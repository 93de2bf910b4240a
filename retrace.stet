// Finds the block whose move fails a test, in a record with a known size. There, a block that's
// displaced takes whatever hole is left, so where it lands can depend on hundreds of edits, and
// bisecting would have to find them all. So this leaves the edits aside, and works on their layout.

import ./layout { Layout }
import ./mend { arrange }
import ./place { Edit, are_sound, is_sound, shift_of }
import ./record { Record }
import ./restate { restate }
import ./settle { send_home }
import ./simplify { push_along }
import ./trials { OutOfRuns, Trials }
import ./unit { has_known_size, units_of }

// Given edits that fail, looks for one move that fails by itself. Otherwise returns them unchanged.
internal fn retrace<E>(
  edit trials: Trials,
  edits: [Edit],
  test: fn(Layout) -> Bool fails E,
) -> List<Edit> fails E | OutOfRuns {
  proved require trials.verdict(edits) == false
  claim trials.has_counted(old trials) except [test]
  claim trials.extends(old trials)
  claim if succeeds and (old trials).agrees_with(test) { trials.agrees_with(test) }
  claim if succeeds { trials.verdict(result) == false }
  claim if succeeds and are_sound(trials.record, edits) { are_sound(trials.record, result) }

  record = trials.record
  if edits.size < 2 or not has_known_size(record) { return edits }
  for (block, is_later) in strays(edit trials, edits, test) {
    invariant trials.extends(old trials) and trials.verdict(edits) == false

    if record.blocks[block].is_pinned { panic("a pinned block has moved") }
    slot = furthest_slot(record, block, is_later)
    if not trials.passes([:move(block, slot)], test) { return [:move(block, slot)] }

    // With no room to spare, the block may only be able to trade places.
    trades = trades_toward(record, block, slot)
    furthest = trades.first() else continue
    if not trials.passes([furthest], test) {
      return push_along(edit trials, [furthest], 0, trades[1..], test)
    }
  }

  edits
}

// Sends the units of a failing layout home one at a time, and looks for a step that makes the test
// pass. Returns a block of each unit that this step moves, the furthest first, and whether it was
// later while the test failed.
fn strays<E>(
  edit trials: Trials,
  edits: [Edit],
  test: fn(Layout) -> Bool fails E,
) -> List<(Size, Bool)> fails E | OutOfRuns {
  claim trials.has_counted(old trials) except [test]
  claim trials.extends(old trials)
  claim if succeeds and (old trials).agrees_with(test) { trials.agrees_with(test) }

  record = trials.record
  (units, placement) = (units_of(record), arrange(record, edits))
  var failing = 0, before = List.filled_by(record.blocks.size, i => shift_of(record, placement, i))
  var passing = units.size, after = List.filled(record.blocks.size, 0)
  while passing - failing > 1 {
    invariant trials.extends(old trials)

    middle = (passing + failing) / 2
    shifts = send_home(record, units, before, middle)
    if trials.passes(restate(record, shifts), test) {
      (passing, after) = (middle, shifts)
    } else {
      (failing, before) = (middle, shifts)
    }
  }

  units
    .map(unit => unit.blocks[0])
    .filter(block => before[block] != after[block])
    .sorted_by(block => -(before[block] - after[block]).abs())
    .map(block => (block, before[block] > after[block]))
}

// As far as a block can go one way, and keep its known orders.
fn furthest_slot(record: Record, block: Size, is_later: Bool) -> Size {
  claim result <= record.blocks.size

  var earliest = Size(0), latest = record.blocks.size
  for known in record.known {
    :order(first, second) = known else continue
    (a, b) = (record.block_named(first), record.block_named(second))
    if b == block and a < block { earliest = max(earliest, a + 1) }
    if a == block and b > block { latest = min(latest, b) }
  }

  if is_later { latest } else { earliest }
}

// Moves that take a block to the place of another of its size on the way to `slot`, the furthest
// first.
fn trades_toward(record: Record, block: Size, slot: Size) -> List<Edit> {
  claim if is_sound(record, :move(block, slot)) { are_sound(record, result) }

  var trades = List<Edit>()
  for index in min(slot, block + 1)..max(slot, block) {
    other = record.blocks[index]
    if other.size == record.blocks[block].size and not other.is_pinned {
      trades.push(:move(block, index))
    }
  }

  if slot > block { trades.reversed() } else { trades }
}
