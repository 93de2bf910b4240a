// Picks out the edits that a failure needs by binary search, and merges those that only add up.

import ./change { max_gaps }
import ./layout { Layout }
import ./place { Edit, are_sound, gap_at, place }
import ./record { Record }
import ./trials { OutOfRuns, Trials }

// Given that `kept` passes, but fails after all of `edits`, returns how many of them it takes. The
// last of those is a culprit, since the test passes without it.
internal fn failing_prefix<E>(
  edit trials: Trials,
  edits: [Edit],
  kept: [Edit],
  test: fn(Layout) -> Bool fails E,
) -> Size fails E | OutOfRuns {
  proved require trials.verdict(edits + kept) == false
  claim trials.has_counted(old trials) except [test]
  claim trials.extends(old trials)
  claim if succeeds and (old trials).agrees_with(test) { trials.agrees_with(test) }
  claim if succeeds {
    min(1, edits.size) <= result <= edits.size and trials.verdict(edits[..result] + kept) == false
  }

  var passing = 0, failing = edits.size
  while failing - passing > 1 {
    invariant trials.extends(old trials)
      and 0 <= passing
      and min(1, edits.size) <= failing <= edits.size

    // A longer prefix may pass again, so the search only relies on one that was seen to fail.
    invariant trials.verdict(edits[..failing] + kept) == false

    middle = (passing + failing) / 2
    if trials.passes(edits[..middle] + kept, test) { passing = middle } else { failing = middle }
  }

  failing
}

// Given edits that fail, returns some that still do. Finding k culprits among n edits takes about
// k * log2(n) runs.
internal fn bisect<E>(
  edit trials: Trials,
  edits: [Edit],
  test: fn(Layout) -> Bool fails E,
) -> List<Edit> fails E | OutOfRuns {
  proved require trials.verdict(edits) == false
  claim trials.has_counted(old trials) except [test]
  claim trials.extends(old trials)
  claim if succeeds and (old trials).agrees_with(test) { trials.agrees_with(test) }
  claim if succeeds { trials.verdict(result) == false }
  claim if succeeds and are_sound(trials.record, edits) { are_sound(trials.record, result) }

  // Each pair of edits may be traded for a gap this wide, and those mustn't add up to an overflow.
  width = min(place(trials.record, edits).size, max_gaps / (edits.size + 1))
  var needed = List<Edit>(), left = edits.size
  while left > 0 and trials.passes(needed, test) {
    invariant trials.extends(old trials) and 0 <= left <= edits.size
    invariant trials.verdict(edits[..left] + needed) == false
    invariant if (old trials).agrees_with(test) { trials.agrees_with(test) }
    invariant if are_sound(trials.record, edits) { are_sound(trials.record, needed) }

    left = failing_prefix(edit trials, edits[..left], needed, test) - 1
    prove edits[..left + 1] + needed == edits[..left] + ([edits[left]] + needed)
    needed = [edits[left]] + needed
    needed = merge_culprits(edit trials, edits[..left], needed, width, test)
  }

  needed
}

// Given that `needed` fails after `rest`, looks for one edit that can replace its first two.
// Without this, each of the small edits that cross a limit together would have to be found, and
// reported.
fn merge_culprits<E>(
  edit trials: Trials,
  rest: [Edit],
  needed: [Edit],
  width: Int,
  test: fn(Layout) -> Bool fails E,
) -> List<Edit> fails E | OutOfRuns {
  proved require trials.verdict(rest + needed) == false
  claim trials.has_counted(old trials) except [test]
  claim trials.extends(old trials)
  claim if succeeds and (old trials).agrees_with(test) { trials.agrees_with(test) }
  claim if succeeds { trials.verdict(rest + result) == false }
  claim if succeeds and are_sound(trials.record, needed) { are_sound(trials.record, result) }

  if needed.size < 2 { return needed }
  for single in stand_ins(trials.record, needed[..2], width) {
    merged = [single] + needed[2..]
    if not trials.passes(rest + merged, test) { return merged }
  }

  needed
}

// Edits that may do alone what these culprits do, in a failing layout of `width` bytes.
internal fn stand_ins(record: Record, culprits: [Edit], width: Int) -> List<Edit> {
  claim if are_sound(record, culprits) { are_sound(record, result) }

  culprit = culprits.first() else return []
  var singles: List<Edit> = [culprit]

  // Two blocks can pass each other by meeting halfway, or one can go the whole way.
  if culprit is :move(block, slot) {
    singles.push(:move(block, if slot > block { record.blocks.size } else { 0 }))
  }

  // Many small gaps can push the size or a field over a limit, and so can one wide gap.
  singles.push(gap_at(record, record.blocks.size, width))
  if record.blocks.find_where(block => not block.is_pinned) is some(first_free) {
    singles.push(gap_at(record, first_free, width))
  }

  // If the limit is on the distance between two fields, that gap has to be between them.
  if culprit is :gap(slot, _) { singles.push(gap_at(record, slot, width)) }

  // A wide gap can carry a field right past where it fails. This one grows with each merge instead.
  if culprits is [:gap(slot, bytes), :gap(_, more)] {
    singles.push(gap_at(record, slot, min(2 * (bytes + more), width)))
  }

  singles
}
