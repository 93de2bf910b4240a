// Trades failing edits for milder ones that still fail, so that an example points at the fields
// that matter, and not at a bystander that happened to land between them.

import ./bisect { failing_prefix, stand_ins }
import ./layout { Layout }
import ./place { Edit, Placement, are_sound, gap_at, is_sound, place, shift_of, takes_gap }
import ./record { Record }
import ./trials { OutOfRuns, Trials }

// Restates a placement in the original order, with a gap wherever it has parted two neighbors. The
// last gap comes first, since bisecting favors early edits, and a late gap moves fewer fields.
internal fn as_gaps(record: Record, placement: Placement) -> List<Edit> {
  claim are_sound(record, result)

  // No later padding swallows a gap as wide as the record's alignment. But if that's a page, one
  // for each field would dwarf the placement, and could fail the test for some other reason.
  var width = Int(record.alignment)
  while width > 1 and width * (record.blocks.size + 1) > 2 * placement.size { width /= 2 }

  var gaps = List<Edit>()
  for slot in reverse 0..record.blocks.size + 1 {
    is_parted = shift_at(record, placement, slot) != shift_at(record, placement, slot - 1)
    if is_parted and takes_gap(record, slot) { gaps.push(gap_at(record, slot, width)) }
  }

  gaps
}

// How far a block has moved. The record's start and end count as blocks on either side of the rest.
fn shift_at(record: Record, placement: Placement, index: Int) -> Int {
  if index < 0 { return 0 }
  if index == record.blocks.size { return placement.size - record.size }
  shift_of(record, placement, index)
}

// Given edits that fail, looks for one edit that fails by itself. Otherwise returns them unchanged.
internal fn condense<E>(
  edit trials: Trials,
  edits: [Edit],
  test: fn(Layout) -> Bool fails E,
) -> List<Edit> fails E | OutOfRuns {
  proved require trials.verdict(edits) == false
  claim trials.has_counted(old trials) except [test]
  claim trials.extends(old trials)
  claim if succeeds and (old trials).agrees_with(test) { trials.agrees_with(test) }
  claim if succeeds { trials.verdict(result) == false }
  claim if succeeds and are_sound(trials.record, edits) { are_sound(trials.record, result) }

  prefix = edits[..failing_prefix(edit trials, edits, [], test)]
  width = place(trials.record, prefix).size
  for single in stand_ins(trials.record, prefix.last_items(1), width) {
    invariant trials.extends(old trials) and trials.verdict(edits) == false

    if not trials.passes([single], test) { return [single] }
  }

  edits
}

// Given edits that fail, returns milder ones that fail too.
internal fn simplify<E>(
  edit trials: Trials,
  edits: [Edit],
  test: fn(Layout) -> Bool fails E,
) -> List<Edit> fails E | OutOfRuns {
  proved require trials.verdict(edits) == false
  claim trials.has_counted(old trials) except [test]
  claim trials.extends(old trials)
  claim if succeeds and (old trials).agrees_with(test) { trials.agrees_with(test) }
  claim if succeeds { trials.verdict(result) == false }
  claim if succeeds and are_sound(trials.record, edits) { are_sound(trials.record, result) }

  record = trials.record
  var simpler = copy edits
  for index in 0..simpler.size {
    invariant trials.extends(old trials) and trials.verdict(simpler) == false

    simpler = push_along(edit trials, simpler, index, milder(record, simpler[index]), test)
    simpler = push_along(edit trials, simpler, index, narrower(record, simpler[index]), test)
  }

  simpler
}

// Lists ever milder forms of an edit: shorter moves, or gaps that have fewer fields after them.
fn milder(record: Record, change: Edit) -> List<Edit> {
  claim if is_sound(record, change) { are_sound(record, result) }

  var forms = List<Edit>()
  match change {
    :move(block, slot) if slot > block => for to in reverse block + 2..slot {
      forms.push(:move(block, to))
    }
    :move(block, slot) => for to in slot + 1..block { forms.push(:move(block, to)) }
    :gap(slot, bytes) => for to in slot + 1..=record.blocks.size {
      if takes_gap(record, to) { forms.push(gap_at(record, to, bytes)) }
    }
  }

  forms
}

// Lists a gap's halves, quarters and so on, down to the width that no padding can swallow.
fn narrower(record: Record, change: Edit) -> List<Edit> {
  claim if is_sound(record, change) { are_sound(record, result) }

  :gap(slot, bytes) = change else return []
  var forms = List<Edit>(), steps = bytes / record.alignment / 2
  while steps > 0 {
    forms.push(gap_at(record, slot, steps * record.alignment))
    steps /= 2
  }

  forms
}

// Given edits that fail, replaces one with the furthest of `forms` that it can reach while they
// still fail. Its steps start small and double, which is quick when the answer is near, and seldom
// jumps over a form that passes to one that fails for some other reason.
internal fn push_along<E>(
  edit trials: Trials,
  edits: [Edit],
  index: Int,
  forms: [Edit],
  test: fn(Layout) -> Bool fails E,
) -> List<Edit> fails E | OutOfRuns {
  claim trials.has_counted(old trials) except [test]
  claim trials.extends(old trials)
  claim if succeeds and (old trials).agrees_with(test) { trials.agrees_with(test) }
  claim if succeeds and (old trials).verdict(edits) == false { trials.verdict(result) == false }
  claim if succeeds and are_sound(trials.record, edits) and are_sound(trials.record, forms) {
    are_sound(trials.record, result)
  }

  var best = copy edits, failing = -1, passing = forms.size, step = 1
  while passing - failing > 1 {
    invariant trials.extends(old trials)
    invariant if (old trials).verdict(edits) == false { trials.verdict(best) == false }

    next = failing + min(step, (passing - failing) / 2)
    var attempt = copy edits
    attempt[index] = forms[next]
    if trials.passes(attempt, test) {
      passing = next
    } else {
      (best, failing) = (attempt, next)
      step = min(step * 2, forms.size)
    }
  }

  best
}
