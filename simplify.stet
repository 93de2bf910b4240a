// Trades failing edits for milder ones that still fail, so that an example points at the fields
// that matter, and not at a bystander that happened to land between them.

import ./layout { Layout, Placement }
import ./place { Edit, gap_at, shift_of, takes_gap }
import ./record { Record }
import ./trials { Trials }

// Restates a placement in the original order, with a gap wherever it has parted two neighbors. Each
// gap is as wide as the record's alignment, so that no later padding swallows it. The last gap
// comes first, since bisecting favors early edits, and a late gap moves fewer fields.
internal fn as_gaps(record: Record, placement: Placement) -> List<Edit> {
  var gaps = List<Edit>()
  for slot in reverse 0..record.blocks.size + 1 {
    is_parted = shift_at(record, placement, slot) != shift_at(record, placement, slot - 1)
    if is_parted and takes_gap(record, slot) { gaps.push(gap_at(record, slot, record.alignment)) }
  }

  gaps
}

// How far a block has moved. The record's start and end count as blocks on either side of the rest.
fn shift_at(record: Record, placement: Placement, index: Int) -> Int {
  if index < 0 { return 0 }
  if index == record.blocks.size { return placement.size - record.size }
  shift_of(record, placement, index)
}

// Given edits that fail, returns milder ones that fail too.
internal fn simplify<E>(
  edit trials: Trials,
  edits: [Edit],
  test: fn(Layout) -> Bool fails E,
) -> List<Edit> fails E {
  var simpler = merge_moves(edit trials, edits, test)
  for index in 0..simpler.size {
    simpler = push_along(edit trials, simpler, index, milder(trials.record, simpler[index]), test)
  }

  join_gaps(simpler)
}

// Gaps can slide into the same slot, where they read better as one. The placement stays the same.
fn join_gaps(edits: [Edit]) -> List<Edit> {
  var joined = List<Edit>(), widths = Map<Size, Int>()
  for change in edits {
    match change {
      :move(_, _) => joined.push(change)
      :gap(slot, bytes) => widths.get_or_insert(slot, 0) += bytes
    }
  }

  for slot, bytes in widths { joined.push(:gap(slot, bytes)) }
  joined
}

// Two blocks can pass each other by meeting halfway. This tries having one go the whole way alone.
fn merge_moves<E>(
  edit trials: Trials,
  edits: [Edit],
  test: fn(Layout) -> Bool fails E,
) -> List<Edit> fails E {
  if edits.size > 1 {
    for change in edits {
      :move(block, slot) = change else continue
      alone: List<Edit> = [:move(block, if slot > block { trials.record.blocks.size } else { 0 })]
      if not trials.passes(alone, test) { return alone }
    }
  }

  edits
}

// Lists ever milder forms of an edit: shorter moves, or gaps that have fewer fields after them.
fn milder(record: Record, change: Edit) -> List<Edit> {
  var forms = List<Edit>()
  match change {
    :move(block, slot) if slot > block => for to in reverse block + 2..slot {
      forms.push(:move(block, to))
    }
    :move(block, slot) => for to in slot + 1..block { forms.push(:move(block, to)) }
    :gap(slot, bytes) => for to in slot + 1..=record.blocks.size {
      if takes_gap(record, to) { forms.push(gap_at(record, to, bytes)) }
    }
  }

  forms
}

// Given edits that fail, replaces one with the furthest of `forms` that it can reach while they
// still fail. Its steps start small and double, which is quick when the answer is near, and seldom
// jumps over a form that passes to one that fails for some other reason.
internal fn push_along<E>(
  edit trials: Trials,
  edits: [Edit],
  index: Int,
  forms: [Edit],
  test: fn(Layout) -> Bool fails E,
) -> List<Edit> fails E {
  var best = copy edits, failing = -1, passing = forms.size, step = 1
  while passing - failing > 1 {
    next = failing + min(step, (passing - failing) / 2)
    var attempt = copy edits
    attempt[index] = forms[next]
    if trials.passes(attempt, test) {
      passing = next
    } else {
      (best, failing) = (attempt, next)
      step = min(step * 2, forms.size)
    }
  }

  best
}
