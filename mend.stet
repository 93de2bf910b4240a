// Makes any edits keep a record's known assumptions. Shuffling, narrowing and blaming are free to
// ask for what they like, and get the nearest thing that's allowed.

import ./assumption { Assumption }
import ./place { Edit, Placement, are_sound, gap_at, is_legal, place, shift_of }
import ./record { Record }
import ./restate { restate }
import ./settle { settle }
import ./unit { has_known_size, units_of }

// The part of rule 1 of NOTES.md that `is_legal` leaves out.
internal spec fn honors(record: Record, placement: Placement) -> Bool {
  every known in record.known { known.is_true_of(record.catalog, placement) }
}

// The first known assumption that these edits break as they stand.
internal fn first_broken(record: Record, edits: [Edit]) -> read Assumption? {
  from record
  claim if result is some(broken) { record.known.has(broken) }
  claim (result is none) == honors(record, place(record, edits))

  if record.known.is_empty() { return none }
  placement = place(record, edits)
  record.known.first_where(known => not known.holds(record.catalog, placement))
}

internal fn are_allowed(record: Record, edits: [Edit]) -> Bool {
  first_broken(record, edits) is none
}

// Where the fields go once these edits are mended.
internal fn arrange(record: Record, edits: [Edit]) -> Placement {
  claim is_legal(record.catalog, result) and result.size >= record.size
  claim honors(record, result)

  place(record, mended(record, edits))
}

// Returns edits that are allowed, and do as much as they can of what these do.
internal fn mended(record: Record, edits: [Edit]) -> List<Edit> {
  claim are_allowed(record, result)
  claim if are_allowed(record, edits) { result == edits }
  claim if are_sound(record, edits) { are_sound(record, result) }

  if are_allowed(record, edits) { return edits }
  ordered = in_known_order(record, edits)
  if are_allowed(record, ordered) { return ordered }
  found = repacked(record, ordered)
  if not are_allowed(record, found) { panic("a mended layout breaks a known assumption") }
  found
}

// Drops the moves that break a known order. Settling would mend those too, but by butting the two
// fields together, and then a long chain of orders would never part.
fn in_known_order(record: Record, edits: [Edit]) -> List<Edit> {
  claim if are_sound(record, edits) { are_sound(record, result) }

  var kept = copy edits
  loop {
    placement = place(record, kept)
    var crossed = Set<Size>()
    for known in record.known {
      if known is :order(first, second) and not known.holds(record.catalog, placement) {
        crossed.extend([record.block_named(first), record.block_named(second)])
      }
    }

    before = kept.size
    kept.retain(change => not (change is :move(block, _) and crossed.has(block)))
    if kept.size == before { return kept }
  }
}

// Works out where the edits would put each unit, and settles it as near to there as it can be.
fn repacked(record: Record, edits: [Edit]) -> List<Edit> {
  claim are_sound(record, result)

  count = record.blocks.size
  var slots = List<Size?>.filled(count, none), gaps = List.filled(count + 1, 0)
  for change in edits {
    match change {
      :move(block, slot) => slots[block] = slot
      :gap(slot, bytes) => gaps[slot] += bytes
    }
  }

  placement = place(record, edits)
  is_bounded = has_known_size(record)
  units = units_of(record)
  wanted = units.map(unit => {
    // A unit follows a block of its that's moved, and otherwise its first.
    index = unit.blocks.first_where(block => slots[block] is not none) else unit.blocks[0]
    shift = shift_of(record, placement, index)
    if not is_bounded { return shift }

    // If the others slid along, they'd overflow a known size, and one edit could scatter hundreds
    // of them. So there an edit only takes its own block along.
    slot = slots[index] else return shift.clamp(0, gaps[index])
    (record.blocks.get(slot)?.start else record.size) - record.blocks[index].start
  })

  var found = restate(record, settle(record, units, wanted))
  if gaps[count] > 0 and not is_bounded { found.push(gap_at(record, count, gaps[count])) }
  found
}
