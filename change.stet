// Changes to a layout in a user's terms, which name fields where an edit has numbers.

import ./assumption { Assumption }
import ./place { Edit, are_sound, gap_at, is_sound }
import ./record { Record }

// One difference from the original. The other fields slide along to make room, or to close up.
// - A field in a group stands for its whole group.
// - `move_before(field, other)` and `move_after` go by the other field's place in the original
//   order, even if that field moves too. If a field is moved twice, the last move counts.
// - A gap is in bytes, and is rounded up to keep things aligned.
pub type Change =
  | move_before(Text, Text)
  | move_after(Text, Text)
  | gap_before(Text, Size)
  | gap_at_end(Size)

Change is Shown {
  fn text(self) -> Text {
    match self {
      :move_before(field, other) => "{field} moves before {other}"
      :move_after(field, other) => "{field} moves after {other}"
      :gap_before(field, bytes) => "a gap of {bytes.with_noun("byte", "bytes")} before {field}"
      :gap_at_end(bytes) => "a gap of {bytes.with_noun("byte", "bytes")} at the end"
    }
  }
}

pub type ChangeError = unknown_field(Text) | pinned(Text) | too_large | breaks(Assumption)

ChangeError is Shown {
  fn text(self) -> Text {
    match self {
      :unknown_field(name) => "no field is called {name}"
      :pinned(name) => "{name} is pinned, or in a group with a field that is"
      :too_large => "the gaps add up to more than {max_gaps} bytes"
      :breaks(known) => "it's declared that {known}, and these changes break that"
    }
  }
}

// This is far more than any memory holds, and keeps the offsets from overflowing.
internal const max_gaps = 1 << 55

// The gaps aren't so wide that `rearranged` would refuse them.
internal spec fn are_within_limit(record: Record, changes: [Change]) -> Bool {
  changes.sum(change => gap_bytes(record, change)) <= 1 << 55
}

// A gap's width once it's rounded up for alignment.
spec fn gap_bytes(record: Record, change: Change) -> Int {
  if to_edit(record, change) returns found { width_of(found) } else { 0 }
}

spec fn width_of(change: Edit) -> Int {
  if change is :gap(_, bytes) { bytes } else { 0 }
}

// Each change stands for the edit in the same position.
internal spec fn stand_for(record: Record, changes: [Change], edits: [Edit]) -> Bool {
  changes.size == edits.size
    and every i, change in changes { to_edit(record, change) returns found and found == edits[i] }
}

internal fn to_edits(record: Record, changes: [Change]) -> List<Edit> fails ChangeError {
  claim never panics
  claim if succeeds { stand_for(record, changes, result) }
  claim if are_within_limit(record, changes)
      and every change in changes { to_edit(record, change) returns _ } {
    succeeds
  }

  // Whatever was asked for, the gaps that get laid out are too narrow to overflow.
  claim if succeeds { result.sum(width_of) <= 1 << 55 }

  var edits = List<Edit>(), gaps = 0
  for at, change in changes {
    invariant stand_for(record, changes[..at], edits)
      and gaps == edits.sum(width_of)
      and gaps <= max_gaps
    invariant gaps == changes[..at].sum(done => gap_bytes(record, done))

    // A gap that's too wide as it stands is refused first, so rounding it up can't overflow.
    if change is :gap_before(_, bytes) | :gap_at_end(bytes) and bytes > max_gaps - gaps {
      fail :too_large
    }

    found = to_edit(record, change)
    if found is :gap(_, width) { gaps += width }
    if gaps > max_gaps { fail :too_large }
    edits.push(found)
  }

  edits
}

fn to_edit(record: Record, change: Change) -> Edit fails ChangeError {
  match change {
    :move_before(field, other) => :move(free_block(record, field), block_of(record, other))
    :move_after(field, other) => :move(free_block(record, field), block_of(record, other) + 1)
    :gap_before(field, bytes) => gap_at(record, free_block(record, field), bytes)
    :gap_at_end(bytes) => gap_at(record, record.blocks.size, bytes)
  }
}

internal fn to_changes(record: Record, edits: [Edit]) -> List<Change> {
  claim if are_sound(record, edits) { stand_for(record, result, edits) }

  edits.map(change => to_change(record, change))
}

fn to_change(record: Record, change: Edit) -> Change {
  claim if is_sound(record, change) { to_edit(record, result) == change }

  match change {
    :move(block, slot) if slot > block => {
      :move_after(record.first_member(block).name, record.last_member(slot - 1).name)
    }
    :move(block, slot) =>
      :move_before(record.first_member(block).name, record.first_member(slot).name)
    :gap(slot, bytes) if slot == record.blocks.size => :gap_at_end(bytes)
    :gap(slot, bytes) => :gap_before(record.first_member(slot).name, bytes)
  }
}

fn block_of(record: Record, name: Str) -> Size fails ChangeError {
  position = record.catalog.positions.get(name) else fail :unknown_field(name)
  record.block_of[position]
}

fn free_block(record: Record, name: Str) -> Size fails ChangeError {
  block = block_of(record, name)
  if record.blocks[block].is_pinned { fail :pinned(name) }
  block
}
