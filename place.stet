// Turns a list of edits into a placement. Every list gives a legal one, so narrowing is free to
// drop any edits that it likes.

import ./record { Record }

// The offset of each member, in the original's order, and the size of the whole record.
internal data Placement { offsets: List<Int>, size: Int }

// A slot is a boundary in the original order. Slot i is just before block i, and the last slot is
// the end of the record.
// - `move(block, slot)` puts a block in a slot. Blocks that share one are in their edits' order.
// - `gap(slot, bytes)` adds bytes before that slot's block, wherever the block goes.
internal type Edit = move(Size, Size) | gap(Size, Int)

// Returns a gap that's rounded up to a size that the slot's block can really move by.
internal fn gap_at(record: Record, slot: Size, bytes: Int) -> Edit {
  :gap(slot, bytes.round_up(record.blocks.get(slot)?.alignment else record.alignment))
}

// Whether a slot takes a gap. One before a pinned block would do nothing.
internal fn takes_gap(record: Record, slot: Size) -> Bool {
  slot == record.blocks.size or not record.blocks[slot].is_pinned
}

// How far a block is from where it was.
internal fn shift_of(record: Record, placement: Placement, index: Size) -> Int {
  block = record.blocks[index]
  placement.offsets[block.first] - block.start
}

internal fn place(record: Record, edits: [Edit]) -> Placement {
  var gaps = List.filled(record.blocks.size + 1, 0)
  for change in edits {
    if change is :gap(slot, bytes) { gaps[slot] += bytes }
  }

  (starts, end) = pack(record, block_order(record.blocks.size, edits), gaps)

  // A record never shrinks, so that old code with a fixed offset reads the wrong bytes, and fails
  // its test, instead of running off the end.
  size = (max(end, record.size) + gaps[record.blocks.size]).round_up(record.alignment)
  Placement { offsets: member_offsets(record, starts), size }
}

fn block_order(count: Size, edits: [Edit]) -> List<Size> {
  // Each slot has a rank for every edit, and a last one for the block that was already there.
  ranks_per_slot = edits.size + 1
  var ranks = List.filled_by(count, block => block * ranks_per_slot + edits.size)
  for i, change in edits {
    if change is :move(block, slot) { ranks[block] = slot * ranks_per_slot + i }
  }

  var order = List.filled_by(count, block => Size(block))
  order.sort_by_int(block => ranks[block])
  order
}

// Lays the blocks down in order, flowing around the pinned ones. Returns where each block starts,
// and where the last one ends.
fn pack(record: Record, order: [Size], gaps: [Int]) -> (List<Int>, Int) {
  blocks = record.blocks

  // Every pinned block before `next` is already behind `end`.
  var starts = List.filled(blocks.size, 0), end = 0, next = 0
  for index in order {
    block = blocks[index]
    var start = Int(block.start)
    if not block.is_pinned {
      start = block.first_fit(end + block.lead() + gaps[index])
      while next < blocks.size {
        if blocks[next].is_pinned {
          if start + block.size <= blocks[next].start { break }
          start = block.first_fit(max(start, blocks[next].end()))
        }

        next += 1
      }
    }

    starts[index] = start
    end = max(end, start + block.size)
  }

  (starts, end)
}

fn member_offsets(record: Record, starts: [Int]) -> List<Int> {
  members = record.catalog.members
  List.filled_by(members.size, i => {
    block = record.block_of[i]
    members[i].offset + starts[block] - record.blocks[block].start
  })
}
