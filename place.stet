// Turns a list of edits into a placement. Every list gives a legal one, so narrowing is free to
// drop any edits that it likes.

import ./record { Alignment, Block, Catalog, Record, end_of }

// The offset of each member, in the original's order, and the size of the whole record.
internal data Placement { offsets: List<Int>, size: Int }

// Rules 1 and 2 of NOTES.md.
internal spec fn is_legal(catalog: Catalog, placement: Placement) -> Bool {
  members = catalog.members
  offsets = placement.offsets
  offsets.size == members.size
    and catalog.ties.size == members.size
    and every i, member in members {
      0 <= offsets[i]
        and offsets[i] + member.size <= placement.size
        and offsets[i] % member.alignment == 0
        and placement.size % member.alignment == 0
        and (if catalog.ties[i].is_pinned { offsets[i] == member.offset })
        and (if catalog.ties[i].is_joined and i > 0 {
          offsets[i] - offsets[i - 1] == member.offset - members[i - 1].offset
        })
        and every j in 0..i {
          are_apart(offsets[i], member.size, offsets[j], members[j].size)
        }
    }
}

// Rule 5 of NOTES.md.
internal spec fn is_original(record: Record, placement: Placement) -> Bool {
  placement.size == record.size
    and placement.offsets.size == record.catalog.members.size
    and every i, member in record.catalog.members { placement.offsets[i] == member.offset }
}

spec fn are_apart(start: Int, size: Int, other_start: Int, other_size: Int) -> Bool {
  start + size <= other_start or other_start + other_size <= start
}

// A slot is a boundary in the original order. Slot i is just before block i, and the last slot is
// the end of the record.
// - `move(block, slot)` puts a block in a slot. Blocks that share one are in their edits' order.
// - `gap(slot, bytes)` adds bytes before that slot's block, wherever the block goes.
internal type Edit = move(Size, Size) | gap(Size, Size)

// The edit is one that a user could ask for. It leaves pinned blocks alone, and needs no rounding.
internal spec fn is_sound(record: Record, change: Edit) -> Bool {
  blocks = record.blocks
  match change {
    :move(block, slot) =>
      block < blocks.size and slot <= blocks.size and not blocks[block].is_pinned
    :gap(slot, bytes) if slot == blocks.size => bytes % record.alignment == 0
    :gap(slot, bytes) =>
      slot < blocks.size and not blocks[slot].is_pinned and bytes % blocks[slot].alignment == 0
  }
}

internal spec fn are_sound(record: Record, edits: [Edit]) -> Bool {
  every change in edits { is_sound(record, change) }
}

// Returns a gap that's rounded up to a size that the slot's block can really move by.
internal fn gap_at(record: Record, slot: Size, bytes: Int) -> Edit {
  claim if slot <= record.blocks.size and takes_gap(record, slot) { is_sound(record, result) }

  :gap(slot, bytes.round_up(record.blocks.get(slot)?.alignment else record.alignment))
}

// Whether a slot takes a gap. One before a pinned block would do nothing.
internal fn takes_gap(record: Record, slot: Size) -> Bool {
  slot == record.blocks.size or not record.blocks[slot].is_pinned
}

// A shift that carries any block past every pinned one, and keeps it aligned. That's the record's
// size, unless it has no bytes, and then the block still has to move.
internal fn shift_past_pins(record: Record) -> Int { max(record.size, record.alignment) }

// How far a block is from where it was.
internal fn shift_of(record: Record, placement: Placement, index: Size) -> Int {
  block = record.blocks[index]
  placement.offsets[block.first] - block.start
}

internal fn place(record: Record, edits: [Edit]) -> Placement {
  claim is_legal(record.catalog, result) and result.size >= record.size
  claim if edits.is_empty() { is_original(record, result) }

  var gaps = List.filled(record.blocks.size + 1, Size(0))
  for change in edits {
    if change is :gap(slot, bytes) { gaps[slot] += bytes }
  }

  (starts, end) = pack(record, block_order(record.blocks.size, edits), gaps)

  // A record never shrinks, so that old code with a fixed offset reads the wrong bytes, and fails
  // its test, instead of running off the end.
  size = (max(end, record.size) + gaps[record.blocks.size]).round_up(record.alignment)
  offsets = member_offsets(record, starts)
  prove every i, member in record.catalog.members {
    offsets[i] % member.alignment == 0 and size % member.alignment == 0
  } by {
    block = record.blocks[record.block_of[i]]
    stays_aligned(
      member.offset,
      starts[record.block_of[i]] - block.start,
      member.alignment,
      block.alignment,
    )
    stays_aligned(0, size, member.alignment, record.alignment)
  }

  Placement { offsets, size }
}

fn block_order(count: Size, edits: [Edit]) -> List<Size> {
  claim every block in 0..count { result.has(block) }
  claim if edits.is_empty() {
    result.size == count and every i, block in result { block == i }
  }

  // Each slot has a rank for every edit, and a last one for the block that was already there.
  ranks_per_slot = edits.size + 1
  var ranks = List.filled_by(count, block => block * ranks_per_slot + edits.size)
  for i, change in edits {
    invariant if edits.is_empty() {
      every block, rank in ranks { rank == block }
    }

    if change is :move(block, slot) { ranks[block] = slot * ranks_per_slot + i }
  }

  var order = List.filled_by(count, block => Size(block))
  spec unsorted = order
  order.sort_by_int(block => ranks[block])
  prove if edits.is_empty() { order == unsorted }

  order
}

// Lays the blocks down in order, flowing around the pinned ones. Returns where each block starts,
// and where the last one ends.
fn pack(record: Record, order: [Size], gaps: [Size]) -> (List<Int>, Int) {
  spec is_unchanged = order.size == record.blocks.size
    and (every i, index in order { index == i })
    and every gap in gaps { gap == 0 }

  proved require every index in 0..record.blocks.size { order.has(index) }
  claim result.0.size == record.blocks.size
  claim every i, block in record.blocks { suits(block, result.0[i], result.1) }
  claim every i, block in record.blocks {
    every j, other in record.blocks {
      i == j or are_apart(result.0[i], block.size, result.0[j], other.size)
    }
  }

  claim if is_unchanged {
    result.1 == end_of(record.blocks)
      and every i, block in record.blocks { result.0[i] == block.start }
  }

  blocks = record.blocks

  // Every pinned block before `next` is already behind `end`.
  var starts = List.filled(blocks.size, 0), end = 0, next = 0
  for at, index in order {
    invariant starts.size == blocks.size and end >= 0 and 0 <= next <= blocks.size
    invariant every p in 0..next {
      if blocks[p].is_pinned { blocks[p].start + blocks[p].size <= end }
    }

    invariant every i in order[..at] { i < blocks.size and suits(blocks[i], starts[i], end) }
    invariant every i in order[..at] {
      every p, pin in blocks {
        if pin.is_pinned and p != i { are_apart(starts[i], blocks[i].size, pin.start, pin.size) }
      }
    }

    invariant every i in order[..at] {
      every j in order[..at] {
        i == j or are_apart(starts[i], blocks[i].size, starts[j], blocks[j].size)
      }
    }

    invariant if is_unchanged {
      end == end_of(blocks[..at]) and every i in 0..at { starts[i] == blocks[i].start }
    }

    block = blocks[index]
    var start = Int(block.start)
    if not block.is_pinned {
      start = block.first_fit(end + block.lead() + gaps[index])
      while next < blocks.size {
        invariant start >= end
          and (start - block.start) % block.alignment == 0
          and 0 <= next <= blocks.size
        invariant every p in 0..next {
          if blocks[p].is_pinned { blocks[p].start + blocks[p].size <= start }
        }

        invariant if is_unchanged { start == block.start }

        if blocks[next].is_pinned {
          if start + block.size <= blocks[next].start { break }
          start = block.first_fit(max(start, blocks[next].end()))
        }

        next += 1
      }
    }

    starts[index] = start
    end = max(end, start + block.size)
  }

  (starts, end)
}

// A block may start here, in a record that ends at `end`.
spec fn suits(block: Block, start: Int, end: Int) -> Bool {
  0 <= start
    and start + block.size <= end
    and (start - block.start) % block.alignment == 0
    and (if block.is_pinned { start == block.start })
}

// Moving by a multiple of a larger power of two keeps an offset aligned.
proof fn stays_aligned(offset: Int, shift: Int, small: Alignment, large: Alignment) {
  require small <= large, offset % small == 0, shift % large == 0
  claim (offset + shift) % small == 0
}

fn member_offsets(record: Record, starts: [Int]) -> List<Int> {
  members = record.catalog.members
  List.filled_by(members.size, i => {
    block = record.block_of[i]
    members[i].offset + starts[block] - record.blocks[block].start
  })
}
