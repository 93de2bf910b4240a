// What a record's known assumptions demand of its blocks. Nothing here depends on the order that
// they were listed in.

import graph { UnionFind }
import ./record { Record }

// Blocks that known distances tie together, in their original order. Unlike a group's fields, they
// may have others between them. Most units are a single block.
internal data Unit {
  blocks: List<Size> = [],
  alignment: Int = 1,
  bytes: Int = 0,
  // One of its blocks is pinned, or has a known offset.
  is_fixed: Bool = false,
  // The units that it has to come after, and before.
  earlier: List<Limit> = [],
  later: List<Limit> = [],
}

// Two units in a known order can close in on each other by `room` bytes.
internal data Limit { unit: Size, room: Int }

internal fn units_of(record: Record) -> List<Unit> {
  var tied = UnionFind()
  for known in record.known {
    if known is :adjacent(first, second) | :distance(first, second, _) {
      _ = tied.union(record.block_named(first), record.block_named(second))
    }
  }

  var units = List<Unit>(), unit_of = List<Size>()
  for index, block in record.blocks {
    root = tied.find(index)
    unit_of.push(if root == index { units.size } else { unit_of[root] })
    if root == index { units.push(Unit {}) }
    edit unit = units[unit_of[index]]
    unit.blocks.push(index)
    unit.alignment = max(unit.alignment, block.alignment)
    unit.bytes += block.size
    if block.is_pinned { unit.is_fixed = true }
  }

  for known in record.known {
    if known is :offset(field, _) { units[unit_of[record.block_named(field)]].is_fixed = true }
    :order(first, second) = known else continue
    (a, b) = (unit_of[record.block_named(first)], unit_of[record.block_named(second)])
    if a == b { continue }
    room = record.member_named(second).offset - record.member_named(first).end()
    units[a].later.push(Limit { unit: b, room })
    units[b].earlier.push(Limit { unit: a, room })
  }

  units
}

internal fn has_known_size(record: Record) -> Bool { record.known.any(known => known is :size(_)) }
