// Makes the edits of a seeded arrangement.

import random
import ./mend { are_allowed, mended }
import ./place { Edit, are_sound, gap_at, takes_gap }
import ./record { Record, max_size }
import ./unit { has_known_size }

// The widest gap to leave, in bytes, before it's rounded up for alignment.
pub type GapLimit = Int where 1 <= it <= max_size

pub const default_max_gap = 16

// These are mended when they're laid out, so they needn't keep the known assumptions.
//
// Each index has its own stream of numbers, so an arrangement can be made again without those
// before it. Users keep seeds, so a change to the order of these draws would break their records.
internal fn shuffled_edits(record: Record, seed: Int, index: Int, max_gap: GapLimit) -> List<Edit> {
  claim are_sound(record, result)

  var rng = random.stream(seed, index), edits = List<Edit>()
  slots = record.blocks.size + 1

  // Some failures need most fields to stay put, so arrangements vary in how much they change.
  move_quarters = rng.between(1, 4)
  gap_quarters = rng.between(0, 4)

  for from, block in record.blocks {
    if slots > 2 and not block.is_pinned and rng.below(4) < move_quarters {
      // The slots on either side of a block are left out, since it's already there.
      slot = rng.below(slots - 2)
      edits.push(:move(from, if slot < from { slot } else { slot + 2 }))
    }
  }

  rng.shuffle(edit edits)  // This decides the order of the blocks that share a slot.

  for slot in 0..slots {
    if takes_gap(record, slot) and rng.below(4) < gap_quarters {
      edits.push(gap_at(record, slot, rng.between(1, max_gap)))
    }
  }

  if not has_known_size(record) { return edits }

  // In a tightly packed record, most fields may have no choice but to go back where they were.
  fitted = mended(record, edits)
  if 2 * moves_in(fitted) > moves_in(edits) { return edits }
  with_small_steps(edit rng, record, fitted, max_gap)
}

fn moves_in(edits: [Edit]) -> Int { edits.count(change => change is :move(_, _)) }

// Each step costs as much as a whole arrangement of a record that declares nothing.
const max_steps = 32

// Tries some small changes one at a time, and adds each that keeps the known assumptions.
fn with_small_steps(
  edit rng: random.Rng,
  record: Record,
  take edits: List<Edit>,
  max_gap: GapLimit,
) -> List<Edit> {
  claim if are_sound(record, edits) { are_sound(record, result) }

  var kept = edits
  for _ in 0..min(max_steps, 2 * record.blocks.size) {
    longer = kept + small_step(edit rng, record, max_gap)
    if are_allowed(record, longer) { kept = longer }
  }

  kept
}

// A gap, a move, or two blocks of one size that trade places. Narrow gaps and short moves are the
// likeliest to fit, so they come up most.
fn small_step(edit rng: random.Rng, record: Record, max_gap: GapLimit) -> List<Edit> {
  claim are_sound(record, result)

  blocks = record.blocks
  (from, kind) = (rng.below(blocks.size), rng.below(4))
  if blocks[from].is_pinned { return [] }
  reach = 1 << rng.between(0, blocks.size.bit_width())
  if kind == 0 {
    return [gap_at(record, from, rng.between(1, min(reach, max_gap)))]
  }

  twins = List.filled_by(blocks.size, other => Size(other)).filter(other => {
    other != from and blocks[other].size == blocks[from].size and not blocks[other].is_pinned
  })

  if kind > 1 and rng.choice(twins) is some(twin) { return [:move(from, twin), :move(twin, from)] }
  [:move(from, rng.between(max(from - reach, 0), min(from + 1 + reach, blocks.size)))]
}
