// Makes the edits of a seeded arrangement.

import random
import ./place { Edit, are_sound, gap_at, takes_gap }
import ./record { Record, max_size }

// The widest gap to leave, in bytes, before it's rounded up for alignment.
pub type GapLimit = Int where 1 <= it <= max_size

pub const default_max_gap = 16

// Each index has its own stream of numbers, so an arrangement can be made again without those
// before it. Users keep seeds, so a change to the order of these draws would break their records.
internal fn shuffled_edits(record: Record, seed: Int, index: Int, max_gap: GapLimit) -> List<Edit> {
  claim are_sound(record, result)

  var rng = random.stream(seed, index), edits = List<Edit>()
  slots = record.blocks.size + 1

  // Some failures need most fields to stay put, so arrangements vary in how much they change.
  move_quarters = rng.between(1, 4)
  gap_quarters = rng.between(0, 4)

  for from, block in record.blocks {
    if slots > 2 and not block.is_pinned and rng.below(4) < move_quarters {
      // The slots on either side of a block are left out, since it's already there.
      slot = rng.below(slots - 2)
      edits.push(:move(from, if slot < from { slot } else { slot + 2 }))
    }
  }

  rng.shuffle(edit edits)  // This decides the order of the blocks that share a slot.

  for slot in 0..slots {
    if takes_gap(record, slot) and rng.below(4) < gap_quarters {
      edits.push(gap_at(record, slot, rng.between(1, max_gap)))
    }
  }

  edits
}
