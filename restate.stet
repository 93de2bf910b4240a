// Turns where each block should be back into edits, and as few of them as it can.

import ./place { Edit, are_sound, gap_at }
import ./record { Record }

// Returns edits that move each block by its shift. The shifts have to keep the blocks aligned, the
// pinned ones in place, and their spans apart.
internal fn restate(record: Record, shifts: [Int]) -> List<Edit> {
  claim are_sound(record, result)

  blocks = record.blocks
  order = List
    .filled_by(blocks.size, index => Size(index))
    .sorted_by(index => blocks[index].span(shifts[index]))
  stays = unmoved(record, order)
  var edits = List<Edit>(), slot = 0, end = 0
  for index in order {
    block = blocks[index]
    if stays[index] { slot = index + 1 }
    if not block.is_pinned {
      if not stays[index] { edits.push(:move(index, slot)) }
      gap = block.start + shifts[index] - block.first_fit(end + block.lead())
      if gap > 0 { edits.push(gap_at(record, index, gap)) }
    }

    end = block.end() + shifts[index]
  }

  edits
}

// Picks as many blocks as it can that are still in their original order, with all of the pinned
// ones among them. This is the usual search for a longest increasing subsequence.
fn unmoved(record: Record, order: [Size]) -> List<Bool> {
  // Of the chains with i + 1 blocks, the one that ends lowest ends with `tails[i]`.
  var tails = List<Size>(), previous = List<Size?>.filled(order.size, none)
  var fixed = 0  // Every chain has to share this many blocks, up to the latest pinned one.
  for index in order {
    length = tails.partition_point(tail => tail < index)
    if length < fixed { continue }
    previous[index] = tails.get(length - 1)
    if record.blocks[index].is_pinned {
      tails.truncate(length)
      fixed = length + 1
    }

    if length == tails.size { tails.push(index) } else { tails[length] = index }
  }

  var stays = List.filled(order.size, false), link: Size? = tails.last()
  while link is some(index) {
    stays[index] = true
    link = previous[index]
  }

  stays
}
