import ./assumption { each_fact }
import ./place { place }
import ./samples { Sample, Sketch }

test "a probe keeps the kept blocks' distances, and no other distance or offset" (
  sketches: List<Sketch>,
  kept: Set<u8>,
  is_shifted: Bool,
) {
  record = Sample(sketches).record()
  stays = List.filled_by(record.blocks.size + 1, i => kept.any(pick => Int(pick) % 16 == i % 16))
  shift = if is_shifted { shift_past_pins(record) } else { 0 }
  placement = place(record, keeping(record, shift, index => stays[index]))
  each_fact(record, fact => {
    holds = fact.holds(record, placement)
    match fact {
      :distance(a, b) => expect holds == (stays[a] and stays[b])
      :offset(a) => expect holds == (record.blocks[a].is_pinned or (stays[a] and not is_shifted))
      :size => expect stays[record.blocks.size] or not holds
      :order(a, _) => if not is_shifted { expect holds == (record.blocks[a].is_pinned or stays[a]) }
    }
  })
}
