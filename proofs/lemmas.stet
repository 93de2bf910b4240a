// The steps that lead from the modules' own claims to those of proved.stet.

part of proved

// A layout that's legal for a record is legal for the description that the record was made from.
proof fn is_allowed(description: Description, record: Record, layout: Layout, start: Layout) {
  require description.record() returns made and identical(made, record)
  require layout.is_of(record), start.is_of(record), is_original(record, start.placement)
  claim description.allows(layout, start)

  finds_members(layout)
  finds_members(start)
  prove every known in description.known { is_kept(known, layout) } by {
    means_the_same(known, layout)
  }

  members = record.catalog.members
  prove every last in 0..members.size {
    every first in 0..last {
      every group in description.groups {
        if group.has(members[first].name) and group.has(members[last].name) {
          layout.placement.offsets[last] - layout.placement.offsets[first]
            == members[last].offset - members[first].offset
        }
      }
    }
  } by {
    keeps_spacing(layout, first, last)
  }
}

// The same, for a caller that doesn't have the original at hand.
proof fn may_be_handed(description: Description, record: Record, layout: Layout) {
  require description.record() returns made and identical(made, record)
  require layout.is_of(record)
  claim if original(record) returns start { description.allows(layout, start) }

  if original(record) returns start { is_allowed(description, record, layout, start) }
}

// The package's own test of an assumption agrees with a user's.
proof fn means_the_same(assumption: Assumption, layout: Layout) {
  claim if assumption.is_about(layout.catalog) {
    assumption.is_true_of(layout.catalog, layout.placement) == is_kept(assumption, layout)
  }
}

// Looking a field up by its name doesn't panic, and finds that field.
proof fn finds_members(layout: Layout) {
  claim every i, member in layout.catalog.members {
    layout.offset(member.name) returns _
      and layout.size_of(member.name) returns _
      and (layout.offset(member.name) == layout.placement.offsets[i])
      and (layout.size_of(member.name) == member.size)
  }
}

// If each neighbor in a run keeps its distance, so do the run's ends.
proof fn keeps_spacing(layout: Layout, first: Int, last: Int) {
  require 0 <= first <= last < layout.catalog.members.size
  require every i in first + 1..last + 1 { layout.catalog.ties[i].is_joined }
  claim layout.placement.offsets[last] - layout.placement.offsets[first]
    == layout.catalog.members[last].offset - layout.catalog.members[first].offset
  decreases last

  if first < last { keeps_spacing(layout, first, last - 1) }
}

// `rearranged` gives the layout of these edits, unless it names a known assumption that they break.
spec fn gives_layout(record: Record, changes: [Change], edits: [Edit]) -> Bool {
  if are_allowed(record, edits) {
    rearranged(record, changes) returns layout and identical(layout, Layout(record, edits))
  } else {
    rearranged(record, changes) fails :breaks(known) and record.known.has(known)
  }
}

spec fn can_be_laid_out(record: Record, edits: [Edit]) -> Bool {
  are_allowed(record, edits) returns _
    and (not are_allowed(record, edits) or Layout(record, edits) returns _)
}

// Changes give the layout of whatever edits they stand for, and still do with any one left out.
proof fn all_replay(record: Record, changes: List<Change>) {
  claim every edits: List<Edit> {
    if stand_for(record, changes, edits)
        and are_within_limit(record, changes)
        and can_be_laid_out(record, edits) {
      gives_layout(record, changes, edits)
    }
  } by {
    replays(record, changes, edits)
  }

  claim every edits: List<Edit> {
    every i in 0..edits.size {
      if stand_for(record, changes, edits)
          and are_within_limit(record, changes)
          and can_be_laid_out(record, edits.without(i)) {
        gives_layout(record, changes.without(i), edits.without(i))
      }
    }
  } by {
    // Leaving out a change leaves out just its own edit, so the rest replay in the same way.
    replays_without(record, changes, edits, i)
  }
}

proof fn replays(record: Record, changes: List<Change>, edits: List<Edit>) {
  require stand_for(record, changes, edits),
    are_within_limit(record, changes),
    can_be_laid_out(record, edits)
  claim gives_layout(record, changes, edits)

  prove to_edits(record, changes) returns found and found == edits
}

proof fn replays_without(record: Record, changes: List<Change>, edits: List<Edit>, i: Int) {
  require stand_for(record, changes, edits), are_within_limit(record, changes), 0 <= i < edits.size
  require can_be_laid_out(record, edits.without(i))
  claim gives_layout(record, changes.without(i), edits.without(i))

  replays(record, changes.without(i), edits.without(i))
}
