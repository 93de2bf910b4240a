// This file is only here for its proofs, and the package's users can't import it.

import ./fieldshuffle {
  Change, Field, Finding, GapLimit, Layout, Record, TestError, Tries, explore, original, rearranged,
  shuffled,
}
import ./change { are_within_limit, stand_for, to_edits }
import ./place { Edit, Placement, is_original }

// What a user gives to `Record`.
pub data Description { fields: List<Field>, pinned: List<Str>, groups: List<List<Str>>, size: Int? }

fn Description.record(self) -> Record { Record(@fields, @pinned, @groups, @size) }

// Rule 6 of NOTES.md. It only goes by the description, and by what the layout answers for a name.
spec fn Description.is_exactly(self, layout: Layout) -> Bool {
  end = end_before(@fields, @fields.size, layout)
  (every i, field in @fields {
    at = layout.offset(field.name)
    after = end_before(@fields, i, layout)
    if field.offset is some(given) { at == given } else { after <= at < after + field.alignment }
  })
    and if @size is some(given) {
      layout.size() == given
    } else {
      layout.size() == end or any field in @fields { layout.size() < end + field.alignment }
    }
}

spec fn end_before(fields: [Field], i: Int, layout: Layout) -> Int {
  if i == 0 { 0 } else { layout.offset(fields[i - 1].name) + fields[i - 1].size }
}

// Rules 1 and 2 of NOTES.md, in the same terms. `start` is the original layout.
spec fn Description.allows(self, layout: Layout, start: Layout) -> Bool {
  layout.size() >= start.size() and every i, field in @fields {
    at = layout.offset(field.name)
    layout.size_of(field.name) == field.size
      and 0 <= at <= layout.size() - field.size
      and field.alignment > 0
      and at % field.alignment == 0
      and layout.size() % field.alignment == 0
      and (if @pinned.has(field.name) { at == start.offset(field.name) })
      and every other in @fields[..i] {
        other_at = layout.offset(other.name)
        (at + field.size <= other_at or other_at + other.size <= at) and every group in @groups {
          if group.has(field.name) and group.has(other.name) {
            at - other_at == start.offset(field.name) - start.offset(other.name)
          }
        }
      }
  }
}

pub proof fn original_is_as_described(description: Description) {
  claim if description.record() returns record and original(record) returns start {
    description.is_exactly(start) and description.allows(start, start)
  }

  claim if description.record() returns record and original(record) returns start {
    identical(rearranged(record, []), start)
  }

  if description.record() returns record and original(record) returns start {
    finds_members(start)
    is_allowed(description, record, start, start)
  }
}

pub proof fn shuffled_is_allowed(
  description: Description,
  seed: Int,
  index: Int,
  max_gap: GapLimit,
) {
  claim if description.record() returns record
      and original(record) returns start
      and shuffled(record, seed, index, max_gap) returns layout {
    description.allows(layout, start)
  }

  if description.record() returns record
      and original(record) returns start
      and shuffled(record, seed, index, max_gap) returns layout {
    is_allowed(description, record, layout, start)
  }
}

pub proof fn rearranged_is_allowed(description: Description, changes: [Change]) {
  claim if description.record() returns record
      and original(record) returns start
      and rearranged(record, changes) returns layout {
    description.allows(layout, start)
  }

  if description.record() returns record
      and original(record) returns start
      and rearranged(record, changes) returns layout {
    is_allowed(description, record, layout, start)
  }
}

proof fn is_allowed(description: Description, record: Record, layout: Layout, start: Layout) {
  require description.record() returns made and identical(made, record)
  require layout.is_of(record), start.is_of(record), is_original(record, start.placement)
  claim description.allows(layout, start)

  finds_members(layout)
  finds_members(start)
  members = record.catalog.members
  prove every last in 0..members.size {
    every first in 0..last {
      every group in description.groups {
        if group.has(members[first].name) and group.has(members[last].name) {
          layout.placement.offsets[last] - layout.placement.offsets[first]
            == members[last].offset - members[first].offset
        }
      }
    }
  } by {
    keeps_spacing(layout, first, last)
  }
}

proof fn finds_members(layout: Layout) {
  claim every i, member in layout.catalog.members {
    layout.offset(member.name) returns _
      and layout.size_of(member.name) returns _
      and (layout.offset(member.name) == layout.placement.offsets[i])
      and (layout.size_of(member.name) == member.size)
  }
}

proof fn keeps_spacing(layout: Layout, first: Int, last: Int) {
  require 0 <= first <= last < layout.catalog.members.size
  require every i in first + 1..last + 1 { layout.catalog.ties[i].is_joined }
  claim layout.placement.offsets[last] - layout.placement.offsets[first]
    == layout.catalog.members[last].offset - layout.catalog.members[first].offset
  decreases last

  if first < last { keeps_spacing(layout, first, last - 1) }
}

// A claim about a function that takes a test is only proved for the tests that it's given. This one
// stands for any test that goes by the layout alone, since `failing` can be any set.
pub fn explore_any_test(
  record: Record,
  seed: Int,
  tries: Tries,
  max_gap: GapLimit,
  failing: Set<Placement>,
) -> Finding? {
  claim if failing.has(original(record).placement) {
    fails TestError.original_fails
  } else {
    succeeds
  }

  claim if succeeds {
    every index in 0..(if result is some(finding) { finding.index } else { tries }) {
      not failing.has(shuffled(record, seed, index, max_gap).placement)
    }
  }

  claim if succeeds and result is some(finding) {
    finding.seed == seed
      and 0 <= finding.index < tries
      and failing.has(shuffled(record, seed, finding.index, max_gap).placement)
  }

  claim if succeeds and result is some(finding) { failing.has(finding.example.placement) }
  claim if succeeds and result is some(finding) and are_within_limit(finding.changes) {
    identical(rearranged(record, finding.changes), finding.example)
  }

  claim if succeeds and result is some(finding) and are_within_limit(finding.changes) {
    every i in 0..finding.changes.size {
      not failing.has(rearranged(record, finding.changes.without(i)).placement)
    }
  }

  found = explore(record, seed, tries, max_gap, layout => not failing.has(layout.placement))
  if found is some(finding) {
    prove every edits: List<Edit> {
      if stand_for(record, finding.changes, edits)
          and are_within_limit(finding.changes)
          and Layout(record, edits) returns _ {
        rearranged(record, finding.changes) returns layout
          and identical(layout, Layout(record, edits))
      }
    } by {
      replays(record, finding.changes, edits)
    }

    prove every edits: List<Edit> {
      every i in 0..edits.size {
        if stand_for(record, finding.changes, edits)
            and are_within_limit(finding.changes)
            and Layout(record, edits.without(i)) returns _ {
          rearranged(record, finding.changes.without(i)) returns layout
            and identical(layout, Layout(record, edits.without(i)))
        }
      }
    } by {
      replays_without(record, finding.changes, edits, i)
    }
  }

  found
}

proof fn replays(record: Record, changes: List<Change>, edits: List<Edit>) {
  require stand_for(record, changes, edits),
    are_within_limit(changes),
    Layout(record, edits) returns _
  claim rearranged(record, changes) returns layout and identical(layout, Layout(record, edits))

  prove to_edits(record, changes) returns found and found == edits
}

proof fn replays_without(record: Record, changes: List<Change>, edits: List<Edit>, i: Int) {
  require stand_for(record, changes, edits), are_within_limit(changes), 0 <= i < edits.size
  require Layout(record, edits.without(i)) returns _
  claim rearranged(record, changes.without(i)) returns layout
    and identical(layout, Layout(record, edits.without(i)))

  replays(record, changes.without(i), edits.without(i))
}

// Every layout that a test is handed is a legal one, while searching, narrowing and blaming.
pub fn explore_described(
  description: Description,
  seed: Int,
  tries: Tries,
  max_gap: GapLimit,
  failing: Set<Placement>,
) -> Finding? {
  claim before any_test(layout, _) {
    if description.record() returns record and original(record) returns start {
      description.allows(layout, start)
    }
  }

  record = description.record()
  explore(record, seed, tries, max_gap, layout => {
    prove if original(record) returns start { description.allows(layout, start) } by {
      if original(record) returns start { is_allowed(description, record, layout, start) }
    }

    any_test(layout, failing)
  })
}

fn any_test(layout: Layout, failing: Set<Placement>) -> Bool { not failing.has(layout.placement) }
