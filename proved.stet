// This file is only here for its proofs, and the package's users can't import it.

part proofs/lemmas

import ./fieldshuffle {
  Assumption, Budget, Change, Field, Finding, GapLimit, Layout, ListLimit, Record, Survey,
  TestError, Tries, explore, original, rearranged, shuffled, survey,
}
import ./change { are_within_limit, stand_for, to_edits }
import ./inquiry { passes_search }
import ./mend { are_allowed }
import ./place { Edit, Placement, is_original }
import ./trials { run_test }

// What a user gives to `Record`.
pub data Description {
  fields: List<Field>,
  pinned: List<Str>,
  groups: List<List<Str>>,
  size: Int?,
  known: List<Assumption>,
}

fn Description.record(self) -> Record { Record(@fields, @pinned, @groups, @size, @known) }

// Rule 5 of NOTES.md. It only goes by the description, and by what the layout answers for a name.
// `allows` adds that things are aligned, which leaves just one value in each of these ranges.
spec fn Description.is_exactly(self, layout: Layout) -> Bool {
  end = end_before(@fields, @fields.size, layout)
  (every i, field in @fields {
    at = layout.offset(field.name)
    after = end_before(@fields, i, layout)
    if field.offset is some(given) { at == given } else { after <= at < after + field.alignment }
  })
    and if @size is some(given) {
      layout.size() == given
    } else {
      layout.size() == end or any field in @fields { layout.size() < end + field.alignment }
    }
}

spec fn end_before(fields: [Field], i: Int, layout: Layout) -> Int {
  if i == 0 { 0 } else { layout.offset(fields[i - 1].name) + fields[i - 1].size }
}

// What each assumption means, in the same terms.
spec fn is_kept(assumption: Assumption, layout: Layout) -> Bool {
  match assumption {
    :adjacent(a, b) => layout.offset(a) + layout.size_of(a) == layout.offset(b)
    :distance(a, b, bytes) => layout.offset(a) + bytes == layout.offset(b)
    :order(a, b) => layout.offset(a) + layout.size_of(a) <= layout.offset(b)
    :offset(a, at) => layout.offset(a) == at
    :size(bytes) => layout.size() == bytes
  }
}

// Rules 1 and 2 of NOTES.md, in the same terms. `start` is the original layout.
spec fn Description.allows(self, layout: Layout, start: Layout) -> Bool {
  layout.size() >= start.size()
    and (every known in @known { is_kept(known, layout) })
    and every i, field in @fields {
      at = layout.offset(field.name)
      layout.size_of(field.name) == field.size
        and 0 <= at <= layout.size() - field.size
        and field.alignment > 0
        and at % field.alignment == 0
        and layout.size() % field.alignment == 0
        and (if @pinned.has(field.name) { at == start.offset(field.name) })
        and every other in @fields[..i] {
          other_at = layout.offset(other.name)
          (at + field.size <= other_at or other_at + other.size <= at) and every group in @groups {
            if group.has(field.name) and group.has(other.name) {
              at - other_at == start.offset(field.name) - start.offset(other.name)
            }
          }
        }
    }
}

pub proof fn original_is_as_described(description: Description) {
  claim if description.record() returns record and original(record) returns start {
    description.is_exactly(start) and description.allows(start, start)
  }

  claim if description.record() returns record and original(record) returns start {
    identical(rearranged(record, []), start)
  }

  if description.record() returns record and original(record) returns start {
    finds_members(start)
    is_allowed(description, record, start, start)
  }
}

pub proof fn shuffled_is_allowed(
  description: Description,
  seed: Int,
  index: Int,
  max_gap: GapLimit,
) {
  claim if description.record() returns record
      and original(record) returns start
      and shuffled(record, seed, index, max_gap) returns layout {
    description.allows(layout, start)
  }

  if description.record() returns record
      and original(record) returns start
      and shuffled(record, seed, index, max_gap) returns layout {
    is_allowed(description, record, layout, start)
  }
}

pub proof fn rearranged_is_allowed(description: Description, changes: [Change]) {
  claim if description.record() returns record
      and original(record) returns start
      and rearranged(record, changes) returns layout {
    description.allows(layout, start)
  }

  if description.record() returns record
      and original(record) returns start
      and rearranged(record, changes) returns layout {
    is_allowed(description, record, layout, start)
  }
}

// A claim about a function that takes a test is only proved for the tests that it's given. This one
// stands for any test that goes by the layout alone, since `failing` can be any set.
pub fn explore_any_test(
  record: Record,
  seed: Int,
  tries: Tries,
  max_gap: GapLimit,
  failing: Set<Placement>,
) -> Finding? {
  // It's only refused if it fails on the original, so never as unrepeatable.
  claim if failing.has(original(record).placement) {
    fails TestError.original_fails
  } else {
    succeeds
  }

  // Rule 3: it goes through the seed's arrangements, and stops at the first one that fails.
  claim if succeeds {
    every index in 0..(if result is some(finding) { finding.index } else { tries }) {
      not failing.has(shuffled(record, seed, index, max_gap).placement)
    }
  }

  claim if succeeds and result is some(finding) {
    finding.seed == seed
      and 0 <= finding.index < tries
      and failing.has(shuffled(record, seed, finding.index, max_gap).placement)
  }

  // Rule 4, of the example and of its changes.
  claim if succeeds and result is some(finding) { failing.has(finding.example.placement) }
  claim if succeeds and result is some(finding) and are_within_limit(record, finding.changes) {
    identical(rearranged(record, finding.changes), finding.example)
  }

  // Rule 4, of undoing a change.
  claim if succeeds and result is some(finding) and are_within_limit(record, finding.changes) {
    every i in 0..finding.changes.size {
      (rearranged(record, finding.changes.without(i)) fails :breaks(known)
          and record.known.has(known))
        or not failing.has(rearranged(record, finding.changes.without(i)).placement)
    }
  }

  found = explore(record, seed, tries, max_gap, layout => not failing.has(layout.placement))
  if found is some(finding) {
    proof all_replay(record, finding.changes)
  }

  found
}

// Every layout that a test is handed is a legal one, while searching, narrowing and blaming.
pub fn explore_described(
  description: Description,
  seed: Int,
  tries: Tries,
  max_gap: GapLimit,
  failing: Set<Placement>,
) -> Finding? {
  claim before any_test(layout, _) {
    if description.record() returns record and original(record) returns start {
      description.allows(layout, start)
    }
  }

  record = description.record()
  explore(record, seed, tries, max_gap, layout => {
    proof may_be_handed(description, record, layout)
    any_test(layout, failing)
  })
}

pub fn survey_any_test(
  record: Record,
  seed: Int,
  tries: Tries,
  max_gap: GapLimit,
  limit: ListLimit,
  budget: Budget?,
  failing: Set<Placement>,
) -> Survey {
  claim if succeeds { result.entries.size <= limit }

  // Rule 10 of NOTES.md.
  claim if succeeds { result.runs == run_test.calls.size }
  claim if succeeds and budget is some(most) { run_test.calls.size <= most }

  // Rule 4, of a complete survey's examples.
  claim if succeeds and result.is_complete {
    every i, entry in result.entries {
      failing.has(entry.example.placement) and every j, other in result.entries {
        is_kept(other.assumption, entry.example) == (j != i)
      }
    }
  }

  found =
    survey(record, seed, tries, max_gap, limit, budget, layout => not failing.has(layout.placement))
  prove every entry in found.entries {
    every other in found.entries {
      if other.assumption.is_about(entry.example.catalog) {
        other.assumption.is_true_of(entry.example.catalog, entry.example.placement)
          == is_kept(other.assumption, entry.example)
      }
    }
  } by {
    // The survey's own claims speak of `is_true_of`, and this one of what a user can see.
    means_the_same(other.assumption, entry.example)
  }

  found
}

// Rule 9: after a complete survey, the same search finds nothing with its list declared.
pub fn explore_after_survey(
  record: Record,
  seed: Int,
  tries: Tries,
  max_gap: GapLimit,
  limit: ListLimit,
  budget: Budget?,
  failing: Set<Placement>,
) -> Finding? {
  claim succeeds and result is none

  found = survey(
    record,
    seed,
    tries,
    max_gap,
    limit,
    budget,
    layout => not failing.has(layout.placement),
  ) catch _ {
    return none
  }

  if not found.is_complete { return none }
  declared = record.declaring(found.assumptions())
  prove passes_search(layout => not failing.has(layout.placement), declared, seed, tries, max_gap)
  prove original(declared) returns _ and not failing.has(original(declared).placement)
  prove every index in 0..tries {
    shuffled(declared, seed, index, max_gap) returns _
      and not failing.has(shuffled(declared, seed, index, max_gap).placement)
  }

  explore_any_test(declared, seed, tries, max_gap, failing)
}

// The record in rule 9 is the one that a user gets by adding to the description's list.
pub proof fn declaring_is_describing(description: Description, more: List<Assumption>) {
  require description.known.size + more.size <= Size.max_items()
  claim if description.record() returns record
      and Record(
        description.fields,
        description.pinned,
        description.groups,
        description.size,
        description.known + more,
      ) returns described {
    identical(described, record.declaring(more))
  }
}

// Every layout that a test is handed during a survey is a legal one too.
pub fn survey_described(
  description: Description,
  seed: Int,
  tries: Tries,
  max_gap: GapLimit,
  limit: ListLimit,
  budget: Budget?,
  failing: Set<Placement>,
) -> Survey {
  claim before any_test(layout, _) {
    if description.record() returns record and original(record) returns start {
      description.allows(layout, start)
    }
  }

  record = description.record()
  survey(record, seed, tries, max_gap, limit, budget, layout => {
    proof may_be_handed(description, record, layout)
    any_test(layout, failing)
  })
}

fn any_test(layout: Layout, failing: Set<Placement>) -> Bool { not failing.has(layout.placement) }
