// A record's description, and the constraints that were declared for it.

import graph { UnionFind }
import ./assumption { Assumption }
import ./mend { are_allowed, first_broken }

// The largest record, in bytes. It leaves room to add up any number of gaps without overflow.
pub const max_size = 1 << 32

// A field of the original record. Without an offset, it goes where a C compiler would put it.
pub data Field { name: Text, size: Int, alignment: Int, offset: Int? = none }

// Why a description was refused. A case's text is the name of the field at fault.
pub type DescriptionError =
  | duplicate_field(Text)
  | unknown_field(Text)
  | negative_size(Text)
  | bad_alignment(Text)
  | misaligned(Text)
  | overlapping(Text)
  | interrupts_group(Text)
  | bad_record_size
  | too_large
  | assumes_unknown_field(Assumption, Text)
  | assumes_field_twice(Assumption)
  | untrue_assumption(Assumption)

DescriptionError is Shown {
  fn text(self) -> Text {
    match self {
      :duplicate_field(name) => "two fields are called {name}"
      :unknown_field(name) => "no field is called {name}"
      :negative_size(name) => "{name} has a negative size"
      :bad_alignment(name) => "the alignment of {name} isn't a power of two"
      :misaligned(name) => "the offset of {name} isn't a multiple of its alignment"
      :overlapping(name) =>
        "{name} starts before the record does, or before the previous field ends"
      :interrupts_group(name) => "{name} lies inside a group that it doesn't belong to"
      :bad_record_size => "the record's size has to cover its fields, and suit their alignments"
      :too_large => "a size, an offset or an alignment is over {max_size} bytes"
      :assumes_unknown_field(known, name) =>
        "it's declared that {known}, but no field is called {name}"
      :assumes_field_twice(known) => "it's declared that {known}, which names the same field twice"
      :untrue_assumption(known) => "it's declared that {known}, which isn't true of the original"
    }
  }
}

internal type Extent = Int where 0 <= it <= max_size
internal type Alignment = Int where 1 <= it <= max_size and it.is_power_of_two()

// A field that has been checked, at its original offset.
internal data Member { name: Text, offset: Extent, size: Extent, alignment: Alignment }

internal fn Member.end(self) -> Int { @offset + @size }

// What was declared about a member. `is_joined` says that it's in a group with the previous one.
internal data Ties { is_pinned: Bool = false, is_joined: Bool = false }

// The members, their constraints and their names, which all of a record's layouts share.
internal data Catalog { members: List<Member>, ties: List<Ties>, positions: Map<Text, Size> }

// The members from `first` to `last`, which move as one piece. It's a group, or a single field.
internal data Block {
  first: Size,
  last: Size,
  start: Extent,
  size: Extent,
  alignment: Alignment,
  is_pinned: Bool,
  // The bytes between it and the previous block in the original.
  padding: Size,
}

internal fn Block.end(self) -> Int { @start + @size }

// The part of its padding that alignment doesn't call for. That moves with it.
internal fn Block.lead(self) -> Int {
  claim @padding - @alignment < result <= @padding

  @padding & ~(@alignment - 1)
}

// The bytes that a block needs to itself, once it has moved by `shift`. They include the padding
// that moves with it.
internal fn Block.span(self, shift: Int) -> (Int, Int) {
  (@start + shift - (if @is_pinned { 0 } else { @lead() }), @end() + shift)
}

// The first offset from `at` on that keeps every member aligned. A group needn't start with its
// most aligned member, so it's the distance moved that has to be a multiple of the alignment.
internal fn Block.first_fit(self, at: Int) -> Int {
  require at >= 0
  claim at <= result < at + @alignment and (result - @start) % @alignment == 0
  claim if @start - @alignment < at <= @start { result == @start }

  mask = @alignment - 1
  phase = @start & mask
  ((at - phase + mask) & ~mask) + phase
}

pub type Record {
  internal readonly catalog: Frozen<Catalog>,
  internal readonly blocks: List<Block>,
  // The block that each member is in.
  internal readonly block_of: List<Size>,
  // The assumptions that were declared, as they were given.
  internal readonly known: List<Assumption> = [],
  pub readonly size: Extent,
  pub readonly alignment: Alignment,
}
  claim are_laid_out(@catalog.members) and @catalog.ties.size == @catalog.members.size
  claim is_indexed(@catalog.members, @catalog.positions)
  claim every member in @catalog.members { member.alignment <= @alignment }
  claim are_in_order(@blocks) and @block_of.size == @catalog.members.size
  claim every i, index in @block_of {
    index < @blocks.size and carries(@blocks[index], @catalog.members[i], @catalog.ties[i])
  }
  claim every i in 1..@block_of.size {
    if @catalog.ties[i].is_joined { @block_of[i] == @block_of[i - 1] }
  }
  claim know_their_ends(@blocks, @block_of)
  claim are_padded(@blocks) and end_of(@blocks) <= @size and @size % @alignment == 0

spec fn describes(fields: [Field], members: [Member]) -> Bool {
  members.size == fields.size and every i, field in fields {
    members[i].name == field.name
      and members[i].size == field.size
      and members[i].alignment == field.alignment
      and (if field.offset is some(offset) {
        members[i].offset == offset
      } else {
        is_next_multiple(members[i].offset, end_before(members, i), field.alignment)
      })
  }
}

spec fn end_before(members: [Member], i: Int) -> Int {
  if 0 < i <= members.size { members[i - 1].offset + members[i - 1].size } else { 0 }
}

internal spec fn is_next_multiple(n: Int, from: Int, step: Int) -> Bool {
  step > 0 and n % step == 0 and from <= n < from + step
}

// From any member of the group to any later one, each member is joined to the one before it.
spec fn is_held_together(group: [Str], members: [Member], ties: [Ties]) -> Bool {
  every last in 0..members.size {
    every first in 0..last {
      if group.has(members[first].name) and group.has(members[last].name) {
        every i in first + 1..last + 1 { i < ties.size and ties[i].is_joined }
      }
    }
  }
}

// Each member's name leads to its position, and no other name leads anywhere.
internal spec fn is_indexed(members: [Member], positions: Map<Text, Size>) -> Bool {
  (every i, member in members { positions.get(member.name) == i })
    and every name, i in positions { i < members.size and members[i].name == name }
}

// Each member is aligned, and ends before every later one starts.
internal spec fn are_laid_out(members: [Member]) -> Bool {
  every j, member in members {
    member.offset % member.alignment == 0
      and every i in 0..j { members[i].offset + members[i].size <= member.offset }
  }
}

internal spec fn are_in_order(blocks: [Block]) -> Bool {
  every j, block in blocks {
    every i in 0..j { blocks[i].start + blocks[i].size <= block.start }
  }
}

// Each block's padding is all that lies between it and the previous one.
internal spec fn are_padded(blocks: [Block]) -> Bool {
  every i, block in blocks {
    block.start - block.padding == if i == 0 { 0 } else { blocks[i - 1].start + blocks[i - 1].size }
  }
}

// The members that a block is named by are its own.
internal spec fn know_their_ends(blocks: [Block], block_of: [Size]) -> Bool {
  every i, block in blocks {
    block_of.get(block.first) == i and block_of.get(block.last) == i
  }
}

internal spec fn end_of(blocks: [Block]) -> Int {
  if blocks.size == 0 { 0 } else { blocks[blocks.size - 1].start + blocks[blocks.size - 1].size }
}

// The member is inside the block, and the block is bound by the member's constraints.
internal spec fn carries(block: Block, member: Member, ties: Ties) -> Bool {
  block.start <= member.offset
    and member.offset + member.size <= block.start + block.size
    and member.alignment <= block.alignment
    and (block.is_pinned or not ties.is_pinned)
}

// Describes a record. List the fields in the order that they have in memory.
// - A pinned field never leaves its offset.
// - The fields of a group have to be neighbors, and move as one piece. Groups that share a field
//   become one, and a group with a pinned field doesn't move.
// - Give `size` if the record has more padding at its end than alignment calls for.
// - Every layout keeps the `known` assumptions, which have to be true of the original.
pub fn Record.new(
  fields: [Field],
  pinned: [Str] = [],
  groups: [List<Str>] = [],
  size: Int? = none,
  known: [Assumption] = [],
) -> Record fails DescriptionError {
  claim if succeeds { result.known == known and are_allowed(result, []) }

  record = bare_record(fields, pinned, groups, size).declaring(known)
  check_known(record)
  record
}

fn check_known(record: Record) fails DescriptionError {
  claim if succeeds {
    are_allowed(record, []) returns _ and are_allowed(record, [])
  }

  untrue = first_broken(record, [])
  for assumption in record.known {
    names = assumption.fields()
    if names.first_where(name => not record.catalog.positions.has(name)) is some(name) {
      fail :assumes_unknown_field(assumption, name)
    }

    if names is [first, second] and first == second { fail :assumes_field_twice(assumption) }
    if untrue == assumption { fail :untrue_assumption(assumption) }
  }
}

// The same record, with more assumptions. They aren't checked.
internal fn Record.declaring(self, more: [Assumption]) -> Record {
  Record { ..self, known: @known + more }
}

// A record that has no known assumptions.
fn bare_record(fields: [Field], pinned: [Str], groups: [List<Str>], size: Int?) -> Record
    fails DescriptionError {
  claim if succeeds { result.known.is_empty() }
  claim if succeeds { describes(fields, result.catalog.members) }
  claim if succeeds {
    every i, field in fields { result.catalog.ties[i].is_pinned == pinned.has(field.name) }
  }

  claim if succeeds {
    every group in groups {
      is_held_together(group, result.catalog.members, result.catalog.ties)
    }
  }

  claim if succeeds {
    result.alignment == 1 or any field in fields { field.alignment == result.alignment }
  }

  claim if succeeds {
    if size is some(given) {
      result.size == given
    } else {
      is_next_multiple(
        result.size,
        end_before(result.catalog.members, fields.size),
        result.alignment,
      )
    }
  }

  members = lay_out(fields)
  positions = index_names(members)

  var ties = List.filled(members.size, Ties {})
  for at, name in pinned {
    invariant every i, member in members { ties[i].is_pinned == pinned[..at].has(member.name) }

    ties[position_of(positions, name)].is_pinned = true
  }

  var linked = UnionFind()
  for at, group in groups {
    invariant every done in groups[..at] { is_held_together(done, members, ties) }

    inside = group.map(name => position_of(positions, name)).sorted()
    prove every i, member in members {
      if group.has(member.name) { inside.has(i) }
    }

    join(edit ties, edit linked, inside)
  }

  // This waits for all of the groups, since a later one may take in an earlier one's outsider.
  for i in 1..members.size {
    if ties[i].is_joined and linked.find(i) != linked.find(i - 1) {
      fail :interrupts_group(members[i].name)
    }
  }

  alignment = members.map(member => member.alignment).max() else 1
  end = members.last()?.end() else 0
  total = size else end.round_up(alignment)
  if total < end or total % alignment != 0 { fail :bad_record_size }
  (blocks, block_of) = form_blocks(members, ties)
  Record {
    catalog: Frozen.of(Catalog { members, ties, positions }),
    blocks,
    block_of,
    size: Extent.of(total) else fail :too_large,
    alignment,
  }
}

internal fn Record.first_member(self, block: Size) -> read Member {
  @catalog.members[@blocks[block].first]
}

internal fn Record.last_member(self, block: Size) -> read Member {
  @catalog.members[@blocks[block].last]
}

// These two panic if the record has no such field.
internal fn Record.member_named(self, name: Str) -> read Member {
  from self

  @catalog.members[@catalog.positions[name]]
}

internal fn Record.block_named(self, name: Str) -> Size { @block_of[@catalog.positions[name]] }

fn lay_out(fields: [Field]) -> List<Member> fails DescriptionError {
  claim if succeeds { are_laid_out(result) and describes(fields, result) }

  var members = List<Member>(), end = 0
  for at, field in fields {
    invariant describes(fields[..at], members) and end == end_before(members, at)

    if field.size < 0 { fail :negative_size(field.name) }
    if field.size > max_size or field.alignment > max_size { fail :too_large }
    alignment = Alignment.of(field.alignment) else fail :bad_alignment(field.name)
    offset = field.offset else end.round_up(alignment)
    if offset < end { fail :overlapping(field.name) }
    if offset % alignment != 0 { fail :misaligned(field.name) }
    if offset > max_size - field.size { fail :too_large }
    members.push(Member { name: field.name, offset, size: field.size, alignment })
    end = offset + field.size
  }

  members
}

// Links a group's members, given their positions in rising order, and joins all that they span.
fn join(edit ties: [Ties], edit linked: UnionFind, inside: [Size]) {
  claim every i, before in old ties {
    ties[i].is_pinned == before.is_pinned and (ties[i].is_joined or not before.is_joined)
  }

  claim if inside.size > 0 {
    every i in inside[0] + 1..inside[inside.size - 1] + 1 { i < ties.size and ties[i].is_joined }
  }

  for at in 1..inside.size {
    _ = linked.union(inside[at - 1], inside[at])
    for i in inside[at - 1]..inside[at] { ties[i + 1].is_joined = true }
  }
}

// Returns the blocks, and the block that each member is in.
fn form_blocks(members: [Member], ties: [Ties]) -> (List<Block>, List<Size>) {
  proved require are_laid_out(members) and ties.size == members.size
  claim are_in_order(result.0) and result.1.size == members.size
  claim know_their_ends(result.0, result.1)
  claim are_padded(result.0) and end_of(result.0) == end_before(members, members.size)
  claim every i, index in result.1 {
    index < result.0.size and carries(result.0[index], members[i], ties[i])
  }

  claim every i in 1..members.size {
    if ties[i].is_joined { result.1[i] == result.1[i - 1] }
  }

  var blocks = List<Block>(), block_of = List<Size>()
  for i, member in members {
    invariant if i == 0 {
      blocks.size == 0
    } else {
      block_of[i - 1] == blocks.size - 1
        and blocks[blocks.size - 1].start + blocks[blocks.size - 1].size
          == members[i - 1].offset + members[i - 1].size
    }

    invariant every j in 1..i {
      if ties[j].is_joined { block_of[j] == block_of[j - 1] }
    }

    if ties[i].is_joined {
      edit block = blocks[blocks.size - 1]
      block.last = i
      block.size = member.end() - block.start
      block.alignment = max(block.alignment, member.alignment)
      block.is_pinned = block.is_pinned or ties[i].is_pinned
    } else {
      blocks.push(Block {
        first: i,
        last: i,
        start: member.offset,
        size: member.size,
        alignment: member.alignment,
        is_pinned: ties[i].is_pinned,
        padding: member.offset - (blocks.last()?.end() else 0),
      })
    }

    block_of.push(blocks.size - 1)
  }

  (blocks, block_of)
}

fn index_names(members: [Member]) -> Map<Text, Size> fails DescriptionError {
  claim if succeeds { is_indexed(members, result) }

  var positions = Map<Text, Size>()
  for position, member in members {
    if positions.has(member.name) { fail :duplicate_field(member.name) }
    positions[member.name] = position
  }

  positions
}

fn position_of(positions: Map<Text, Size>, name: Str) -> Size fails DescriptionError {
  positions.get(name) else fail :unknown_field(name)
}
