// The things that a test may take for granted about a layout. Each is true of the original.

import ./place { Placement, shift_of }
import ./record { Catalog, Member, Record }

// `distance` is from the start of the first field to the start of the second. If they touch, it's
// reported as `adjacent`.
pub type Assumption =
  | adjacent(Text, Text)
  | distance(Text, Text, Int)
  | order(Text, Text)
  | offset(Text, Int)
  | size(Int)

Assumption is Shown {
  fn text(self) -> Text {
    match self {
      :adjacent(first, second) => "{second} directly follows {first}"
      :distance(first, second, bytes) => {
        "{second} starts {bytes.with_noun("byte", "bytes")} after the start of {first}"
      }
      :order(first, second) => "{first} comes before {second}"
      :offset(field, at) => "{field} is at offset {at}"
      :size(bytes) => "the record's size is {bytes.with_noun("byte", "bytes")}"
    }
  }
}

internal fn Assumption.fields(self) -> List<Text> {
  match self {
    :adjacent(first, second) | :distance(first, second, _) | :order(first, second) => [
      first,
      second,
    ]
    :offset(field, _) => [field]
    :size(_) => []
  }
}

// What `holds` works out, in a form that a claim can use, since it can't panic.
internal spec fn Assumption.is_true_of(self, catalog: Catalog, placement: Placement) -> Bool {
  @is_about(catalog) and match self {
    :adjacent(a, b) => end_in(catalog, placement, a) == start_in(catalog, placement, b)
    :distance(a, b, bytes) =>
      start_in(catalog, placement, a) + bytes == start_in(catalog, placement, b)
    :order(a, b) => end_in(catalog, placement, a) <= start_in(catalog, placement, b)
    :offset(a, at) => start_in(catalog, placement, a) == at
    :size(bytes) => placement.size == bytes
  }
}

// The fields that it names are real.
internal spec fn Assumption.is_about(self, catalog: Catalog) -> Bool {
  match self {
    :adjacent(a, b) | :distance(a, b, _) | :order(a, b) =>
      catalog.positions.has(a) and catalog.positions.has(b)
    :offset(a, _) => catalog.positions.has(a)
    :size(_) => true
  }
}

spec fn start_in(catalog: Catalog, placement: Placement, name: Str) -> Int {
  placement.offsets.get(catalog.positions.get(name) else 0) else 0
}

spec fn end_in(catalog: Catalog, placement: Placement, name: Str) -> Int {
  start_in(catalog, placement, name)
    + (catalog.members.get(catalog.positions.get(name) else 0)?.size else 0)
}

// One that names a field that isn't there never holds.
internal fn Assumption.holds(self, catalog: Catalog, placement: Placement) -> Bool {
  claim result == @is_true_of(catalog, placement)

  match self {
    :adjacent(first, second) => room_between(catalog, placement, first, second) == 0
    :distance(first, second, bytes) => {
      a = catalog.positions.get(first) else return false
      b = catalog.positions.get(second) else return false
      placement.offsets[b] - placement.offsets[a] == bytes
    }
    :order(first, second) => {
      room_between(catalog, placement, first, second) is some(room) and room >= 0
    }
    :offset(field, at) => catalog.positions.get(field) is some(a) and placement.offsets[a] == at
    :size(bytes) => placement.size == bytes
  }
}

// The bytes from the end of one field to the start of another.
fn room_between(catalog: Catalog, placement: Placement, first: Str, second: Str) -> Int? {
  (a, b) = (try catalog.positions.get(first), try catalog.positions.get(second))
  placement.offsets[b] - placement.offsets[a] - catalog.members[a].size
}

// An assumption about blocks, by their positions. A group's fields move together, so no test could
// tell a fact about one of them from the same fact about another.
internal type Fact = distance(Size, Size) | order(Size, Size) | offset(Size) | size

internal inline fn Fact.holds(self, record: Record, placement: Placement) -> Bool {
  match self {
    :distance(a, b) => shift_of(record, placement, a) == shift_of(record, placement, b)
    :order(a, b) => {
      record.blocks[a].end() + shift_of(record, placement, a)
        <= record.blocks[b].start + shift_of(record, placement, b)
    }
    :offset(a) => shift_of(record, placement, a) == 0
    :size => placement.size == record.size
  }
}

internal fn Fact.blocks(self) -> List<Size> {
  match self {
    :distance(a, b) | :order(a, b) => [a, b]
    :offset(a) => [a]
    :size => []
  }
}

// Facts are listed by their first block and then their second, with the size last.
internal fn Fact.sort_key(self) -> (Bool, List<Size>, Bool) {
  (self == :size, @blocks(), self is :order(_, _))
}

// An offset is a distance too, from the record's start or from any pinned block.
internal fn Fact.is_distance(self) -> Bool { self is :distance(_, _) | :offset(_) }

internal fn Fact.named(self, record: Record) -> Assumption {
  claim result.is_about(record.catalog)

  match self {
    :distance(a, b) => spacing(record.last_member(a), record.first_member(b))
    :order(a, b) => :order(record.last_member(a).name, record.first_member(b).name)
    :offset(a) => :offset(record.first_member(a).name, record.blocks[a].start)
    :size => :size(record.size)
  }
}

fn spacing(first: Member, second: Member) -> Assumption {
  if first.end() == second.offset { return :adjacent(first.name, second.name) }
  :distance(first.name, second.name, second.offset - first.offset)
}

// Visits every fact about a record, the simplest first.
internal inline fn each_fact(record: Record, visit: fn(Fact)) {
  blocks = record.blocks
  visit(:size)
  for a in 0..blocks.size { visit(:offset(a)) }
  for apart in 1..blocks.size {
    for a in 0..blocks.size - apart {
      b = a + apart
      visit(:order(a, b))

      // A distance from a pinned block says the same as an offset.
      if not blocks[a].is_pinned and not blocks[b].is_pinned { visit(:distance(a, b)) }
    }
  }
}
