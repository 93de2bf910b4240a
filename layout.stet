// What a test is given: where each field is in one arrangement of a record.

import ./mend { are_allowed, honors, mended }
import ./place { Edit, Placement, is_legal, is_original, place }
import ./record { Catalog, Record, is_indexed }

pub type Layout {
  internal readonly catalog: Frozen<Catalog>,
  internal readonly placement: Placement,
}
  claim is_legal(@catalog, @placement) and is_indexed(@catalog.members, @catalog.positions)

Layout is Equal

// With the type's own claims, this makes the layout a legal one for that record.
internal spec fn Layout.is_of(self, record: Record) -> Bool {
  identical(@catalog, record.catalog)
    and @placement.size >= record.size
    and honors(record, @placement)
}

// Edits that would break a known assumption are mended first.
internal fn Layout.new(record: Record, edits: [Edit]) -> Layout {
  claim result.is_of(record)
  claim if edits.is_empty() and are_allowed(record, edits) { is_original(record, result.placement) }

  unmended(record, mended(record, edits))
}

// This is apart from `Layout.new`, so that the proof of the type's claim needn't look into mending.
fn unmended(record: Record, edits: [Edit]) -> Layout {
  Layout { catalog: record.catalog, placement: place(record, edits) }
}

// The record's size in bytes, which is never less than the original's.
pub fn Layout.size(self) -> Int { @placement.size }

// Returns zeroed bytes for one record.
pub fn Layout.blank(self) -> List<u8> {
  claim result.size == @size() and every byte in result { byte == 0 }

  List.filled(@size(), u8(0))
}

// Where a field starts. This and the methods below panic if the record has no such field.
pub fn Layout.offset(self, name: Str) -> Int { @placement.offsets[@position(name)] }

pub fn Layout.size_of(self, name: Str) -> Int { @catalog.members[@position(name)].size }

// Returns a field's part of a record's bytes.
pub fn Layout.read(self, bytes: [u8], name: Str) -> [u8] {
  require bytes.size >= @size()
  claim result == bytes[@offset(name)..@offset(name) + @size_of(name)]

  (start, end) = @span(name)
  bytes[start..end]
}

// Replaces a field's part of a record's bytes.
pub fn Layout.write(self, edit bytes: [u8], name: Str, value: [u8]) {
  require bytes.size >= @size(), value.size == @size_of(name)
  claim every i, before in old bytes {
    at = i - @offset(name)
    bytes[i] == if 0 <= at < value.size { value[at] } else { before }
  }

  // Writing one field never damages another.
  claim every member in @catalog.members {
    @read(bytes, member.name)
      == if member.name == name { value } else { @read(old bytes, member.name) }
  }

  (start, end) = @span(name)
  bytes[start..end].copy_from(value)
}

fn Layout.span(self, name: Str) -> (Int, Int) {
  position = @position(name)
  start = @placement.offsets[position]
  (start, start + @catalog.members[position].size)
}

fn Layout.position(self, name: Str) -> Size {
  @catalog.positions.get(name) else panic("the record has no field called {name}")
}

// Lists the fields in memory order, as in "kind@0 length@4 (8 bytes)".
Layout is Shown {
  fn text(self) -> Text {
    var order = List.filled_by(@catalog.members.size, i => i), text = ""
    order.sort_by_int(i => @placement.offsets[i])
    for i in order {
      text.add("{@catalog.members[i].name}@{@placement.offsets[i]} ")
    }

    text + "({@size().with_noun("byte", "bytes")})"
  }
}
