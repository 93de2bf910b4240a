import ./samples { connection }
import ./test/helpers { word_fields }

fn field(name: Str, size: Int, alignment: Int = 1, offset: Int? = none) -> Field {
  Field { name, size, alignment, offset }
}

fn offsets(record: Record) -> List<Int> { record.catalog.members.map(member => Int(member.offset)) }

fn letters() -> List<Field> { ["a", "b", "c", "d"].map(name => field(name, 1)) }

test "fields go where a C compiler would put them" {
  record = Record([field("a", 1), field("b", 8, 8), field("c", 2, 2), field("d", 3)])
  expect offsets(record) == [0, 8, 16, 18]
  expect record.size == 24 and record.alignment == 8
}

test "offsets and a size that are given are kept" {
  record = Record([field("a", 1, offset: 3), field("b", 4, 4, 12), field("c", 1)], size: 32)
  expect offsets(record) == [3, 12, 16] and record.size == 32
}

test "a group may be listed in any order, and may repeat a name" {
  record = Record(letters(), pinned: ["d"], groups: [["c", "b", "c"], []])
  expect record.catalog.ties.map(ties => ties.is_joined) == [false, false, true, false]
  expect record.catalog.ties.map(ties => ties.is_pinned) == [false, false, false, true]
}

test "groups that share a field become one, even if each has the other's fields in between" {
  record = Record(letters(), groups: [["a", "c"], ["b", "c"]])
  expect record.catalog.ties.map(ties => ties.is_joined) == [false, true, true, false]
}

test "an original that couldn't exist is refused" {
  expect Record([field("a", 1), field("a", 1)]) fails :duplicate_field("a")
  expect Record([field("a", -1)]) fails :negative_size("a")
  expect Record([field("a", 4, each(-4, 0, 3, Int.min_value()))]) fails :bad_alignment("a")
  expect Record([field("a", 4, 4, 2)]) fails :misaligned("a")
  expect Record([field("a", 4, offset: -1)]) fails :overlapping("a")
  expect Record([field("a", 4), field("b", 1, offset: 3)]) fails :overlapping("b")
  expect Record([field("a", 8, 4)], size: each(-4, 4, 9)) fails :bad_record_size
}

test "constraints that don't fit the original are refused" {
  expect Record(letters(), pinned: ["z"]) fails :unknown_field("z")
  expect Record(letters(), groups: [["a", "z"]]) fails :unknown_field("z")
  expect Record(letters(), groups: [["a", "b", "d"]]) fails :interrupts_group("c")
}

fn refusal(fields: [Field], groups: [List<Str>] = []) -> Text? {
  _ = Record(fields, groups: groups) catch why { return "{why}" }
  none
}

test "a refused description is put into words" {
  expect refusal([field("a", 4, 4), field("a", 4, 4)]) == "two fields are called a"
  expect refusal([field("a", 4, 3)]) == "the alignment of a isn't a power of two"
  expect refusal([field("a", 4, 4, 2)]) == "the offset of a isn't a multiple of its alignment"
  expect refusal(word_fields(3), [["f0", "f2"]])
    == "f1 lies inside a group that it doesn't belong to"
}

const true_of_connection: List<Assumption> = [
  :adjacent("rx", "tx"),
  :distance("id", "crc", 36),
  :distance("tx", "rx", -8),
  :order("flags", "id"),
  :offset("crc", 56),
  :size(64),
]

test "an assumption that isn't true of the original is refused, and the error says which" {
  wrong = each(
    Assumption.order("id", "flags"),
    :size(72),
    :offset("tx", 24),
    :adjacent("tx", "rx"),
    :adjacent("id", "tx"),
    :distance("rx", "tx", -8),
    :distance("rx", "tx", Int.max_value()),
    :distance("rx", "tx", Int.min_value()),
  )

  expect connection(true_of_connection) succeeds
  expect connection(true_of_connection + [wrong, :size(0)]) fails :untrue_assumption(named)
    and named == wrong
}

test "an assumption has to name real fields, and different ones" {
  twice = each(Assumption.order("id", "id"), :distance("id", "id", 0), :adjacent("id", "id"))
  expect connection([twice]) fails :assumes_field_twice(named) and named == twice
  lost = each(Assumption.order("rx", "nope"), :adjacent("nope", "rx"), :offset("nope", 0))
  expect connection([lost]) fails :assumes_unknown_field(named, "nope") and named == lost
}

test "each refusal of an assumption is put into words" {
  errors: List<DescriptionError> = [
    :assumes_unknown_field(:order("rx", "nope"), "nope"),
    :assumes_field_twice(:order("id", "id")),
    :untrue_assumption(:size(72)),
  ]

  expect errors.map(error => "{error}") == [
    "it's declared that rx comes before nope, but no field is called nope",
    "it's declared that id comes before id, which names the same field twice",
    "it's declared that the record's size is 72 bytes, which isn't true of the original",
  ]
}

test "a record can have 4 GiB, and no more" {
  expect Record([field("a", 1 << 32, 1 << 32)]).size == 1 << 32
  expect Record([field("a", 1 << 32), field("b", 1)]) fails :too_large
  expect Record([field("a", Int.max_value())]) fails :too_large
  expect Record([field("a", 1, 1 << 62)]) fails :too_large
  expect Record([field("a", 1, offset: Int.max_value())]) fails :too_large
  expect Record([field("a", 1)], size: Int.max_value()) fails :too_large
}

test "any description is accepted or refused, without a panic" (fields: List<Field>, size: Int?) {
  _ = Record(fields, size: size) catch _ { return }
}

type Position = Int where 0 <= it <= 5

// For each of six fields, the first one that it's linked to by a chain of groups.
fn plain_leaders(groups: [List<Position>]) -> List<Int> {
  var leaders = List.filled_by(6, i => Int(i))
  for _ in 0..6 {
    for group in groups {
      least = group.map(i => leaders[i]).min() else continue
      for i in group { leaders[i] = least }
    }
  }

  leaders
}

test "groups are refused only for a real outsider, and join nothing else" (
  drawn: List<(Position, Position, Position?)>,
) {
  // More groups than this would nearly always link every field.
  groups: List<List<Position>> = drawn.first_items(4).map(((a, b, c)) => [a, b, c else a])
  fields = List.filled_by(6, i => field("f{i}", 1))
  names = groups.map(group => group.map(i => fields[i].name[..]))
  leaders = plain_leaders(groups)
  outsiders = List.filled_by(6, i => i).filter(i => {
    leaders[..i].any(leader => leader != leaders[i] and leaders[i..].has(leader))
  })

  if outsiders.first() is some(i) {
    expect Record(fields, groups: names) fails :interrupts_group(name) and name == "f{i}"
  } else {
    expect Record(fields, groups: names).catalog.ties.map(ties => ties.is_joined)
      == List.filled_by(6, i => i > 0 and leaders[i] == leaders[i - 1])
  }
}
