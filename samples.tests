// What the other .tests files share: records, stand-ins for a user's test, and checks of the rules
// that layouts, findings and surveys have to keep.

import random
import ./assumption { Assumption }
import ./fieldshuffle { Finding, Survey, explore, original, rearranged }
import ./layout { Layout }
import ./record { Field, Record }
import ./test/helpers { is_kept, keeps_all, word_fields }

// Fields whose alignments are their sizes, as C's numbers have.
pub fn numbers(fields: [(Str, Int)]) -> List<Field> {
  fields.map(((name, size)) => Field { name, size, alignment: size })
}

// A record of `count` four-byte fields, called f0, f1 and so on.
pub fn words(count: Size, pinned: [Int] = [], known: [Assumption] = []) -> Record {
  fields = word_fields(count)
  Record(fields, pinned.map(i => fields[i].name[..]), known: known)
}

// It has 64 bytes, and the last 4 of them are padding.
pub fn connection(known: [Assumption] = []) -> Record {
  fields = numbers([("magic", 4), ("flags", 2), ("state", 1)])
    + [Field { name: "name", size: 13, alignment: 1 }]
    + numbers([
      ("id", 4),
      ("rx", 8),
      ("tx", 8),
      ("errs", 4),
      ("drops", 4),
      ("owner", 8),
      ("crc", 4),
    ])
  Record(fields, pinned: ["magic"], known: known)
}

// The record in README.md's survey, and what its test relies on.
pub fn packet(known: [Assumption] = []) -> Record {
  fields = numbers([("magic", 4), ("address", 4), ("port", 2), ("sent", 4), ("received", 4)])
  Record(fields, pinned: ["magic"], known: known)
}

pub const of_packet: List<Assumption> = [
  :order("address", "port"),
  :adjacent("sent", "received"),
  :size(20),
]

// A record of `count` fields of mixed sizes, some of which are pinned or in groups.
pub fn random_record(
  edit rng: random.Rng,
  count: Size,
  has_pins: Bool = true,
  record_alignment: Int = 1,
) -> Record {
  var fields = List.filled_by(count, i => {
    alignment = 1 << rng.below(4)
    Field { name: "f{i}", size: alignment * rng.between(1, 2), alignment }
  })

  fields[0].alignment = max(fields[0].alignment, record_alignment)

  var pinned = List<Str>(), groups = List<List<Str>>()
  for i, field in fields {
    if rng.below(8) == 0 and has_pins { pinned.push(field.name) }
    if i > 0 and rng.below(6) == 0 { groups.push([fields[i - 1].name, field.name]) }
  }

  Record(fields, pinned, groups)
}

// The fields f0 to f399, with a size, a distance and an order declared.
pub const three_known: List<Assumption> = [
  :size(1600),
  :distance("f100", "f300", 800),
  :order("f10", "f20"),
]

// The last of six words comes after each of the others.
pub fn last_of_six() -> List<Assumption> { List.filled_by(5, i => Assumption.order("f{i}", "f5")) }

// Three assumptions that are true of 30 words.
pub const around_an_order: List<Assumption> = [
  :distance("f2", "f10", 32),
  :order("f12", "f15"),
  :distance("f20", "f28", 32),
]

pub fn touch(layout: Layout, first: Str, second: Str) -> Bool {
  layout.offset(first) + layout.size_of(first) == layout.offset(second)
}

// A test with no logic to it, which fails on a share of all layouts, but not on the original.
pub fn is_lucky(layout: Layout, record: Record, salt: u8, tenths: Int) -> Bool {
  var hash = u64(salt)
  for byte in "{layout}".bytes { hash = hash *% 31 +% u64(byte) }
  var rng = random.new(hash)
  layout == original(record) or rng.below(10) >= tenths
}

// A test that works for its first runs, and then fails whatever the layout. While it works, it
// relies on what's planted.
pub data Breaking { planted: List<Assumption> = [], working: Int, runs: Int = 0 }

pub fn Breaking.run(edit self, layout: Layout) -> Bool {
  @runs += 1
  @runs <= @working and keeps_all(@planted, layout)
}

// An error of a test's own.
pub data DiskFull {}

// A generated limit for a survey's list.
pub type Limit = Int where 1 <= it <= 16

pub type Small = Int where 0 <= it <= 9
pub type Power = Int where 0 <= it <= 4
pub type Tie = free | also_free | joined | pinned | joined_and_pinned

// A generated field. `skipped` counts the aligned offsets that are left empty before it.
pub data Sketch { size: Small, power: Power, skipped: Power, tie: Tie }

// A description, in a form that the tests can read without asking the package.
pub data Sample { fields: List<Field>, offsets: List<Int>, ties: List<Tie>, size: Int }

pub fn Sample.new(sketches: [Sketch]) -> Sample {
  var sample = Sample { fields: [], offsets: [], ties: [], size: 0 }, largest = 1
  for i, sketch in sketches {
    alignment = 1 << sketch.power
    offset = sample.size.round_up(alignment) + max(sketch.skipped - 2, 0) * alignment
    sample.fields.push(Field { name: "f{i}", size: sketch.size, alignment, offset })
    sample.offsets.push(offset)
    sample.ties.push(sketch.tie)
    sample.size = offset + sketch.size
    largest = max(largest, alignment)
  }

  sample.size = sample.size.round_up(largest) + sketches.size % 3 / 2 * largest
  sample
}

pub fn Sample.is_pinned(self, i: Int) -> Bool { @ties[i] is :pinned | :joined_and_pinned }

pub fn Sample.is_joined(self, i: Int) -> Bool { i > 0 and @ties[i] is :joined | :joined_and_pinned }

pub fn Sample.record(self, known: [Assumption] = []) -> Record {
  var pinned = List<Str>(), groups = List<List<Str>>()
  for i, field in @fields {
    if @is_pinned(i) { pinned.push(field.name) }
    if @is_joined(i) { groups.push([field.name, @fields[i - 1].name]) }
  }

  Record(@fields, pinned, groups, @size, known)
}

// Checks rules 1 and 2 of NOTES.md, a byte at a time.
pub fn Sample.expect_legal(self, layout: Layout) {
  var is_used = List.filled(layout.size(), false)
  expect layout.size() >= @size
  for i, field in @fields {
    offset = layout.offset(field.name)
    expect 0 <= offset and offset + field.size <= layout.size()
    expect offset % field.alignment == 0 and layout.size() % field.alignment == 0
    if @is_pinned(i) { expect offset == @offsets[i] }
    if @is_joined(i) {
      expect offset - layout.offset(@fields[i - 1].name) == @offsets[i] - @offsets[i - 1]
    }

    for at in offset..offset + field.size {
      expect not is_used[at]
      is_used[at] = true
    }
  }
}

// A generated assumption, which `Sample.assumption` makes true of a sample.
pub data Pick { kind: Kind, first: u8, second: u8 }
pub type Kind = adjacent | distance | order | offset | size

pub fn Sample.assumption(self, pick: Pick) -> Assumption {
  if @fields.size < 2 { return :size(@size) }
  first = Int(pick.first) % (@fields.size - 1)
  apart = if pick.kind == :adjacent { 0 } else { Int(pick.second) % (@fields.size - 1 - first) }
  second = first + 1 + apart
  (a, b) = (@fields[first].name, @fields[second].name)
  distance = @offsets[second] - @offsets[first]
  match pick.kind {
    :adjacent if distance == @fields[first].size => :adjacent(a, b)
    :adjacent | :distance => :distance(a, b, distance)
    :order => :order(a, b)
    :offset => :offset(b, @offsets[second])
    :size => :size(@size)
  }
}

pub fn Sample.assumptions(self, picks: [Pick]) -> List<Assumption> {
  picks.map(pick => @assumption(pick))
}

// A generated record with known assumptions.
pub data Subject { sketches: List<Sketch>, picks: List<Pick> }

// The same with fewer fields and assumptions, for a test that takes many searches.
pub fn Subject.small(self) -> Subject {
  Subject { sketches: @sketches.first_items(12), picks: @picks.first_items(4) }
}

pub fn Subject.sample(self) -> Sample { Sample(@sketches) }

pub fn Subject.known(self) -> List<Assumption> { @sample().assumptions(@picks) }

pub fn Subject.record(self, more: [Assumption] = []) -> Record { @sample().record(@known() + more) }

// Checks rules 1 and 2 of NOTES.md, including the known assumptions.
pub fn Subject.expect_legal(self, layout: Layout) {
  sample = @sample()
  sample.expect_legal(layout)
  expect keeps_all(sample.assumptions(@picks), layout)
}

// Checks rule 4 of NOTES.md, as a user could.
pub fn expect_minimal(record: Record, finding: Finding, test: fn(Layout) -> Bool) {
  expect finding.assumptions.size == finding.changes.size
  expect not test(finding.example) and rearranged(record, finding.changes) == finding.example
  for index in 0..finding.changes.size {
    var fewer = copy finding.changes
    _ = fewer.remove(index)
    undone = rearranged(record, fewer) catch :breaks(_) { continue }
    expect test(undone)
  }
}

// Checks rules 4 and 9 of NOTES.md, as a user could. `described` takes more assumptions.
pub fn expect_sound(
  found: Survey,
  seed: Int,
  tries: Int,
  described: fn([Assumption]) -> Record,
  test: fn(Layout) -> Bool,
) {
  record = described([])
  listed = found.assumptions()
  expect Set.of(listed).size == listed.size
  for entry in found.entries {
    others = listed.filter(other => other != entry.assumption)
    expect not test(entry.example) and not is_kept(entry.assumption, entry.example)
    expect rearranged(record, entry.changes) == entry.example
    expect keeps_all(others, entry.example) or not found.is_complete
    for index in 0..entry.changes.size {
      fewer = entry.changes[..index] + entry.changes[index + 1..]
      undone = rearranged(record, fewer) catch :breaks(_) { continue }
      expect test(undone) or not keeps_all(others, undone)
    }
  }

  if not found.is_complete { return }
  var seen = Set<Text>()
  finding = explore(described(listed), seed, tries, test: layout => {
    seen.add("{layout}")
    test(layout)
  })

  expect finding is none and found.layouts == seen.size
}
