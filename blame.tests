// Checks which assumption is named, including rule 7 of NOTES.md, and the runs that naming takes.

import random
import ./assumption { Assumption }
import ./fieldshuffle { explore, original, shuffled, survey }
import ./samples { Kind, Sample, Sketch, Tie, numbers, random_record, words }
import ./test/helpers { is_kept, keeps_all }

fn blamed(record: Record, seed: Int, test: fn(Layout) -> Bool) -> List<Assumption> {
  finding = explore(record, seed, test: test) else panic("no arrangement failed")
  finding.assumptions
}

const every_kind: List<Assumption> = [
  :adjacent("f3", "f4"),
  :distance("f2", "f9", 28),
  :order("f3", "f8"),
  :order("f0", "f1"),
  :offset("f0", 0),
  :offset("f7", 28),
  :size(48),
]

test "each kind of assumption is named" {
  planted = each(every_kind)
  expect blamed(words(12), each(0..10), layout => is_kept(planted, layout)) == [planted]
}

test "each kind of assumption is put into words" {
  expect every_kind.map(assumption => "{assumption}") == [
    "f4 directly follows f3",
    "f9 starts 28 bytes after the start of f2",
    "f3 comes before f8",
    "f0 comes before f1",
    "f0 is at offset 0",
    "f7 is at offset 28",
    "the record's size is 48 bytes",
  ]
}

test "two groups are named by the fields that face each other" {
  fields = numbers([("a", 4), ("b", 4), ("c", 4), ("d", 4), ("e", 4)])
  record = Record(fields, groups: [["a", "b"], ["c", "d"]])
  seed = each(0..10)
  expect blamed(record, seed, layout => is_kept(:distance("a", "d", 12), layout))
    == [:adjacent("b", "c")]
  expect blamed(record, seed, layout => is_kept(:order("a", "d"), layout)) == [:order("b", "c")]
}

test "of several assumptions, a real one is named" {
  planted: List<Assumption> = [:adjacent("f1", "f2"), :adjacent("f5", "f6"), :order("f8", "f11")]
  found = blamed(words(12), each(0..30), layout => keeps_all(planted, layout))
  expect found.size == 1 and planted.has(found[0])
}

test "if either of two assumptions is enough, both are named" {
  planted: List<Assumption> = [:adjacent("f8", "f9"), :adjacent("f1", "f2")]
  expect blamed(words(12), each(0..30), layout => planted.any(one => is_kept(one, layout)))
    == planted
}

test "coming before a pinned field isn't mistaken for a fixed offset" {
  record = Record(numbers([("a", 4), ("b", 4), ("pin", 4), ("c", 4)]), pinned: ["pin"])
  planted = each(Assumption.order("b", "pin"), :offset("b", 4), :adjacent("a", "b"))
  expect blamed(record, each(0..10), layout => is_kept(planted, layout)) == [planted]
}

test "a distance between fields of mixed alignments isn't mistaken for a fixed offset" {
  var fields = numbers([("a", 1), ("b", 2), ("pin", 1), ("first", 4), ("wide", 8), ("last", 1)])
  fields[3].size = 8
  planted = Assumption.distance("first", "last", 16)
  expect blamed(Record(fields, ["pin"]), each(0..10), layout => is_kept(planted, layout))
    == [planted]
}

test "a distance across a pinned field is named by its own two ends" {
  planted = Assumption.distance("f2", "f28", 104)
  expect blamed(words(30, [15]), each(0..20), layout => is_kept(planted, layout)) == [planted]
}

test "a distance across a pinned field isn't mistaken for an offset, or an offset for it" {
  planted = each(Assumption.distance("f0", "f31", 124), :offset("f31", 124))
  expect blamed(words(60, [30]), each(0..10), layout => is_kept(planted, layout)) == [planted]
}

test "a distance across many pinned fields is named within 80 runs" {
  record = words(400, List.filled_by(50, i => i * 8))
  planted = Assumption.distance("f100", "f300", 800)
  finding = try explore(record, each(0..10), test: layout => is_kept(planted, layout))
  expect finding.assumptions == [planted] and finding.runs - finding.index <= 80
}

test "of two assumptions about a record with a pinned field, only a real one is named" {
  planted: List<Assumption> = if each(true, false) {
    [:distance("f2", "f10", 32), :distance("f20", "f28", 32)]
  } else {
    [:adjacent("f3", "f4"), :order("f18", "f25")]
  }

  found = blamed(words(30, [15]), each(0..10), layout => keeps_all(planted, layout))
  expect found.all(named => planted.has(named))
}

test "on random records, what's named means the same as what was assumed" {
  seed = each(0..100)
  var rng = random.new(seed)
  count = rng.between(3, 14)
  record = random_record(edit rng, count)
  first = rng.below(count - 1)
  (a, b) = ("f{first}", "f{rng.between(first + 1, count - 1)}")
  at = original(record).offset(b)
  planted = each(
    Assumption.distance(a, b, at - original(record).offset(a)),
    :order(a, b),
    :offset(b, at),
    :size(record.size),
  )

  layouts = List.filled_by(50, index => shuffled(record, seed, index))
  finding = explore(record, seed, tries: 50, test: layout => is_kept(planted, layout))
  expect (finding is none) == layouts.all(layout => is_kept(planted, layout))
  for named in finding?.assumptions else [] {
    expect layouts.all(layout => is_kept(named, layout) == is_kept(planted, layout))
  }
}

test "on small records, what's assumed of any two fields is named" {
  seed = each(0..1000)
  var rng = random.new(seed)
  record = random_record(edit rng, 9)
  start = original(record)
  layouts = List.filled_by(50, index => shuffled(record, seed, index))
  for second in 1..9 {
    for first in 0..second {
      (a, b) = ("f{first}", "f{second}")
      for planted in [Assumption.distance(a, b, start.offset(b) - start.offset(a)), :order(a, b)] {
        finding = explore(record, seed, test: layout => is_kept(planted, layout)) else continue
        for named in finding.assumptions {
          expect layouts.all(layout => is_kept(named, layout) == is_kept(planted, layout))
        }
      }
    }
  }
}

test "one assumption takes few runs, however many ties the pinned fields leave" {
  seed = each(0..8)
  var rng = random.new(seed)
  record = random_record(edit rng, 400)
  start = original(record)
  planted = each(
    Assumption.distance("f100", "f300", start.offset("f300") - start.offset("f100")),
    :order("f100", "f300"),
    :offset("f300", start.offset("f300")),
    :size(record.size),
  )

  finding = explore(record, seed, test: layout => is_kept(planted, layout)) else return
  expect finding.changes.size == 1 and finding.runs - finding.index <= 55
}

// A description of any kind, with padding, groups and fields that have no bytes. From none to a
// third of its fields are pinned.
fn random_sample(edit rng: random.Rng, count: Size) -> Sample {
  pins_in_30 = [0, 1, 4, 10][rng.below(4)]
  Sample(List.filled_by(count, _ => {
    tie: Tie = if rng.below(30) < pins_in_30 {
      :pinned
    } else if rng.below(6) == 0 {
      :joined
    } else {
      :free
    }

    Sketch { size: rng.below(10), power: rng.below(5), skipped: rng.below(4), tie }
  }))
}

// What a field moves with: the first field of its group, or none if it can't move.
fn Sample.anchor(self, name: Str) -> Int? {
  at = @fields.find_where(field => field.name == name) else panic("no field is called {name}")
  var first = Int(at), last = Int(at)
  while @is_joined(first) { first -= 1 }
  while last + 1 < @fields.size and @is_joined(last + 1) { last += 1 }
  for i in first..=last {
    if @is_pinned(i) { return none }
  }

  first
}

// Two distances or offsets of the original mean the same if they tie the same anchors together.
fn Sample.anchors(self, assumption: Assumption) -> Set<Int?> {
  match assumption {
    :adjacent(a, b) | :distance(a, b, _) => Set.of([@anchor(a), @anchor(b)])
    :offset(a, _) => Set.of([@anchor(a), none])
    :order(_, _) | :size(_) => Set()
  }
}

fn random_assumption(edit rng: random.Rng, kind: Kind, start: Layout, count: Int) -> Assumption {
  first = rng.below(count - 1)
  (a, b) = ("f{first}", "f{rng.between(first + 1, count - 1)}")
  match kind {
    :adjacent => :adjacent(a, "f{first + 1}")
    :distance => :distance(a, b, start.offset(b) - start.offset(a))
    :order => :order(a, b)
    :offset => :offset(b, start.offset(b))
    :size => :size(start.size())
  }
}

test "on any record, the one distance that a test relies on is named within 80 runs" {
  (count, draws) = each((3, 300), (12, 300), (60, 300), (400, 20))
  seed = each(0..draws)
  var rng = random.new(seed)
  sample = random_sample(edit rng, count)
  record = sample.record()
  planted = random_assumption(edit rng, :distance, original(record), count)
  finding = explore(record, seed, test: layout => is_kept(planted, layout)) else return

  expect finding.runs - finding.index <= 80
  for named in finding.assumptions {
    expect is_kept(named, original(record)) and sample.anchors(named) == sample.anchors(planted)
  }
}

test "on any record, a survey lists just the one distance that a test relies on" {
  (count, draws) = each((3, 300), (12, 300), (60, 100), (400, 3))
  seed = each(0..draws)
  var rng = random.new(seed)
  sample = random_sample(edit rng, count)
  record = sample.record()
  planted = random_assumption(edit rng, :distance, original(record), count)
  found = survey(record, seed, test: layout => is_kept(planted, layout))

  expect found.is_complete
  is_seen = explore(record, seed, test: layout => is_kept(planted, layout)) is not none
  expect found.assumptions().map(named => sample.anchors(named))
    == List.filled(Int(is_seen), sample.anchors(planted))
}

// Counts the searches out of 100 that blame a bystander, and the runs that they all take.
fn tally(record: Record, kinds: [Kind]) -> (Int, Int) {
  start = original(record)
  layouts = List.filled_by(100, index => shuffled(record, 0, index))
  var bystanders = 0, runs = 0
  for seed in 0..100 {
    var rng = random.new(seed)
    planted = kinds.map(kind => random_assumption(edit rng, kind, start, record.blocks.size))
    finding = explore(record, seed, test: layout => keeps_all(planted, layout)) else continue

    are_real = finding.assumptions.all(named => planted.any(one => {
      layouts.all(layout => is_kept(named, layout) == is_kept(one, layout))
    }))

    bystanders += Int(not are_real)
    runs += finding.runs - finding.index
  }

  (bystanders, runs)
}

// The limits in these two tests were measured, and may only come down. They keep a surer name for
// one distance from coming at other users' expense.
test "a test with two assumptions gets a bystander blamed no more often than it has been" {
  (kinds, limit) = each(
    ([Kind.adjacent, :adjacent], 3),
    ([Kind.adjacent, :order], 1),
    ([Kind.distance, :distance], 48),
    ([Kind.distance, :order], 23),
    ([Kind.offset, :offset], 46),
  )

  (bystanders, _) = tally(words(60, [10, 30, 45]), kinds)
  expect bystanders <= limit
}

test "a record with no pins takes no more runs than it has" {
  (kind, limit) = each((Kind.adjacent, 1583), (:distance, 2150), (:order, 2207), (:offset, 2416))
  (bystanders, runs) = tally(words(60), [kind])
  expect bystanders == 0 and runs <= limit
}
