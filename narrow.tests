// Checks what narrowing asks of a user: how many runs it takes, which is rule 6 of NOTES.md, and
// how large its layouts get. The largest records are in test/large_record.stet and
// test/known_size.stet.

import random
import ./fieldshuffle { explore, original, shuffled }
import ./record { Field }
import ./samples { expect_minimal, random_record, three_known, touch, words }
import ./test/helpers { keeps_all }

test "a failure among 400 fields is narrowed in few runs, which all keep three known assumptions" {
  record = words(400, known: three_known)
  finding = explore(record, each(0..10), test: layout => {
    expect keeps_all(three_known, layout)
    touch(layout, "f200", "f201")
  }) else panic("no arrangement failed")

  expect finding.assumptions.all(named => named == :adjacent("f200", "f201"))
  expect finding.runs - finding.index <= 80
  expect_minimal(record, finding, layout => touch(layout, "f200", "f201"))
}

test "narrowing among 1,000 fields takes few runs" {
  record = words(1000)
  seed = each(0..5)
  neighbors = try explore(record, seed, test: layout => touch(layout, "f700", "f701"))
  expect neighbors.runs - neighbors.index <= 25
  order = try explore(record, seed, test: layout => layout.offset("f200") < layout.offset("f800"))
  expect order.runs - order.index <= 50
}

test "narrowing takes few runs among many pinned fields too" {
  record = words(400, List.filled_by(40, i => i * 10))
  finding = try explore(record, each(0..5), test: layout => layout.offset("f301") == 1204)
  expect finding.assumptions == [:offset("f301", 1204)] and finding.runs - finding.index <= 50
}

test "narrowing takes few runs when only hundreds of gaps together cross a limit" {
  record = words(400)
  seed = each(0..3)
  size = try explore(record, seed, test: layout => layout.size() <= 3000)
  expect size.assumptions == [:size(1600)] and size.runs - size.index <= 50
  offset = try explore(record, seed, test: layout => layout.offset("f300") < 2048)
  expect offset.assumptions == [:offset("f300", 1200)] and offset.runs - offset.index <= 60
}

test "narrowing takes few runs when only many gaps together push two fields too far apart" {
  finding = try explore(words(400), each(0..5), test: layout => {
    layout.offset("f300") - layout.offset("f100") <= 1200
  })

  expect finding.changes.size == 1 and finding.runs - finding.index <= 60
  expect finding.assumptions == [:distance("f100", "f300", 800)]
}

test "narrowing takes few runs when an assumption only matters past a limit" {
  finding = try explore(words(100), each(0..5), test: layout => {
    layout.size() <= 600 or touch(layout, "f70", "f71")
  })

  expect finding.changes.size <= 2 and finding.runs - finding.index <= 60
}

test "narrowing takes few runs when many gaps together push a field too near a pinned one" {
  record = words(200, [150])
  finding = try explore(record, each(0..10), test: layout => {
    (layout.offset("f150") - layout.offset("f50")).abs() >= 300
  })

  expect finding.changes.size <= 2 and finding.runs - finding.index <= 120
}

test "narrowing takes few runs for each change, when a failure needs three among 1,000 fields" {
  pairs = [("f100", "f101"), ("f500", "f501"), ("f900", "f901")]
  finding = try explore(words(1000), each(0..3), test: layout => {
    pairs.any(((first, second)) => touch(layout, first, second))
  })

  expect finding.changes.size == 3 and finding.runs - finding.index <= 3 * 25
}

test "narrowing tries no gap that's wider than a layout that has failed" {
  record = words(100)
  limit = each(200, 400)
  var widest_failure: Int? = none
  _ = try explore(record, each(0..5), test: layout => {
    if widest_failure is some(width) { expect layout.size() <= record.size + width }
    passes = layout.offset("f50") <= limit
    if not passes { widest_failure = max(widest_failure else 0, layout.size()) }
    passes
  })
}

test "a page-aligned field doesn't lead narrowing to a limit that no arrangement comes near" {
  fields = List.filled_by(100, i => {
    Field { name: "f{i}", size: 4, alignment: if i == 0 { 4096 } else { 4 } }
  })

  // The old code keeps the record's size in 16 bits.
  finding = try explore(Record(fields), each(0..5), test: layout => {
    layout.size() < 65_536 and layout.offset("f20") < layout.offset("f70")
  })

  expect finding.assumptions == [:order("f20", "f70")]
}

// The rest draw tests that rely on a size, an offset or a distance, among this many fields.
const count = 120

type Measure = size | offset | distance
type Demand = same | at_most | at_least

// Something that a test relies on: a measure stays the same, or within half of what it was.
data Reliance { measure: Measure, demand: Demand, first: Text, second: Text }

fn random_reliance(edit rng: random.Rng) -> Reliance {
  first = rng.below(count - 1)
  Reliance {
    measure: Measure.all[rng.below(3)],
    demand: Demand.all[rng.below(3)],
    first: "f{first}",
    second: "f{rng.between(first + 1, count - 1)}",
  }
}

fn Reliance.amount(self, layout: Layout) -> Int {
  match @measure {
    :size => layout.size()
    :offset => layout.offset(@second)
    :distance => (layout.offset(@second) - layout.offset(@first)).abs()
  }
}

fn Reliance.holds(self, layout: Layout, start: Layout) -> Bool {
  match @demand {
    :same => @amount(layout) == @amount(start)
    :at_most => @amount(layout) <= @amount(start) * 3 / 2
    :at_least => @amount(layout) >= @amount(start) / 2
  }
}

// Narrowing is a heuristic, and about 1 draw in 100 goes the long way round. Most of those need two
// fields to come close, which a single move overshoots. So this limits the share of such draws.
test "narrowing takes few runs and keeps few changes, whatever a test relies on" {
  has_pins = each(false, true)
  var findings = 0, runs = 0, long_ones = 0
  for seed in 0..200 {
    var rng = random.new(seed)
    record = random_record(edit rng, count, has_pins)
    start = original(record)
    relied = List.filled_by(rng.between(1, 2), _ => random_reliance(edit rng))
    finding = explore(record, seed, test: layout => relied.any(one => one.holds(layout, start)))
      else continue

    findings += 1
    runs += finding.runs - finding.index

    // A field may need both a move and a gap.
    if finding.changes.size > 2 * relied.size or finding.runs - finding.index > 100 * relied.size {
      long_ones += 1
    }
  }

  expect findings >= 100
  expect long_ones <= findings / 50
  expect runs <= 45 * findings
}

test "narrowing tries no layout that's far larger than the arrangement that failed" {
  seed = each(0..40)
  var rng = random.new(seed)
  record = random_record(edit rng, count, each(false, true), record_alignment: 1 << (seed % 20))
  start = original(record)
  relied = random_reliance(edit rng)
  max_gap = each(1, 16)
  var largest = 0
  finding = explore(record, seed, max_gap: max_gap, test: layout => {
    largest = max(largest, layout.size())
    relied.holds(layout, start)
  }) else return

  expect largest <= 8 * shuffled(record, seed, finding.index, max_gap).size()
}
