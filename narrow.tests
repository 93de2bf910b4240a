// Checks what narrowing asks of a user, on drawn tests that rely on a size, an offset or a
// distance.

import random
import ./fieldshuffle { explore, original, shuffled }
import ./samples { random_record }

const count = 120

type Measure = size | offset | distance
type Demand = same | at_most | at_least

// Something that a test relies on: a measure stays the same, or within half of what it was.
data Reliance { measure: Measure, demand: Demand, first: Text, second: Text }

fn random_reliance(edit rng: random.Rng) -> Reliance {
  first = rng.below(count - 1)
  Reliance {
    measure: Measure.all[rng.below(3)],
    demand: Demand.all[rng.below(3)],
    first: "f{first}",
    second: "f{rng.between(first + 1, count - 1)}",
  }
}

fn Reliance.amount(self, layout: Layout) -> Int {
  match @measure {
    :size => layout.size()
    :offset => layout.offset(@second)
    :distance => (layout.offset(@second) - layout.offset(@first)).abs()
  }
}

fn Reliance.holds(self, layout: Layout, start: Layout) -> Bool {
  match @demand {
    :same => @amount(layout) == @amount(start)
    :at_most => @amount(layout) <= @amount(start) * 3 / 2
    :at_least => @amount(layout) >= @amount(start) / 2
  }
}

// Narrowing is a heuristic, and about 1 draw in 100 goes the long way round. Most of those need two
// fields to come close, which a single move overshoots. So this limits the share of such draws.
test "narrowing takes few runs and keeps few changes, whatever a test relies on" {
  has_pins = each(false, true)
  var findings = 0, runs = 0, long_ones = 0
  for seed in 0..200 {
    var rng = random.new(seed)
    record = random_record(edit rng, count, has_pins)
    start = original(record)
    relied = List.filled_by(rng.between(1, 2), _ => random_reliance(edit rng))
    finding = explore(record, seed, test: layout => relied.any(one => one.holds(layout, start)))
      else continue

    findings += 1
    runs += finding.runs - finding.index

    // A field may need both a move and a gap.
    if finding.changes.size > 2 * relied.size or finding.runs - finding.index > 100 * relied.size {
      long_ones += 1
    }
  }

  expect findings >= 100
  expect long_ones <= findings / 50
  expect runs <= 45 * findings
}

test "narrowing tries no layout that's far larger than the arrangement that failed" {
  seed = each(0..40)
  var rng = random.new(seed)
  record = random_record(edit rng, count, each(false, true), record_alignment: 1 << (seed % 20))
  start = original(record)
  relied = random_reliance(edit rng)
  max_gap = each(1, 16)
  var largest = 0
  finding = explore(record, seed, max_gap: max_gap, test: layout => {
    largest = max(largest, layout.size())
    relied.holds(layout, start)
  }) else return

  expect largest <= 8 * shuffled(record, seed, finding.index, max_gap).size()
}
