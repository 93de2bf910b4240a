// Checks rule 7 of NOTES.md on drawn tests, which rely on one thing or on either of two.

import random
import ./fieldshuffle { explore, original }
import ./samples { random_record }

const count = 120

type Measure = size | offset | distance
type Demand = same | at_most | at_least

// Something that a test relies on: a measure stays the same, or within half of what it was.
data Reliance { measure: Measure, demand: Demand, first: Text, second: Text }

fn random_reliance(edit rng: random.Rng) -> Reliance {
  first = rng.below(count - 1)
  Reliance {
    measure: Measure.all[rng.below(3)],
    demand: Demand.all[rng.below(3)],
    first: "f{first}",
    second: "f{rng.between(first + 1, count - 1)}",
  }
}

fn Reliance.amount(self, layout: Layout) -> Int {
  match @measure {
    :size => layout.size()
    :offset => layout.offset(@second)
    :distance => (layout.offset(@second) - layout.offset(@first)).abs()
  }
}

fn Reliance.holds(self, layout: Layout, start: Layout) -> Bool {
  match @demand {
    :same => @amount(layout) == @amount(start)
    :at_most => @amount(layout) <= @amount(start) * 3 / 2
    :at_least => @amount(layout) >= @amount(start) / 2
  }
}

// Narrowing is a heuristic, and about 1 draw in 100 goes the long way round. Most of those need two
// fields to come close, which a single move overshoots. So this limits the share of such draws.
test "narrowing takes few runs and keeps few changes, whatever a test relies on" {
  has_pins = each(false, true)
  var findings = 0, runs = 0, long_ones = 0
  for seed in 0..200 {
    var rng = random.new(seed)
    record = random_record(edit rng, count, has_pins)
    start = original(record)
    relied = List.filled_by(rng.between(1, 2), _ => random_reliance(edit rng))
    finding = explore(record, seed, test: layout => relied.any(one => one.holds(layout, start)))
      else continue

    findings += 1
    runs += finding.runs - finding.index

    // A field may need both a move and a gap.
    if finding.changes.size > 2 * relied.size or finding.runs - finding.index > 100 * relied.size {
      long_ones += 1
    }
  }

  expect findings >= 100
  expect long_ones <= findings / 50
  expect runs <= 45 * findings
}
