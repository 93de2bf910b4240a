// Finds each unit a spot that keeps the known assumptions, as near as it can to where it's wanted.
//
// That's a packing problem, but one answer is always at hand: the original. So a unit that fits
// nowhere goes home to its original spot, and evicts whatever is in its way. Two units that are
// both at home never clash, so each goes home at most once, and this always ends with an answer.

import ./record { Record }
import ./unit { Unit, has_known_size }

// The span that one of a unit's blocks has taken.
data Spot { from: Int, to: Int, unit: Size }

type Floor {
  record: read Record,
  units: [Unit],
  is_bounded: Bool,
  // How far each unit has moved, once it has a spot.
  shifts: List<Int?>,
  // These never overlap, and are in rising order.
  spots: List<Spot> = [],
}

// Takes how far each unit would like to move, and returns how far each block does.
internal fn settle(record: Record, units: [Unit], wanted: [Int]) -> List<Int> {
  Floor(record, units, wanted).block_shifts()
}

// Given how far each block has moved, sends the first `count` units home, and returns the same of
// what's left. They go one at a time, and each only disturbs those that are in its way.
internal fn send_home(record: Record, units: [Unit], shifts: [Int], count: Size) -> List<Int> {
  var floor = Floor(record, units, units.map(unit => shifts[unit.blocks[0]]))
  at_home = List.filled(units.size, 0)
  for unit in 0..count {
    if floor.shifts[unit] == 0 { continue }
    floor.spots.retain(spot => spot.unit != unit)
    evicted = floor.evict_for(unit)
    floor.put(unit, 0)
    floor.rehouse(evicted, at_home)
  }

  floor.block_shifts()
}

// Gives every unit a spot.
fn Floor.new(record: Record, units: [Unit], wanted: [Int]) -> Floor {
  var floor = Floor {
    record,
    units,
    is_bounded: has_known_size(record),
    shifts: List.filled(units.size, none),
  }

  queue = List
    .filled_by(units.size, unit => Size(unit))
    .sorted_by(unit => rank(units[unit], wanted[unit]))

  // Those that can have just what they want go first, so that one clash doesn't lead to another.
  var displaced = List<Size>()
  for unit in queue {
    shift = if units[unit].is_fixed { 0 } else { wanted[unit].round_up(units[unit].alignment) }
    if floor.fits(unit, shift) { floor.put(unit, shift) } else { displaced.push(unit) }
  }

  floor.rehouse(displaced, wanted)
  floor
}

// Finds these units a spot each, and then any that they evict.
fn Floor.rehouse(edit self, displaced: [Size], wanted: [Int]) {
  var waiting = Deque<Size>()
  for unit in displaced { waiting.push_back(unit) }
  while waiting.pop_front() is some(unit) {
    shift = @nearest(unit, wanted[unit])
    if shift is none {
      for other in @evict_for(unit) { waiting.push_back(other) }
    }

    @put(unit, shift else 0)
  }
}

fn Floor.block_shifts(self) -> List<Int> {
  var shifts = List.filled(@record.blocks.size, 0)
  for index, unit in @units {
    for block in unit.blocks {
      shifts[block] = @shifts[index] else panic("a unit has no spot")
    }
  }

  shifts
}

// The units that are hardest to fit come first. Among equals, one that wants to move may take the
// home of one that doesn't.
fn rank(unit: Unit, wanted: Int) -> (Bool, Bool, Int, Bool) {
  is_loose = unit.blocks.size == 1 and unit.earlier.is_empty() and unit.later.is_empty()
  (not unit.is_fixed, is_loose, -unit.bytes, wanted == 0)
}

fn Floor.fits(self, unit: Size, shift: Int) -> Bool {
  (low, high) = @bounds(unit)
  low <= shift <= high and @slide(unit, shift, :up, 0) is not none
}

// The shift that fits a unit and is nearest to `wanted`, if any does.
fn Floor.nearest(self, unit: Size, wanted: Int) -> Int? {
  (low, high) = @bounds(unit)
  if low > high { return none }
  aim = wanted.round_up(@units[unit].alignment).clamp(low, high)
  above = @slide(unit, aim, :up, high - aim) else return @slide(unit, aim, :down, aim - low)
  @slide(unit, aim, :down, min(above - aim, aim - low)) else above
}

// This is beyond any shift that's tried, and is a multiple of every alignment.
const unbounded = 1 << 60

// The least and the greatest aligned shifts that keep a unit in the record, and in its order with
// the units that have spots.
fn Floor.bounds(self, index: Size) -> (Int, Int) {
  unit = @units[index]
  var low = -@record.blocks[unit.blocks[0]].span(0).0, high = unbounded
  if @is_bounded {
    high = @record.size - @record.blocks[unit.blocks[unit.blocks.size - 1]].end()
  }

  for limit in unit.earlier {
    if @shifts[limit.unit] is some(shift) { low = max(low, shift - limit.room) }
  }

  for limit in unit.later {
    if @shifts[limit.unit] is some(shift) { high = min(high, shift + limit.room) }
  }

  (low.round_up(unit.alignment), high - high.floor_mod(unit.alignment))
}

type Way = up | down

// Slides a unit along from `start`, by at most `reach`, until it's clear of every spot.
fn Floor.slide(self, index: Size, start: Int, way: Way, reach: Int) -> Int? {
  unit = @units[index]
  var shift = start, clear = 0, turn = 0
  while clear < unit.blocks.size {
    span = @record.blocks[unit.blocks[turn]].span(shift)
    steps = @clearance(span, unit.alignment, way, reach - (shift - start).abs())
    shift += if way == :up { steps } else { -steps }
    if (shift - start).abs() > reach { return none }
    clear = if steps == 0 { clear + 1 } else { 1 }
    turn = (turn + 1) % unit.blocks.size
  }

  shift
}

// How far a span has to go to be clear of every spot. It stops looking once that's past `reach`.
fn Floor.clearance(self, span: (Int, Int), alignment: Int, way: Way, reach: Int) -> Int {
  (from, to) = span
  var steps = 0
  if way == :up {
    for spot in @spots[@spots.partition_point(spot => spot.to <= from)..] {
      if spot.from >= to + steps or steps > reach { break }
      steps = (spot.to - from).round_up(alignment)
    }
  } else {
    for spot in reverse @spots[..@spots.partition_point(spot => spot.from < to)] {
      if spot.to <= from - steps or steps > reach { break }
      steps = (to - spot.from).round_up(alignment)
    }
  }

  steps
}

fn Floor.put(edit self, unit: Size, shift: Int) {
  @shifts[unit] = shift
  for block in @units[unit].blocks {
    (from, to) = @record.blocks[block].span(shift)
    at = @spots.partition_point(spot => (spot.from, spot.to) < (from, to))
    @spots.insert(at, Spot { from, to, unit })
  }
}

// Takes away the spots of the units that keep this one from going home, and returns those units.
fn Floor.evict_for(edit self, index: Size) -> List<Size> {
  unit = @units[index]
  var evicted = List<Size>()
  for block in unit.blocks {
    (from, to) = @record.blocks[block].span(0)
    for spot in @spots[@spots.partition_point(spot => spot.to <= from)..] {
      if spot.from >= to { break }
      evicted.push(spot.unit)
    }
  }

  for limit in unit.earlier {
    if @shifts[limit.unit] is some(shift) and shift > limit.room { evicted.push(limit.unit) }
  }

  for limit in unit.later {
    if @shifts[limit.unit] is some(shift) and -shift > limit.room { evicted.push(limit.unit) }
  }

  evicted.sort()
  evicted.dedup()
  for other in evicted { @shifts[other] = none }
  @spots.retain(spot => @shifts[spot.unit] is not none)
  evicted
}
