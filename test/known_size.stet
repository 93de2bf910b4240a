// Checks that one order takes few runs in a large record whose size is known, whatever the seed.
// That takes too many searches for a test that isn't optimized.

import random
import ../fieldshuffle { Assumption, Field, Layout, Record, explore, survey }
import ./helpers { word_fields }

data TooManyRuns {}

// Returns what a search names for a test of this order, unless that takes over `max_runs`.
fn named(record: Record, seed: Int, first: Str, second: Str, max_runs: Int) -> List<Assumption>? {
  var runs = 0
  finding = explore(record, seed, test: layout => {
    runs += 1
    if runs > max_runs { fail TooManyRuns {} }
    layout.offset(first) < layout.offset(second)
  }) catch TooManyRuns(_) {
    Console.print("{first} before {second}, with seed {seed}, takes over {max_runs} runs")
    return none
  }

  some(finding?.assumptions else [])
}

fn is_quick_on_400() -> Bool {
  record = Record(word_fields(400), known: [:size(1600)])
  found = List.filled_by(200, seed => named(record, seed, "f10", "f390", 200))
  found.all(one => one is some([_, ..]))
    and found[91] is some([only])
    and only == :order("f10", "f390")
}

fn is_quick_on_5000() -> Bool {
  named(Record(word_fields(5_000), known: [:size(20_000)]), 19, "f100", "f4990", 300)
    is some([_, ..])
}

fn is_quick_to_survey() -> Bool {
  found = survey(Record(word_fields(400)), seed: 91, test: layout => {
    layout.offset("f10") < layout.offset("f390") and layout.size() == 1600
  })

  Console.print("{found}")
  found.is_complete
    and found.assumptions() == [:order("f10", "f390"), :size(1600)]
    and found.runs <= 400
}

// The kinds of record that leave a field that's displaced little choice of where to go.
type Shape = words | spare_room | pinned | known_orders | mixed | no_padding

// Draws a record of that shape, and two of its fields that a test wants in order.
fn is_quick_on_drawn(shape: Shape, count: Size, seed: Int, max_runs: Int) -> Bool {
  var rng = random.new(seed)
  fields = List.filled_by(count, i => {
    bytes = match shape {
      :mixed => 1 << rng.below(4)
      :no_padding => [4, 2, 2, 4][i % 4]
      else => 4
    }

    Field { name: "f{i}", size: bytes, alignment: bytes }
  })

  first = rng.between(1, count - 3)
  second = rng.between(first + 1, count - 2)
  (a, b) = (fields[first].name, fields[second].name)
  size = Record(fields).size + if shape == :spare_room { 40 } else { 0 }
  var known: List<Assumption> = [:size(size)], pinned = List<Str>()
  for field in fields {
    if shape == :pinned and field.name != a and rng.below(8) == 0 { pinned.push(field.name) }
  }

  if shape == :known_orders {
    known.push(:order(a, "f{rng.between(second + 1, count - 1)}"))
    if seed % 2 == 0 { known.push(:order("f{rng.below(first)}", b)) }
  }

  named(Record(fields, pinned, size: size, known: known), seed, a, b, max_runs) is not none
}

fn main() -> u8 {
  var outcomes: List<Bool> = [is_quick_on_400(), is_quick_on_5000(), is_quick_to_survey()]
  for shape in Shape.all {
    for seed in 0..150 { outcomes.push(is_quick_on_drawn(shape, 400, seed, 200)) }
  }

  for seed in 0..10 { outcomes.push(is_quick_on_drawn(:words, 5_000, seed, 300)) }
  if outcomes.has(false) { 1 } else { 0 }
}
