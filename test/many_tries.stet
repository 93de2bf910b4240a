// Checks that a survey counts the layouts that it never runs, without keeping them. It takes too
// many of them for a test that isn't optimized.

import random
import tasks
import ../fieldshuffle { Assumption, Field, Layout, Record, Survey, original, shuffled, survey }
import ./helpers { word_fields }

// Surveys a test that always passes, or a picky one that wants an order, with a limit on memory.
fn survey_within(
  memory: Int,
  record: Record,
  seed: Int,
  tries: Int,
  budget: Int,
  is_picky: Bool,
) -> Survey {
  tasks.isolated(limits: tasks.Limits { memory }, () => {
    survey(record, seed, tries, budget: budget, test: layout => {
      not is_picky or layout.offset("f1") < layout.offset("f3")
    })
  })
}

fn counts_every_try() -> Bool {
  memory = 24 << 20  // This leaves room for the rest of a program of 32 MiB.
  found =
    survey_within(memory, Record(word_fields(400)), 1, tries: 100_000, budget: 5, is_picky: false)
  Console.print("{found}")
  found.runs == 5 and found.is_stopped_by_budget and found.layouts == 100_001
}

// A survey may keep a few copies of each layout that it runs, but only some words for each other.
fn is_thrifty(seed: Int) -> Bool {
  var rng = random.new(seed)
  (count, tries, budget) = (rng.between(200, 400), 20_000, rng.between(1, 100))
  fields = word_fields(count)

  // With few fields left free, many of the tries repeat a layout.
  free = if seed % 2 == 0 { count } else { rng.between(5, 7) }
  known = List.filled(Int(seed % 3 == 0), Assumption.order("f0", "f2"))
  pinned = fields[free..].map(field => field.name[..])
  record = Record(fields, pinned, known: known)

  memory = (1 << 20) + 4 * budget * 8 * count + 128 * tries
  found = survey_within(memory, record, seed, tries, budget, is_picky: seed % 4 < 2)
  declared = Record(fields, pinned, known: known + found.assumptions())
  var seen = Set.of([offsets(original(declared), fields)])
  for index in 0..tries { seen.add(offsets(shuffled(declared, seed, index), fields)) }
  Console.print("{found.layouts} of {seen.size} layouts are counted")
  found.layouts == seen.size
}

fn offsets(layout: Layout, fields: [Field]) -> List<Int> {
  fields.map(field => layout.offset(field.name)) + [layout.size()]
}

fn main() -> u8 {
  outcomes = [counts_every_try()].list() + List.filled_by(8, is_thrifty)
  if outcomes.has(false) { 1 } else { 0 }
}
