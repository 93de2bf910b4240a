import ./fieldshuffle { original, rearranged }
import ./record { Field }
import ./samples { Sample, Sketch, connection, numbers, words }

fn header() -> Record {
  fields = numbers([("magic", 4), ("kind", 2), ("low", 1), ("high", 1), ("sum", 4)])
  Record(fields, pinned: ["magic"], groups: [["low", "high"]])
}

test "changes name fields, and a field stands for its group" {
  expect rearranged(header(), []) == original(header())
  expect "{rearranged(header(), [:move_after("high", "sum")])}"
    == "magic@0 kind@4 sum@8 low@12 high@13 (16 bytes)"
  expect "{rearranged(header(), [:move_before("sum", "high"), :gap_before("kind", 1)])}"
    == "magic@0 kind@6 sum@8 low@12 high@13 (16 bytes)"
}

test "a field's gaps add up, and its last move is the one that counts" {
  expect rearranged(header(), [:gap_before("kind", 2), :gap_before("kind", 4)]).offset("kind") == 10
  expect rearranged(header(), [:move_after("kind", "sum"), :move_after("kind", "low")])
    == rearranged(header(), [:move_after("kind", "low")])
}

test "each change is put into words" {
  changes: List<Change> = [
    :move_before("a", "b"),
    :move_after("a", "b"),
    :gap_before("a", 1),
    :gap_at_end(8),
  ]
  expect changes.map(change => "{change}") == [
    "a moves before b",
    "a moves after b",
    "a gap of 1 byte before a",
    "a gap of 8 bytes at the end",
  ]
}

test "a change that can't be made is refused" {
  expect rearranged(header(), [:move_after("magic", "sum")]) fails :pinned("magic")
  expect rearranged(header(), [:move_before("magic", "sum")]) fails :pinned("magic")
  expect rearranged(header(), [:gap_before("magic", 4)]) fails :pinned("magic")
  expect rearranged(header(), [:move_before("sum", "knid")]) fails :unknown_field("knid")
  expect rearranged(header(), [:gap_at_end(1 << 55), :gap_at_end(1)]) fails :too_large
}

test "a refused change is put into words" {
  (change, message) = each(
    (Change.gap_before("f0", 4), "f0 is pinned, or in a group with a field that is"),
    (:gap_before("nope", 4), "no field is called nope"),
    (:gap_at_end((1 << 55) + 1), "the gaps add up to more than 36028797018963968 bytes"),
  )

  expect rearranged(words(3, [0]), [change]) fails ChangeError(why) and "{why}" == message
}

test "a gap may use up the padding of a record whose size is declared, and no more" {
  record = connection([:size(64)])
  expect original(record).offset("crc") == 56
  expect rearranged(record, [:gap_before("crc", 4)]).offset("crc") == 60
  expect rearranged(record, [:gap_before("crc", 8)]) fails :breaks(:size(64))
  expect "{ChangeError.breaks(:size(64))}"
    == "it's declared that the record's size is 64 bytes, and these changes break that"
}

test "changes are judged by the layout that they lead to together" {
  record = words(4, known: [:distance("f0", "f2", 8)])
  (move, gap) = (Change.move_after("f1", "f3"), Change.gap_before("f2", 4))
  expect rearranged(record, [each(move, gap)]) fails :breaks(:distance("f0", "f2", 8))
  expect "{rearranged(record, [move, gap])}" == "f0@0 f2@8 f3@12 f1@16 (20 bytes)"
}

test "of the assumptions that changes break, the first in the list is named" {
  broken: List<Assumption> = [:size(16), :offset("f3", 12), :adjacent("f1", "f2")]
  from = each(0..3)
  record = words(4, known: [:order("f0", "f1")] + broken[from..] + broken)
  expect rearranged(record, [:gap_before("f2", 4)]) fails :breaks(named) and named == broken[from]
}

fn lone_byte() -> Record { Record([Field { name: "a", size: 1, alignment: 1 << 32 }]) }

test "a gap counts toward the limit at its width once it's rounded up" {
  wide = (1 << 55) - (1 << 32)
  expect rearranged(lone_byte(), [:gap_at_end(wide), :gap_at_end(1)]).size()
    == (1 << 55) + (1 << 32)
  expect rearranged(lone_byte(), [:gap_at_end(wide + 1), :gap_at_end(1)]) fails :too_large
}

type Exponent = Int where 0 <= it <= 32
type Slack = Int where -2 <= it <= 2

test "gaps are refused just when their rounded widths pass the limit, and never panic" (
  powers: (Exponent, Exponent),
  drawn: List<(u8, u32)>,
  filled: u8,
  slack: Slack,
  is_huge: Bool,
) {
  // The group moves by its second field's alignment, and the record's end by the largest.
  (single, grouped) = (1 << powers.0, 1 << powers.1)
  fields = [("a", single), ("b", 1), ("c", grouped)].map(((name, alignment)) => {
    Field { name, size: 0, alignment }
  })

  record = Record(fields, groups: [["b", "c"]])
  steps = [single, grouped, max(single, grouped)]
  var gaps = drawn.map(((spot, bytes)) => (Int(spot) % 3, Int(bytes) % 5 * bytes))
  room = (1 << 55) - gaps.sum(((spot, bytes)) => bytes.round_up(steps[spot]))

  // One more gap brings the total close to the limit, or is about as wide as a gap can be.
  last = if is_huge { (1 << 56) - slack.abs() } else { room + slack }
  gaps.insert(Int(filled) % (gaps.size + 1), (Int(filled) % 3, last))
  changes = gaps.map(((spot, bytes)) => {
    if spot == 2 { Change.gap_at_end(bytes) } else { Change.gap_before(fields[spot].name, bytes) }
  })

  total = gaps.sum(((spot, bytes)) => bytes.round_up(steps[spot]))
  if total > 1 << 55 {
    expect rearranged(record, changes) fails :too_large
  } else {
    expect rearranged(record, changes).size() >= total
  }
}

// The plain version works on runs of fields, and tries each offset in turn.
data Run { fields: List<Int>, is_pinned: Bool, gap: Int = 0 }

fn runs_of(sample: Sample) -> List<Run> {
  var runs = List<Run>()
  for i in 0..sample.fields.size {
    if not sample.is_joined(i) { runs.push(Run { fields: [], is_pinned: false }) }
    edit run = runs[runs.size - 1]
    run.fields.push(i)
    if sample.is_pinned(i) { run.is_pinned = true }
  }

  runs
}

fn Run.start(self, sample: Sample) -> Int { sample.offsets[@fields[0]] }

fn Run.size(self, sample: Sample) -> Int {
  last = @fields[@fields.size - 1]
  sample.offsets[last] + sample.fields[last].size - @start(sample)
}

// The first offset from `from` on where the run's fields are aligned, and it's clear of
// `obstacles`.
fn Run.first_spot(self, sample: Sample, from: Int, obstacles: [Run]) -> Int {
  var at = from
  loop {
    shift = at - @start(sample)
    is_aligned = @fields.all(i => (sample.offsets[i] + shift) % sample.fields[i].alignment == 0)
    is_clear = obstacles.all(
      other => at + @size(sample) <= other.start(sample)
        or at >= other.start(sample) + other.size(sample)
    )
    if is_aligned and is_clear { return at }
    at += 1
  }
}

// Returns each field's offset, and then the record's size.
fn plain_layout(sample: Sample, runs: [Run], order: [Int]) -> List<Int> {
  var offsets = copy sample.offsets, end = 0
  for r in order {
    run = runs[r]
    var start = run.start(sample)
    if not run.is_pinned {
      old_end = if r == 0 { 0 } else { runs[r - 1].start(sample) + runs[r - 1].size(sample) }
      spare = start - run.first_spot(sample, old_end, [])
      from = run.first_spot(sample, end, []) + spare + run.gap
      start = run.first_spot(sample, from, runs.filter(other => other.is_pinned))
    }

    for i in run.fields { offsets[i] += start - run.start(sample) }
    end = max(end, start + run.size(sample))
  }

  var size = max(end, sample.size)
  while sample.fields.any(field => size % field.alignment != 0) { size += 1 }
  offsets + [size]
}

// What happens to one run: the run that it moves after, if any, and its gap.
data Fate { after: u8?, gap: u8 }

test "layouts agree with the plain version" (sketches: List<Sketch>, fates: List<Fate>) {
  sample = Sample(sketches)
  var runs = runs_of(sample), changes = List<Change>()

  // Each run has a pile, which starts with that run, and takes those that move after it.
  var piles = List.filled_by(runs.size, r => List.filled(1, Int(r)))
  for r, fate in fates.first_items(runs.size) {
    if runs[r].is_pinned { continue }
    name = "f{runs[r].fields[0]}"
    runs[r].gap = fate.gap
    changes.push(:gap_before(name, fate.gap))
    if fate.after is some(pick) {
      other = Int(pick) % runs.size
      piles[r].retain(each => each != r)
      piles[other].push(r)
      changes.push(:move_after(name, "f{runs[other].fields[0]}"))
    }
  }

  layout = rearranged(sample.record(), changes)
  expect sample.fields.map(field => layout.offset(field.name)) + [layout.size()]
    == plain_layout(sample, runs, piles.flat_map(pile => pile))
}
