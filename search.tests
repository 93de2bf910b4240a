import ./fieldshuffle { explore, original, rearranged, shuffled }
import ./record { Field }
import ./samples { Sample, Sketch, Subject, expect_minimal, is_lucky, three_known, touch, words }
import ./test/helpers { is_kept, keeps_all }

test "a test that assumes nothing gets the original, and then the seed's arrangements" {
  record = words(5)
  var seen = List<Layout>()
  finding = explore(record, 9, tries: 3, max_gap: 40, test: layout => {
    seen.push(layout)
    true
  })

  expect finding is none
  expect seen == [original(record)] + [0, 1, 2].map(index => shuffled(record, 9, index, 40))
}

test "a search tries 100 arrangements, with the same gaps as shuffled, unless it's told otherwise" {
  record = words(5)
  var seen = List<Layout>()
  _ = explore(record, 9, test: layout => {
    seen.push(layout)
    true
  })

  expect seen[1..] == List.filled_by(100, index => shuffled(record, 9, index))
}

test "a failure is narrowed down to one change" {
  record = words(12)
  seed = each(0..20)
  var runs = 0
  finding = try explore(record, seed, test: layout => {
    runs += 1
    touch(layout, "f3", "f4")
  })

  expect finding.changes.size == 1 and finding.runs == runs and finding.seed == seed
  expect not touch(shuffled(record, seed, finding.index), "f3", "f4")
  expect_minimal(record, finding, layout => touch(layout, "f3", "f4"))
}

test "a failure that takes two changes keeps both" {
  record = words(12)
  finding = try explore(record, each(0..20), test: layout => {
    touch(layout, "f1", "f2") or touch(layout, "f8", "f9")
  })

  expect_minimal(record, finding, layout => touch(layout, "f1", "f2") or touch(layout, "f8", "f9"))
  expect finding.changes == [:gap_before("f9", 4), :gap_before("f2", 4)]
}

test "whatever the test, the example is minimal, and only legal layouts are tried" (
  sketches: List<Sketch>,
  seed: Int,
  salt: u8,
) {
  sample = Sample(sketches)
  record = sample.record()
  tenths = Int(salt) % 10 + 1
  finding = explore(record, seed, test: layout => {
    sample.expect_legal(layout)
    is_lucky(layout, record, salt, tenths)
  }) else return

  expect_minimal(record, finding, layout => is_lucky(layout, record, salt, tenths))
  expect explore(record, seed, test: layout => is_lucky(layout, record, salt, tenths)) == finding
}

test "whatever is declared, the example is minimal, and only layouts that keep it are tried" (
  subject: Subject,
  seed: Int,
  salt: u8,
) {
  record = subject.record()
  tenths = Int(salt) % 10 + 1
  finding = explore(record, seed, tries: 20, test: layout => {
    subject.expect_legal(layout)
    is_lucky(layout, record, salt, tenths)
  }) else return

  expect_minimal(record, finding, layout => is_lucky(layout, record, salt, tenths))
  expect subject.record(finding.assumptions) succeeds
}

test "a field between two at a known distance can leave, and that's named" {
  record = words(4, known: [:distance("f0", "f2", 8)])
  planted = Assumption.order("f1", "f2")
  finding = explore(record, each(0..10), test: layout => is_kept(planted, layout))
    else panic("no arrangement failed")
  expect finding.assumptions.all(named => named == planted)
  expect_minimal(record, finding, layout => is_kept(planted, layout))
}

test "a failure among 400 fields is narrowed in few runs, which all keep three known assumptions" {
  record = words(400, known: three_known)
  finding = explore(record, each(0..10), test: layout => {
    expect keeps_all(three_known, layout)
    touch(layout, "f200", "f201")
  }) else panic("no arrangement failed")

  expect finding.assumptions.all(named => named == :adjacent("f200", "f201"))
  expect finding.runs - finding.index <= 80
  expect_minimal(record, finding, layout => touch(layout, "f200", "f201"))
}

test "narrowing among 1,000 fields takes few runs" {
  record = words(1000)
  seed = each(0..5)
  neighbors = try explore(record, seed, test: layout => touch(layout, "f700", "f701"))
  expect neighbors.runs - neighbors.index <= 25
  order = try explore(record, seed, test: layout => layout.offset("f200") < layout.offset("f800"))
  expect order.runs - order.index <= 50
}

test "narrowing takes few runs among many pinned fields too" {
  record = words(400, List.filled_by(40, i => i * 10))
  finding = try explore(record, each(0..5), test: layout => layout.offset("f301") == 1204)
  expect finding.assumptions == [:offset("f301", 1204)] and finding.runs - finding.index <= 50
}

test "narrowing takes few runs when only hundreds of gaps together cross a limit" {
  record = words(400)
  seed = each(0..3)
  size = try explore(record, seed, test: layout => layout.size() <= 3000)
  expect size.assumptions == [:size(1600)] and size.runs - size.index <= 50
  offset = try explore(record, seed, test: layout => layout.offset("f300") < 2048)
  expect offset.assumptions == [:offset("f300", 1200)] and offset.runs - offset.index <= 60
}

test "narrowing takes few runs when only many gaps together push two fields too far apart" {
  finding = try explore(words(400), each(0..5), test: layout => {
    layout.offset("f300") - layout.offset("f100") <= 1200
  })

  expect finding.changes.size == 1 and finding.runs - finding.index <= 60
  expect finding.assumptions == [:distance("f100", "f300", 800)]
}

test "narrowing takes few runs when an assumption only matters past a limit" {
  finding = try explore(words(100), each(0..5), test: layout => {
    layout.size() <= 600 or touch(layout, "f70", "f71")
  })

  expect finding.changes.size <= 2 and finding.runs - finding.index <= 60
}

test "narrowing takes few runs when many gaps together push a field too near a pinned one" {
  record = words(200, [150])
  finding = try explore(record, each(0..10), test: layout => {
    (layout.offset("f150") - layout.offset("f50")).abs() >= 300
  })

  expect finding.changes.size <= 2 and finding.runs - finding.index <= 120
}

test "narrowing takes few runs for each change, when a failure needs three among 1,000 fields" {
  pairs = [("f100", "f101"), ("f500", "f501"), ("f900", "f901")]
  finding = try explore(words(1000), each(0..3), test: layout => {
    pairs.any(((first, second)) => touch(layout, first, second))
  })

  expect finding.changes.size == 3 and finding.runs - finding.index <= 3 * 25
}

test "narrowing tries no gap that's wider than a layout that has failed" {
  record = words(100)
  limit = each(200, 400)
  var widest_failure: Int? = none
  _ = try explore(record, each(0..5), test: layout => {
    if widest_failure is some(width) { expect layout.size() <= record.size + width }
    passes = layout.offset("f50") <= limit
    if not passes { widest_failure = max(widest_failure else 0, layout.size()) }
    passes
  })
}

test "a page-aligned field doesn't lead narrowing to a limit that no arrangement comes near" {
  fields = List.filled_by(100, i => {
    Field { name: "f{i}", size: 4, alignment: if i == 0 { 4096 } else { 4 } }
  })

  // The old code keeps the record's size in 16 bits.
  finding = try explore(Record(fields), each(0..5), test: layout => {
    layout.size() < 65_536 and layout.offset("f20") < layout.offset("f70")
  })

  expect finding.assumptions == [:order("f20", "f70")]
}
