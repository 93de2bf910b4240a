import ./assumption { Assumption }
import ./fieldshuffle { original, shuffled }
import ./layout { Layout }
import ./record { Field }
import ./samples { Subject, connection, three_known, touch, words }
import ./test/helpers { keeps_all, word_fields }

fn arrangements(record: Record, seed: Int, count: Size = 100) -> List<Layout> {
  List.filled_by(count, index => shuffled(record, seed, index))
}

fn different(layouts: [Layout]) -> Int { Set.of(layouts.map(layout => layout.placement)).size }

test "arrangements keep what's known, whatever its order and repeats" (
  subject: Subject,
  seed: Int,
) {
  layouts = arrangements(subject.record(), seed, 5)
  for layout in layouts { subject.expect_legal(layout) }

  reordered = subject.known().reversed() + subject.known().last_items(2)
  expect arrangements(subject.sample().record(reordered), seed, 5) == layouts
}

test "a known size still lets fields move" {
  layouts = arrangements(connection([:size(64)]), each(0..10))
  expect layouts.all(layout => layout.size() == 64) and different(layouts) >= 50
}

test "arrangements of 400 fields keep three known assumptions, and stay varied" {
  layouts = arrangements(words(400, known: three_known), each(0..10))
  expect layouts.all(layout => keeps_all(three_known, layout))
  expect different(layouts) >= 90
  expect layouts.any(layout => layout.offset("f100") != 400)
  expect layouts.any(layout => layout.offset("f20") - layout.offset("f10") != 40)
}

test "a record with no byte to spare stays varied, whatever its fields' sizes" {
  shapes: List<(Int, Int)> = match each(0..3) {
    0 => [(3, 1), (13, 1), (12, 4), (6, 2), (6, 2), (24, 8)].list().repeat(30)
    1 => List.filled(200, (12, 4))
    else => List.filled_by(200, i => (i * 7 % 199 + 1, 1))
  }

  fields = List.filled_by(shapes.size, i => Field {
    name: "f{i}",
    size: shapes[i].0,
    alignment: shapes[i].1,
  })

  record =
    Record(fields, pinned: ["f0", "f50", "f120"], known: [:size(fields.sum(field => field.size))])
  layouts = arrangements(record, 1)
  expect different(layouts) >= 90
  expect layouts.any(layout => not touch(layout, "f70", "f71"))
}

test "fields in a long chain of orders still part, even within a known size" {
  chain = List.filled_by(50, i => Assumption.order("f{i + 25}", "f{i + 26}"))
  layouts = arrangements(words(100, known: chain + each([], [Assumption.size(400)].list())), 1)
  expect layouts.any(layout => not touch(layout, "f50", "f51"))
}

test "where nothing can move, every arrangement is the original" {
  record = words(3, known: [:size(12), :order("f0", "f1"), :order("f1", "f2")])
  expect arrangements(record, each(0..10)).all(layout => layout == original(record))
}

// What each of these allows is counted by hand, for four words in a record with room for five.
test "known assumptions bind only what they say" {
  (known, allowed) = each(
    (Assumption.size(20), 120),
    (:order("f1", "f3"), 60),
    (:offset("f2", 8), 24),
    (:adjacent("f1", "f2"), 24),
    (:distance("f0", "f2", 8), 18),
  )

  fields = word_fields(4)
  expect different(arrangements(Record(fields, size: 20, known: [:size(20), known]), 1, 10_000))
    == allowed
}
