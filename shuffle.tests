import ./fieldshuffle { shuffled }
import ./record { Field }
import ./samples { Sample, Sketch, numbers, words }

const names: List<Text> = ["a", "b", "c", "d"]

fn four_fields() -> Record { Record(numbers([("a", 1), ("b", 4), ("c", 2), ("d", 8)])) }

test "every arrangement is legal" (sketches: List<Sketch>, seed: Int, index: Int, gap: u8) {
  sample = Sample(sketches)
  sample.expect_legal(shuffled(sample.record(), seed, index, Int(gap) + 1))
}

test "the same seed gives the same arrangements" (sketches: List<Sketch>, seed: Int, index: Int) {
  first = shuffled(Sample(sketches).record(), seed, index)
  _ = shuffled(Sample(sketches).record(), 1, 1)
  expect shuffled(Sample(sketches).record(), seed, index) == first
}

test "a seed's arrangements don't change from one version to the next" {
  expect [0, 1, 2].map(index => "{shuffled(four_fields(), 7, index)}") == [
    "a@2 b@4 c@18 d@24 (32 bytes)",
    "c@0 d@24 a@32 b@36 (40 bytes)",
    "c@0 a@6 d@8 b@16 (32 bytes)",
  ]
}

test "nor do they for a record with pins and groups" {
  fields = numbers([("a", 1), ("pin", 4), ("low", 1), ("high", 2), ("b", 8), ("c", 2)])
  record = Record(fields, pinned: ["pin"], groups: [["low", "high"]])
  expect List.filled_by(6, index => "{shuffled(record, 7, index)}") == [
    "a@2 pin@4 low@8 high@10 b@32 c@40 (48 bytes)",
    "pin@4 a@8 b@16 c@38 low@40 high@42 (48 bytes)",
    "pin@4 b@8 low@16 high@18 a@24 c@26 (40 bytes)",
    "pin@4 low@8 high@10 c@16 b@24 a@42 (64 bytes)",
    "pin@4 low@14 high@16 b@24 c@44 a@46 (48 bytes)",
    "pin@4 low@16 high@18 b@24 c@32 a@47 (48 bytes)",
  ]
}

test "nor do they for a record with known assumptions" {
  record = words(6, known: [:size(24), :order("f1", "f4")])
  expect List.filled_by(3, index => "{shuffled(record, 7, index)}") == [
    "f1@0 f3@4 f0@8 f2@12 f5@16 f4@20 (24 bytes)",
    "f5@0 f3@4 f1@8 f0@12 f4@16 f2@20 (24 bytes)",
    "f3@0 f1@4 f2@8 f5@12 f4@16 f0@20 (24 bytes)",
  ]
}

test "another seed gives other arrangements" {
  record = four_fields()
  expect List.filled_by(100, i => i).count(i => shuffled(record, 1, i) == shuffled(record, 2, i))
    < 10
}

test "every order of four fields comes up" {
  record = four_fields()
  var orders = Set<Text>()
  for index in 0..500 {
    layout = shuffled(record, 1, index)
    orders.add(names.sorted_by(name => layout.offset(name)).join(""))
  }

  expect orders.size == 24
}

test "every gap up to the limit comes up, and no wider one" {
  record = Record(numbers([("a", 1)]))
  offsets = List.filled_by(200, index => shuffled(record, 1, index, max_gap: 5).offset("a"))
  expect Set.of(offsets) == Set.of([0, 1, 2, 3, 4, 5])
}

test "gaps go up to 16 bytes unless another limit is given" {
  record = Record(numbers([("a", 1)]))
  expect List.filled_by(500, index => shuffled(record, 1, index).offset("a")).max() == 16
}

test "a field can move into a hole before a pinned one" {
  fields = [
    Field { name: "pin", size: 4, alignment: 4, offset: 4 },
    Field { name: "a", size: 4, alignment: 4 },
  ]

  record = Record(fields, pinned: ["pin"])
  expect List.filled_by(50, index => shuffled(record, 1, index).offset("a")).has(0)
}
