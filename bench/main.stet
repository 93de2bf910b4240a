// Times the package's own work, with tests that cost next to nothing.

import ../fieldshuffle { Field, Layout, Record, explore, original }

// Fields of mixed sizes. Every 50th is pinned, and two in every ten are a group.
fn mixed_record(count: Size) -> Record {
  fields =
    List.filled_by(count, i => Field { name: "f{i}", size: 1 << (i % 4), alignment: 1 << (i % 4) })
  var pinned = List<Str>(), groups = List<List<Str>>()
  for i, field in fields {
    if i % 50 == 0 { pinned.push(field.name) }
    if i % 10 == 9 { groups.push([fields[i - 1].name, field.name]) }
  }

  Record(fields, pinned, groups)
}

fn time_search(record: Record, tries: Int) {
  start = Clock.monotonic()
  _ = explore(record, seed: 1, tries: tries, test: layout => layout.size() > 0)
  Console.print("  {tries} arrangements pass in {Clock.monotonic() - start}")
}

fn time_narrowing(record: Record, test: fn(Layout) -> Bool) {
  start = Clock.monotonic()
  finding = explore(record, seed: 1, test: test) else panic("no arrangement failed")
  Console.print("  {finding.assumptions} in {finding.runs} runs and {Clock.monotonic() - start}")
}

fn main() {
  for count in [20, 1_000, 10_000] {
    record = mixed_record(count)
    (early, late, next) = ("f{count / 4 + 1}", "f{count * 3 / 4 + 1}", "f{count * 3 / 4 + 2}")
    start = original(record)
    distance = start.offset(next) - start.offset(late)

    Console.print("{count} fields")
    time_search(record, 20_000_000 / count)
    time_narrowing(record, layout => layout.offset(next) - layout.offset(late) == distance)
    time_narrowing(record, layout => layout.offset(early) < layout.offset(late))
    time_narrowing(record, layout => layout.offset(late) == start.offset(late))
    time_narrowing(record, layout => layout.size() == record.size)
  }
}
