import ./layout { Layout }
import ./place { place, shift_of }
import ./restate { restate }
import ./samples { Subject, words }
import ./unit { units_of }

fn settled(record: Record, wanted: [Int]) -> Text {
  "{Layout(record, restate(record, settle(record, units_of(record), wanted)))}"
}

test "a unit that's wanted where another is, or past a known size, takes the nearest free spot" {
  expect settled(words(4, known: [:distance("f0", "f2", 8)]), [0, 4, 4])
    == "f0@0 f1@4 f2@8 f3@16 (20 bytes)"
  expect settled(words(4, known: [:size(16)]), [0, 4, 4, 4]) == "f0@0 f3@4 f1@8 f2@12 (16 bytes)"
}

test "a unit that fits nowhere goes home, and evicts what's in its way" {
  expect settled(words(3, known: [:size(12), :order("f0", "f1")]), [8, 0, 0])
    == "f0@0 f1@4 f2@8 (12 bytes)"
}

test "wherever units are wanted, they get spots that keep every assumption" (
  subject: Subject,
  wishes: List<i8>,
) {
  record = subject.record()
  units = units_of(record)
  shifts = settle(record, units, List.filled_by(units.size, i => Int(wishes.get(i) else 0)))
  layout = Layout(record, restate(record, shifts))

  subject.expect_legal(layout)
  expect List.filled_by(shifts.size, index => shift_of(record, layout.placement, index)) == shifts
}

test "a unit that's sent home only disturbs the one that's in its way" {
  record = words(4, known: [:size(16)])
  shifts = send_home(record, units_of(record), [8, 8, -4, -12], 1)
  expect "{Layout(record, restate(record, shifts))}" == "f0@0 f2@4 f3@8 f1@12 (16 bytes)"
}

test "the units that are sent home stay there, and the rest still keep every assumption" (
  subject: Subject,
  wishes: List<i8>,
  sent: u8,
) {
  record = subject.record()
  units = units_of(record)
  count = Int(sent) % (units.size + 1)
  away = settle(record, units, List.filled_by(units.size, i => Int(wishes.get(i) else 0)))
  shifts = send_home(record, units, away, count)
  layout = Layout(record, restate(record, shifts))

  expect List.filled_by(shifts.size, index => shift_of(record, layout.placement, index)) == shifts
  expect units[..count].all(unit => unit.blocks.all(block => shifts[block] == 0))
}
