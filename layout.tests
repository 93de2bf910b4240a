import sim
import tasks
import ./record { Field }

fn swapped() -> Layout {
  record = Record([
    Field { name: "kind", size: 1, alignment: 1 },
    Field { name: "length", size: 2, alignment: 2 },
  ])

  Layout(record, [:move(1, 0), :gap(0, 2)])
}

test "a field is written and read at its offset in this layout" {
  layout = swapped()
  var bytes = layout.blank()
  layout.write(edit bytes, "kind", [7])
  layout.write(edit bytes, "length", [1, 2])
  expect bytes == [1, 2, 0, 0, 7, 0]
  expect layout.read(bytes, "length") == [1, 2]
  expect layout.offset("kind") == 4 and layout.size_of("kind") == 1
}

test "a layout is shown in memory order" { expect "{swapped()}" == "length@0 kind@4 (6 bytes)" }

test "a misspelled name or a value of the wrong size panics" {
  sim.allow_panics(2)
  expect tasks.isolated(() => swapped().offset("knid")) fails tasks.StopReport { .. }
  expect tasks.isolated(() => {
    var bytes = swapped().blank()
    swapped().write(edit bytes, "length", [1])
  }) fails tasks.StopReport { .. }
}
