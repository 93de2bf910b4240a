import ./fieldshuffle { explore }
import ./samples { words }

test "an order that hundreds of edits break together comes down to one move" {
  finding = explore(words(400, known: [:size(1600)]), 91, test: layout => {
    layout.offset("f10") < layout.offset("f390")
  }) else panic("no arrangement failed")

  expect finding.index == 0 and finding.runs == 42
  expect finding.changes == [:move_after("f10", "f390")]
  expect finding.assumptions == [:order("f10", "f390")]
}
