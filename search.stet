// Looks for an arrangement that fails a test, and narrows it down.

import ./assumption { Assumption }
import ./blame { blame, clear_suspects }
import ./change { Change, stand_for, to_changes }
import ./layout { Layout }
import ./mend { are_allowed }
import ./narrow { is_minimal, narrow, repeats }
import ./place { Edit }
import ./record { Record }
import ./shuffle { GapLimit, shuffled_edits }
import ./trials { OutOfRuns, Trials, gives }

pub data Finding {
  // The first arrangement that failed is `shuffled(record, seed, index, max_gap)`.
  seed: Int,
  index: Int,
  // What's left of it after narrowing. This fails the test, and equals
  // `rearranged(record, changes)`.
  example: Layout,
  // The test passes if any one of these is left out, unless that breaks a known assumption.
  changes: List<Change>,
  // The likeliest assumption behind each of those changes, in the same order.
  assumptions: List<Assumption>,
  // How many times the test ran in all.
  runs: Int,
}

Finding is Shown {
  fn text(self) -> Text {
    var text = "Arrangement {@index} of seed {@seed} fails. After {@runs} runs, it comes down to:"
    for index, change in @changes {
      text.add("\n- {change}, so the code may assume that {@assumptions[index]}")
    }

    text + "\nFailing layout: {@example}"
  }
}

// Why a test's failure can't be blamed on an arrangement.
pub type TestError = original_fails | unrepeatable

TestError is Shown {
  fn text(self) -> Text {
    match self {
      :original_fails => "the test fails on the original layout"
      :unrepeatable => "the test both passed and failed on the same layout"
    }
  }
}

internal fn find<E>(
  record: Record,
  seed: Int,
  tries: Int,
  max_gap: GapLimit,
  test: fn(Layout) -> Bool fails E,
) -> Finding? fails E | TestError {
  claim if succeeds and result is some(finding) {
    any edits: List<Edit> {
      stand_for(record, finding.changes, edits)
        and is_minimal(test, record, edits)
        and are_allowed(record, edits) returns _
        and are_allowed(record, edits)
        and Layout(record, edits) returns _
        and identical(finding.example, Layout(record, edits))
    }
  }

  claim if succeeds {
    gives(test, record, [], true)
      and every index in 0..(if result is some(finding) { finding.index } else { tries }) {
        shuffled_edits(record, seed, index, max_gap) returns _
          and gives(test, record, shuffled_edits(record, seed, index, max_gap), true)
      }
  }

  claim if succeeds and result is some(finding) {
    finding.seed == seed
      and 0 <= finding.index < tries
      and gives(test, record, shuffled_edits(record, seed, finding.index, max_gap), false)
  }

  // A test that goes by the layout alone, and has no errors of its own, is never unrepeatable.
  claim if fails TestError(why) and every layout: Layout { test(layout) returns _ } {
    why == :original_fails and gives(test, record, [], false)
  }

  // These trials have no budget, but narrowing and blaming serve a survey too, so they list
  // `OutOfRuns`. `Trials` says why a survey can't keep that to itself.
  var trials = Trials(record)
  {
    if not trials.passes([], test) { fail TestError.original_fails }

    for index in 0..tries {
      invariant trials.agrees_with(test) and every earlier in 0..index {
        shuffled_edits(record, seed, earlier, max_gap) returns _
          and gives(test, record, shuffled_edits(record, seed, earlier, max_gap), true)
      }

      // These verdicts aren't kept, so that a long search takes no more memory than a short one.
      edits = shuffled_edits(record, seed, index, max_gap)
      if trials.run(edits, test) { continue }

      if trials.passes(edits, test) { fail TestError.unrepeatable }
      narrowed = narrow(edit trials, edits, test)
      if not repeats(edit trials, narrowed, test) { fail TestError.unrepeatable }
      clear_suspects(edit trials, seed, max_gap, test)
      facts = blame(edit trials, narrowed, test)

      // A test that has broken fails on every layout from then on, so this has to be the last run.
      if not trials.run([], test) { fail TestError.unrepeatable }
      return Finding {
        seed,
        index,
        example: Layout(record, narrowed),
        changes: to_changes(record, narrowed),
        assumptions: facts.map(fact => fact.named(record)),
        runs: trials.runs,
      }
    }

    none
  } catch OutOfRuns(_) {
    panic("a search has no budget")
  }
}
