// Runs the user's test, and remembers its verdicts, so that narrowing never pays for one twice.

import ./layout { Layout }
import ./mend { arrange }
import ./place { Edit, Placement }
import ./record { Record }

internal type Trials {
  internal readonly record: read Record,
  // The most times that the test may run, if there's a limit. It would be plainer for a survey to
  // wrap the test in a closure that counts. But a claim can only call a test that edits nothing, so
  // nothing could then be proved about its verdicts.
  internal readonly budget: Int?,
  // Whether the test passed, for each placement that `passes` has tried.
  internal readonly verdicts: Map<Placement, Bool> = Map(),
  internal readonly runs: Int = 0,
} where budget is not some(most) or runs <= most

// One more run was needed than the budget allows.
internal data OutOfRuns {}

internal fn Trials.new(record: Record, budget: Int? = none) -> Trials { Trials { record, budget } }

// Whether the test passed with these edits, if it has been given their placement.
internal fn Trials.verdict(self, edits: [Edit]) -> Bool? { @verdicts.get(arrange(@record, edits)) }

// The test has this verdict on the layout that these edits lead to.
internal spec fn gives<E>(
  test: fn(Layout) -> Bool fails E,
  record: Record,
  edits: [Edit],
  passed: Bool,
) -> Bool {
  opaque
  Layout(record, edits) returns _
    and test(Layout(record, edits)) returns verdict
    and verdict == passed
}

// Each verdict that's kept is the one that the test gives.
internal spec fn Trials.agrees_with<E>(self, test: fn(Layout) -> Bool fails E) -> Bool {
  every layout: Layout {
    if layout.is_of(@record) and @verdicts.get(layout.placement) is some(passed) {
      test(layout) returns verdict and verdict == passed
    }
  }
}

// No verdict has been lost or changed.
internal spec fn Trials.extends(self, earlier: Trials) -> Bool {
  identical(@record, earlier.record)
    and every placement, passed in earlier.verdicts { @verdicts.get(placement) == passed }
}

// Each call of the test since then has been counted.
internal spec fn Trials.has_counted(self, earlier: Trials) -> Bool {
  run_test.calls.size == @runs - earlier.runs
}

// Runs the test, even if its verdict is known, and doesn't keep the verdict.
internal fn Trials.run<E>(edit self, edits: [Edit], test: fn(Layout) -> Bool fails E) -> Bool
    fails E | OutOfRuns {
  claim @has_counted(old self) except [test]
  claim identical(self, Trials { ..old self, runs: old @runs + Int(old @runs != @budget) })
  claim if succeeds { gives(test, @record, edits, result) }

  if @runs == @budget { fail OutOfRuns {} }
  @runs += 1
  run_test(Layout(@record, edits), test)
}

// This is the only call of the user's test, and has a name so that claims can count it. They say
// `except [test]`, or a test couldn't run a search of its own.
internal fn run_test<E>(layout: Layout, test: fn(Layout) -> Bool fails E) -> Bool fails E {
  test(layout)
}

// Whether the test passes with these edits. It only runs if their placement is new.
internal fn Trials.passes<E>(edit self, edits: [Edit], test: fn(Layout) -> Bool fails E) -> Bool
    fails E | OutOfRuns {
  claim @has_counted(old self) except [test]
  claim @extends(old self) and @runs <= old @runs + 1
  claim if succeeds { @verdict(edits) == result }
  claim if succeeds and (old self).agrees_with(test) {
    @agrees_with(test) and gives(test, @record, edits, result)
  }

  placement = arrange(@record, edits)
  if @verdicts.get(placement) is some(passed) { return passed }
  passed = @run(edits, test)
  @verdicts[placement] = passed
  passed
}

// Runs the test, and keeps its verdict only if it passes. A pass clears all that the layout breaks,
// but if that's a lot, a failure could have any cause.
internal fn Trials.try_clearing<E>(edit self, edits: [Edit], test: fn(Layout) -> Bool fails E)
    fails E | OutOfRuns {
  claim @has_counted(old self) except [test]

  placement = arrange(@record, edits)
  if not @verdicts.has(placement) and @run(edits, test) { @verdicts[placement] = true }
}
