// This file is only here for its proofs, and the package's users can't import it.

import ./fieldshuffle { Finding, GapLimit, Record, Tries, explore }
import ./place { Placement }

// A claim about a function that takes a test is only proved for the tests that it's given. This one
// stands for any test that goes by the layout alone, since `failing` can be any set.
pub fn explore_any_test(
  record: Record,
  seed: Int,
  tries: Tries,
  max_gap: GapLimit,
  failing: Set<Placement>,
) -> Finding? {
  claim if succeeds and result is some(finding) { failing.has(finding.example.placement) }

  explore(record, seed, tries, max_gap, layout => not failing.has(layout.placement))
}
