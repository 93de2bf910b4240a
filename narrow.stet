// Drops the edits that a failure doesn't need.

import ./layout { Layout }
import ./place { Edit }
import ./trials { Trials }

internal fn without(edits: [Edit], index: Int) -> List<Edit> { edits[..index] + edits[index + 1..] }

// Given that `kept` passes, but fails after all of `edits`, returns how many of them it takes. The
// last of those is a culprit, since the test passes without it.
internal fn failing_prefix<E>(
  edit trials: Trials,
  edits: [Edit],
  kept: [Edit],
  test: fn(Layout) -> Bool fails E,
) -> Size fails E {
  var passing = 0, failing = edits.size
  while failing - passing > 1 {
    middle = (passing + failing) / 2
    if trials.passes(edits[..middle] + kept, test) { passing = middle } else { failing = middle }
  }

  failing
}

// Given edits that fail, returns some that still do. Finding k culprits among n edits takes about
// k * log2(n) runs.
internal fn bisect<E>(
  edit trials: Trials,
  edits: [Edit],
  test: fn(Layout) -> Bool fails E,
) -> List<Edit> fails E {
  var needed = List<Edit>(), left = edits.size
  while left > 0 and trials.passes(needed, test) {
    left = failing_prefix(edit trials, edits[..left], needed, test) - 1
    needed.insert(0, edits[left])
  }

  needed
}

// Given edits that fail, drops one at a time until none can go. Edits can cancel each other out, so
// dropping one may free another that had been needed, and they all have to be tried again.
internal fn prune<E>(
  edit trials: Trials,
  take edits: List<Edit>,
  test: fn(Layout) -> Bool fails E,
) -> List<Edit> fails E {
  var kept = edits, index = 0
  while index < kept.size {
    fewer = without(kept, index)
    if trials.passes(fewer, test) {
      index += 1
    } else {
      kept = fewer
      index = 0
    }
  }

  kept
}
