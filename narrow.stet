// Drops the edits that a failure doesn't need.

import ./layout { Layout }
import ./place { Edit }
import ./trials { Trials }

internal fn without(edits: [Edit], index: Int) -> List<Edit> { edits[..index] + edits[index + 1..] }

// Given edits that fail, returns some of them that still do. It finds the shortest prefix that
// fails, keeps that prefix's last edit, and repeats. So k culprits among n edits take about
// k * log2(n) runs.
internal fn bisect<E>(
  edit trials: Trials,
  edits: [Edit],
  test: fn(Layout) -> Bool fails E,
) -> List<Edit> fails E {
  var needed = List<Edit>(), failing = edits.size
  while failing > 0 and trials.passes(needed, test) {
    var passing = 0
    while failing - passing > 1 {
      middle = (passing + failing) / 2
      if trials.passes(edits[..middle] + needed, test) {
        passing = middle
      } else {
        failing = middle
      }
    }

    failing -= 1
    needed.insert(0, edits[failing])
  }

  needed
}

// Given edits that fail, drops one at a time until none can go. Edits can cancel each other out, so
// dropping one may free another that had been needed, and they all have to be tried again.
internal fn prune<E>(
  edit trials: Trials,
  take edits: List<Edit>,
  test: fn(Layout) -> Bool fails E,
) -> List<Edit> fails E {
  var kept = edits, index = 0
  while index < kept.size {
    fewer = without(kept, index)
    if trials.passes(fewer, test) {
      index += 1
    } else {
      kept = fewer
      index = 0
    }
  }

  kept
}
