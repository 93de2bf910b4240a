// Drops the edits that a failure doesn't need.

import ./layout { Layout }
import ./place { Edit, are_sound }
import ./trials { Trials }

internal fn without(edits: [Edit], index: Int) -> List<Edit> {
  claim result == edits.without(index)

  edits[..index] + edits[index + 1..]
}

// Given that `kept` passes, but fails after all of `edits`, returns how many of them it takes. The
// last of those is a culprit, since the test passes without it.
internal fn failing_prefix<E>(
  edit trials: Trials,
  edits: [Edit],
  kept: [Edit],
  test: fn(Layout) -> Bool fails E,
) -> Size fails E {
  proved require trials.verdict(edits + kept) == false
  claim trials.extends(old trials)
  claim if succeeds and (old trials).agrees_with(test) { trials.agrees_with(test) }
  claim if succeeds {
    min(1, edits.size) <= result <= edits.size and trials.verdict(edits[..result] + kept) == false
  }

  var passing = 0, failing = edits.size
  while failing - passing > 1 {
    invariant trials.extends(old trials)
      and 0 <= passing
      and min(1, edits.size) <= failing <= edits.size

    // A longer prefix may pass again, so the search only relies on one that was seen to fail.
    invariant trials.verdict(edits[..failing] + kept) == false

    middle = (passing + failing) / 2
    if trials.passes(edits[..middle] + kept, test) { passing = middle } else { failing = middle }
  }

  failing
}

// Given edits that fail, returns some that still do. Finding k culprits among n edits takes about
// k * log2(n) runs.
internal fn bisect<E>(
  edit trials: Trials,
  edits: [Edit],
  test: fn(Layout) -> Bool fails E,
) -> List<Edit> fails E {
  proved require trials.verdict(edits) == false
  claim trials.extends(old trials)
  claim if succeeds and (old trials).agrees_with(test) { trials.agrees_with(test) }
  claim if succeeds { trials.verdict(result) == false }
  claim if succeeds and are_sound(trials.record, edits) { are_sound(trials.record, result) }

  var needed = List<Edit>(), left = edits.size
  while left > 0 and trials.passes(needed, test) {
    invariant trials.extends(old trials) and 0 <= left <= edits.size
    invariant trials.verdict(edits[..left] + needed) == false

    left = failing_prefix(edit trials, edits[..left], needed, test) - 1
    needed.insert(0, edits[left])
  }

  needed
}

// Given edits that fail, drops one at a time until none can go. Edits can cancel each other out, so
// dropping one may free another that had been needed, and they all have to be tried again.
internal fn prune<E>(
  edit trials: Trials,
  take edits: List<Edit>,
  test: fn(Layout) -> Bool fails E,
) -> List<Edit> fails E {
  proved require trials.verdict(edits) == false
  claim trials.extends(old trials)
  claim if succeeds and (old trials).agrees_with(test) { trials.agrees_with(test) }
  claim if succeeds { trials.verdict(result) == false }
  claim if succeeds and are_sound(trials.record, edits) { are_sound(trials.record, result) }
  claim if succeeds {
    every i in 0..result.size { trials.verdict(without(result, i)) == true }
  }

  var kept = edits, index = 0
  while index < kept.size {
    decreases (kept.size, kept.size - index)
    invariant trials.extends(old trials)
      and 0 <= index <= kept.size
      and trials.verdict(kept) == false
    invariant every i in 0..index { trials.verdict(without(kept, i)) == true }

    fewer = without(kept, index)
    if trials.passes(fewer, test) {
      index += 1
    } else {
      kept = fewer
      index = 0
    }
  }

  kept
}
