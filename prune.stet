// Drops a failure's edits one at a time, until each that's left is needed.

import ./layout { Layout }
import ./mend { are_allowed, mended }
import ./place { Edit, are_sound }
import ./record { Record }
import ./trials { OutOfRuns, Trials, gives }

internal fn without(edits: [Edit], index: Int) -> List<Edit> {
  claim result == edits.without(index)

  edits[..index] + edits[index + 1..]
}

// Which edits to prune. Edits that break a known assumption are mended whenever they're laid out.
internal type Pruning =
  // The edits as they're given, which are few, and easy for the later steps to work on.
  | as_given
  // The edits that mending makes of them, which a user can replay. Mending brings in edits of its
  // own, so this drops any that neither the failure nor a known assumption needs.
  | as_mended

fn Pruning.restate(self, record: Record, take edits: List<Edit>) -> List<Edit> {
  if self == :as_mended { mended(record, edits) } else { edits }
}

// Given edits that fail, drops one at a time until none can go. Edits can cancel each other out, so
// dropping one may free another that had been needed, and they all have to be tried again.
internal fn prune<E>(
  edit trials: Trials,
  take edits: List<Edit>,
  pruning: Pruning,
  test: fn(Layout) -> Bool fails E,
) -> List<Edit> fails E | OutOfRuns {
  proved require trials.verdict(edits) == false
  claim trials.has_counted(old trials) except [test]
  claim trials.extends(old trials)
  claim if succeeds and (old trials).agrees_with(test) { trials.agrees_with(test) }
  claim if succeeds { trials.verdict(result) == false }
  claim if succeeds and are_sound(trials.record, edits) { are_sound(trials.record, result) }
  claim if succeeds and pruning == :as_given {
    every i in 0..result.size { trials.verdict(without(result, i)) == true }
  }

  claim if succeeds and pruning == :as_mended {
    are_allowed(trials.record, result)
      and every i in 0..result.size { must_stay(trials, result, i) }
  }

  claim if succeeds and pruning == :as_mended and (old trials).agrees_with(test) {
    every i in 0..result.size { is_needed(test, trials.record, result, i) }
  }

  var kept = pruning.restate(trials.record, edits), index = 0
  while index < kept.size {
    decreases (kept.size, kept.size - index)
    invariant trials.extends(old trials) and 0 <= index <= kept.size
    invariant trials.verdict(kept) == false
    invariant if (old trials).agrees_with(test) { trials.agrees_with(test) }
    invariant if are_sound(trials.record, old edits) { are_sound(trials.record, kept) }
    invariant if pruning == :as_given {
      every i in 0..index { trials.verdict(without(kept, i)) == true }
    }

    invariant if pruning == :as_mended {
      are_allowed(trials.record, kept) and every i in 0..index { must_stay(trials, kept, i) }
    }

    invariant if pruning == :as_mended and (old trials).agrees_with(test) {
      every i in 0..index { is_needed(test, trials.record, kept, i) }
    }

    // Mending may put back as many edits as were dropped.
    fewer = pruning.restate(trials.record, without(kept, index))
    if fewer.size >= kept.size or trials.passes(fewer, test) {
      index += 1
    } else {
      kept = fewer
      index = 0
    }
  }

  kept
}

// Without this edit, the rest break a known assumption, or have been seen to pass.
internal spec fn must_stay(trials: Trials, edits: [Edit], i: Int) -> Bool {
  are_allowed(trials.record, without(edits, i)) returns _
    and (not are_allowed(trials.record, without(edits, i))
      or trials.verdict(without(edits, i)) == true)
}

// The same, of the test itself.
internal spec fn is_needed<E>(
  test: fn(Layout) -> Bool fails E,
  record: Record,
  edits: [Edit],
  i: Int,
) -> Bool {
  are_allowed(record, edits.without(i)) returns _
    and (not are_allowed(record, edits.without(i)) or gives(test, record, edits.without(i), true))
}
