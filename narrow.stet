// Narrows a failure down to a few edits, of which none can go. The steps are in simplify.stet,
// retrace.stet, bisect.stet and prune.stet.

import ./bisect { bisect }
import ./layout { Layout }
import ./mend { are_allowed, arrange }
import ./place { Edit, are_sound }
import ./prune { is_needed, must_stay, prune, without }
import ./record { Record }
import ./retrace { retrace }
import ./simplify { as_gaps, condense, simplify }
import ./trials { OutOfRuns, Trials, gives }

// Given edits that fail, returns ones that still fail, but pass if any one of them is undone.
internal fn narrow<E>(
  edit trials: Trials,
  edits: [Edit],
  test: fn(Layout) -> Bool fails E,
) -> List<Edit> fails E | OutOfRuns {
  proved require trials.verdict(edits) == false
  claim trials.has_counted(old trials) except [test]
  claim if succeeds and (old trials).agrees_with(test) { is_minimal(test, trials.record, result) }
  claim if succeeds {
    trials.verdict(result) == false and are_allowed(trials.record, result)
  }

  claim if succeeds and are_sound(trials.record, edits) { are_sound(trials.record, result) }
  claim if succeeds {
    every i in 0..result.size { must_stay(trials, result, i) }
  }

  // The shortcuts come first, since each may leave the later steps next to nothing to do. If the
  // failure doesn't need the new order, all of the moves can be undone at once.
  gaps = as_gaps(trials.record, arrange(trials.record, edits))
  var narrowed = if trials.passes(gaps, test) { copy edits } else { gaps }

  // Usually one edit fails by itself. Within a known size, that may be a move that isn't among
  // these edits at all, which only retracing finds.
  narrowed = condense(edit trials, narrowed, test)
  narrowed = retrace(edit trials, narrowed, test)

  // Otherwise the failure takes several. Pruning needs a run for every edit, so bisecting goes
  // first. That may keep one that a later find makes needless, and isn't worth simplifying.
  narrowed = bisect(edit trials, narrowed, test)
  narrowed = prune(edit trials, narrowed, :as_given, test)

  // Simplifying takes several runs for each edit, so it waits until there are few. Once an edit is
  // milder, another may be needless, so they're pruned again.
  narrowed = simplify(edit trials, narrowed, test)
  narrowed = prune(edit trials, narrowed, :as_given, test)

  // So far the edits may have needed mending, but a user's changes get none. So the last pruning is
  // of what mending makes of them. With no known assumptions, that's the same, and takes no runs.
  prune(edit trials, narrowed, :as_mended, test)
}

// Runs the example and each undoing afresh, since a flaky test may have led the narrowing astray.
internal fn repeats<E>(edit trials: Trials, edits: [Edit], test: fn(Layout) -> Bool fails E) -> Bool
    fails E | OutOfRuns {
  claim trials.has_counted(old trials) except [test]
  claim trials.extends(old trials)
  claim if succeeds { result == is_minimal(test, trials.record, edits) }

  if trials.run(edits, test) { return false }
  for index in 0..edits.size {
    invariant trials.extends(old trials)
      and every i in 0..index { is_needed(test, trials.record, edits, i) }

    fewer = without(edits, index)
    if are_allowed(trials.record, fewer) and not trials.run(fewer, test) { return false }
  }

  true
}

// The test fails with these edits, and passes if any one of them is undone, where that's allowed.
internal spec fn is_minimal<E>(
  test: fn(Layout) -> Bool fails E,
  record: Record,
  edits: [Edit],
) -> Bool {
  gives(test, record, edits, false)
    and every i in 0..edits.size { is_needed(test, record, edits, i) }
}
