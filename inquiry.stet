// Runs the searches that make up a survey, and remembers what all of them have shown. Each search
// is of the user's record, with some more assumptions declared.

import ./assumption { Assumption, Fact, each_fact }
import ./blame { blame }
import ./layout { Layout }
import ./mend { are_allowed, arrange }
import ./narrow { narrow, repeats }
import ./place { Edit, Placement, place }
import ./prune { prune, without }
import ./record { Record }
import ./search { TestError }
import ./shuffle { GapLimit, shuffled_edits }
import ./trials { OutOfRuns, Trials, gives, run_test }

internal type Inquiry {
  internal readonly record: read Record,
  internal readonly seed: Int,
  internal readonly tries: Int,
  internal readonly max_gap: GapLimit,
  internal readonly budget: Int?,
  internal readonly runs: Int = 0,
  evidence: Evidence = Evidence {},
}

// What the searches have shown so far.
type Evidence {
  verdicts: Map<Placement, Bool> = Map(),
  // The failures that have been narrowed down. None of them needs mending.
  examples: List<List<Edit>> = [],
  // Each of these is an example with one edit undone, that passed again when it was rechecked.
  undone: Set<List<Edit>> = Set(),
}

internal fn Inquiry.new(
  record: Record,
  seed: Int,
  tries: Int,
  max_gap: GapLimit,
  budget: Int?,
) -> Inquiry {
  Inquiry { record, seed, tries, max_gap, budget }
}

internal fn assuming(record: Record, facts: [Fact]) -> Record {
  claim identical(result, record.declaring(names(record, facts)))
  claim identical(result.catalog, record.catalog)
    and result.known == record.known + names(record, facts)

  record.declaring(names(record, facts))
}

internal fn names(record: Record, facts: [Fact]) -> List<Assumption> {
  claim result.size == facts.size and every i, fact in facts { result[i] == fact.named(record) }
  claim every assumption in result { assumption.is_about(record.catalog) }

  facts.map(fact => fact.named(record))
}

// The test passes on the original, and on all that a search would try.
internal spec fn passes_search<E>(
  test: fn(Layout) -> Bool fails E,
  record: Record,
  seed: Int,
  tries: Int,
  max_gap: GapLimit,
) -> Bool {
  gives(test, record, [], true) and every index in 0..tries {
    shuffled_edits(record, seed, index, max_gap) returns _
      and gives(test, record, shuffled_edits(record, seed, index, max_gap), true)
  }
}

// Each call of the test since then has been counted, and none has taken it over its budget.
internal spec fn Inquiry.has_counted(self, earlier: Inquiry) -> Bool {
  run_test.calls.size == @runs - earlier.runs
    and if @budget is some(most) and earlier.runs <= most { @runs <= most }
}

// Gives `work` new trials, with these facts declared and what's left of the budget. Whether it
// finishes or runs out of runs, those that it got are counted, and their verdicts are kept.
inline fn Inquiry.with_trials<R: Owned, E>(
  edit self,
  facts: [Fact],
  work: fn(edit Evidence, edit Trials) -> R fails E | OutOfRuns,
) -> R fails E | TestError | OutOfRuns {
  record = assuming(@record, facts)
  var trials = Trials(record, @budget.map(most => most - @runs))
  answer = work(edit @evidence, edit trials) catch OutOfRuns(_) {
    @absorb(trials)
    fail OutOfRuns {}
  }

  @absorb(trials)
  answer
}

fn Inquiry.absorb(edit self, trials: Trials) fails TestError {
  claim @runs == old @runs + trials.runs

  @runs += trials.runs
  for placement, passed in trials.verdicts {
    if @evidence.verdicts.get_or_insert(placement, passed) != passed { fail :unrepeatable }
  }
}

// The shortest example so far that none of these facts accounts for.
internal fn Inquiry.example_keeping(self, facts: [Fact]) -> List<Edit>? {
  @evidence.examples
    .filter(edits => @all_hold(facts, place(@record, edits)))
    .min_by(edits => edits.size)
}

// The examples that need no more runs to be listed beside these facts. One that was narrowed with
// other facts declared may have edits that only kept those.
internal fn Inquiry.minimal_examples(self, facts: [Fact]) -> List<List<Edit>> {
  @evidence.examples.filter(example => {
    undoings(@record, example).all(fewer => {
      @evidence.undone.has(fewer) or not @all_hold(facts, place(@record, fewer))
    })
  })
}

// Each way to leave out one of these edits that the record allows.
fn undoings(record: Record, edits: [Edit]) -> List<List<Edit>> {
  List
    .filled_by(edits.size, index => without(edits, index))
    .filter(fewer => are_allowed(record, fewer))
}

fn Inquiry.all_hold(self, facts: [Fact], placement: Placement) -> Bool {
  facts.all(fact => fact.holds(@record, placement))
}

// Returns edits that fail with these facts declared, or none if the search passes.
internal fn Inquiry.failure_keeping<E>(
  edit self,
  facts: [Fact],
  test: fn(Layout) -> Bool fails E,
) -> List<Edit>? fails E | TestError | OutOfRuns {
  claim if succeeds or fails OutOfRuns(_) { @has_counted(old self) } except [test]
  claim if succeeds and result is none {
    assuming(@record, facts) returns _
      and passes_search(test, assuming(@record, facts), @seed, @tries, @max_gap)
  }

  if @example_keeping(facts) is some(example) { return example }
  (seed, tries, max_gap) = (@seed, @tries, @max_gap)
  failure = @with_trials(facts, (edit _, edit trials) => {
    first_failure(edit trials, seed, tries, max_gap, test)
  })

  // If the original has passed before, `with_trials` has already failed as unrepeatable.
  if failure is some([]) { fail TestError.original_fails }
  failure
}

// Returns the edits of the first layout of a search that fails. The original has no edits.
fn first_failure<E>(
  edit trials: Trials,
  seed: Int,
  tries: Int,
  max_gap: GapLimit,
  test: fn(Layout) -> Bool fails E,
) -> List<Edit>? fails E | OutOfRuns {
  claim trials.has_counted(old trials) except [test]
  claim if succeeds and result is none and (old trials).agrees_with(test) {
    passes_search(test, trials.record, seed, tries, max_gap)
  }

  if not trials.passes([], test) { return List<Edit>() }
  for index in 0..tries {
    invariant if (old trials).agrees_with(test) {
      trials.agrees_with(test) and passes_search(test, trials.record, seed, index, max_gap)
    }

    edits = shuffled_edits(trials.record, seed, index, max_gap)
    if not trials.passes(edits, test) { return edits }
  }

  none
}

// Given edits that fail with these facts declared, returns a minimal example that keeps them.
internal fn Inquiry.shrink<E>(
  edit self,
  facts: [Fact],
  failure: [Edit],
  test: fn(Layout) -> Bool fails E,
) -> List<Edit> fails E | TestError | OutOfRuns {
  claim if succeeds or fails OutOfRuns(_) { @has_counted(old self) } except [test]
  claim if succeeds {
    assuming(@record, facts) returns _ and gives(test, assuming(@record, facts), result, false)
  }

  @with_trials(facts, (edit evidence, edit trials) => {
    evidence.add_example(edit trials, failure, test)
  })
}

// Given edits that fail with these facts declared, returns the likeliest fact that's missing.
internal fn Inquiry.explain<E>(
  edit self,
  facts: [Fact],
  failure: [Edit],
  test: fn(Layout) -> Bool fails E,
) -> Fact fails E | TestError | OutOfRuns {
  claim if succeeds or fails OutOfRuns(_) { @has_counted(old self) } except [test]

  // Blaming goes by the verdicts that narrowing got, so they share their trials.
  (example, guess) = @with_trials(facts, (edit evidence, edit trials) => {
    narrowed = evidence.add_example(edit trials, failure, test)
    (copy narrowed, blame(edit trials, narrowed, test)[0])
  })

  if @clears(guess) { @likeliest(example, facts) else guess } else { guess }
}

// Narrows a failure down within these trials, and keeps it as an example.
fn Evidence.add_example<E>(
  edit self,
  edit trials: Trials,
  failure: [Edit],
  test: fn(Layout) -> Bool fails E,
) -> List<Edit> fails E | TestError | OutOfRuns {
  from constants
  claim trials.has_counted(old trials) except [test]
  claim if succeeds { gives(test, trials.record, result, false) }

  if trials.passes(failure, test) { fail TestError.unrepeatable }

  // An earlier example only has to lose the edits that kept a fact that's no longer declared.
  example = if @examples.any(earlier => earlier == failure) {
    prune(edit trials, failure, :as_mended, test)
  } else {
    narrow(edit trials, failure, test)
  }

  // These trials don't know what passed in earlier searches, so they may even end at the original.
  if @verdicts.get(place(trials.record, example)) == true { fail TestError.unrepeatable }
  if not repeats(edit trials, example, test) { fail TestError.unrepeatable }
  @examples.push_unique(example)
  @undone.extend(undoings(trials.record, example))
  example
}

// Ends a survey as a search ends, by making sure that the test hasn't broken along the way. With no
// examples, it has never failed, so that takes no run.
internal fn Inquiry.recheck_original<E>(edit self, test: fn(Layout) -> Bool fails E)
    fails E | TestError | OutOfRuns {
  claim if succeeds or fails OutOfRuns(_) { @has_counted(old self) } except [test]

  if @evidence.examples.is_empty() { return }
  passed = @with_trials([], (edit _, edit trials) => trials.run([], test))
  if not passed { fail TestError.unrepeatable }
}

// Whether the test has passed without this fact, in any of the searches.
fn Inquiry.clears(self, fact: Fact) -> Bool {
  @evidence.verdicts.any((placement, passed) => passed and not fact.holds(@record, placement))
}

// Of the facts that an example breaks and nothing clears, the one that accounts for the most
// failures that `others` don't.
fn Inquiry.likeliest(self, example: [Edit], others: [Fact]) -> Fact? {
  placement = place(@record, example)
  unexplained = @evidence.verdicts.filter_map((seen, passed) => {
    if not passed and @all_hold(others, seen) { copy seen } else { none }
  })

  var best: Fact? = none, least = 0
  each_fact(@record, fact => {
    if fact.holds(@record, placement) or @clears(fact) { return }
    left = unexplained.count(seen => fact.holds(@record, seen))
    if best is none or left < least { (best, least) = (fact, left) }
  })

  best
}

// Runs up to `max_runs` arrangements that keep `others` and break `fact`, and says whether that
// clears it. One that was cleared before has been listed for want of a better fit, so it stays.
internal fn Inquiry.can_do_without<E>(
  edit self,
  fact: Fact,
  others: [Fact],
  max_runs: Int,
  test: fn(Layout) -> Bool fails E,
) -> Bool fails E | TestError | OutOfRuns {
  claim if succeeds or fails OutOfRuns(_) { @has_counted(old self) } except [test]

  if @clears(fact) { return false }
  (seed, max_gap) = (@seed, @max_gap)
  @with_trials(others, (edit _, edit trials) => {
    record = trials.record
    for index in 0..8 * max_runs {
      edits = shuffled_edits(record, seed, index, max_gap)
      if fact.holds(record, arrange(record, edits)) { continue }
      if trials.passes(edits, test) or trials.runs >= max_runs { break }
    }
  })

  @clears(fact)
}
