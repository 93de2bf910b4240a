// Lists all that a test relies on, by declaring what each search finds and searching again.

import ./assumption { Assumption, Fact }
import ./change { Change, to_changes }
import ./count { count_different, digest_of }
import ./inquiry { Inquiry, assuming, names, passes_search }
import ./layout { Layout }
import ./mend { arrange }
import ./place { Edit, place }
import ./record { Record }
import ./search { TestError }
import ./shuffle { GapLimit, shuffled_edits }
import ./trials { OutOfRuns, run_test }
import ./weaken as weakening { tidy, weaken }

pub data Entry {
  assumption: Assumption,
  // This fails the test, breaks the assumption, and equals `rearranged(record, changes)`.
  example: Layout,
  // Leaving any one of these out makes the test pass, or breaks a known or another listed
  // assumption.
  changes: List<Change>,
}

pub data Survey {
  // These are sorted by where their first field is in the original, with the size last.
  entries: List<Entry>,
  // If so, the same search passes once the entries' assumptions are declared too, and each example
  // keeps all of them but its own.
  is_complete: Bool,
  // If so, the survey needed more runs than its budget, and isn't complete. One that's incomplete
  // for any other reason wouldn't gain from a larger budget.
  is_stopped_by_budget: Bool = false,
  // How many different layouts that search has to try, counting the original.
  layouts: Int,
  // How many times the test ran in all.
  runs: Int,
}

Survey is Shown {
  fn text(self) -> Text {
    var text = ""
    for entry in @entries {
      changes = entry.changes.map(change => "{change}").join(", and ")
      text.add("- {entry.assumption}, which is broken by: {changes}\n")
    }

    runs = @runs.with_noun("run", "runs")
    layouts = @layouts.with_noun("layout", "different layouts")
    text
      + if @is_complete {
        "Complete after {runs}. With this list declared, a search passes on {layouts}."
      } else {
        cause = if @is_stopped_by_budget { ", because its budget ran out" } else { "" }
        "Incomplete after {runs}{cause}. With this list declared, a search has {layouts} to try."
      }
  }
}

// The listed assumptions, ready to be declared.
pub fn Survey.assumptions(self) -> List<Assumption> { @entries.map(entry => entry.assumption) }

// The example fails the test, and of these assumptions, it breaks just the one at `index`.
internal spec fn singles_out<E>(
  test: fn(Layout) -> Bool fails E,
  listed: [Assumption],
  index: Int,
  example: Layout,
) -> Bool {
  test(example) returns passed and not passed and every i, assumption in listed {
    assumption.is_about(example.catalog)
      and assumption.is_true_of(example.catalog, example.placement) == (i != index)
  }
}

internal fn take_survey<E>(
  record: Record,
  seed: Int,
  tries: Int,
  max_gap: GapLimit,
  limit: Int,
  budget: Int?,
  test: fn(Layout) -> Bool fails E,
) -> Survey fails E | TestError {
  proved require limit >= 1
  claim if succeeds { result.runs == run_test.calls.size } except [test]
  claim if succeeds and budget is some(most) and most >= 0 { result.runs <= most }
  claim if succeeds { result.entries.size <= limit }
  claim if succeeds and result.is_complete {
    passes_search(test, record.declaring(result.assumptions()), seed, tries, max_gap)
  }

  claim if succeeds and result.is_complete {
    every index, entry in result.entries {
      singles_out(test, result.assumptions(), index, entry.example)
    }
  }

  var inquiry = Inquiry(record, seed, tries, max_gap, budget), facts = List<Fact>()
  (ending, entries) = {
    listing = if complete_list(edit inquiry, edit facts, limit, test) is some(whole) {
      (Ending.complete, whole)
    } else {
      (Ending.gave_up, partial_list(edit inquiry, facts, limit, test))
    }

    inquiry.recheck_original(test)
    listing
  } catch OutOfRuns(_) {
    (Ending.out_of_runs, list_so_far(inquiry, facts, limit))
  }

  layouts = count_layouts(inquiry, entries)
  Survey {
    entries,
    is_complete: ending == :complete,
    is_stopped_by_budget: ending == :out_of_runs,
    layouts,
    runs: inquiry.runs,
  }
}

// A survey gives up on a complete list if that outgrows its limit, or doesn't settle.
type Ending = complete | gave_up | out_of_runs

// How many different layouts a search has to try, once these entries are declared.
fn count_layouts(inquiry: Inquiry, entries: [Entry]) -> Int {
  record = inquiry.record.declaring(entries.map(entry => entry.assumption))
  count_different(inquiry.tries, digest_of, turn => {
    if turn == 0 { return place(record, []) }
    arrange(record, shuffled_edits(record, inquiry.seed, turn - 1, inquiry.max_gap))
  })
}

// Works on `facts` until they're all that the test relies on, and returns their entries. Returns
// none if that takes more than `limit` of them, or they don't settle.
fn complete_list<E>(
  edit inquiry: Inquiry,
  edit facts: List<Fact>,
  limit: Int,
  test: fn(Layout) -> Bool fails E,
) -> List<Entry>? fails E | TestError | OutOfRuns {
  claim if succeeds or fails OutOfRuns(_) { inquiry.has_counted(old inquiry) } except [test]
  claim if succeeds and result is some(entries) {
    entries.size <= limit
      and names(inquiry.record, facts) returns _
      and entries.size == facts.size
      and are_justified(test, names(inquiry.record, facts), entries)
      and assuming(inquiry.record, facts) returns _
      and passes_search(
        test,
        assuming(inquiry.record, facts),
        inquiry.seed,
        inquiry.tries,
        inquiry.max_gap,
      )
  }

  record = inquiry.record
  var checked = Set<List<Fact>>(), rounds = 0, longest = 0
  while may_yet_fit(facts, limit) and may_yet_settle(rounds, longest) {
    (rounds, longest) = (rounds + 1, max(longest, facts.size))
    if inquiry.failure_keeping(facts, test) is some(failure) {
      facts = tidy(record, facts + [inquiry.explain(facts, failure, test)])
      continue
    }

    before = copy facts
    weaken(edit inquiry, edit checked, edit facts, test)
    if facts != before { continue }

    match justify(edit inquiry, facts, test) {
      :needless(index) => _ = facts.remove(index)
      :not_enough => {}
      :justified(entries) => {
        if entries.size > limit { break }
        return entries
      }
    }
  }

  none
}

// Some of a working list's guesses will be dropped, so it may grow to twice the limit, and 9 more,
// which leaves room under a low limit too. This halves the list's size, because the limit may be
// the largest Int, and doubling that would overflow.
fn may_yet_fit(facts: [Fact], limit: Int) -> Bool { facts.size / 2 - 4 <= limit }

// A test that fits no list could have facts added and dropped for ages, so the rounds are limited.
// A round adds a fact, weakens the list or drops a fact, so one wrong guess takes a few to put
// right. This allows 4 for each fact of the longest list so far, and 8 more for a short one. Those
// are allowances, and aren't derived from anything, but they decide which surveys are complete.
fn may_yet_settle(rounds: Int, longest: Int) -> Bool { rounds <= 4 * longest + 8 }

// Lists up to `limit` facts, the likely ones if it can, and narrows an example for each.
fn partial_list<E>(
  edit inquiry: Inquiry,
  likely: [Fact],
  limit: Int,
  test: fn(Layout) -> Bool fails E,
) -> List<Entry> fails E | TestError | OutOfRuns {
  proved require limit >= 0
  claim if succeeds or fails OutOfRuns(_) { inquiry.has_counted(old inquiry) } except [test]
  claim if succeeds { result.size <= limit }

  record = inquiry.record
  pick_entries(record, limit, picked => {
    example = inquiry.shrink(picked, try inquiry.example_keeping(picked), test)
    placement = place(record, example)
    fact = likely.first_where(one => not one.holds(record, placement))
      else inquiry.explain(picked, example, test)
    (fact, example)
  })
}

// Lists up to `limit` of the likely facts, without running the test.
fn list_so_far(inquiry: Inquiry, likely: [Fact], limit: Int) -> List<Entry> {
  proved require limit >= 0
  claim result.size <= limit

  record = inquiry.record
  pick_entries(record, limit, picked => {
    choices = inquiry.minimal_examples(picked).filter_map(example => {
      placement = place(record, example)
      broken = likely.filter(fact => not fact.holds(record, placement))
      (broken.size, try broken.first_where(fact => not picked.has(fact)), copy example)
    })

    // The fewer facts an example breaks, the surer it is that it fails because of this one.
    (_, fact, example) = try choices.min_by(((count, _, edits)) => (count, edits.size))
    (fact, example)
  })
}

// Makes an incomplete list, of up to `limit` entries. `next` is given the facts picked so far, and
// returns another, with an example that's minimal given just those. So each example stays minimal
// wherever the list is cut off.
inline fn pick_entries<E>(
  record: Record,
  limit: Int,
  next: fn([Fact]) -> (Fact, List<Edit>)? fails E,
) -> List<Entry> fails E {
  var facts = List<Fact>(), picks = List<(Fact, List<Edit>)>()
  while picks.size < limit and next(facts) is some((fact, example)) {
    facts.push(fact)
    picks.push((fact, example))
  }

  picks.sort_by(((fact, _)) => fact.sort_key())
  picks.map(((fact, example)) => to_entry(record, fact.named(record), example))
}

// What comes of looking for an example for each of a list's facts.
type Outcome =
  // Each fact has one, and these are the list's entries.
  | justified(List<Entry>)
  // The search passes without the fact at this position, so that can go.
  | needless(Size)
  // An example keeps the whole list, though the list's own search missed it. The inquiry remembers
  // that example, so the next round starts by explaining it.
  | not_enough

spec fn are_justified<E>(
  test: fn(Layout) -> Bool fails E,
  listed: [Assumption],
  entries: [Entry],
) -> Bool {
  entries.size <= listed.size and every index, entry in entries {
    entry.assumption == listed[index] and singles_out(test, listed, index, entry.example)
  }
}

// Looks for an example for each fact, that breaks it and keeps the others.
fn justify<E>(edit inquiry: Inquiry, facts: [Fact], test: fn(Layout) -> Bool fails E) -> Outcome
    fails E | TestError | OutOfRuns {
  claim if succeeds or fails OutOfRuns(_) { inquiry.has_counted(old inquiry) } except [test]
  claim if succeeds and result is :justified(entries) {
    names(inquiry.record, facts) returns _
      and entries.size == facts.size
      and are_justified(test, names(inquiry.record, facts), entries)
  }

  record = inquiry.record
  listed = names(record, facts)
  var entries = List<Entry>()
  for index, assumption in listed {
    invariant entries.size == index and are_justified(test, listed, entries)

    others = facts[..index] + facts[index + 1..]
    failure = inquiry.failure_keeping(others, test) else return :needless(index)
    entry = to_entry(assuming(record, others), assumption, inquiry.shrink(others, failure, test))
    if entry.assumption.holds(record.catalog, entry.example.placement) { return :not_enough }
    proof names_without(record, facts, index)
    entries.push(entry)
  }

  :justified(entries)
}

// Leaving out one fact leaves the names of all the others.
proof fn names_without(record: Record, facts: [Fact], index: Int) {
  require 0 <= index < facts.size

  spec others = facts[..index] + facts[index + 1..]
  claim if names(record, facts) returns listed and names(record, others) returns rest {
    every i, other in listed {
      i == index or other == rest[if i < index { i } else { i - 1 }]
    }
  }
}

fn to_entry(record: Record, take assumption: Assumption, edits: [Edit]) -> Entry {
  claim result.assumption == assumption and result.example.is_of(record)
  claim Layout(record, edits) returns _ and identical(result.example, Layout(record, edits))

  Entry { assumption, example: Layout(record, edits), changes: to_changes(record, edits) }
}
