// Works out which assumption is likely to be behind each edit of a narrowed example. The suspects
// are the facts that the example breaks, and the evidence is every verdict that narrowing got.

import ./assumption { Fact, each_fact }
import ./isolate { sole_cause }
import ./layout { Layout }
import ./mend { are_allowed, arrange }
import ./place { Edit, gap_at, place, shift_past_pins, takes_gap }
import ./prune { without }
import ./record { Record }
import ./shuffle { GapLimit, shuffled_edits }
import ./simplify { as_gaps, push_along }
import ./trials { OutOfRuns, Trials }

// Given edits that don't lead to the original layout, returns a fact for each.
internal fn blame<E>(
  edit trials: Trials,
  edits: [Edit],
  test: fn(Layout) -> Bool fails E,
) -> List<Fact> fails E | OutOfRuns {
  claim trials.has_counted(old trials) except [test]

  gather_evidence(edit trials, edits, test)
  choose(edit trials, likeliest(trials, edits), test)
}

// Each of these costs a run, and one that passes clears most suspects, so a handful will do.
const clearing_tries = 8

// Known assumptions blunt the probes that blaming relies on, so this tries a few more arrangements.
internal fn clear_suspects<E>(
  edit trials: Trials,
  seed: Int,
  max_gap: GapLimit,
  test: fn(Layout) -> Bool fails E,
) fails E | OutOfRuns {
  claim trials.has_counted(old trials) except [test]

  record = trials.record
  if record.known.is_empty() { return }

  // A search's own arrangements count up from 0, so it hasn't tried those below that.
  for index in -clearing_tries..0 {
    trials.try_clearing(shuffled_edits(record, seed, index, max_gap), test)
  }
}

// One edit breaks many facts at once. A few more runs clear most of them.
fn gather_evidence<E>(edit trials: Trials, edits: [Edit], test: fn(Layout) -> Bool fails E)
    fails E | OutOfRuns {
  claim trials.has_counted(old trials) except [test]

  record = trials.record
  if edits.any(change => change is :move(_, _)) {
    _ = trials.passes(as_gaps(record, place(record, edits)), test)
  }

  // How early a gap can come and still fail shows what the field after it is measured from. These
  // gaps are wide enough to carry everything past the pinned fields, which would otherwise part
  // them. The holes that those leave close up, so this says nothing of a distance across one.
  for index, change in edits {
    :gap(slot, _) = change else continue
    var earlier = List<Edit>()
    for to in reverse 0..slot {
      if takes_gap(record, to) { earlier.push(gap_at(record, to, shift_past_pins(record))) }
    }

    _ = push_along(edit trials, edits, index, earlier, test)
  }
}

// What speaks against a fact, the weightiest first:
// - whether a run broke it and passed, which all but clears it
// - how many runs kept it and failed, though those may have had another cause
// - how many runs broke it and passed. This finds the nearest fact when none is exactly right.
type Doubt = (Bool, Int, Int)

const no_doubt: Doubt = (false, 0, 0)

fn doubt(trials: Trials, fact: Fact) -> Doubt {
  var passes = 0, failures = 0
  for placement, passed in trials.verdicts {
    holds = fact.holds(trials.record, placement)
    passes += Int(passed and not holds)
    failures += Int(holds and not passed)
  }

  (passes > 0, failures, passes)
}

// The facts that share the lowest rank so far.
type Lead { facts: List<Fact> = [], rank: (Bool, Doubt) = (false, no_doubt) }

fn Lead.offer(edit self, fact: Fact, rank: (Bool, Doubt)) {
  if @facts.is_empty() or rank < @rank {
    @facts.clear()
    @rank = rank
  }

  if rank == @rank { @facts.push(fact) }
}

// Returns the least doubted suspects for each edit, preferring those that undoing it restores.
// There is always one, since an example differs from the original in an offset or in its size.
fn likeliest(trials: Trials, edits: [Edit]) -> List<List<Fact>> {
  record = trials.record
  example = place(record, edits)

  // An edit may only be there to keep a known assumption. It can't be undone, and restores nothing.
  undone = List.filled_by(edits.size, index => {
    fewer = without(edits, index)
    place(record, if are_allowed(record, fewer) { fewer } else { copy edits })
  })

  var leads = List.filled(edits.size, Lead {})
  each_fact(record, fact => {
    if fact.holds(record, example) { return }
    against = doubt(trials, fact)
    for index, placement in undone {
      leads[index].offer(fact, (not fact.holds(record, placement), against))
    }
  })

  leads.map(lead => lead.facts)
}

// Picks one of each edit's suspects. Small probes come first, since they seldom disturb a test's
// other assumptions. If they leave a distance or an offset in doubt, large ones settle it.
fn choose<E>(
  edit trials: Trials,
  suspects: [List<Fact>],
  test: fn(Layout) -> Bool fails E,
) -> List<Fact> fails E | OutOfRuns {
  claim trials.has_counted(old trials) except [test]

  // The numbers are written out, so that raising the limit means changing this promise too.
  claim trials.runs
    <= old trials.runs + 12 * suspects.size + 2 * trials.record.catalog.members.size.bit_width() + 2

  var guesses = List<Fact>()
  for at, tied in suspects {
    invariant trials.runs <= old trials.runs + 12 * at

    guesses.push(break_tie(edit trials, tied, test))
  }

  // A fact that explains every verdict is among the suspects of every edit.
  fitting = suspects[0].filter(fact => doubt(trials, fact) == no_doubt)
  if guesses.all(guess => fitting == [guess]) { return guesses }
  sole = sole_cause(edit trials, fitting, guesses[0], test) else return guesses
  List.filled(guesses.size, sole)
}

// Pinned fields can leave a tie for every field in the record, and a small probe may settle only
// one. Past this many, the rest are left to `sole_cause`.
const max_ties = 12

// Settles each tie by running a layout that breaks just one of the two facts. In a tie that's left,
// the simpler fact wins.
fn break_tie<E>(edit trials: Trials, tied: [Fact], test: fn(Layout) -> Bool fails E) -> Fact
    fails E | OutOfRuns {
  claim trials.has_counted(old trials) except [test]
  claim trials.runs <= old trials.runs + 12

  var leader = tied[0], ties = 0
  for rival in tied[1..] {
    invariant 0 <= ties <= max_ties and trials.runs <= old trials.runs + ties

    if ties < max_ties and doubt(trials, rival) == doubt(trials, leader) {
      ties += 1
      if separating_edit(trials.record, leader, rival) is some(probe) {
        _ = trials.passes([probe], test)
      }
    }

    if doubt(trials, rival) < doubt(trials, leader) { leader = rival }
  }

  leader
}

fn separating_edit(record: Record, one: Fact, other: Fact) -> Edit? {
  for probe in probes(record, one.blocks() + other.blocks()) {
    placement = arrange(record, [probe])
    if one.holds(record, placement) != other.holds(record, placement) { return probe }
  }

  none
}

// Edits that nudge one of these blocks, send it to either end, or push it just past another of
// them.
fn probes(record: Record, involved: [Size]) -> List<Edit> {
  var edits = List<Edit>()
  for index in involved {
    block = record.blocks[index]
    if block.is_pinned { continue }
    edits.extend([gap_at(record, index, 1), :move(index, 0), :move(index, record.blocks.size)])

    // Padding can swallow part of a nudge, but this gap moves the later blocks just as far.
    edits.push(gap_at(record, index, record.alignment))
    for later in involved {
      if later > index {
        edits.push(gap_at(record, index, record.blocks[later].end() - block.start))
      }
    }
  }

  edits
}
