// Checks searches and surveys against drawn tests that can't be relied on.

import ./samples { Breaking, Limit, Pick, Subject }
import ./test/helpers { keeps_all }

// What a drawn test of this subject relies on while it works.
fn planted_in(subject: Subject, relied: [Pick]) -> List<Assumption> {
  subject.sample().assumptions(relied.first_items(3))
}

// For some runs in a row, a test gives verdicts of one kind.
data Spell { verdict: Verdict, runs: SpellLength }
type Verdict = right | wrong | passes | fails_anyway
type SpellLength = Int where 1 <= it <= 16

// A test that goes through its spells again and again, once it has passed on the original.
data Flaky { planted: List<Assumption>, verdicts: List<Verdict>, runs: Int = 0 }

fn Flaky.new(planted: [Assumption], spells: [Spell]) -> Flaky {
  verdicts = spells.flat_map(spell => List.filled(spell.runs, spell.verdict))
  Flaky { planted, verdicts: [Verdict.right] + verdicts }
}

fn Flaky.run(edit self, layout: Layout) -> Bool {
  verdict = @verdicts[@runs % @verdicts.size]
  @runs += 1
  works = keeps_all(@planted, layout)
  match verdict {
    :right => works
    :wrong => not works
    :passes => true
    :fails_anyway => false
  }
}

test "whatever its test's verdicts, a search or a survey returns, or says that they disagree" (
  drawn: Subject,
  relied: List<Pick>,
  spells: List<Spell>,
  first_seed: u32,
  limit: Limit,
  budget: u8?,
) {
  subject = drawn.small()
  (record, planted) = (subject.record(), planted_in(subject, relied))
  for seed in Int(first_seed)..Int(first_seed) + 10 {
    var searched = Flaky(planted, spells), surveyed = Flaky(planted, spells)
    _ = explore(
      record,
      seed,
      tries: 20,
      test: layout => searched.run(layout),
    ) catch :unrepeatable {}
    _ = survey(
      record,
      seed,
      tries: 20,
      limit: limit,
      budget: budget.map(spare => Int(spare) + 1),
      test: layout => surveyed.run(layout),
    ) catch :unrepeatable {}
  }
}

test "whenever its test breaks, a search says so, or gives the answer that it would have" (
  drawn: Subject,
  relied: List<Pick>,
  seed: Int,
) {
  subject = drawn.small()
  (record, planted) = (subject.record(), planted_in(subject, relied))
  var sound = Breaking { planted, working: Int.max_value() }
  whole = explore(record, seed, tries: 10, test: layout => sound.run(layout))
  for working in 1..=sound.runs {
    var test = Breaking { planted, working }
    found = explore(record, seed, tries: 10, test: layout => test.run(layout)) catch :unrepeatable {
      expect working < sound.runs
      continue
    }

    expect found == whole
  }
}

test "whenever its test breaks, so does a survey, unless its budget stops it" (
  drawn: Subject,
  relied: List<Pick>,
  seed: Int,
  limit: Limit,
  is_budgeted: Bool,
) {
  subject = drawn.small()
  (record, planted) = (subject.record(), planted_in(subject, relied))
  var sound = Breaking { planted, working: Int.max_value() }
  whole = survey(record, seed, tries: 10, limit: limit, test: layout => sound.run(layout))
  budget = if is_budgeted { some(whole.runs) } else { none }
  for working in 1..=whole.runs {
    var test = Breaking { planted, working }
    found = survey(
      record,
      seed,
      tries: 10,
      limit: limit,
      budget: budget,
      test: layout => test.run(layout),
    ) catch :unrepeatable {
      expect working < whole.runs
      continue
    }

    expect found == whole or (found.is_stopped_by_budget and test.runs == budget)
  }
}
