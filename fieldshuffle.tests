// Checks searches and surveys against drawn tests that can't be relied on.

import ./samples { Pick, Sample, Sketch }
import ./test/helpers { keeps_all }

// A drawn record, and what a test of it relies on while it works.
data Subject { sketches: List<Sketch>, known: List<Pick>, relied: List<Pick> }

fn Subject.sample(self) -> Sample { Sample(@sketches.first_items(12)) }

fn Subject.record(self) -> Record {
  sample = @sample()
  sample.record(@known.first_items(3).map(pick => sample.assumption(pick)))
}

fn Subject.planted(self) -> List<Assumption> {
  sample = @sample()
  @relied.first_items(3).map(pick => sample.assumption(pick))
}

// For some runs in a row, a test gives verdicts of one kind.
data Spell { verdict: Verdict, runs: SpellLength }
type Verdict = right | wrong | passes | fails_anyway
type SpellLength = Int where 1 <= it <= 16

// A test that goes through its spells again and again, once it has passed on the original.
data Flaky { planted: List<Assumption>, verdicts: List<Verdict>, runs: Int = 0 }

fn Flaky.new(subject: Subject, spells: [Spell]) -> Flaky {
  verdicts = spells.flat_map(spell => List.filled(spell.runs, spell.verdict))
  Flaky { planted: subject.planted(), verdicts: [Verdict.right] + verdicts }
}

fn Flaky.run(edit self, layout: Layout) -> Bool {
  verdict = @verdicts[@runs % @verdicts.size]
  @runs += 1
  works = keeps_all(@planted, layout)
  match verdict {
    :right => works
    :wrong => not works
    :passes => true
    :fails_anyway => false
  }
}

type Limit = Int where 1 <= it <= 8

test "whatever its test's verdicts, a search or a survey returns, or says that they disagree" (
  subject: Subject,
  spells: List<Spell>,
  first_seed: u32,
  limit: Limit,
  budget: u8?,
) {
  record = subject.record()
  for seed in Int(first_seed)..Int(first_seed) + 10 {
    var searched = Flaky(subject, spells), surveyed = Flaky(subject, spells)
    _ = explore(
      record,
      seed,
      tries: 20,
      test: layout => searched.run(layout),
    ) catch :unrepeatable {}
    _ = survey(
      record,
      seed,
      tries: 20,
      limit: limit,
      budget: budget.map(spare => Int(spare) + 1),
      test: layout => surveyed.run(layout),
    ) catch :unrepeatable {}
  }
}

// A test that works for its first runs, and then fails whatever the layout.
data Breaking { planted: List<Assumption>, working: Int, runs: Int = 0 }

fn Breaking.run(edit self, layout: Layout) -> Bool {
  @runs += 1
  @runs <= @working and keeps_all(@planted, layout)
}

test "whenever its test breaks, a search says so, or gives the answer that it would have" (
  subject: Subject,
  seed: Int,
) {
  (record, planted) = (subject.record(), subject.planted())
  var sound = Breaking { planted, working: Int.max_value() }
  whole = explore(record, seed, tries: 10, test: layout => sound.run(layout))
  for working in 1..=sound.runs {
    var test = Breaking { planted, working }
    found = explore(record, seed, tries: 10, test: layout => test.run(layout)) catch :unrepeatable {
      expect working < sound.runs
      continue
    }

    expect found == whole
  }
}

test "whenever its test breaks, so does a survey, unless its budget stops it" (
  subject: Subject,
  seed: Int,
  limit: Limit,
  is_budgeted: Bool,
) {
  (record, planted) = (subject.record(), subject.planted())
  var sound = Breaking { planted, working: Int.max_value() }
  whole = survey(record, seed, tries: 10, limit: limit, test: layout => sound.run(layout))
  budget = if is_budgeted { some(whole.runs) } else { none }
  for working in 1..=whole.runs {
    var test = Breaking { planted, working }
    found = survey(
      record,
      seed,
      tries: 10,
      limit: limit,
      budget: budget,
      test: layout => test.run(layout),
    ) catch :unrepeatable {
      expect working < whole.runs
      continue
    }

    expect found == whole or (found.is_stopped_by_budget and test.runs == budget)
  }
}
