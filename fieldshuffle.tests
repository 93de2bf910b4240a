// Checks searches and surveys against drawn tests that can't be relied on.

import ./samples { Pick, Sample, Sketch, is_kept }

// A drawn record, and what a test of it relies on while it works.
data Subject { sketches: List<Sketch>, known: List<Pick>, relied: List<Pick> }

fn Subject.sample(self) -> Sample { Sample(@sketches.first_items(12)) }

fn Subject.record(self) -> Record {
  sample = @sample()
  sample.record(@known.first_items(3).map(pick => sample.assumption(pick)))
}

fn Subject.planted(self) -> List<Assumption> {
  sample = @sample()
  @relied.first_items(3).map(pick => sample.assumption(pick))
}

// For some runs in a row, a test gives verdicts of one kind.
data Spell { verdict: Verdict, runs: SpellLength }
type Verdict = right | wrong | passes | fails_anyway
type SpellLength = Int where 1 <= it <= 16

// A test that goes through its spells again and again, once it has passed on the original.
data Flaky { planted: List<Assumption>, verdicts: List<Verdict>, runs: Int = 0 }

fn Flaky.new(subject: Subject, spells: [Spell]) -> Flaky {
  verdicts = spells.flat_map(spell => List.filled(spell.runs, spell.verdict))
  Flaky { planted: subject.planted(), verdicts: [Verdict.right] + verdicts }
}

fn Flaky.run(edit self, layout: Layout) -> Bool {
  verdict = @verdicts[@runs % @verdicts.size]
  @runs += 1
  works = @planted.all(one => is_kept(one, layout))
  match verdict {
    :right => works
    :wrong => not works
    :passes => true
    :fails_anyway => false
  }
}

type Limit = Int where 1 <= it <= 8

test "whatever its test's verdicts, a search or a survey returns, or says that they disagree" (
  subject: Subject,
  spells: List<Spell>,
  first_seed: u32,
  limit: Limit,
  budget: u8?,
) {
  record = subject.record()
  for seed in Int(first_seed)..Int(first_seed) + 10 {
    var searched = Flaky(subject, spells), surveyed = Flaky(subject, spells)
    _ = explore(
      record,
      seed,
      tries: 20,
      test: layout => searched.run(layout),
    ) catch :unrepeatable {}
    _ = survey(
      record,
      seed,
      tries: 20,
      limit: limit,
      budget: budget.map(spare => Int(spare) + 1),
      test: layout => surveyed.run(layout),
    ) catch :unrepeatable {}
  }
}
