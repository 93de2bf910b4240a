# fieldshuffle
Old code sometimes relies on two fields being adjacent, or on one coming first, without saying so. This Stet package finds such assumptions. You describe a record, and write a test that takes its offsets from the layout that it's given. The package runs that test under many legal arrangements of the fields. A *search* narrows the first failure down to the assumption behind it, and a *survey* lists all the assumptions that it can find.

Add it to your project with `stet add path/to/this/folder local/fieldshuffle`.

## Run a search
Your test returns true if it passes. A panic in it would end the program, so this one turns that into a failure.

```stet
import tasks
import local/fieldshuffle { Field, Layout, Record, explore }

// The old code clears both counters in one go.
fn reset_counters(layout: Layout, edit bytes: [u8]) {
  at = layout.offset("sent")
  for i in at..min(at + 8, bytes.size) { bytes[i] = 0 }
}

fn reset_works(layout: Layout) -> Bool {
  var bytes = layout.blank()
  layout.write(edit bytes, "received", [1, 2, 3, 4])
  reset_counters(layout, edit bytes)
  layout.read(bytes, "received") == [0, 0, 0, 0]
}

fn main() {
  fields = [
    Field { name: "magic", size: 4, alignment: 4 },
    Field { name: "address", size: 4, alignment: 4 },
    Field { name: "port", size: 2, alignment: 2 },
    Field { name: "sent", size: 4, alignment: 4 },
    Field { name: "received", size: 4, alignment: 4 },
  ]

  record = Record(fields, pinned: ["magic"], groups: [["address", "port"]])
  found = explore(record, seed: 1, test: layout => {
    tasks.isolated(() => reset_works(layout)) catch tasks.StopReport(_) { false }
  })

  if found is some(finding) { Console.print("{finding}") }
}
```
```text
Arrangement 1 of seed 1 fails. After 12 runs, it comes down to:
- a gap of 4 bytes before received, so the code may assume that received directly follows sent
Failing layout: magic@0 address@4 port@8 sent@12 received@20 (24 bytes)
```

One search reports one failure. Mend the code, or declare the assumption as `known`, and search again. demo/main.stet does that twice over, and `stet run demo/main.stet` runs it.

## Take a survey
A survey gets the whole list at once. You can hand that list back as `known`, and then every layout keeps it. If each run of your test is costly, give the survey a budget of runs.

```stet
import local/fieldshuffle { Field, Layout, Record, explore, survey }

fn works(layout: Layout) -> Bool {
  layout.offset("address") < layout.offset("port")
    and layout.offset("sent") + 4 == layout.offset("received")
    and layout.size() == 20
}

fn main() {
  fields = [
    Field { name: "magic", size: 4, alignment: 4 },
    Field { name: "address", size: 4, alignment: 4 },
    Field { name: "port", size: 2, alignment: 2 },
    Field { name: "sent", size: 4, alignment: 4 },
    Field { name: "received", size: 4, alignment: 4 },
  ]

  record = Record(fields, pinned: ["magic"])
  found = survey(record, seed: 1, test: works)
  Console.print("{found}")

  declared = Record(fields, pinned: ["magic"], known: found.assumptions())
  if explore(declared, seed: 1, test: works) is none { Console.print("\nNothing is left.\n") }

  stopped = survey(record, seed: 1, budget: 60, test: works)
  Console.print("{stopped}")
}
```
```text
- address comes before port, which is broken by: port moves before address
- received directly follows sent, which is broken by: sent moves before port
- the record's size is 20 bytes, which is broken by: a gap of 4 bytes at the end
Complete after 105 runs. With this list declared, a search passes on 6 different layouts.

Nothing is left.

- address comes before port, which is broken by: port moves before address
- the record's size is 20 bytes, which is broken by: a gap of 4 bytes at the end
Incomplete after 60 runs, because its budget ran out. With this list declared, a search has 21 different layouts to try.
```

## The calls
| Call | What it does |
|-|-|
| `Record(fields, pinned, groups, size, known)` | It describes a record, and only `fields` is required. List them in memory order. One without an `offset` goes where a C compiler would put it. The `known` assumptions have to be true of the original. |
| `explore(record, seed, tries, max_gap, test)` | It runs a search, on the original and then on `tries` arrangements (100 by default). Their gaps have up to `max_gap` bytes (16) before alignment. It returns a `Finding`, or none if they all pass. |
| `survey(record, seed, tries, max_gap, limit, budget, test)` | It returns a `Survey` of up to `limit` (32) assumptions, beyond the known ones. Without a `budget`, it runs your test as often as it needs to. A budget has to be at least 1, and every run counts toward it. |
| `original(record)` | It returns the layout that you described. |
| `shuffled(record, seed, index, max_gap)` | It returns one of a seed's arrangements. |
| `rearranged(record, changes)` | It returns the layout for changes such as `[:gap_before("received", 4)]`, so that you can keep an example as a regression test. It fails with `:breaks(assumption)` if that layout breaks a known one, and with `:too_large` if the gaps add up to more than 2^55 bytes once each is rounded up for alignment. |
| `layout.size()`, `offset(name)`, `size_of(name)` | These say where things are. |
| `layout.blank()`, `read(bytes, name)`, `write(edit bytes, name, value)` | These make a record's bytes, and reach a field in them. |

An assumption is that two fields are adjacent (`:adjacent(a, b)`), a fixed distance apart (`:distance(a, b, bytes)`) or in a certain order (`:order(a, b)`), that a field has a fixed offset (`:offset(a, at)`), or that the record has a fixed size (`:size(bytes)`). A change is one move or one gap.

A `Finding` has the failing `example`, its remaining `changes`, and one of its `assumptions` for each change. A `Survey` has `entries`, each with an `assumption`, an `example` that breaks it and fails your test, and that example's `changes`. It also has its number of `runs`, and the number of different `layouts` that a search tries once its list is declared, counting the original. `is_complete` says whether the list is whole, and `is_stopped_by_budget` says whether the survey needed more runs than its budget. If it's incomplete for any other reason, a larger budget won't help, but a higher `limit` may.

A search or a survey fails with `:original_fails` if your test fails on the original, and with `:unrepeatable` if it's caught giving two verdicts on one layout.

## Limits
Finding and explaining a failure usually takes 15 to 60 runs of your test, and a survey takes a few hundred. In drawn surveys, 3 lists in 100 were wrong on 12 fields, and fewer on more. bench/README.md has the measurements.

**A clean result only speaks for the arrangements that were tried,** and over few `layouts` it says little. What you declare can also make a failing arrangement rare. So a long chain of known orders, or a known size and a known distance, can hide an assumption even from a complete survey.

**The examples are certain, but the names are a best fit.** The exception is a test that relies on one fixed distance and nothing else, with no assumptions declared. That distance is named, or one that holds in just the same arrangements. Otherwise a name can be of the wrong kind, or have the wrong fields, mostly in these cases:
- Your code relies on several things at once.
- It relies on something of another kind, such as "this offset fits in a byte", which is reported as the nearest of the five.
- It relies on the order of a field that has no bytes.
- What you've declared leaves the fields little room to move, as a known size does in a record with no padding.

**A survey that its budget stops** returns what it has found by then. That may be nothing, or include guesses that more runs would have dropped. It leaves out an assumption whose example still has to be narrowed, so a larger budget sometimes gives a shorter list. It has no run left to notice that your test has broken, so it may list assumptions that only a broken test led to.

**Not every flaky test is caught,** though each example is run again before it's reported.

**Some failures take many runs.**
- A failure that needs several changes at once takes about the usual number of runs for each.
- A threshold that many small changes cross together, such as "these two fields are under 256 bytes apart", usually comes down to one change. About 1 such search in 100 takes up to around 1,000 runs and keeps more changes, most often when two fields have to come close, or many are pinned. Another seed is likely to do better.
- With a known size and no padding, a failure that no one move or trade of places brings about can take hundreds of runs, and keep dozens of changes. Under 1 in 100 drawn searches for one assumption took over 200 runs. Those had fields of many sizes, or known orders on a large share of their fields.
- A test that fits none of the five kinds can take thousands of runs to survey.

**Large records take time.** The time to explain a failure grows with the square of the number of fields, or faster. It's about 2 s at 10,000 fields, and a minute at 40,000. With a known size, an arrangement takes about 0.3 ms among 400 fields, and 20 ms among 10,000, where a survey that finds two assumptions takes 10 s.

**A budget only limits runs of your test.** A survey still makes all `tries` arrangements, to count its `layouts`. That takes under 100 bytes for each, but it keeps every layout that it does run.

## What's proved
These hold for any description that `Record` accepts, and for calls that return. Those about a search or a survey are for a test that always gives the same verdict on the same layout, and has no errors of its own. proved.stet has the main claims.

- Every layout is legal, whether your test is handed it, or `original`, `shuffled` or `rearranged` returns it. Each field has its size, is aligned and is inside the record, and no two overlap. Pinned fields are where they were, a group's fields keep their order and spacing, and the record is no smaller than the original.
- With no changes you get the layout that you described, with a C compiler's offsets and size where you gave none.
- `read` returns just a field's bytes. `write` replaces just those, so it never damages another field.
- `rearranged` refuses gaps that are over its limit. Within that, it accepts any changes that are each valid, unless together they break a known assumption.
- A search is refused only if your test fails on the original. Otherwise it reports the first of the seed's arrangements that fails, as `shuffled` gives them, and returns none only if they all pass.
- A search's example fails your test. If the gaps in its `changes` are within the limit, `rearranged` turns those changes back into that example. Leave any one of them out, and your test passes, or else `rearranged` refuses the rest for breaking a known assumption.
- A search's step of choosing between equally likely assumptions takes at most 12 runs for each change, and 2 × (b + 1) more, where b is the number of binary digits in the number of fields. For one change, that's 32 runs among 400 fields, and 42 among 10,000. Its other runs have no proved limit.
- If a survey says that it's complete, the same search finds nothing once its list is added to `known`. Each example then fails your test, breaks its own assumption and keeps all of the others.
- A survey lists no more than its limit. It has run your test just as many times as its `runs` says, and no more often than its budget.

## What's checked on every call
- Each layout is checked against your known assumptions before anyone gets it. The code that makes it fit them isn't proved, and if that went wrong, the package would panic.
- Before an example is reported, your test is run on it again, and has to fail. It's also run with each change undone that can be, and has to pass. Once your test has failed, the last run of a call that no budget stops is of the original, which has to pass too. If a verdict differs, the call fails with `:unrepeatable`.

## What's only tested
- A search or a survey ends, and the package doesn't panic, whatever your test's verdicts are.
- A valid description is accepted, and an invalid one gets the right error.
- A seed's arrangements vary in order and in gaps, and stay the same from one version to the next. They stay varied under known assumptions, whose order and repeats make no difference.
- The right changes count as valid, their gaps are rounded up as they should be, and they give the layout that a slow, plain version gives. If they break known assumptions, the first of those is named.
- The right assumptions are named, within the limits above, and a report says them in the right words.
- A survey is refused only when a search would be, it does get to be complete, and `Record` accepts its list. Its `changes` replay, and undoing any one passes, or breaks a known or another listed assumption. Its order, its count of layouts, its use of memory and the examples of an incomplete one are right.
- Nothing calls your test but the one function whose calls the proofs count.
- A budget that's enough gives the same survey as none. A smaller one makes the same runs until it's spent, uses all of them, and says that it stopped the survey. A survey that ends in an error keeps to its budget too.
- If your test breaks partway, and then fails whatever the layout, as on a full disk, you get `:unrepeatable` or just the answer that a working test would have got, unless a budget stops the survey.
- Narrowing takes few runs, on records of up to 10,000 fields. With no known assumptions, it tries no layout that's far larger than the one that failed.
- One fixed distance is named within 80 runs of the first failure among 400 fields, and 120 among 10,000.
- With a known size, a search for one order takes at most 200 runs in all among 400 fields, and 300 among 5,000, apart from the rare failures under Limits.
