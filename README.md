# fieldshuffle
Old code sometimes relies on two fields being adjacent, or on one coming first, without saying so. This Stet package finds such assumptions. It runs your test under many legal arrangements of a record's fields. When one fails, it works back toward the original, and reports the differences that are left.

## Use it
Add it to your project with `stet add path/to/this/folder local/fieldshuffle`. Then describe the record, and write a test that takes its offsets from the layout that it's given, and returns true if it passes.

```stet
import local/fieldshuffle { Field, Layout, Record, explore }

// The old code clears both counters in one go.
fn reset_counters(layout: Layout, edit bytes: [u8]) {
  at = layout.offset("sent")
  for i in at..min(at + 8, bytes.size) { bytes[i] = 0 }
}

fn reset_works(layout: Layout) -> Bool {
  var bytes = layout.blank()
  layout.write(edit bytes, "received", [1, 2, 3, 4])
  reset_counters(layout, edit bytes)
  layout.read(bytes, "received") == [0, 0, 0, 0]
}

fn main() {
  fields = [
    Field { name: "magic", size: 4, alignment: 4 },
    Field { name: "address", size: 4, alignment: 4 },
    Field { name: "port", size: 2, alignment: 2 },
    Field { name: "sent", size: 4, alignment: 4 },
    Field { name: "received", size: 4, alignment: 4 },
  ]

  record = Record(fields, pinned: ["magic"], groups: [["address", "port"]])
  if explore(record, seed: 1, test: reset_works) is some(finding) { Console.print("{finding}") }
}
```
```text
Arrangement 1 of seed 1 fails. After 12 runs, it comes down to:
- a gap of 4 bytes before received, so the code may assume that received directly follows sent
Failing layout: magic@0 address@4 port@8 sent@12 received@20 (24 bytes)
```

One search reports one failure. Mend the code, or declare the assumption, and search again. demo/main.stet does that twice over. To run it, use `stet build demo/main.stet -o tmp/demo && tmp/demo`.

**To get the whole list at once,** take a survey. You can hand its assumptions back as `known`, and then every layout keeps them.

```stet
fn works(layout: Layout) -> Bool {
  layout.offset("address") < layout.offset("port")
    and layout.offset("sent") + 4 == layout.offset("received")
    and layout.size() == 20
}

// In main, with `survey` imported too:
found = survey(Record(fields, pinned: ["magic"]), seed: 1, test: works)
Console.print("{found}")
declared = Record(fields, pinned: ["magic"], known: found.assumptions())
```
```text
- address comes before port, which is broken by: port moves before address
- received directly follows sent, which is broken by: sent moves before port
- the record's size is 20 bytes, which is broken by: a gap of 4 bytes at the end
Complete after 105 runs. With this list declared, a search passes on 6 different layouts.
```

**If each run is costly,** give the survey a budget, as in `survey(record, seed: 1, budget: 60, test: works)`. That's the most times that it may run your test, counting runs on the original and those that repeat a layout. A budget that's enough changes nothing. Otherwise the survey stops when it's spent, and returns what it has found by then, marked incomplete:

```text
- address comes before port, which is broken by: port moves before address
- the record's size is 20 bytes, which is broken by: a gap of 4 bytes at the end
Incomplete after 60 runs, because its budget ran out. With this list declared, a search has 21 different layouts to try.
```

Its examples are as certain as ever, so long as your test keeps working. Its list may be empty, and may have guesses that more runs would have dropped. It leaves out an assumption whose example isn't narrowed down yet, or has to be narrowed again, so a larger budget sometimes gives a shorter list.

**If your test breaks partway,** and then fails whatever the layout, as on a full disk, the call fails with `:unrepeatable`, or else gives just the answer that a working test would have got. Noticing that takes one more run of the original at the end, unless the test has always passed. A survey that its budget stops has no run left for it, so it may list assumptions that only a broken test led to.

**If your code may panic** on a strange layout, as by running off the end of the bytes, have that count as a failure. Otherwise it ends the program. With `import tasks`, pass this as the test:

```stet
layout => tasks.isolated(() => reset_works(layout)) catch tasks.StopReport(_) { false }
```

| Call | What it does |
|-|-|
| `Record(fields, pinned, groups, size, known)` | Describes a record. All but `fields` are optional. List the fields in memory order. One without an `offset` goes where a C compiler would put it. `known` lists assumptions that are true of the original, such as `[:order("port", "sent"), :size(20)]`. |
| `explore(record, seed, tries, max_gap, test)` | Runs the test on the original and on `tries` arrangements (100), with gaps of up to `max_gap` bytes (16) before alignment. Returns a `Finding`, or none if they all pass. It fails if the original doesn't pass, or if the test is caught giving two verdicts on one layout. |
| `survey(record, seed, tries, max_gap, limit, budget, test)` | Returns a `Survey` of up to `limit` (32) assumptions that the test relies on, beyond the known ones. It runs the test at most `budget` times, which is at least 1, or none by default. It fails for the same reasons as `explore`. |
| `original(record)` | Returns the layout that you described. |
| `shuffled(record, seed, index, max_gap)` | Returns one of a seed's arrangements. |
| `rearranged(record, changes)` | Returns the layout for changes such as `[:gap_before("received", 4)]`, so that you can keep an example as a regression test. It fails with `:too_large` if the gaps add up to more than 2^55 bytes, once each is rounded up for alignment, and with `:breaks(assumption)` if the layout that they lead to together breaks a known one. |
| `layout.size()`, `offset(name)`, `size_of(name)` | Say where things are. |
| `layout.blank()`, `read(bytes, name)`, `write(edit bytes, name, value)` | Make a record's bytes, and reach a field in them. |

A `Finding` has the failing `example`, its remaining `changes`, and one of `assumptions` for each change. A change is one move or one gap. An assumption is that two fields are adjacent (`:adjacent(a, b)`), a fixed distance apart (`:distance(a, b, bytes)`) or in a certain order (`:order(a, b)`), that a field has a fixed offset (`:offset(a, at)`), or that the record has a fixed size (`:size(bytes)`). One of another kind, such as "this offset fits in a byte", is reported as the nearest of these.

A `Survey` has `entries`, each with an `assumption`, an `example` that breaks it and fails your test, and that example's `changes`. If it `is_complete`, the same search passes once the list is declared, and `layouts` says how many different layouts that covers, counting the original. A clean result over few of them says little. It also has its number of `runs`. If it `is_stopped_by_budget`, it needed more runs than its budget. If it's incomplete otherwise, a larger budget won't help, but a higher `limit` may.

The examples and their changes are certain. If you've declared no assumptions, and your test relies on one fixed distance and nothing else, a search or a survey names that distance, whatever is pinned between its two fields, or one that holds in just the same arrangements. A survey that its budget stops too soon lists nothing. Otherwise an assumption is only the best fit for the verdicts that were seen. It can be of the wrong kind, or name the wrong fields, mostly in these cases:
- Your code relies on several things at once, or on something of another kind.
- It relies on the order of a field that has no bytes.
- What you've declared leaves the fields little room to move, as a known size does in a record with no padding.

A survey tests its guesses against each other, so it does better than a search on several assumptions. test/drawn_surveys.stet draws tests with two to four, of all five kinds, on records of mixed sizes with one field in eight pinned. Every survey there is complete, and its list is:

| Fields | Tests | Exactly right | Other words for the same | Wrong | Average runs |
|-:|-:|-:|-:|-:|-:|
| 12 | 500 | 353 (71%) | 134 | 13 | 282 |
| 60 | 500 | 468 (94%) | 31 | 1 | 337 |
| 400 | 50 | 49 (98%) | 1 | 0 | 509 |

"Other words for the same" is a list that no sampled arrangement tells from the drawn one, such as two offsets for an offset and a distance. A test that fits none of the five kinds can take thousands of runs to survey.

## What's proved
These hold for any description that `Record` accepts. proved.stet has the claims about descriptions, searches and surveys.

Layouts:
- Every layout is legal, whether your test is handed it, or `original`, `shuffled` or `rearranged` returns it. Each field has its size, is aligned and is inside the record, and no two overlap. Pinned fields are where they were, a group's fields keep their order and spacing, and the record is no smaller than the original.
- Every layout also keeps your known assumptions. That rule is checked on every call, as the next section says.
- With no changes you get the layout that you described, with a C compiler's offsets and size where you gave none.
- `read` returns just a field's bytes. `write` replaces just those, so it never damages another field.
- `rearranged` refuses gaps that add up to more than 2^55 bytes. Within that limit, it accepts any changes that are each valid, unless together they break a known assumption. Which ones are valid, and how far a gap is rounded up, are only tested.

A search:
- It's refused only if your test fails on the original. Otherwise it reports the first of the seed's arrangements that fails, as `shuffled` gives them, and returns none only if they all pass.
- Its example fails your test, and giving its `changes` to `rearranged` returns that example. Leave any one of them out, and your test passes, or else `rearranged` refuses the rest for breaking a known assumption.
- Its step of choosing between equally likely assumptions takes at most 12 runs for each change, and 2 × (b + 1) more, where b is the number of binary digits in the number of fields. For one change, that's 32 runs among 400 fields, and 42 among 10,000. The runs before that step, which narrow the failure and rule out other assumptions, have no proved limit, and one more comes after it.

A survey:
- If it says that it's complete, the same search finds nothing once its list is added to `known`. Each example then fails your test, breaks its own assumption and keeps all of the others.
- It lists no more than its limit.
- It has run your test just as many times as its `runs` says, and no more often than its budget.

Where the proofs stop:
- They're about calls that return. That a search or a survey ends, and that the package doesn't panic, are only tested.
- Those about a search or a survey are for a test that always gives the same verdict on the same layout, and has no errors of its own.
- They don't say that the right assumptions are named, or all of them. A clean search or a complete survey only speaks for the arrangements that it tried.
- Runs are counted in the one function that calls your test. That nothing else calls it is only tested.
- That a survey is refused only when a search would be, that it ever gets to be complete, and that `Record` accepts its list, are only tested. So are its `changes`, and the examples of an incomplete one.
- Replaying a finding's `changes` is proved only within the limit of 2^55 bytes of gaps.

## What's checked on every search
- This is for a test that's flaky. Before a finding or a survey's entry is returned, your test is run again on the example, which has to fail, and with each change undone that can be, which has to pass. Otherwise the call fails with `:unrepeatable`. Not every flaky test is caught.
- Once your test has failed, the last run is of the original, which has to pass too. A survey that its budget stops leaves that out.
- Each layout is checked against the known assumptions before your test gets it. The code that makes it fit them isn't proved, and if it went wrong, the package would panic.

## What's only tested
- A seed's arrangements vary in order and in gaps, and stay the same from one version to the next.
- They stay varied under known assumptions, whose order and repeats make no difference.
- Changes give the layout that a slow, plain version gives.
- Changes that break known assumptions get the first of those named.
- A survey's `changes` replay, and undoing any one passes or breaks a known or another listed assumption. Its order, its counts, and the examples of an incomplete one are right. It doesn't keep the layouts that it never runs.
- A budget that's enough gives the same survey as none. A smaller one makes the same runs until it's spent, uses all of them, and says that it stopped the survey. A survey that ends in an error keeps to its budget too.
- A test that breaks after any number of runs gets `:unrepeatable` or the working test's answer, unless a budget stops the survey. No sequence of verdicts leads to a panic.
- A valid description is accepted, and an invalid one gets the right error.
- The right assumption is named, apart from the cases above, and a report says it in the right words.
- A test with one fixed distance has it named within 80 runs of the first failure among 400 fields, and 120 among 10,000.
- With a known size, a search for one order takes at most 200 runs in all among 400 fields, and 300 among 5,000, apart from the rare cases at the end of this page.
- Narrowing takes few runs, on records of up to 10,000 fields, and tries no layout that's far larger than the one that failed. The second is only tested with no known assumptions.

bench/main.stet measures the package's own work, on records with pins and groups and a test with one assumption:

| Fields | Time to make an arrangement | Test runs to find and explain a failure | Time for that |
|-:|-:|-:|-:|
| 20 | 1 µs | 15 to 19 | under 0.1 ms |
| 1,000 | 25 µs | 20 to 42 | 10 ms |
| 10,000 | 0.3 ms | 23 to 59 | 2 s |

The time to explain a failure grows with the square of the number of fields, or faster, and is about a minute at 40,000. With a known size, an arrangement takes about 0.3 ms among 400 fields, and 20 ms among 10,000, where a survey that finds two assumptions takes 10 s. A budget only limits runs of your test: a survey still makes all `tries` arrangements, to count its `layouts`. That takes under 100 bytes for each, but it keeps every layout that it does run.

A failure that needs several changes at once takes about that many runs for each of them. A limit that many small changes cross together, such as "these two fields are under 256 bytes apart", usually comes down to one change too. About 1 such search in 100 does worse, most often when two fields have to come close, or many are pinned. It can then take around 1,000 runs and keep more changes, and another seed is likely to do better.

In a large record with a known size and no padding, most fields can only trade places with others of their size. One order still takes about 40 runs among 400 fields, and 50 among 5,000. But if no one move or trade fails your test, narrowing can take hundreds of runs, and keep dozens of changes. Under 1 in 100 drawn searches for one assumption took over 200 runs. Those had fields of many sizes, or known orders on a large share of their fields.
