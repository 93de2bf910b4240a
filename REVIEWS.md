# Reviews
Each review describes the commit that it names. The three bugs below have since been fixed, as have the test that breaks late and the survey's memory.

## 2027-01-09, of commit 594b93a
This second review looked where the one below didn't, and found two more bugs. That one's bug is still there.

### Bug: with a known size, a search blames a layout for a test that has stopped working
**Input.** The test never looks at its layout. It starts failing for good, as when the build behind it breaks.
```stet
fields = [("f0", 4), ("f1", 2), ("f2", 2), ("f3", 4)]
  .map(((name, size)) => Field { name, size, alignment: size })
var runs = 0
found = explore(Record(fields, known: [:size(12)]), seed: 1, test: _ => {
  runs += 1
  runs <= 50
})
```

**Right answer.** It fails with `:unrepeatable`, as it does without `known`. By then the test fails on the original too, so no layout is to blame. README.md's recheck for a flaky test is kept to the letter, but it's there to stop just this, and search.tests says that a test that never recovers "isn't blamed on a layout".

**What it did.** It reported an assumption that the test doesn't have, with no warning:
```text
Arrangement 49 of seed 1 fails. After 62 runs, it comes down to:
- f2 moves before f0, so the code may assume that f3 starts 8 bytes after the start of f0
- f1 moves before f0, so the code may assume that f3 starts 8 bytes after the start of f0
Failing layout: f2@0 f1@2 f0@4 f3@8 (12 bytes)
```

With seeds 0 to 9, and a test that passes its first n runs for n from 1 to 100, 982 searches of 1,000 give a false finding. Without `known`, none do. It depends on the record. With their sizes declared, those four fields three times over give 950, and six 4-byte fields give none.

### Bug: with a known size, narrowing one order can take thousands of runs, and minutes
**Input.**
```stet
fields = List.filled_by(400, i => Field { name: "f{i}", size: 4, alignment: 4 })
found = explore(Record(fields, known: [:size(1600)]), seed: 91, test: layout => {
  layout.offset("f10") < layout.offset("f390")
})
```

**Right answer.** That order, in few runs, as SPEC.md asks. For a large record with a known size and no padding, README.md allows "a few hundred runs". Half of the seeds need no more than 35, and without `known` this one needs 28.

**What it did.** It named the order after 3,767 runs, though the first arrangement had already failed. Larger records are worse. These have 4-byte fields, their size declared, and a test that takes no time:

| Fields | The test wants | Seed | Runs | Time | Without `known` | Seeds that take over 150 runs |
|-:|-|-:|-:|-:|-|-:|
| 5,000 | f100 before f4990 | 19 | 13,081 | 257 s | 36 runs, 0.06 s | 61 of 600 |
| 10,000 | f9900 before f9990 | 1 | 3,316 | 92 s | 45 runs, 0.3 s | 17 of 173 |
| 10,000 | f9900 before f9990 | 15 | | stopped by hand at 570 s | 53 runs, 0.2 s | 17 of 173 |

A survey meets it with nothing declared. On the 400 fields, with a test that wants that order and a size of 1,600, seed 91 takes 3,918 runs, where the median of 200 seeds is 184.

### For the owner to decide
These keep to the rules as written, but could hurt a user.
- **A test that breaks in a search's last few runs gets the wrong assumption named.** On 4-byte fields f0 to f11, with seed 1, the test wants f7 to start 20 bytes after f2, and fails every run after its 14th. The search says that f7 is at offset 28, and gives no error.
- **A known size and one known distance can hide an order.** The fields f0 to f199 have 1 to 200 bytes, in that order, and are aligned to 1. Declare the size of 20,100, and that f198 starts 19,491 bytes after f20. The test wants f60 before f180, which one legal move breaks. For 15 of seeds 0 to 19, the survey is empty and complete.
- **A survey's memory grows with `tries`, whatever its budget.** On 400 fields, a million tries with a budget of 5 took 3.1 GiB. A search that ran all million took 14 MiB. README.md mentions the work, but not the memory.

### What was tried, and held
- **Odd records:** 100,000 drawn ones of 2 to 30 fields, with alignments up to 2 MiB, wide holes, many empty fields, gap limits from 1 to 2^32, and up to two known assumptions for each field, including reversed and negative ones. None panicked, and each example failed and replayed. Each survey was sorted, minimal and could be declared, with or without a short budget.
- **The order of a description:** shuffling those records' pins, groups and known assumptions, and repeating some of the last, gave the same survey.
- **Flaky tests:** 280,000 searches and surveys, with seven kinds of flakiness. No search panicked, and no survey overran its budget. Every panic of a survey was the one below, at blame.stet:128, which a spell of eight failing runs also sets off.
- **A test's own error** is passed on from every run of a survey, and a test that takes a survey of its own changes nothing.
- **Heavy tests:** one that relies on every offset is surveyed in under 30 s on 1,000 fields. Long chains and fans of known orders were tried on up to 4,000 fields, where the slowest search took 40 s, with a known size too.

## 2027-01-09, of commit 1d229fd
One bug was found.

### Bug: a survey panics if the test starts failing on every layout
That's what a test does when the build behind it breaks partway, as on a full disk.

**Input.**
```stet
record = Record(List.filled_by(6, i => Field { name: "f{i}", size: 4, alignment: 4 }))
var runs = 0
found = survey(record, seed: 1, test: _ => {
  runs += 1
  runs <= 50
})
```

**Right answer.** It fails with `:unrepeatable`, since the test has both passed and failed on the original. README.md says that a survey fails for the same reasons as a search, and that a flaky test gets that error. `explore` gives it for this test, after 57 runs.

**What it did.** It ended the program with `stopped: Index at blame.stet:128`, "The index is out of range". It does the same with `budget: 200`.

On that record, with seeds 0 to 9:

| Test | Surveys that panic | Searches that panic |
|-|-:|-:|
| Passes its first n runs, for n from 1 to 100, and then always fails | 989 of 1,000 | 0 |
| The same, but also wants f2 directly after f1 | 949 of 1,000 | 0 |
| Wants f2 directly after f1, and also fails one run in ten at random | 15 of 1,000 | 0 |

### For the owner to decide
These keep to the rules as written, but could hurt a user. The fields have 4 bytes each, and the seed is 1 unless another is given.
- **A complete survey can miss an assumption.** On f0 to f11, the test wants a size of 48, f11 to start 40 bytes after f1, and f8 before f11. The survey is complete over 101 layouts, and leaves out the order.
- **Many declared orders can hide one that's left.** On f0 to f99, declare every order between neighbors except f49 before f50, and also f48 before f50 and f49 before f51. The test wants f49 before f50, which one legal move breaks. For 12 of seeds 0 to 19 the survey is empty and complete, and with seed 0 it reports 86 layouts, which looks reassuring.
- **One more run of budget can lose most of a list.** On f0 to f11, the test wants a size of 48, f10 to start 20 bytes after f5, and f11 at offset 44. A budget of 234 lists five assumptions, one of them about f9, which the test never looks at. A budget of 235 lists only the size. Nothing in the survey says which entries are guesses, or that some are held back.

### What was tried, and held
- **One fixed distance:** about 290,000 drawn records of 2 to 400 fields, with pins, groups, padding, empty fields, page alignments, and several `tries` and gaps. No search or survey misnamed it, nor did a sample of surveys stopped at each budget below 60.
- **Everything together:** 92,000 drawn records with up to five known assumptions, and tests of one to four assumptions, of either-or and threshold kinds, or with no logic. Examples, replayed and undone changes, counts of runs and layouts, exact and short budgets, and declaring the list all kept the rules.
- **Limits and order:** 1,500 surveys of up to 12 assumptions were complete and sorted, and the same with a limit that's just enough.
- **Edges:** no fields, one field, a record of 4 GiB, odd names, an empty group, and the least and greatest seeds.
- **Size:** surveys of 2,000 fields took under 10 s, and of 10,000 fields up to a minute. A million `tries` on 30 fields, with a budget of 5, took under 2 s.
- **README.md's samples** print what it shows, from a project that adds the package.
