# Reviews

## 2027-01-09, of commit 1d229fd
One bug was found.

### Bug: a survey panics if the test starts failing on every layout
That's what a test does when the build behind it breaks partway, as on a full disk.

**Input.**
```stet
record = Record(List.filled_by(6, i => Field { name: "f{i}", size: 4, alignment: 4 }))
var runs = 0
found = survey(record, seed: 1, test: _ => {
  runs += 1
  runs <= 50
})
```

**Right answer.** It fails with `:unrepeatable`, since the test has both passed and failed on the original. README.md says that a survey fails for the same reasons as a search, and that a flaky test gets that error. `explore` gives it for this test, after 57 runs.

**What it did.** It ended the program with `stopped: Index at blame.stet:128`, "The index is out of range". It does the same with `budget: 200`.

On that record, with seeds 0 to 9:

| Test | Surveys that panic | Searches that panic |
|-|-:|-:|
| Passes its first n runs, for n from 1 to 100, and then always fails | 989 of 1,000 | 0 |
| The same, but also wants f2 directly after f1 | 949 of 1,000 | 0 |
| Wants f2 directly after f1, and also fails one run in ten at random | 15 of 1,000 | 0 |

### For the owner to decide
These keep to the rules as written, but could hurt a user. The fields have 4 bytes each, and the seed is 1 unless another is given.
- **A complete survey can miss an assumption.** On f0 to f11, the test wants a size of 48, f11 to start 40 bytes after f1, and f8 before f11. The survey is complete over 101 layouts, and leaves out the order.
- **Many declared orders can hide one that's left.** On f0 to f99, declare every order between neighbors except f49 before f50, and also f48 before f50 and f49 before f51. The test wants f49 before f50, which one legal move breaks. For 12 of seeds 0 to 19 the survey is empty and complete, and with seed 0 it reports 86 layouts, which looks reassuring.
- **One more run of budget can lose most of a list.** On f0 to f11, the test wants a size of 48, f10 to start 20 bytes after f5, and f11 at offset 44. A budget of 234 lists five assumptions, one of them about f9, which the test never looks at. A budget of 235 lists only the size. Nothing in the survey says which entries are guesses, or that some are held back.

### What was tried, and held
- **One fixed distance:** about 290,000 drawn records of 2 to 400 fields, with pins, groups, padding, empty fields, page alignments, and several `tries` and gaps. No search or survey misnamed it, nor did a sample of surveys stopped at each budget below 60.
- **Everything together:** 92,000 drawn records with up to five known assumptions, and tests of one to four assumptions, of either-or and threshold kinds, or with no logic. Examples, replayed and undone changes, counts of runs and layouts, exact and short budgets, and declaring the list all kept the rules.
- **Limits and order:** 1,500 surveys of up to 12 assumptions were complete and sorted, and the same with a limit that's just enough.
- **Edges:** no fields, one field, a record of 4 GiB, odd names, an empty group, and the least and greatest seeds.
- **Size:** surveys of 2,000 fields took under 10 s, and of 10,000 fields up to a minute. A million `tries` on 30 fields, with a budget of 5, took under 2 s.
- **README.md's samples** print what it shows, from a project that adds the package.
