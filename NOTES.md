# Notes

## Open questions about the spec
None.

## Rules that must always hold
1. My test is never given a layout that breaks what I declared. Each field is aligned, pinned fields stay where they are, groups stay together, and every known assumption is kept.
2. No two fields ever share a byte, and none sticks out of the record.
3. The same seed gives me the same arrangements, whatever the order of my known assumptions, and however often one is repeated. With the same test and budget, it gives me the same survey.
4. The example that's reported really fails my test.
5. If I undo any one of the example's changes, my test passes, or else that breaks a declared assumption. In a survey, it may break another listed one instead.
6. With no changes, I get exactly the layout that I described.
7. Narrowing usually takes few runs of my test, even on a large record. A search never gives up to save runs. But if I've declared just the size, one order among 4-byte fields takes at most 200 runs in all on 400 fields, and 300 on 5,000, whatever the seed.
8. When I've declared no assumptions, and my test relies on one fixed distance and nothing else, a search or a survey names that distance, or something that holds in just the same arrangements. Pins and groups don't lift that. The right name is worth more runs, so a survey whose budget stops it too soon lists nothing. Otherwise the name is only a best fit.
9. Gaps that are too wide get me an error, and never a panic. Each counts toward the limit of 2^55 bytes at its width once it's rounded up for alignment.
10. When a survey says that it's complete, declaring its list makes the same search pass.
11. Each assumption in a complete survey has an example that fails my test, breaks that assumption and keeps all of the others.
12. A survey always ends, and lists no more than my limit.
13. A survey never runs my test more often than its budget. Every run counts, including those on the original and any that repeat a layout.
14. A budget that's enough, even exactly, gives me just the survey that I'd get without one.
15. No verdicts from my test, in any sequence, make a search or a survey panic.
16. If my test breaks after any number of runs from 1 up, and then fails whatever the layout, I get the error for a test that both passed and failed on one layout, or else just the answer that I'd have got had it kept working. Only a survey that its budget stops is excused. Noticing takes no extra run of a test that always passes.

## Other rules that a user would notice
- A description is refused if its own layout breaks its constraints, or if a group has an outsider between its fields. Groups that share a field count as one.
- A known assumption has to name real fields, different ones if there are two, and be true of the original. The error names the first in my list that doesn't. A true one is accepted even in a form that no finding has, such as a distance that's negative, or between fields that touch.
- Known assumptions bind only what they say. Ordered fields still move and part, those between two at a fixed distance still trade places or leave, and a fixed size still lets fields move. Where nothing can move, every arrangement is the original.
- To keep a known assumption, an arrangement may have gaps wider than `max_gap`, and an example may have changes that do nothing else.
- One field comes before another if it ends no later than the other starts.
- My own changes are laid out as if I'd declared no assumptions, and are refused if that layout breaks one. The error names the first in my list that's broken.
- Alignments are powers of two, a record's size is a multiple of the largest, and the original has at most 4 GiB.
- Fields can't overlap, so a union or a run of bit fields is described as one field. A field may have no bytes.
- A group moves as one piece, and keeps its order and its padding.
- An arrangement may be larger than the original, and is never smaller. If a test relies on the size, that usually hides its other assumptions from a search, until it's declared.
- A change is one move, of a field or a group, or one gap. The fields that slide along to make room aren't changes of their own, so undoing a change always keeps alignment, pins and groups.
- Padding that the original has before a field, beyond what alignment calls for, moves with that field.
- A field that no longer fits before a pinned one goes after it, so a gap can change the order.
- Narrowing may trade an arrangement's changes for others that fail too, such as a gap where a move had parted two neighbors. It may try gaps wider than `max_gap`, and layouts a few times the size of the arrangement that failed.
- A report names a group by its first or last field. A fixed distance from a pinned field is reported as a fixed offset.
- A survey lists what my test relies on beyond what I declared, each once. It's sorted by where the first field is in the original, and then the second, with the size last.
- A survey's list is incomplete if it needs more than the limit, if its budget stops it, or if it hasn't settled after a few rounds for each assumption. Its count of layouts is then those that the search would try if they all passed.
- A budget stops a survey when it needs one more run, even if that's only the last one, which checks that the test hasn't broken. It says so even if it had outgrown its limit too.
- A survey that its budget stops lists an assumption only if it has named it, and has an example that keeps rules 4 and 5 with no more runs. So it leaves out a failure that it was still working on, and a larger budget may give a shorter list.
- Of lists that say the same, a survey gives offsets where it can, and otherwise the distance from each field to the next that's tied to it.
