# Notes

## Open questions about the spec
None.

## Rules that must always hold
Comments in the code cite these by number.

1. My test is never given a layout that breaks what I declared. Each field is aligned, pinned fields stay where they are, groups stay together, and every known assumption is kept.
2. No two fields ever share a byte, and none sticks out of the record.
3. The same seed gives me the same arrangements, whatever the order of my known assumptions, and however often one is repeated. With the same test and budget, it gives me the same survey.
4. Each example that's reported really fails my test. If I undo any one of its changes, my test passes, or else that breaks a declared assumption, or in a survey another listed one. In a complete survey, each assumption has an example that breaks it and keeps all of the others.
5. With no changes, I get exactly the layout that I described.
6. Narrowing usually takes few runs of my test, even on a large record. A search never gives up to save runs. But if I've declared just the size, one order among 4-byte fields takes at most 200 runs in all on 400 fields, and 300 on 5,000, whatever the seed.
7. When I've declared no assumptions, and my test relies on one fixed distance and nothing else, a search or a survey names that distance, or something that holds in just the same arrangements, whatever is pinned or grouped. The right name is worth more runs, so a survey whose budget stops it too soon lists nothing.
8. Gaps that are too wide get me an error, and never a panic. Each counts toward the limit of 2^55 bytes at its width once it's rounded up for alignment.
9. A survey always ends, and lists no more than my limit. When it says that it's complete, declaring its list makes the same search pass.
10. A survey never runs my test more often than its budget. Every run counts, including those on the original and any that repeat a layout. A budget that's enough, even exactly, gives me just the survey that I'd get without one.
11. No verdicts from my test, in any sequence, make a search or a survey panic. If my test breaks after any number of runs from 1 up, and then fails whatever the layout, I get the error for a test that both passed and failed on one layout, or else just the answer that I'd have got had it kept working. Only a survey that its budget stops is excused from that. Noticing takes no extra run of a test that always passes.

## Other rules that a user would notice
Descriptions:
- A description is refused if its own layout breaks its constraints, or if a group has an outsider between its fields. Groups that share a field count as one.
- Alignments are powers of two, a record's size is a multiple of the largest, and the original has at most 4 GiB.
- A union or a run of bit fields is described as one field, since fields can't overlap. A field may have no bytes.
- A known assumption has to name real fields, and different ones if there are two. The error names the first in my list that doesn't, or that's untrue. A true one is accepted even in a form that no finding has, such as a distance that's negative, or between fields that touch.
- One field comes before another if it ends no later than the other starts.

Layouts and changes:
- Known assumptions bind only what they say. Ordered fields still move and part, those between two at a fixed distance still trade places or leave, and a fixed size still lets fields move. Where nothing can move, every arrangement is the original.
- To keep a known assumption, an arrangement may have gaps wider than `max_gap`, and an example may have changes that do nothing else. My own changes aren't adjusted like that, and are laid out as if I'd declared no assumptions.
- A move takes one field or one group. The fields that slide along to make room aren't changes of their own, so undoing a change always keeps alignment, pins and groups.
- Padding that the original has before a field, beyond what alignment calls for, moves with that field.
- A field that no longer fits before a pinned one goes after it, so a gap can change the order.

Searches:
- An arrangement may be larger than the original. So if a test relies on the size, that usually hides its other assumptions from a search, until it's declared.
- Narrowing may trade an arrangement's changes for others that fail too, such as a gap where a move had parted two neighbors. It may try gaps wider than `max_gap`, and layouts a few times the size of the arrangement that failed.
- A report names a group by its first or last field. A fixed distance from a pinned field is reported as a fixed offset.

Surveys:
- A survey lists each assumption once, sorted by where the first field is in the original, and then the second, with the size last. Of lists that say the same, it gives offsets where it can, and otherwise the distance from each field to the next that's tied to it.
- Apart from its limit and its budget, a survey is incomplete if it hasn't settled after a few rounds for each assumption. An incomplete one counts the layouts that the search would try if they all passed.
- A budget stops a survey when it needs one more run, even if that's only the last one, which checks that the test hasn't broken. The survey says so even if it had outgrown its limit too. It then lists an assumption only if it has named it, and has an example that keeps rule 4 with no more runs.
