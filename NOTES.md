# Notes

## Open questions about the spec
None.

## Rules that must always hold
1. My test is never given a layout that breaks what I declared. Each field is aligned, pinned fields stay where they are, and groups stay together.
2. No two fields ever share a byte, and none sticks out of the record.
3. The same seed gives me the same arrangements.
4. The example that's reported really fails my test.
5. If I undo any one of the example's changes, my test passes.
6. With no changes, I get exactly the layout that I described.
7. Narrowing usually takes few runs of my test, even on a large record. That isn't a limit, and a search never gives up to save runs.
8. When my test relies on one fixed distance and nothing else, the report names that distance, or something that holds in just the same arrangements. The right name is worth more runs. When it relies on several things, the name is only a best fit.
9. Gaps that are too wide get me an error, and never a panic. Each counts toward the limit of 2^55 bytes at its width once it's rounded up for alignment.

## Other rules that a user would notice
- A description is refused if its own layout breaks its constraints, or if a group has an outsider between its fields. Groups that share a field count as one.
- Alignments are powers of two, a record's size is a multiple of the largest, and the original has at most 4 GiB.
- Fields can't overlap, so a union or a run of bit fields is described as one field. A field may have no bytes.
- A group moves as one piece, and keeps its order and its padding.
- An arrangement may be larger than the original, and is never smaller. A size can't be declared, so a test that relies on it has that reported as an assumption, which usually hides the test's others.
- A change is one move, of a field or a group, or one gap. The fields that slide along to make room aren't changes of their own, so undoing a change is always legal.
- Padding that the original has before a field, beyond what alignment calls for, moves with that field.
- A field that no longer fits before a pinned one goes after it, so a gap can change the order.
- Narrowing may trade an arrangement's changes for others that fail too, such as a gap where a move had parted two neighbors. It may try gaps wider than `max_gap`, and layouts a few times the size of the arrangement that failed.
- A report names a group by its first or last field. A fixed distance from a pinned field is reported as a fixed offset.
