# Notes

## Open questions about the spec
- When windows merge, "keys that either side kept" is taken span by span: each span chooses among the keys that either window kept for those same periods, just as two sketches of those periods would. A key that was kept only for some other span may need `consider`. The alternative is to let every span's keys compete in every span, but then a merge's time would grow with the square of the number of periods, and a key could be kept, or listed by luck, after all its pairs had expired.

## Rules that must always hold
1. Playing the same song again counts for nothing: repeating a pair never changes the bit array.
2. It doesn't matter where I count: merged arrays equal the array of the combined streams. Sketches that can't be merged are refused, and left as they were.
3. An estimate is never negative, and other keys' traffic doesn't inflate it.
4. I'm never given a number that means nothing: a key whose bits are all set is saturated, and one that is lost in the noise is indistinguishable.
5. The shortlist never outgrows the size that I chose, and a key that is clearly among the broadest is on it, even if the sketch was merged or read back before that key's pairs came.
6. A window counts only the recent past: a span's bits are exactly those of a new sketch given only the counted pairs of its periods, after any adds, moves, merges and saves. Expired pairs leave no trace, and live ones are never lost.
7. One bad timestamp can't wipe out a day: a pair never moves a window, and one whose period isn't live changes nothing. Nor does a merge that's refused.
8. A window's shortlist never outgrows its size, and a key that's clearly among a span's broadest is on it, with only a sketch's limit on merges. That holds even if it was modest in each period, or was hidden behind leaders that have since expired.

## Other rules
- Saturated keys lead the shortlist, and equal estimates go in the order of the keys' bytes.
- Once the shortlist has filled with saturated keys, only another saturated key can take the place of one. `add` soon stops looking for those, so which of them are listed depends on the order of the pairs. `merge` and `consider` still let them compete.
- Which keys are near the end of the shortlist can depend on the order of the pairs. The bits can't.
- Sketches with different shortlist sizes can be merged, and the one that's added to keeps its size.
- An empty key or partner is like any other.
- A pair's bit depends only on the layout, on every machine and in every release, so that saved sketches can still be merged.
- A window doesn't remember its starting time, which only sets the first current period.
- A key that's put forward to a window competes in every span there is at the time. In a span made only of later periods, it's like any other key.
- A refused merge of windows names every setting that differs, and not just the first.
- A saved window is refused if a span has a bit that a longer one lacks, if its spans differ in layout or shortlist size, or if no time falls in its current period.
