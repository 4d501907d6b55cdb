# Notes

## Open questions about the spec
None.

## Rules that must always hold
1. Playing the same song again counts for nothing: repeating a pair never changes the bit array.
2. It doesn't matter where I count: merged arrays equal the array of the combined streams, in the layout of the one that's added to, even if the other's array was larger. Sketches that can't be merged are refused, and left as they were.
3. An estimate is never negative, and other keys' traffic doesn't inflate it.
4. I'm never given a number that means nothing: a key whose bits are all set is saturated, and one that is lost in the noise is indistinguishable. An array that's too full to list any key gives no key a number, and each span of a window goes by its own bits.
5. The shortlist never outgrows the size that I chose, and a key that is clearly among the broadest is on it, even if the sketch was merged or read back before that key's pairs came, or the key was saturated before most of its partners came.
6. A window counts only the recent past: a span's bits are exactly those of a new sketch given only the counted pairs of its periods, after any adds, moves, merges and saves. Expired pairs leave no trace, and live ones are never lost.
7. One bad timestamp can't wipe out a day: a pair never moves a window, and one whose period isn't live changes nothing. Nor does a merge that's refused.
8. A window's shortlist never outgrows its size, and a key that's clearly among a span's broadest is on it, with only a sketch's limit on merges. That holds even if it was modest in each period, or was hidden behind leaders that have since expired.
9. A merge never changes the layout or shortlist size of the one that's added to, or anything in the other.
10. Merges of equal layouts pay nothing for shrinking: they give the answers that they always gave, and are no slower.
11. One flipped bit in a newly saved sketch or window never gives me a different one. Bytes that were saved with no checksum still read back and merge.

## Other rules
- Saturated keys lead the shortlist, and equal estimates go in the order of the keys' bytes.
- Once the shortlist has filled with saturated keys, only another saturated key can take the place of one. `add` soon stops looking for those, so which of them are listed depends on the order of the pairs. `merge` and `consider` still let them compete.
- A pair that sets no new bit, even a repeat, may bring its key onto the shortlist, but only if the key is saturated.
- Which keys are near the end of the shortlist can depend on the order of the pairs. The bits can't.
- Sketches with different shortlist sizes can be merged, and the one that's added to keeps its size.
- An empty key or partner is like any other.
- A pair's bit depends only on the layout, on every machine and in every release, so that saved sketches can still be merged.
- A window doesn't remember its starting time, which only sets the first current period.
- A key that's put forward to a window competes in every span there is at the time. In a span made only of later periods, it's like any other key.
- An array whose size isn't a whole multiple is refused by the sizes alone, even if its bits happen to fit, so that a merge that works on a quiet day can't fail on a busy one. There's no inexact merge.
- A refused merge names every setting that's in its way, and no other. So a larger array that could have been merged in isn't named.
- A saved sketch's or window's checksum is worked out the same way in every release, so that its bytes still read back.
- A saved window is refused if a span has a bit that a longer one lacks, if its spans differ in layout or shortlist size, or if no time falls in its current period.
