# Notes

## Rules that must always hold
1. Playing the same song again counts for nothing: repeating a pair never changes the bit array.
2. It doesn't matter where I count: merged arrays equal the array of the combined streams, in the layout of the one that's added to, even if the other's array was larger. A merge never changes that one's layout or shortlist size, or anything in the other. Sketches or windows that can't be merged are refused, and left as they were.
3. An estimate is never negative, and other keys' traffic doesn't inflate it.
4. I'm never given a number that means nothing: a key whose bits are all set is saturated, and one that is lost in the noise is indistinguishable. An overfull array lists no key and gives no key a number, and each span of a window goes by its own bits.
5. A shortlist never outgrows the size that I chose, and a key that is clearly among the broadest of a sketch or a span is on it. That holds even if there was a merge or a reading back before that key's pairs came, or the key was saturated before most of its partners came. In a window, it also holds if the key was modest in each period, or was hidden behind leaders that have since expired.
6. A window counts only the recent past: a span's bits are exactly those of a new sketch given only the counted pairs of its periods, after any adds, moves, merges and saves. Expired pairs leave no trace, and live ones are never lost.
7. One bad timestamp can't wipe out a day: a pair never moves a window, and one whose period isn't live changes nothing.
8. One flipped bit in a newly saved sketch or window never gives me a different one. Bytes that were saved with no checksum still read back and merge.

## Other rules
- Once the shortlist has filled with saturated keys, only another saturated key can take the place of one. Which of them `add` lists depends on the order of the pairs, but `merge` and `consider` still let them compete.
- A pair that sets no new bit, whether or not it's a repeat, may bring its key onto the shortlist, but only if the key is saturated.
- Which keys are near the end of the shortlist can depend on the order of the pairs. The bits can't.
- An empty key or partner is like any other.
- A pair's bit depends only on the layout, and a checksum only on what's saved. Both are the same on every machine and in every release, so that saves still read back and merge.
- A window doesn't remember its starting time, which only sets the first current period.
- A key that's put forward to a window competes only in the spans there are at the time. In a span made only of later periods, it's like any other key.
- An array whose size isn't a whole multiple is refused by the sizes alone, even if its bits happen to fit, so that a merge that works on a quiet day can't fail on a busy one. There's no inexact merge.
- A saved window is refused if a span has a bit that a longer one lacks, if its spans differ in layout or shortlist size, or if no time falls in its current period.
