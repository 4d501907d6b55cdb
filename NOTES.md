# Notes

## Open questions about the spec
- The spec doesn't say what a merge does to the shortlist. The bits don't remember their keys, so a merge can only choose among the keys that the two sketches were keeping. A key that is broad only in the combined streams is estimated properly, but may be missing from the shortlist until it gains more partners or the caller passes it to `consider`. If the merge left it saturated, only `consider` helps. The alternative is for `add` to look at keys whose bit was already set, but then a repeated pair could change the shortlist, and would cost more.
- The spec doesn't say where "lost in the background noise" begins. Here it's three standard deviations for `estimate`. The shortlist asks for more as more bits are set, and about six at 20 million. No threshold rules out a lucky narrow key, and README.md says how often one is listed. The alternative is to leave a key's most telling bit out of its evidence, which should list fewer lucky keys, but would never list a key of one partner, however quiet the array.
- The spec calls a key saturated even if it was noise that set its bits, and so does `estimate`. It doesn't say whether such a key belongs on the shortlist. Here it doesn't: once the array is so full that noise is likely to saturate some key, the shortlist is empty. With the default tiers, that's from a fill of about 0.996. With very small tiers, a key that noise saturated is sometimes listed just before then. Emptying the list sooner would stop that, and hide the true keys too.
- The spec doesn't say whether a key that was never added may be listed. Here it can be, by luck, if the caller passes `consider` far more keys than the array has set bits. The alternative is for `consider` to ask for more evidence, and so turn away some real keys.
- The spec doesn't mention saving. A saved sketch has no checksum, so damage is left to the caller's storage to detect. Adding one would need a second version of the format.

## Rules that must always hold
1. Playing the same song again counts for nothing: repeating a pair never changes the bit array.
2. It doesn't matter where I count: merged arrays equal the array of the combined streams. Sketches that can't be merged are refused, and left as they were.
3. An estimate is never negative, and other keys' traffic doesn't inflate it.
4. I'm never given a number that means nothing: a key whose bits are all set is saturated, and one that is lost in the noise is indistinguishable.
5. The shortlist never outgrows the size that I chose, and a key that is clearly among the broadest is on it, even if the sketch was merged or read back before that key's pairs came.

## Other rules
- Saturated keys lead the shortlist, and equal estimates go in the order of the keys' bytes.
- Once the shortlist has filled with saturated keys, only another saturated key can take the place of one. `add` soon stops looking for those, so which of them are listed depends on the order of the pairs. `merge` and `consider` still let them compete.
- Which keys are near the end of the shortlist can depend on the order of the pairs. The bits can't.
- Sketches with different shortlist sizes can be merged, and the one that's added to keeps its size.
- An empty key or partner is like any other.
- A pair's bit depends only on the layout, on every machine and in every release, so that saved sketches can still be merged.
