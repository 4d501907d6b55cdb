# Reviews

## 2027-01-07, at 33bd092 (after "Merge in a larger array")
**No bug found.**

### What I tried
- README.md's three examples, from a project that imports the package. Each prints just what's shown.
- 1,500 random windows with odd layouts, negative times, late pairs, saves, and a merge into an array 1 to 129 times smaller. Every span had the bits and fill of direct counting. Against a sketch that keeps every key, the lists lacked 68 of 9,489 entries, besides near ties. All 68 were in noisy arrays of under 5,000 bits.
- A key with five times the partners of 30 tied rivals, in seven layouts, with noise merged in midstream up to a fill of 0.9. It was listed in all 1,893 runs in which a sketch that keeps every key listed it first.
- Estimates against true counts of 1 to 300,000, after shrinking to as little as one key's portion. From 100 partners up they were centered, with honest errors, except for running 5% low just short of saturation.
- Every cut and one-byte change of a small saved window. No cut was accepted, and nothing that was accepted panicked in a merge, an add or a move.
- A 4.3 GB sketch that was saved, read back, shrunk and merged with itself, with an empty key, a binary key, a 6 MB key and the largest shortlist size. Also a window's times from 2^20 to 2^31 bits.

### For the owner to decide
These follow from limits that README.md or NOTES.md gives, so I don't count them as bugs. I saw each one, and each could hurt a user. The worst come first. Tiers are the defaults unless they're given, and keys k0, k1 and so on each have the one partner p0.

1. **A damaged saved window can wipe out a healthy one.** Save an empty window of 24 periods of 3,600 that starts at 1,800,000,000, and flip the top bit of the last byte. It reads back in period 8,888,608, and not 500,000. Merging it into a live window succeeds and empties that one, which then refuses present pairs as too old, and can't be moved back. README.md says that there's no checksum, but not that the damage can spread. Should there be a checksum, or a limit on how far a merge may move a window?
2. **Shrinking can lose everything and still succeed.** Give "a" 5,000 partners in 2^22 bits, add k0 to k419999, and shrink to 2^16. The fill is 0.9986, the list is empty, "a" is indistinguishable, and k47 is "about 4,122,103 ± 5,478,161". That sits badly with rules 3 and 4 in NOTES.md. A window that's shrunk into a new one that starts a day later comes out empty, also with no warning. Should `estimate` stop giving numbers once `broadest` finds the array too full?
3. **A merge can leave the broadest key off the list.** Twenty sites with shortlists of 5 each see 11 local keys of 400 partners, and then a scanner with 200 new partners. The merged list is led by a key at 460, and lacks the scanner, at 4,069. `consider` lists it, but only if you know its name.
4. **A long window is slow with the default shortlist.** With 256 periods of 2^22 bits, adding k0 to k19999 took 102 s, against 0.23 s with no shortlist and 0.06 s with one period. Feeding 256 sketches pair by pair took as long, but filling them one after another took 16 s. README.md gives times only for 24 periods.
5. **Most larger arrays can't be merged in,** though the ticket asks for any. 12,000,000 bits into 2^20 is refused, with the right reason. This is the open question in NOTES.md.
6. **Noise gets listed with a small error.** With only k0 to k1049 in 2^20 bits, 29 seeds in 100 listed a key, as "about 6 ± 1" for example. With k0 to k2999, passing a million absent keys to `consider` listed 25 of them.
7. **A list that's full of saturated keys shuts out later ones.** With 2 tiers of 32 bits and a shortlist of 2, after five keys of 1,000 partners, a key with a million isn't listed.
