# Reviews

## 2027-01-07, at a533ba9 (a second review, of what the first didn't try)
**One bug found.** I only saw it when the listed keys were themselves close to saturating.

### Bug: the broadest key by far is left off the list, with no merge
**Input.** Make a sketch of `Layout { array_bits: 1 << 20, tiers: 6 }`, with a shortlist size of 1. Partner n is `u64(n).le_bytes()`.
1. Give "a", "b", "c" and "hit 13" partners 0 to 39,999, one key after another.
2. Give each of the keys k0 to k699999 the partner "p0". The fill is now 0.49.
3. Give "hit 13" partners 40,000 to 3,999,999.

**Right answer.** `broadest()` lists "hit 13". It has 100 times the partners of any other key, and `estimate` calls it saturated. Rule 5 in NOTES.md says that a key that's clearly among the broadest is listed, and saturated keys lead. README.md and NOTES.md excuse a saturated key only after a merge, when the list has filled with saturated keys, or when the array is overfull. None of those applies.

**What it did.** It lists only "b", at "about 45,617 ± 8,165", with no warning. After `consider("hit 13")` it lists "hit 13". A window that's given the same pairs in one period also lists only "b", against rule 8.

With step 3 cut to ten times the partners:
- It happens for 22 of the names "hit 0" to "hit 199". "hit 120" is on the list after step 1, and is lost all the same.
- It happens with the default tiers, for "hit 16", if step 1 gives each key 40 million partners. At 400 million, it's left off for "b" at about 41 million.
- It happens with a longer list. With 6 tiers in 2^18 bits, a list of 5, 11 rivals of 40,000 partners and 180,000 narrow keys, 5 seeds in 200 left the key off a list that ended in an unsaturated one. With rivals of 30,000, none did.

### What else I tried
- A release of a project that imports the package three times: today's, the first release, and the one before shrinking. Saved sketches and windows read back in both directions, and an old window shrank to the lists of direct counting.
- Sketches and windows saved inside a caller's own record, two in one buffer, and read as the wrong type, which is refused. Also eight shards counted in tasks and merged, and changes to copies.
- 300 random runs of equal-layout window merges, before and after the ticket. The saved bytes and lists were identical. Times for merging sketches and windows were level, within this machine's noise.
- 420 skewed streams in seven shapes of tiers, at fills of 0.06 to 0.99, in order, reversed, shuffled and saved midstream. No narrow key was listed. Five of 1,271 entries were missing, all with 16 bits a tier or fewer, and within about two standard errors of the list's last.
- Estimates of 1 to 300,000 partners in ten shapes, from 1 tier of 65,536 bits to 32 tiers of 2. With 100 bits a tier or more, they were centered from 100 partners up, with honest errors. With 2 or 3 bits they averaged up to 1.7 times the truth.
- A window's memory through 499 moves and through shrinking, which stayed flat.

I didn't try a JavaScript or Wasm build, or another kind of processor.

### For the owner to decide
These add to the seven below, and use the default tiers.

1. **A key that a merge missed can stay unlisted while it gains partners.** README.md says that it needs `consider` "unless it goes on gaining partners", but not how many. Take the first review's item 3 with 100 times the partners, so that the scanner has 400,000 and the list's leader 45,000. Over nine seeds, the scanner needed from 150 to about 4,150 new partners before it was listed.
2. **`consider` is slow as a way to recover such keys,** and README.md gives no time for it. With 2^24 bits and the default shortlist, 100,000 keys took 5.9 s in a sketch, and 10,000 took 14 s in a window of 24 periods. At that rate, a million keys take a window 24 minutes.
3. **Saving doubles the memory.** A window of 192 MB peaked at 386 MB in `bytes.encode`, and at 578 MB when it was read back to replace itself. README.md gives the saved size, but not this peak.

## 2027-01-07, at 33bd092 (after "Merge in a larger array")
**No bug found.**

### What I tried
- README.md's three examples, from a project that imports the package. Each prints just what's shown.
- 1,500 random windows with odd layouts, negative times, late pairs, saves, and a merge into an array 1 to 129 times smaller. Every span had the bits and fill of direct counting. Against a sketch that keeps every key, the lists lacked 68 of 9,489 entries, besides near ties. All 68 were in noisy arrays of under 5,000 bits.
- A key with five times the partners of 30 tied rivals, in seven layouts, with noise merged in midstream up to a fill of 0.9. It was listed in all 1,893 runs in which a sketch that keeps every key listed it first.
- Estimates against true counts of 1 to 300,000, after shrinking to as little as one key's portion. From 100 partners up they were centered, with honest errors, except for running 5% low just short of saturation.
- Every cut and one-byte change of a small saved window. No cut was accepted, and nothing that was accepted panicked in a merge, an add or a move.
- A 4.3 GB sketch that was saved, read back, shrunk and merged with itself, with an empty key, a binary key, a 6 MB key and the largest shortlist size. Also a window's times from 2^20 to 2^31 bits.

### For the owner to decide
These follow from limits that README.md or NOTES.md gives, so I don't count them as bugs. I saw each one, and each could hurt a user. The worst come first. Tiers are the defaults unless they're given, and keys k0, k1 and so on each have the one partner p0.

1. **A damaged saved window can wipe out a healthy one.** Save an empty window of 24 periods of 3,600 that starts at 1,800,000,000, and flip the top bit of the last byte. It reads back in period 8,888,608, and not 500,000. Merging it into a live window succeeds and empties that one, which then refuses present pairs as too old, and can't be moved back. README.md says that there's no checksum, but not that the damage can spread. Should there be a checksum, or a limit on how far a merge may move a window?
2. **Shrinking can lose everything and still succeed.** Give "a" 5,000 partners in 2^22 bits, add k0 to k419999, and shrink to 2^16. The fill is 0.9986, the list is empty, "a" is indistinguishable, and k47 is "about 4,122,103 ± 5,478,161". That sits badly with rules 3 and 4 in NOTES.md. A window that's shrunk into a new one that starts a day later comes out empty, also with no warning. Should `estimate` stop giving numbers once `broadest` finds the array too full?
3. **A merge can leave the broadest key off the list.** Twenty sites with shortlists of 5 each see 11 local keys of 400 partners, and then a scanner with 200 new partners. The merged list is led by a key at 460, and lacks the scanner, at 4,069. `consider` lists it, but only if you know its name.
4. **A long window is slow with the default shortlist.** With 256 periods of 2^22 bits, adding k0 to k19999 took 102 s, against 0.23 s with no shortlist and 0.06 s with one period. Feeding 256 sketches pair by pair took as long, but filling them one after another took 16 s. README.md gives times only for 24 periods.
5. **Most larger arrays can't be merged in,** though the ticket asks for any. 12,000,000 bits into 2^20 is refused, with the right reason. This is the open question in NOTES.md.
6. **Noise gets listed with a small error.** With only k0 to k1049 in 2^20 bits, 29 seeds in 100 listed a key, as "about 6 ± 1" for example. With k0 to k2999, passing a million absent keys to `consider` listed 25 of them.
7. **A list that's full of saturated keys shuts out later ones.** With 2 tiers of 32 bits and a shortlist of 2, after five keys of 1,000 partners, a key with a million isn't listed.
