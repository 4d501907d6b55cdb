# spread
This package finds the keys that have the most distinct partners, among millions of keys and in a fixed amount of memory. You give it pairs of a key and a partner, such as a song and a listener. It estimates any key's number of partners, and keeps a shortlist of the *broadest* keys, which have the most. So a song that a million people played stands out from one that a single person played a million times.

A `Sketch` counts every pair that it has ever seen, and a `Window` counts only the recent past. In both, each pair sets one bit of an array that all the keys share, so other keys' bits are *noise* that an estimate has to allow for.

It's proved that repeats change no bit, that a merge gives exactly the bits of both streams, that a window has exactly the bits of its recent pairs, that no estimate is negative, and that the shortlist stays in order and within its size. It's only tested that estimates are close to the truth, that the broadest keys reach the shortlist, and that saves read back unless they're damaged. [The full lists](#whats-proved) are below.

## Counting partners
Make a project, and add the package to it:

```sh
stet new plays tool empty
cd plays
stet add PATH/TO/THIS/FOLDER acme/spread
```

Put this in src/main.stet, and run it with `stet run`:

```stet
import acme/spread { Layout, Sketch }

fn main() {
  var plays = Sketch.new(Layout { array_bits: 1 << 26 }, shortlist_size: 10)  // 8 MB
  for n in 0..1_000_000 {
    plays.add("anthem", "listener {n}")
    plays.add("lullaby", "listener 7")
  }

  for entry in plays.broadest() { Console.print("{entry.key.utf8_lossy()}: {entry.spread}") }

  match plays.estimate("lullaby") {
    :about(estimate) => Console.print("lullaby: about {estimate.partners}")
    :saturated => Console.print("lullaby: too many to count")
    :indistinguishable => Console.print("lullaby: too few to tell from noise")
  }
}
```
```text
anthem: about 1,024,427 ± 41,594
lullaby: too few to tell from noise
```

demo/main.stet is a longer program, which merges two servers' sketches.

Keys and partners are bytes, so pass text as it is, and a number as `u64(id).le_bytes()`.

| Call | What it does |
|-|-|
| `Sketch.new(layout, shortlist_size = 100)` | Makes an empty sketch. A size of 0 turns the shortlist off. |
| `add(key, partner)` | Records a pair, by setting one bit. |
| `estimate(key)` | Returns `:about` with `partners` and a `standard_error`, `:saturated` if all the key's bits are set, or `:indistinguishable` if it's less than three standard deviations above the noise. An [overfull](#limits-to-know-about) array never gives `:about`. |
| `broadest()` | Returns the shortlist, broadest first, with fresh estimates. It asks for more evidence than `estimate` does, even of a saturated key, so that the luckiest of millions of narrow keys is less likely to be listed. |
| `merge(other)` | Adds another sketch's pairs, and keeps this one's layout and shortlist size. The layouts must be equal, except that the other's `array_bits` [may be a whole multiple](#merging-and-shrinking) of this one's. Otherwise it changes nothing and fails with `DifferentLayouts`, which names every setting that's in the way, and no other. |
| `consider(key)` | Lets a key compete for the shortlist. After a merge, this is the way to list one that neither sketch was keeping. |
| `fill()`, `has_bit(at)` | Return the share of the array that's set, and one of its bits. |
| `bytes.encode(sketch)`, `bytes.try_decode<Sketch>(b)` | Save a sketch and read it back. The bytes include the seed, the shortlist's keys and [a checksum](#saving). |

## Counting only the recent past
A window divides time into periods, and counts the pairs of the latest few. A *span* is the latest so many of those periods, and each span answers as a sketch of just its own pairs would. So a key that's modest in every hour is still listed for the day, and one that was hidden behind leaders is listed as soon as they expire.

```stet
import acme/spread { Layout, Window }

const hour = 3600

fn main() {
  layout = Layout { array_bits: 1 << 22 }  // 512 KB for each of the 24 periods
  var day = Window.new(layout, period_length: hour, periods: 24, start: 0, shortlist_size: 1)
  for hours in 0..48 {
    now = hours * hour
    day.move_to(now)  // Move by your own clock, and not by a pair's timestamp.
    for n in 0..400 { day.add("burst {hours}", "host {n}", now) }
    for n in 0..100 { day.add("scanner", "host {hours}.{n}", now) }
  }

  for entry in day.broadest() {
    Console.print("day: {entry.key.utf8_lossy()}, {entry.spread}")
  }

  for entry in day.broadest(span: 1) {
    Console.print("hour: {entry.key.utf8_lossy()}, {entry.spread}")
  }

  day.add("scanner", "host 0", 5 * hour) catch reason { Console.print("{reason}") }
}
```
```text
day: scanner, about 2,397 ± 85
hour: burst 47, about 413 ± 11
the pair is too old for the window
```

A time is any Int, in your own unit. Its period is the time divided by `period_length`, rounded down. The current period and those just before it, `periods` in all, are *live*. The current one may have only just begun, so 24 hourly periods reach back between 23 and 24 hours.

| Call | What it does |
|-|-|
| `Window.new(layout, period_length, periods, start, shortlist_size = 100)` | Makes an empty window, whose current period is that of the time `start`. The length is 1 or more, and there are 1 to 256 periods. |
| `layout`, `period_length`, `periods`, `shortlist_size()`, `current_period` | Give back the settings, and the current period. |
| `move_to(time)` | Makes that time's period the current one if it's later, and forgets the periods that stop being live. |
| `add(key, partner, time)` | Counts a pair in its period, however late it arrives. If that isn't live, it changes nothing and fails with a `NotLive`, which is `:too_old` or `:in_future`. It never moves the window. A pair that's seen in several periods counts once, until the last of them expires. |
| `estimate(key, span)`, `broadest(span)`, `fill(span)`, `has_bit(at, span)` | Answer as a sketch does. The span is from 1 to `periods`, and is all of them if you leave it out. |
| `to_sketch(span)` | Returns a span as an ordinary sketch, which is independent of the window. |
| `merge(other)` | Moves to the other window's period if that's later, and adds its pairs that are then live. It keeps its layout and shortlist size. The period lengths and numbers of periods must be equal, and so must the layouts, except that the other's `array_bits` may be a whole multiple of this one's. Otherwise it changes nothing and fails with `DifferentWindows`, which names every setting that's in the way, and no other. |
| `consider(key)` | Lets a key compete in every span. |
| `bytes.encode(window)`, `bytes.try_decode<Window>(b)` | Save a window and read it back. One that's [damaged](#saving), or whose spans contradict each other, is refused. |

Choose `array_bits` for the pairs of the whole window. A window holds one sketch for each span, so it takes `periods` times a sketch's memory, and a pair of the current period is added to all of them.

**A long window with a shortlist is slow.** With 256 periods, a pair [took 5 ms](#what-a-window-costs). So use the fewest periods that you can. If you need both a long reach and fine steps for the recent past, two windows of a few periods each, with different period lengths, cost far less than one long one.

## Choosing a layout
Each key has `tiers` tiers of `tier_bits` bits, scattered over the array. Half of its partners fall in the first tier, a quarter in the second, and so on. An estimate is the number of partners that best explains those bits, given the *fill*, which is the share of the whole array that's set.

| Field | Default | How to choose it |
|-|-|-|
| `array_bits` | | Four bits for each distinct pair keep the fill under a quarter. Broad keys need far fewer: a million partners set about 3,000 bits. It can't be less than `tiers * tier_bits`. Choose a power of two if you may want to shrink it, or merge it with other sizes. |
| `tier_bits` | 256 | Four times as many halve the error for broad keys, but double the noise for narrow ones. From 2 to 2^20. |
| `tiers` | 16 | The defaults count well to 20 million partners, and saturate near 60 million. In between, only a few bits are clear and estimates are rough. Each further tier doubles both numbers. From 1 to 32. |
| `seed` | zeros | If outsiders choose the keys or partners, use 16 secret random bytes, since whoever knows the seed can fake a broad key. |

With the default tiers and a fill of 0.2, a broad key's standard error is about 5%, and a key needs about 45 partners to stand out. [The measurements](#errors-and-noise) cover other layouts and fills.

Memory is the array, and up to twice `shortlist_size` keys. A pair takes from under a microsecond to tens of them, [depending on the stream and the shortlist's size](#what-a-sketch-costs).

## Merging and shrinking
A merge can take in a larger array, so sites can size their arrays for their own traffic and merge into the smallest. To shrink a sketch, merge it into a new one:

```stet
import bytes
import acme/spread { Layout, Sketch }

fn main() {
  var plays = Sketch.new(Layout { array_bits: 1 << 26 })
  for n in 0..1_000_000 { plays.add("anthem", "listener {n}") }

  var shrunk = Sketch.new(Layout { ..plays.layout, array_bits: 1 << 16 }, plays.shortlist_size())
  shrunk.merge(plays)

  Console.print("before: {plays.estimate("anthem")}, in {bytes.encode(plays).size} bytes")
  Console.print("after: {shrunk.estimate("anthem")}, in {bytes.encode(shrunk).size} bytes")
}
```
```text
before: about 1,024,427 ± 41,594, in 8388678 bytes
after: about 1,014,295 ± 43,486, in 8260 bytes
```

The result is an ordinary sketch, with just the bits that it would have had if it had counted the pairs itself. So a much smaller array may be noisier, or overfull. Look at its `fill()` before you discard the original, since a smaller array can't be merged into a larger one.

**The larger size must be a whole multiple of the smaller.** 12,000,000 bits go into 1,000,000 or 4,000,000, but not into 5,000,000 or 2^20. There, some of the larger array's bits would straddle two of the smaller's, and the merge would have to lose pairs or invent them. Two such sketches can still both be merged into a new one whose size divides both of theirs, if that's large enough.

To shrink a window, merge it into a new one with a smaller array. Start the new one no later than the old one's current period, or the merge will let pairs expire.

## Saving
A saved sketch or window has a checksum, and `try_decode` returns none if it doesn't match. So one with a flipped bit is refused, unless it reads back exactly as it was saved, and other accidental damage almost always is too. The checksum doesn't stop forgery. It takes up to 11 bytes for a sketch, and for a window that much for each period and once more.

**Bytes that were saved before there were checksums go unchecked.** They still read back and merge, but damage in them may not be noticed. A damaged window can then be far in the future, and merging it in empties a healthy one. To have them checked from now on, read them back and save them again. Those earlier releases refuse the new bytes, so upgrade whatever reads saves before whatever writes them.

**Saving and reading back need memory,** since the saved bytes are about as large as the sketch or window. Allow for [two or three times its size](#what-saving-costs).

## Limits to know about
**Noise can give a narrow or absent key a number.** That happens to about one key in 700, so if you ask about very many keys, expect some. Above a fill of 0.9, estimates are rough and tend to be too high.

**A lucky narrow key can get onto a shortlist that has room,** with an estimate that's too high. That's [likeliest](#lucky-keys) in a nearly empty array, or with small tiers. The shortlist allows for about as many keys as there are set bits, so if you pass `consider` many more, it can list some that were never added.

**An overfull array gives no numbers.** The array is *overfull* once noise is likely to saturate a key, which is at a fill of about 0.996 with the default tiers. Then the shortlist is empty, and no key gets a number, however broad it is: a key is saturated if all its bits are set, and otherwise indistinguishable. If the array fills up, every key is saturated.

**A merge can leave a broad key off the list.** The bits don't remember their keys, so a merge chooses only among those that either side was keeping. Pass any other key to `consider`, which takes tens of microseconds in a sketch, and over a millisecond in a window of 24 periods. Otherwise it's listed only once it gains [enough new partners](#listing-a-key-that-a-merge-missed), which can be thousands for a key of 400,000.

**A saturated key can be listed late.** One that isn't listed gets onto the list as it gains partners, whether its own pairs, noise or a merge saturated it. That takes `tier_bits` new partners on average, so about 256 by default. Five times as many are enough in 99 cases of 100, and 20 times as many are all but sure to be. It doesn't happen in an overfull array, and `add` soon stops looking once the list is full of saturated keys.

**These limits apply to each span of a window,** judged by that span's bits alone. The noise thresholds are the same, an overfull span lists nothing and gives no numbers, and a key that you put forward may be listed by luck. In a merge, each span chooses among the keys that either window was keeping for those periods.

**A value that's out of range panics.** That's checked at run time for a layout's limits, a window's period length and number of periods, a span, and the position given to `has_bit`.

## What's proved
The compiler proves that these hold for every input.

**Bits and estimates**
- Adding a pair sets its one bit and no other. Adding it again changes no bit, whatever was added in between, and changes nothing at all unless its key is saturated.
- Merging the sketches of two streams gives the same bits as one sketch that saw both, in the layout of the one that's added to. That holds even if the other's array was larger.
- A merge fails exactly when the seeds, numbers of tiers or bits per tier differ, or the other array's size isn't a whole multiple of this one's, and then changes nothing. It never changes the layout or the shortlist's size, and can only read the other sketch.
- A number that `estimate` gives is at least 1, so it's never negative.
- `estimate` reports a key as saturated exactly when all its bits are set.
- An overfull array gives no key a number, and lists none. The fill at which it becomes overfull is only tested.

**The shortlist** that `broadest` returns is drawn from the few keys that a sketch *keeps*.
- It's never longer than its size, and has no key twice and none marked indistinguishable. Each entry has just what `estimate` gives for its key.
- Saturated keys come first, then higher estimates before lower ones, and ties go in the order of the keys' bytes.
- Each listed key is being kept and stands out from the noise. Any such key is listed, unless the list is full of keys that come before it. What counts as standing out is only tested.

**Which keys are kept**
- A sketch keeps at most twice `shortlist_size`. It starts with none, and gains only keys that are given to `add` or `consider`, or that the other sketch in a merge was keeping.
- `add` starts keeping a key if its pair sets a new bit while fewer than `shortlist_size` keys are kept. Whether it notices a broad key after that is only tested.
- `consider` always starts keeping its key, unless the shortlist is off. A later call may drop it, like any other.
- A key is dropped only if `shortlist_size` keys remain that seem at least as broad. A merge treats the other sketch's keys in the same way. Keys are compared by their likeliest number of partners at that moment, even if they're lost in the noise. Working that number out is only tested.

**Windows**
- After any adds, moves, merges and saves, each span has exactly the bits of a new sketch that's given only the counted pairs of its periods. That includes merges of larger arrays. The sketch from `to_sketch` has those bits too.
- `add` counts a pair exactly when its period is live. Otherwise it changes nothing, and says rightly whether the pair was too old or in the future. It never moves the window.
- A move to a later period makes it the current one, and any other move changes nothing. After a move of n periods, spans of up to n are empty, and each longer one has the shortlist of the span that was n shorter.
- A merge fails exactly when the period lengths or numbers of periods differ, or sketches of those layouts would be refused, and then changes nothing. Otherwise it ends at the later period. No call changes a window's settings, including its shortlist size.
- A span's estimates, shortlist and fill are those of the sketch that `to_sketch` gives, so what's proved above of `estimate` and `broadest` holds for them.
- `consider` starts keeping its key in every span, unless the shortlist is off. `add` and `merge` follow a sketch's rules for which keys each span keeps, but for a window that's only tested.
- No window, even one that's read from damaged bytes, has a bit in one span that a longer span lacks.

**Saving**
- What's saved is always enough to rebuild a sketch or a window, with the same settings, bits and kept keys, and a window's current period. Writing it as bytes and reading those back is only tested.

## What's only tested
These hold in the tests, but aren't proved.

- The hashes scatter keys and partners evenly, use all their bytes, and give the bits that they gave in the first release.
- Estimates are close to the truth, their standard errors are honest, and keys become indistinguishable where they should. These are compared with true counts at several levels of noise, including each row of [the table of errors](#errors-and-noise).
- A key that is clearly among the broadest gets onto the shortlist, in any order of arrival, after a merge, after a sketch is read back, as the array fills, and in a quiet array where it leads by a single partner. It's a matter of chance near the end of the list, where keys within a few standard errors of each other may change places.
- A key that is clearly among a span's broadest is on that span's list. The tests have slow scanners, keys behind leaders that expire, late pairs, floods, merges and saves.
- A saturated key gets onto the list within 20 times `tier_bits` new partners, however it became saturated.
- Noise seldom gets a key listed at a fill of 0.2 or more, and the list is empty once noise can saturate keys.
- The shortlist estimates few of the keys that it's offered.
- A refused merge of sketches or windows names just the settings that are in the way.
- Saved sketches and windows read back, including earlier releases' with no checksum, and malformed ones are refused.
- A damaged save is refused. The tests flip every bit of many small sketches and windows, and try runs of bad bytes and torn writes.
- The package works at full size. test/scale.stet runs 3 million keys, one of them with a million partners, test/broad_key.stet takes one key to 100 million, and test/longest_window.stet runs and shrinks 256 periods.

## Measurements
The tests check the table of errors. The other figures were measured by hand.

### Errors and noise
| `tier_bits` | Fill | Standard error for a broad key | Partners needed to stand out |
|-|-|-|-|
| 256 | 0.01 | 4% | 10 |
| 256 | 0.2 | 5% | 45 |
| 256 | 0.5 | 7% | 90 |
| 256 | 0.9 | 17% | 300 |
| 32 | 0.2 | 15% | 18 |
| 1024 | 0.2 | 2.4% | 90 |

Noise alone gets about one key in 700 an estimate, of about the size in the last column. Beyond the table, estimates are rough and tend to be too high. At a fill of 0.99 they average about 1.4 times the truth, and at 0.996 one absent key in 350 gets an estimate, which can be near a million. With `tier_bits` of 16, they average 1.7 times the truth at a fill of 0.9.

### Lucky keys
With the default tiers and only keys of one partner, a lucky one was listed in up to 1 sketch in 25 at a fill of 0.2 or more, 1 in 4 at 0.01, and 1 in 3 at 0.001. Smaller tiers are worse: with `tier_bits` of 32, it was about 1 in 10 from a fill of 0.2, and 2 in 3 at 0.001.

If a key has only 32 bits in all, then just short of overfull, up to 1 sketch in 4 lists a narrow key first, as saturated. With 8 bits, it's 1 in 2.

Passing `consider` a million keys that were never added put 23 of them on the list of a sketch with 3,000 pairs.

### Listing a key that a merge missed
`consider` took 30 to 65 µs a key in a sketch, and 1.3 to 1.7 ms in a window of 24 periods, with 2^24 bits and a shortlist of 100. So a million keys take a sketch 30 to 65 seconds, and that window about 25 minutes.

Without `consider`, a key that isn't saturated is only noticed when one of its pairs sets a new bit. So the broader it is, the more new partners it needs, and repeats don't help. slow/missed_key.stet times `consider`, and counts those new partners over 200 seeds, with the default tiers and a shortlist of 5:

| The key's partners | Each listed key's | Enough in half of the runs | In 9 of 10 | Fewest and most |
|-|-|-|-|-|
| 4,000 | 400 | 6 | 25 | 1 to 60 |
| 40,000 | 4,000 | 80 | 260 | 1 to 740 |
| 400,000 | 40,000 | 900 | 2,500 | 4 to 7,000 |
| 400,000 | 200,000 | 1,900 | 6,300 | 4 to 14,000 |
| 4,000,000 | 400,000 | 8,300 | 36,000 | 140 to 69,000 |

### What a sketch costs
With the default tiers, an estimate takes 10 to 50 µs on one core, and `broadest` makes up to twice `shortlist_size` of them. That time, and so most of the shortlist's cost, grows in proportion to `tiers * tier_bits`.

What a pair costs depends on how many keys are close to making the shortlist. It's cheapest when a few keys stand out: 16 million pairs over 3 million such keys took 100 to 400 ns each, with a shortlist of 100. It's dearest when keys grow side by side, since they keep overtaking each other. slow/speed.stet times these streams in 2^26 bits. The times are in µs a pair, and vary this much from one run or machine to another:

| Stream | No shortlist | Of 100 | Of 1,000 | Of 10,000 |
|-|-|-|-|-|
| 20,000 keys of 200 partners, one key after another | up to 0.3 | 0.5 to 0.7 | 0.5 to 0.8 | up to 0.3 |
| 2 million keys of one partner | up to 0.3 | 1 to 4 | 2 to 7 | 4 to 17 |
| 20,000 keys of 200 partners, side by side | up to 0.3 | 1 to 8 | 3 to 17 | up to 0.3 |
| 3,001 keys of 50 partners, side by side | up to 0.3 | 5 to 18 | 11 to 47 | up to 0.3 |
| 30,001 keys of 50 partners, side by side | up to 0.3 | 2 to 6 | 3 to 11 | 10 to 25 |

A shortlist is nearly free while there are at most twice as many keys as it holds. At worst, pairs average three estimates each. The cost isn't even: now and then, one `add` estimates twice `shortlist_size` keys, which takes up to a second with a shortlist of 10,000.

A pair that sets no new bit, such as a repeat, took 20 to 30 ns in slow/repeats.stet. One such pair in `tier_bits` has `add` read its key's bits until it finds a clear one, to see whether the key is saturated. It's always the same pairs, and one of them took up to 120 ns when the key was nearly saturated or the array nearly overfull.

Shrinking needs no memory beyond the two sketches, and takes time in proportion to the larger array and its set bits. It took about 14 ms for 2^24 bits at a fill of 0.23, with no shortlist.

### What a window costs
slow/window_speed.stet times 24 periods of 2^24 bits, which take 50 MB in memory and the same when saved. These are µs a pair:

| Pairs in each period | Window, no shortlist | Window, shortlist of 100 | One sketch, no shortlist | One sketch, shortlist of 100 |
|-|-|-|-|-|
| 100 new keys of 200 partners, one key after another | 5 to 6 | about 50 | 0.1 | about 1 |
| 5,000 new keys of one partner | 6 to 7 | 630 to 720 | 0.1 to 0.2 | about 6 |
| 4 more partners for the same 1,001 keys, side by side | about 6 | 1,200 to 1,400 | 0.1 | 15 to 18 |

That's 2 to 5 times as long as adding the pair to that one sketch 24 times. The window has 24 arrays to keep in the processor's cache, and its short spans are quiet, which is when a shortlist costs most. As with a sketch, it's cheapest when a few keys stand out. slow/day.stet has 300 passing keys and ten slow scanners in each hour, and a shortlist of 10, and its 2.9 million pairs took about 11 µs each.

| Other calls, with a shortlist of 100 | Time |
|-|-|
| `estimate` | 0.1 to 0.2 ms, from a cold cache |
| `broadest` | 3 to 10 ms, the same as a sketch's |
| `to_sketch` | under 1 ms |
| `move_to`, by one period | up to 0.5 ms |
| `move_to`, past every live period, however far | 3 to 6 ms |
| `merge` | 0.1 to 0.4 s |
| Shrinking to 2^20 bits | 15 to 60 ms |
| Saving, or reading back | about 0.1 s |

A long window is slow because each span keeps a shortlist of its own. So one pair can cost an estimate or more in every span, and their arrays don't fit in the cache. slow/long_window.stet adds 20,000 keys of one partner to the longest window, which has 256 periods, with 2^22 bits. That took 100 seconds, or 5 ms a pair, and 167 seconds on another machine. Here's what you can do about it, with the time for the same pairs:

| Change | Time | What you give up |
|-|-|-|
| None | 100 s | |
| A shortlist of 10, and not 100 | 75 s | Most of the list, for little gain |
| `tier_bits` of 64, and not 256 | 33 s | Broad keys' errors are twice as large, and they saturate at about a fifth as many partners |
| 24 longer periods, and not 256 | 2 to 3 s | Pairs expire in larger steps |
| No shortlist | 0.1 to 0.5 s | `broadest` is empty, but `estimate` still answers for any key that you can name |

### What saving costs
slow/saving_memory.stet gives these peaks for a window of 192 MB, and a sketch of that size is much the same:

| What you do | Peak | What's in memory |
|-|-|-|
| Save it | 386 MB | The window and its bytes |
| Read it back, with the original gone | 386 to 390 MB | The bytes and the new window |
| Read it back while you still hold the original, even to replace it | 578 MB | All three |

Those are for an optimized build. One made with `--dev` peaks at 588 MB as it saves.

## Working on the package
`stet prove --thorough` proves the claims, and `stet test --thorough --scripts` runs everything here but slow/.

| Where | What belongs there |
|-|-|
| NAME.tests, beside NAME.stet | Tests that need to see inside that module. |
| tests/ | Tests that use the package as a caller does, with a file for each topic. What they share is in helpers.tests, and all of saving's tests are in saving.tests. |
| test/ | Scripts that check the answers at full size. Stet looks for them under this name, and each has to take less than a minute. |
| slow/ | Scripts that take longer, or that measure the times and memory given here. Run one by hand, as in `stet build slow/speed.stet -o tmp/speed && tmp/speed`. |
