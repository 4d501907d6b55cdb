# spread
Estimates how many distinct partners each of millions of keys has, in one shared array of bits, and keeps a shortlist of the keys that have the most. A song that a million people played stands out from one that a single person played a million times.

Add it to your project with `stet add PATH/TO/THIS/FOLDER acme/spread`, and then:

```stet
import acme/spread { Layout, Sketch }

fn main() {
  var plays = Sketch.new(Layout { array_bits: 1 << 26 }, shortlist_size: 10)  // 8 MB
  for n in 0..1_000_000 {
    plays.add("anthem", "listener {n}")
    plays.add("lullaby", "listener 7")
  }

  for entry in plays.broadest() { Console.print("{entry.key.utf8_lossy()}: {entry.spread}") }

  match plays.estimate("lullaby") {
    :about(estimate) => Console.print("lullaby: about {estimate.partners}")
    :saturated => Console.print("lullaby: too many to count")
    :indistinguishable => Console.print("lullaby: too few to tell from noise")
  }
}
```
```text
anthem: about 1,024,427 ± 41,594
lullaby: too few to tell from noise
```
demo/main.stet is a longer program, which merges two servers' sketches.

## Calls
Keys and partners are bytes, so pass text as it is, and a number as `u64(id).le_bytes()`.

| Call | What it does |
|-|-|
| `Sketch.new(layout, shortlist_size = 100)` | Makes an empty sketch. A size of 0 turns the shortlist off. |
| `add(key, partner)` | Records a pair, by setting one bit. |
| `estimate(key)` | Returns `:about` with `partners` and a `standard_error`, `:saturated` if all the key's bits are set, or `:indistinguishable` if it's less than three standard deviations above the noise. |
| `broadest()` | Returns the shortlist, broadest first, with fresh estimates. It asks for more evidence than `estimate` does, so that the luckiest of millions of narrow keys isn't listed. |
| `merge(other)` | Adds another sketch's pairs. It fails with `DifferentLayouts` unless the layouts are equal. |
| `consider(key)` | Lets a key compete for the shortlist. The bits don't remember their keys, so after a merge this is the way to list one that neither sketch was keeping. |
| `fill()`, `has_bit(at)` | Return the share of the array that's set, and one of its bits. |
| `bytes.encode(sketch)`, `bytes.try_decode<Sketch>(b)` | Save a sketch and read it back. The bytes include the seed and the shortlist's keys. |

## Choosing a layout
Each key has `tiers` tiers of `tier_bits` bits, scattered over the array. Half of its partners fall in the first tier, a quarter in the second, and so on. An estimate is the number of partners that best explains those bits, given how full the other keys have made the array.

| Field | Default | How to choose it |
|-|-|-|
| `array_bits` | | Four bits for each distinct pair keep the fill under a quarter. Broad keys need far fewer: a million partners set about 3,000 bits. It can't be less than `tiers * tier_bits`. |
| `tier_bits` | 256 | Four times as many halve the error for broad keys, but double the noise for narrow ones. From 2 to 2^20. |
| `tiers` | 16 | The defaults count well to 20 million partners, and saturate near 60 million. In between, only a few bits are clear and estimates are rough. Each further tier doubles both numbers. From 1 to 32. |
| `seed` | zeros | If outsiders choose the keys or partners, use 16 secret random bytes, since whoever knows the seed can fake a broad key. |

| `tier_bits` | Fill | Standard error for a broad key | Partners needed to stand out |
|-|-|-|-|
| 256 | 0.01 | 4% | 10 |
| 256 | 0.2 | 5% | 45 |
| 256 | 0.5 | 7% | 90 |
| 256 | 0.9 | 17% | 300 |
| 32 | 0.2 | 15% | 18 |
| 1024 | 0.2 | 2.4% | 90 |

Noise alone gets about one key in 700 an estimate, of about the size in the last column. So if you ask about very many keys, expect some of those. If the array fills up, every key is saturated.

## Memory and speed
Memory is the array, and up to twice `shortlist_size` keys. With the default tiers, an estimate takes 10 to 30 µs on one core, and `broadest` makes up to twice `shortlist_size` of them.

What a pair costs depends on how many keys are close to making the shortlist. It's cheapest when a few keys stand out: 16 million pairs over 3 million such keys took 100 to 160 ns each, with a shortlist of 100. It's dearest when keys grow side by side, since they keep overtaking each other. slow/speed.stet times these streams in 2^26 bits. The times are in µs a pair, and vary this much from one run or machine to another:

| Stream | No shortlist | Of 100 | Of 1,000 | Of 10,000 |
|-|-|-|-|-|
| 20,000 keys of 200 partners, one key after another | up to 0.2 | 0.5 | 0.5 | up to 0.2 |
| 2 million keys of one partner | up to 0.2 | 1 to 3 | 2 to 5 | 4 to 7 |
| 20,000 keys of 200 partners, side by side | up to 0.2 | 1 to 8 | 3 to 17 | up to 0.2 |
| 3,001 keys of 50 partners, side by side | up to 0.2 | 5 to 11 | 11 to 26 | up to 0.2 |
| 30,001 keys of 50 partners, side by side | up to 0.2 | 2 to 3 | 3 to 7 | 10 to 19 |

A shortlist is nearly free while there are at most twice as many keys as it holds. At worst, pairs average three estimates each. The cost isn't even: now and then, one `add` estimates twice `shortlist_size` keys, which takes a third of a second with a shortlist of 10,000.

## What's proved
- Adding a pair sets its one bit and no other. Adding it again changes nothing, whatever was added in between.
- Merging the sketches of two streams gives the same bits as one sketch that saw both. A merge fails exactly when the layouts differ, and then changes nothing.
- A number that `estimate` gives is at least 1, so it's never negative.
- `estimate` reports a key as saturated exactly when all its bits are set.
- The shortlist is never longer than its size, has no key twice and none marked indistinguishable, and is in order of its estimates.

## What's only tested
- How close estimates and their standard errors are, and where a key becomes indistinguishable. These are compared with true counts at several levels of noise.
- That the broadest keys are the ones on the shortlist, and that each entry has its key's estimate. It's a matter of chance near the end of the list, where keys within a few standard errors of each other may change places.
- That a saved sketch reads back, and that a malformed one is refused. There's no checksum, so a flipped bit in the array isn't noticed.
- The full size: test/scale.stet runs 3 million keys, one of them with a million partners.

A layout's limits are checked at run time, and so is the position given to `has_bit`. Breaking one panics.
