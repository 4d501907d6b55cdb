// Estimates how many distinct partners each of millions of keys has, in one shared array of bits,
// and keeps a shortlist of the keys that have the most. A Sketch counts every pair that it has
// ever seen, and a Window only the recent ones.

pub module

must only panic explicitly

import bytes { Bytes }
import ./bit_array
import ./bit_array { BitArray }
import ./checksum { Checksum }
import ./evidence
import ./layout
import ./reading
import ./shortlist
import ./shortlist { Shortlist }
import ./window

pub type BitCount = bit_array.BitCount
pub type TierBits = layout.TierBits
pub type TierCount = layout.TierCount
pub type Layout = layout.Layout
pub type DifferentLayouts = layout.DifferentLayouts
pub type ArrayMismatch = layout.ArrayMismatch
pub type Spread = reading.Spread
pub type Estimate = reading.Estimate
pub type Entry = shortlist.Entry
pub type PeriodLength = window.PeriodLength
pub type PeriodCount = window.PeriodCount
pub type Window = window.Window
pub type NotLive = window.NotLive
pub type DifferentWindows = window.DifferentWindows

pub type Sketch { pub readonly layout: Layout, bits: BitArray, shortlist: Shortlist }
  claim @bits.size == @layout.array_bits and @shortlist.gate.fits(@layout)

// A shortlist size of 0 turns the shortlist off.
pub fn Sketch.new(layout: Layout, shortlist_size: Size = 100) -> Sketch {
  claim result.layout == layout and result.shortlist_size() == shortlist_size
  claim every at in 0..layout.array_bits { not result.has_bit(at) }
  claim every key: List<u8> { not result.is_keeping(key) }

  Sketch { layout, bits: BitArray.new(layout.array_bits), shortlist: Shortlist.new(shortlist_size) }
}

// Records that a key was seen with a partner.
pub fn Sketch.add(edit self, key: [u8], partner: [u8]) {
  spec target = (old @layout).position_of(key, partner)

  claim @layout == old @layout and @shortlist_size() == (old self).shortlist_size()
  claim every at in 0..@layout.array_bits {
    @has_bit(at) == (at == target or (old self).has_bit(at))
  }

  claim if (old self).has_bit(target) { identical(@bits, old @bits) }
  claim if (old self).has_bit(target) and not @is_saturated(key) { identical(self, old self) }
  claim every other in old @shortlist.candidates { @accounts_for(other) }
  claim every kept in @shortlist.candidates { kept == key or (old self).is_keeping(kept) }
  claim if not (old self).has_bit(target) and (old @shortlist.candidates).size < @shortlist_size() {
    @is_keeping(key)
  }

  portion = @layout.portion_of(key)
  slot = @layout.slot_of(portion, partner)
  if @bits.set(@layout.position(portion, slot)) {
    @shortlist.offer_on_new_bit(@layout, @bits, key, portion, slot)
  } else {
    @shortlist.offer_on_old_bit(@layout, @bits, key, portion, slot)
  }
}

// Estimates how many distinct partners a key has. It reads all of the key's bits. An overfull
// array gives no key a number.
pub fn Sketch.estimate(self, key: [u8]) -> Spread {
  claim (result is :saturated) == @is_saturated(key)
  claim if result is :about(estimate) { estimate.partners >= 1 }
  claim if @is_overfull() { result is not :about(_) }

  evidence.estimate_of(@layout, @bits, key)
}

// Returns the keys with the most partners, broadest first, each with a fresh estimate. Saturated
// keys lead. A key that noise could easily have put here is left out, even if it's saturated, so
// the list may be short or empty. That makes a lucky narrow key unlikely, but can't rule one out.
pub fn Sketch.broadest(self) -> List<Entry> {
  claim result.size <= @shortlist_size()
  claim if @is_overfull() { result.is_empty() }
  claim every entry in result { entry.spread is not :indistinguishable }
  claim every entry in result { identical(entry.spread, @estimate(entry.key)) }
  claim every entry in result { @is_keeping(entry.key) and @stands_out(entry.key) }
  claim every later in 0..result.size {
    every earlier in 0..later {
      result[earlier].key != result[later].key
        and shortlist.comes_before(result[earlier], result[later])
    }
  }

  // A key that's kept and stands out is left off only if the list is full of keys that beat it.
  claim every key in @shortlist.candidates {
    if @stands_out(key) and not any entry in result { entry.key == key } {
      result.size == @shortlist_size() and every entry in result {
        shortlist.comes_before(entry, Entry { key, spread: @estimate(key) })
      }
    }
  }

  proof evidence.listing_agrees(@layout, @bits, @shortlist.candidates)
  @shortlist.broadest(@layout, @bits)
}

pub fn Sketch.shortlist_size(self) -> Size { @shortlist.capacity }

// Whether all of a key's bits are set.
pub spec fn Sketch.is_saturated(self, key: [u8]) -> Bool {
  reading.all_are_set(@layout, @bits, @layout.portion_of(key))
}

// Whether the array is so full that noise is likely to saturate a key.
pub spec fn Sketch.is_overfull(self) -> Bool { evidence.is_overfull(@layout, @bits) }

// Whether the sketch remembers a key, which it has to in order to list it.
pub spec fn Sketch.is_keeping(self, key: [u8]) -> Bool { @shortlist.candidates.has(key) }

// Whether the sketch is keeping a key, or else a whole shortlist of keys that are at least as
// broad.
pub spec fn Sketch.accounts_for(self, key: [u8]) -> Bool {
  @shortlist.accounts_for(@layout, @bits, key)
}

// Whether a key is far enough above the noise to be listed.
pub spec fn Sketch.stands_out(self, key: [u8]) -> Bool { evidence.stands_out(@layout, @bits, key) }

// Adds all the pairs that `other` has seen. Its array may be a whole multiple of this one's size,
// so merging into a new sketch shrinks it. The shortlist keeps its size, and chooses among the keys
// that either sketch was keeping. A key that is broad only in the two together may need `consider`.
pub fn Sketch.merge(edit self, other: Sketch) fails DifferentLayouts {
  claim succeeds == (old @layout).can_take_in(other.layout)
  claim if fails { identical(self, old self) }
  claim @layout == old @layout and @shortlist_size() == (old self).shortlist_size()
  claim if succeeds {
    every at in 0..@layout.array_bits {
      @has_bit(at) == ((old self).has_bit(at) or other.has_bit_in(@layout, at))
    }
  }

  claim every key in old @shortlist.candidates { @accounts_for(key) }
  claim if succeeds {
    every key in other.shortlist.candidates { @accounts_for(key) }
  }

  claim every kept in @shortlist.candidates {
    (old self).is_keeping(kept) or other.is_keeping(kept)
  }

  if @layout.refusal_of(other.layout) is some(refusal) { fail refusal }
  @bits.merge(other.bits)
  @shortlist.merge(@layout, @bits, other.shortlist)
}

// Whether a bit is set once the sketch is shrunk to a layout that can take it in.
pub spec fn Sketch.has_bit_in(self, layout: Layout, at: Int) -> Bool {
  claim if layout == @layout and 0 <= at < layout.array_bits { result == @has_bit(at) }

  @bits.has_in_run(at, @layout.array_bits / layout.array_bits)
}

// Lets a key compete for the shortlist on the partners that it already has. If it's given far more
// keys than the array has set bits, noise may get some listed that were never added.
pub fn Sketch.consider(edit self, key: [u8]) {
  claim @layout == old @layout and @shortlist_size() == (old self).shortlist_size()
  claim identical(@bits, old @bits)
  claim if @shortlist_size() > 0 { @is_keeping(key) }
  claim every other in old @shortlist.candidates { @accounts_for(other) }
  claim every kept in @shortlist.candidates { kept == key or (old self).is_keeping(kept) }

  @shortlist.admit(@layout, @bits, key)
}

// Returns one bit of the shared array.
pub fn Sketch.has_bit(self, at: Size) -> Bool {
  require at < @layout.array_bits

  @bits.has(at)
}

// Returns the share of the array's bits that are set, from 0 to 1. The fuller it is, the more
// partners a key needs to stand out.
pub fn Sketch.fill(self) -> F64 { @bits.fill() }

// Whether every bit that's set in `other` is set here too.
internal fn Sketch.covers(self, other: Sketch) -> Bool {
  require other.layout == @layout

  claim result == @has_bits_of(other)

  @bits.covers(other.bits)
}

pub spec fn Sketch.has_bits_of(self, other: Sketch) -> Bool {
  other.layout == @layout and every at in 0..@layout.array_bits {
    if other.has_bit(at) { @has_bit(at) }
  }
}

// A sketch that has all of another's bits still has them once both are shrunk.
internal proof fn shrinking_keeps_bits(sketch: Sketch, other: Sketch, layout: Layout) {
  require sketch.has_bits_of(other)

  claim every at in 0..layout.array_bits {
    if other.has_bit_in(layout, at) { sketch.has_bit_in(layout, at) }
  }
}

// What `bytes.encode` writes for a sketch, so that it can be kept, or merged on another machine.
data SavedSketch {
  layout: Layout,
  words: List<u64>,
  shortlist_size: Size,
  candidates: Set<List<u8>>,

  // Earlier releases saved none. Fields are written in the order of their names' hashes, and this
  // name comes first. So a flipped bit can't drop the field, or make other bytes pass for its none.
  crc: u64? = none,
}

// Covers everything that's saved.
internal fn Sketch.checksum(self) -> u64 {
  var sum = Checksum.new()
  for number in [@layout.array_bits, @layout.tier_bits, @layout.tiers] { sum.add_number(number) }
  sum.add_bytes(@layout.seed)
  sum.add_words(@bits.words)
  sum.add_number(@shortlist.capacity)
  for key in @shortlist.candidates { sum.add_bytes(key) }
  sum.value
}

// What's saved is enough to rebuild the sketch, and is never refused. Only the gate is lost.
pub proof fn saving_loses_nothing(sketch: Sketch) {
  claim Sketch.from_stand_in(sketch.stand_in()) is some(restored)
    and restored.layout == sketch.layout
    and restored.bits == sketch.bits
    and restored.shortlist_size() == sketch.shortlist_size()
    and identical(restored.shortlist.candidates, sketch.shortlist.candidates)
}

pub Sketch is Bytes

pub Sketch is StandIn {
  fn stand_in(self) -> SavedSketch {
    SavedSketch {
      layout: @layout,
      words: @bits.words,
      shortlist_size: @shortlist.capacity,
      candidates: @shortlist.candidates,
      crc: @checksum(),
    }
  }

  rejection =
    "must be undamaged, with bits that fit its layout, and candidates that fit its shortlist"

  fn from_stand_in(take saved: SavedSketch) -> Sketch? {
    sketch = Sketch {
      layout: saved.layout,
      bits: try BitArray.from_words(saved.layout.array_bits, take saved.words),
      shortlist: try Shortlist.from_candidates(saved.shortlist_size, take saved.candidates),
    }

    if saved.crc is some(crc) and crc != sketch.checksum() { return none }
    sketch
  }
}
