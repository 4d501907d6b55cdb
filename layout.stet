// Says which bits of the shared array belong to a key, and which of them a partner sets.
//
// A key's portion is made of tiers of equal size. Half of its partners fall in the first tier, a
// quarter in the second, and so on, so there's always a tier that is neither empty nor full. That
// lets a few thousand bits count to many millions.
import siphash
import splitmix
import ./bit_array { BitCount }

// A pair's hash has 64 bits. Up to 31 of them choose the tier, and the rest choose the bit in it.
pub type TierCount = Int where 1 <= it <= 32
pub type TierBits = Int where 2 <= it <= 1 << 20

pub data Layout {
  array_bits: BitCount,

  // With little noise, the standard error of a large estimate is 0.65 / sqrt(tier_bits) of it.
  tier_bits: TierBits = 256,

  // Each further tier doubles the number of partners at which a key saturates.
  tiers: TierCount = 16,

  // Whoever knows the seed can make up a few thousand partners that look like millions.
  seed: [u8; 16] = [0; 16],
} where tiers * tier_bits <= array_bits, "the array must have room for one key's portion"

// Says which settings keep one layout from being merged into another.
pub data DifferentLayouts {
  array_bits: ArrayMismatch? = none,
  tier_bits: Bool = false,
  tiers: Bool = false,
  seed: Bool = false,
}

// What's wrong with the size of the array that was to be merged in.
pub type ArrayMismatch = smaller | not_a_multiple

DifferentLayouts is Shown {
  fn text(self) -> Text {
    differences = @settings().join(" and different ")
    "the sketches have different {differences}, so they can't be merged"
  }
}

internal fn DifferentLayouts.settings(self) -> List<Text> {
  var settings: List<Text> = match @array_bits {
    none => []
    some(:smaller) => ["array sizes (a smaller array can't go into a larger one)"]
    some(:not_a_multiple) => ["array sizes (the larger isn't a whole multiple of the smaller)"]
  }

  if @tier_bits { settings.push("bits per tier") }
  if @tiers { settings.push("numbers of tiers") }
  if @seed { settings.push("seeds") }
  settings
}

// Returns what keeps `other` from being merged into this layout, or none if nothing does.
//
// A position is a hash that's scaled to the array. So in an array that's n times as large, each run
// of n bits has just the pairs of one bit here. At any other size, some bits straddle two of these,
// and a merge would have to lose pairs or invent them.
internal fn Layout.refusal_of(self, other: Layout) -> DifferentLayouts? {
  claim (result is none) == @can_take_in(other)

  if other == self { return none }  // This spares the usual merge a division.
  var differs = DifferentLayouts {
    tier_bits: other.tier_bits != @tier_bits,
    tiers: other.tiers != @tiers,
    seed: other.seed != @seed,
  }

  if other.array_bits % @array_bits != 0 {
    differs.array_bits = if other.array_bits < @array_bits { :smaller } else { :not_a_multiple }
  }

  if differs == DifferentLayouts {} { none } else { differs }
}

// Whether the layouts are equal, except that the other's array may be several times as large.
pub spec fn Layout.can_take_in(self, other: Layout) -> Bool {
  other.array_bits % @array_bits == 0
    and other.tier_bits == @tier_bits
    and other.tiers == @tiers
    and other.seed == @seed
}

// Stands for the bits of one key.
internal type Portion { key_hash: u64 }

// One bit of a portion.
internal data Slot { tier: Size, index: Size }

internal fn Layout.portion_of(self, key: [u8]) -> Portion {
  Portion { key_hash: siphash.siphash13(@seed, 0, key) }
}

// The key is part of the hash, so that keys with the same partners don't share their errors.
internal fn Layout.slot_of(self, portion: Portion, partner: [u8]) -> Slot {
  claim result.tier < @tiers and result.index < @tier_bits

  hash = siphash.siphash13(@seed, portion.key_hash, partner)
  Slot { tier: min(hash.trailing_zeros(), @tiers - 1), index: scale(hash, @tier_bits) }
}

// Returns where a slot is in the shared array.
internal fn Layout.position(self, portion: Portion, slot: Slot) -> Size {
  require slot.tier < @tiers, slot.index < @tier_bits

  claim result < @array_bits

  scale(@hash_of(portion, slot), @array_bits)
}

// This mustn't depend on the array's size, or arrays of different sizes couldn't be merged.
fn Layout.hash_of(self, portion: Portion, slot: Slot) -> u64 {
  require slot.tier < @tiers, slot.index < @tier_bits

  number = u64(slot.tier * @tier_bits + slot.index)
  splitmix.mix(portion.key_hash ^ (number *% splitmix.increment))
}

// The one bit of the array that a pair sets.
pub spec fn Layout.position_of(self, key: [u8], partner: [u8]) -> Int {
  portion = @portion_of(key)
  @position(portion, @slot_of(portion, partner))
}

// A pair's bit in the smaller array stands for the run that has its bit in the larger one.
pub proof fn positions_shrink(smaller: Layout, larger: Layout, key: [u8], partner: [u8]) {
  require smaller.can_take_in(larger)

  claim smaller.position_of(key, partner)
    == larger.position_of(key, partner) / (larger.array_bits / smaller.array_bits)

  portion = smaller.portion_of(key)
  slot = smaller.slot_of(portion, partner)
  prove larger.portion_of(key) == portion and larger.slot_of(portion, partner) == slot
  scaling_shrinks(smaller.hash_of(portion, slot), smaller.array_bits, larger.array_bits)
}

// Returns the share of a key's partners that fall in a tier. The last tier takes all that are left.
internal fn Layout.share_of(self, tier: Size) -> F64 {
  require tier < @tiers

  1.0 / F64(1 << min(tier + 1, @tiers - 1))
}

// Maps a hash evenly onto 0..count, by its high bits.
fn scale(hash: u64, count: BitCount) -> Size {
  claim result < count

  Int(hash.mul_high(u64(count)))
}

proof fn scaling_shrinks(hash: u64, smaller: BitCount, larger: BitCount) {
  require larger % smaller == 0

  claim scale(hash, smaller) == scale(hash, larger) / (larger / smaller)

  multiple = larger / smaller
  factor_cancels(Int(hash) * smaller, multiple, pow256(8))
}

proof fn factor_cancels(n: Int, factor: Int, divisor: Int) {
  require n >= 0, factor > 0, divisor > 0

  claim n * factor / divisor / factor == n / divisor

  quotient = n / divisor
  prove quotient * factor * divisor <= n * factor < (quotient + 1) * factor * divisor
}
