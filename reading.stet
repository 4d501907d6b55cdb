// Works out from a key's bits how many partners it has.
//
// A bit of the key's portion is clear only if the other keys missed it and all of the key's own
// partners did too. The first has the same chance as for any bit in the array, so with n partners:
//
//     P(clear) = (1 - fill) * exp(-n * rate)
//
// where the rate depends on the tier. The estimate is the n that makes the bits most likely.
import ./bit_array { BitArray }
import ./layout { Layout, Portion, Slot }

pub type Spread =
  | about(Estimate)

  // All of the key's bits are set, so they put no upper limit on its partners.
  | saturated

  // The key's bits look like those of a key that was never added, or the array is overfull.
  | indistinguishable

pub data Estimate { partners: Size, standard_error: F64 }

Spread is Shown {
  fn text(self) -> Text {
    match self {
      :about(estimate) => {
        error = estimate.standard_error.to_fixed(0).with_commas()
        "about {estimate.partners.with_commas()} ± {error}"
      }
      :saturated => "saturated"
      :indistinguishable => "indistinguishable"
    }
  }
}

// No layout that leaves a bit clear can give an estimate this large. The slowest rate is 2^-51, and
// a tier of 2^20 bits is expected to be full by the time that n * rate reaches 16.
const beyond_any_estimate = 1 << 56

// What one key's bits held at one moment.
internal type Reading { tiers: List<Tier>, fill: F64 }

data Tier { rate: F64, ones: Size, zeros: Size }

internal fn Reading.of(layout: Layout, bits: BitArray, portion: Portion) -> Reading {
  require bits.size == layout.array_bits

  claim result.is_saturated() == all_are_set(layout, bits, portion)

  tiers = List.filled_by(layout.tiers, tier => {
    zeros = count_zeros(layout, bits, portion, tier)
    Tier { rate: rate_of(layout, tier), ones: layout.tier_bits - zeros, zeros }
  })

  Reading { tiers, fill: bits.fill() }
}

internal fn count_zeros(layout: Layout, bits: BitArray, portion: Portion, tier: Size) -> Size {
  require bits.size == layout.array_bits, tier < layout.tiers

  claim result <= layout.tier_bits
  claim (result == 0) == tier_is_set(layout, bits, portion, tier)

  var zeros = 0
  for index in 0..layout.tier_bits {
    zeros += Int(not bits.has(layout.position(portion, Slot { tier, index })))
  }

  zeros
}

// Whether all of a key's bits are set. It starts from the last tier, which is the last to fill, so
// it seldom reads more than a few bits of a key that's far from saturated.
internal fn has_no_zeros(layout: Layout, bits: BitArray, portion: Portion) -> Bool {
  require bits.size == layout.array_bits

  claim result == all_are_set(layout, bits, portion)

  for tier in reverse 0..layout.tiers {
    for index in 0..layout.tier_bits {
      if not bits.has(layout.position(portion, Slot { tier, index })) { return false }
    }
  }

  true
}

// One partner misses a given bit of this tier with a chance of exp(-rate).
internal fn rate_of(layout: Layout, tier: Size) -> F64 {
  require tier < layout.tiers

  chance = layout.share_of(tier) / F64(layout.tier_bits)
  -(-chance).log1p()
}

// Gives a number only if the bits hold at least this much evidence that the key has partners.
// evidence.stet says how much to ask for.
internal fn Reading.spread(self, min_evidence: F64) -> Spread {
  claim (result is :saturated) == @is_saturated()
  claim if result is :about(estimate) { estimate.partners >= 1 }

  if @is_saturated() { return :saturated }
  partners = @likeliest_partners()
  if partners == 0 or @evidence_for(partners) < min_evidence { return :indistinguishable }
  :about(Estimate { partners, standard_error: @standard_error_at(partners) })
}

internal fn Reading.is_saturated(self) -> Bool { @tiers.all(tier => tier.zeros == 0) }

// The likelihood has one peak, so this doubles an upper bound until it's past that, and then
// bisects. Starting from 0 is what keeps a key with less noise than usual from going negative.
fn Reading.likeliest_partners(self) -> Size {
  var low = 0, high = 0
  while high < beyond_any_estimate / 2 and @is_likelier_above(high) {
    decreases beyond_any_estimate - high

    (low, high) = (high + 1, 2 * high + 1)
  }

  while low < high {
    decreases high - low

    middle = low + (high - low) / 2
    if @is_likelier_above(middle) { low = middle + 1 } else { high = middle }
  }

  low
}

// Whether the likelihood is still rising halfway between this number of partners and the next.
fn Reading.is_likelier_above(self, partners: Size) -> Bool {
  var slope = 0.0
  for tier in @tiers {
    set = chance_set(@fill, tier.rate, F64(partners) + 0.5)
    slope += slope_of(tier.rate, set, tier.ones, tier.zeros)
  }

  slope > 0.0
}

// Returns the log of how much likelier the bits are with this many partners than with none.
fn Reading.evidence_for(self, partners: Size) -> F64 {
  var evidence = 0.0
  for tier in @tiers {
    evidence += F64(tier.ones) * (chance_set(@fill, tier.rate, F64(partners)) / @fill).ln()
    evidence -= F64(tier.zeros) * F64(partners) * tier.rate
  }

  evidence
}

// The variance is the inverse of the Fisher information, less a correction. Treating the bits as
// independent amounts to drawing the number of partners at random, which adds a variance of n.
fn Reading.standard_error_at(self, partners: Size) -> F64 {
  var information = 0.0
  for tier in @tiers {
    set = chance_set(@fill, tier.rate, F64(partners))
    information += F64(tier.ones + tier.zeros) * information_per_bit(tier.rate, set)
  }

  // With next to no noise, the difference can come out just below 0.
  max(1.0 / information - F64(partners), 0.0).sqrt()
}

// Returns how fast one tier's log-likelihood rises with the number of partners, at the number where
// its bits are set with this chance.
internal fn slope_of(rate: F64, set: F64, ones: Size, zeros: Size) -> F64 {
  rate * (F64(ones) * (1.0 - set) / set - F64(zeros))
}

// Returns how much a bit that is set with this chance says about the number of partners.
internal fn information_per_bit(rate: F64, set: F64) -> F64 { rate * rate * (1.0 - set) / set }

// Returns the chance that a bit is set, by noise or by one of the key's partners.
internal fn chance_set(fill: F64, rate: F64, partners: F64) -> F64 {
  fill - (1.0 - fill) * (-partners * rate).expm1()
}

pub spec fn all_are_set(layout: Layout, bits: BitArray, portion: Portion) -> Bool {
  every tier in 0..layout.tiers { tier_is_set(layout, bits, portion, tier) }
}

spec fn tier_is_set(layout: Layout, bits: BitArray, portion: Portion, tier: Int) -> Bool {
  every index in 0..layout.tier_bits { bits.has(layout.position(portion, Slot { tier, index })) }
}
