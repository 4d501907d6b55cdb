// Decides when a key gets a number, and when it stands out enough to be listed.
//
// Both take enough evidence that the key has partners, and an array that isn't overfull. Evidence
// is the log of a likelihood ratio, in which s standard deviations are worth s * s / 2.
import ./bit_array { BitArray }
import ./layout { Layout }
import ./reading { Reading, Spread, all_are_set }

internal type Goal = be_ranked | get_a_number | be_listed

const three_deviations = 4.5

// Returns how much evidence a key needs.
internal fn needed_to(goal: Goal, bits: BitArray) -> F64 {
  claim if goal is :be_listed { result >= three_deviations }

  match goal {
    // A key that's still lost in the noise competes to be kept, by its likeliest partners.
    :be_ranked => 0.0

    // Noise reaches this for about one key in 700.
    :get_a_number => three_deviations

    // The luckiest of millions of narrow keys has far more than that, and it's just the key that a
    // shortlist would pick. Noise gives a key evidence of e with a chance of under exp(-e), and
    // there are about as many keys as set bits at most. So with this much, it seldom gets any of
    // them listed. It does so more often in a nearly empty array, where a narrow key's own few bits
    // are a good part of the evidence.
    :be_listed => F64(bits.ones).log1p().max_ignoring_nan(three_deviations)
  }
}

// An overfull array gives no key a number, and lists none. A saturated key has the most evidence
// that any key can have, as noise sets each of its bits with a chance equal to the fill. Once even
// that isn't enough to be listed, the saturated keys may all be narrow ones.
internal fn is_overfull(layout: Layout, bits: BitArray) -> Bool {
  -F64(layout.tiers * layout.tier_bits) * bits.fill().ln() < needed_to(:be_listed, bits)
}

// Returns what a caller is told of a key.
internal fn estimate_of(layout: Layout, bits: BitArray, key: [u8]) -> Spread {
  require bits.size == layout.array_bits

  claim (result is :saturated) == all_are_set(layout, bits, layout.portion_of(key))
  claim if result is :about(estimate) { estimate.partners >= 1 }
  claim if is_overfull(layout, bits) { result is not :about(_) }

  reading = Reading.of(layout, bits, layout.portion_of(key))
  if not reading.is_saturated() and is_overfull(layout, bits) { return :indistinguishable }
  reading.spread(needed_to(:get_a_number, bits))
}

// Returns what a key's bits say, with a number only if they hold this much evidence. It's for the
// shortlist, which ranks keys even in an overfull array.
internal fn spread_of(layout: Layout, bits: BitArray, key: [u8], min_evidence: F64) -> Spread {
  require bits.size == layout.array_bits

  claim never panics
  claim terminates

  Reading.of(layout, bits, layout.portion_of(key)).spread(min_evidence)
}

// Whether a key has the evidence that it needs to be listed.
pub spec fn stands_out(layout: Layout, bits: BitArray, key: [u8]) -> Bool {
  not is_overfull(layout, bits)
    and spread_of(layout, bits, key, needed_to(:be_listed, bits)) is not :indistinguishable
}

// What a key's bits say if no evidence is asked of them, which is how the claims compare kept keys.
// It doesn't use `needed_to`, so that a slip there can't change it too.
pub spec fn likeliest_spread(layout: Layout, bits: BitArray, key: [u8]) -> Spread {
  spread_of(layout, bits, key, 0.0)
}

// The shortlist asks for more evidence than `estimate`, but gives the same answer when it has that.
internal proof fn listing_agrees(layout: Layout, bits: BitArray, keys: Set<List<u8>>) {
  require bits.size == layout.array_bits

  spec strict = needed_to(:be_listed, bits)

  claim every key in keys {
    if stands_out(layout, bits, key) {
      identical(spread_of(layout, bits, key, strict), estimate_of(layout, bits, key))
    }
  }
}
