// Turns away, cheaply, the keys that have no chance of making the shortlist.
//
// Most pairs belong to such keys, and estimating one takes thousands of scattered reads. So the
// gate watches only some pairs, and just those lead to a look at their key. There are two ways in:
//
// - A pair sets a *new bit*, and its key has reached the bar. That's the estimate of the narrowest
//   key that the shortlist last kept. A look reads the key's tiers, the most telling first, and
//   usually knows after one or two that the key is below the bar.
// - A pair falls on an *old bit*, which was set already, and its key is saturated. Such a key has
//   no other pairs. A look reads the key's bits until it finds a clear one.
import ./bit_array { BitArray }
import ./layout { Layout, Portion, Slot }
import ./reading {
  Estimate, Spread, chance_set, count_zeros, information_per_bit, rate_of, slope_of,
}

// A key near the bar is looked at this often while it grows by one standard error. So the chance
// that it passes the bar by three of those unseen is about exp(-9).
const looks_per_standard_error = 3.0

// A key is turned away early once it's this many standard deviations behind one that's at the bar,
// and this many bits more. The bits matter when the bar is only a few partners, since then a key's
// whole lead may be a bit or two in tiers that haven't been read.
const slack_deviations = 3.5
const slack_bits = 2.0

// A gate expires once this share of the bits that were clear when it was made have been set.
const lifetime = 0.25

// A gate isn't saved, but `stet accept` records its type with a Sketch's, in callers' projects too.
// If a case is added or renamed, their builds stop until they vouch for the change.
internal type Gate =
  // Any key may get in, as there's no bar yet, or it's lost in the noise or out of date.
  | open

  // The list has no place that a pair could win, so none is watched. Either it's off and has no
  // places (`Shortlist.new`), or saturated keys hold them all (`Gate.at`).
  | closed

  // A key has to reach the bar, or be saturated.
  | screening(Screen)

// Only new bits in the first watched tier or above lead to a look.
data Screen { first_watched_tier: Size, checks: List<Check>, max_fill: F64 }

// A key's score is the slope of its likelihood at the bar, over the tiers read so far. With all of
// them read, it's positive if the key's estimate is above the bar.
data Check { tier: Size, rate: F64, chance_set: F64, min_score: F64 = 0.0 }

internal fn Gate.at(bar: Spread, layout: Layout, fill: F64) -> Gate {
  claim result.fits(layout)
  claim (result is :closed) == (bar is :saturated)

  match bar {
    :indistinguishable => :open
    :about(estimate) => :screening(Screen.at(estimate, layout, fill))

    // A saturated key stays so, and no key can be shown to be broader.
    :saturated => :closed
  }
}

fn Screen.at(bar: Estimate, layout: Layout, fill: F64) -> Screen {
  claim every check in result.checks { check.tier < layout.tiers }

  var checks = List.filled_by(layout.tiers, tier => {
    rate = rate_of(layout, tier)
    Check { tier, rate, chance_set: chance_set(fill, rate, F64(bar.partners)) }
  })

  // A partner leads to a look if it falls in a watched tier, on a bit that was clear.
  var first_watched_tier = 0, looks = 0.0
  for check in reverse checks {
    first_watched_tier = check.tier
    looks += bar.standard_error * layout.share_of(check.tier) * (1.0 - check.chance_set)
    if looks >= looks_per_standard_error { break }
  }

  checks.sort_by(check => -check.variance(layout))
  var total = 0.0, unread = 0.0, best_unread_bit = 0.0
  for check in checks { total += check.variance(layout) }
  for edit check in reverse checks {
    // A key that's at the bar has a score that starts and ends at 0, and strays most in between.
    deviation = (unread * (total - unread) / total).sqrt()
    check.min_score = -(slack_deviations * deviation + slack_bits * best_unread_bit)

    unread += check.variance(layout)
    best_unread_bit = max(best_unread_bit, slope_of(check.rate, check.chance_set, 1, 0))
  }

  Screen { first_watched_tier, checks, max_fill: fill + lifetime * (1.0 - fill) }
}

// Returns the variance that this tier adds to the score of a key that's at the bar.
fn Check.variance(self, layout: Layout) -> F64 {
  F64(layout.tier_bits) * information_per_bit(@rate, @chance_set)
}

// More noise lets more of the keys that are looked at pass, which does no harm. But it also leaves
// fewer clear bits in the watched tiers, until a broad key can go by without a look.
internal fn Gate.has_expired(self, bits: BitArray) -> Bool {
  self is :screening(screen) and bits.fill() > screen.max_fill
}

// Whether to look at a key whose pair has just set this slot.
internal fn Gate.watches_new_bit(self, slot: Slot) -> Bool {
  match self {
    :open => true
    :closed => false
    :screening(screen) => slot.tier >= screen.first_watched_tier
  }
}

// Whether to look at a key whose pair found this slot set already. That's one pair in `tier_bits`,
// since a look can read a whole tier or more.
internal fn Gate.watches_old_bit(self, slot: Slot) -> Bool {
  slot.index == 0 and self is not :closed
}

// Whether a key has reached the bar.
internal fn Gate.passes(self, layout: Layout, bits: BitArray, portion: Portion) -> Bool {
  require bits.size == layout.array_bits
  proved require @fits(layout)

  :screening(screen) = self else return self is :open
  var score = 0.0
  for check in screen.checks {
    zeros = count_zeros(layout, bits, portion, check.tier)
    score += slope_of(check.rate, check.chance_set, layout.tier_bits - zeros, zeros)
    if score < check.min_score { return false }
  }

  true
}

// The gate reads only tiers that this layout has.
pub spec fn Gate.fits(self, layout: Layout) -> Bool {
  if self is :screening(screen) {
    every check in screen.checks { check.tier < layout.tiers }
  } else {
    true
  }
}
