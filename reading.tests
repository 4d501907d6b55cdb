import ./evidence

const for_a_number = evidence.needed_to(:get_a_number, BitArray.new(1))

// A key with a single tier of 1,000 bits, of which some are clear.
fn one_tier(zeros: Size, fill: F64) -> Reading {
  rate = rate_of(Layout { array_bits: 1000, tier_bits: 1000, tiers: 1 }, 0)
  Reading { tiers: [Tier { rate, ones: 1000 - zeros, zeros }], fill }
}

test "with one tier, the estimate has the closed form of linear counting" {
  zeros = each(1, 10, 250, 400)
  fill = each(0.001, 0.2, 0.5)
  expected = (F64(zeros) / 1000.0 / (1.0 - fill)).ln() / F64(0.999).ln()
  expect one_tier(zeros, fill).spread(for_a_number) is :about(estimate)
    and F64(estimate.partners) == expected.round()
}

test "a key with less noise than usual is indistinguishable, and not negative" {
  reading = one_tier(each(500, 501, 900, 1000), 0.5)
  expect reading.likeliest_partners() == 0
  expect reading.spread(for_a_number) is :indistinguishable
}

// The standard deviation of 1,000 fair bits is 15.8.
test "a key stands out from three standard deviations above the noise" {
  expect one_tier(500 - 47, 0.5).spread(for_a_number) is :indistinguishable
  expect one_tier(500 - 48, 0.5).spread(for_a_number) is :about(_)
}

test "the largest layout's last clear bit still gives an estimate" {
  layout = Layout { array_bits: 1 << 48, tier_bits: 1 << 20, tiers: 32 }
  tiers = List.filled_by(32, tier => {
    zeros = Int(tier == 31)
    Tier { rate: rate_of(layout, tier), ones: (1 << 20) - zeros, zeros }
  })

  // The last two tiers share a rate of 2^-51, and one of their 2^21 bits is clear.
  expected = F64(1 << 51) * F64(1 << 21).ln()
  expect Reading { tiers, fill: 1e-7 }.spread(for_a_number) is :about(estimate)
    and (F64(estimate.partners) / expected - 1.0).abs() < 0.001
}

type Zeros = Int where 0 <= it <= 16
type Percent = Int where 1 <= it <= 99

test "any bits give a finite error" (zeros: [Zeros; 4], fill: Percent) {
  layout = Layout { array_bits: 1000, tier_bits: 16, tiers: 4 }
  tiers = List.filled_by(4, tier => {
    Tier { rate: rate_of(layout, tier), ones: 16 - zeros[tier], zeros: zeros[tier] }
  })

  if Reading { tiers, fill: F64(fill) / 100.0 }.spread(for_a_number) is :about(estimate) {
    expect estimate.standard_error.is_finite() and estimate.standard_error >= 0.0
  }
}

expect "{Spread.about(Estimate { partners: 12_345, standard_error: 1020.4 })}"
  == "about 12,345 ± 1,020"

expect "{Spread.saturated}" == "saturated"
expect "{Spread.indistinguishable}" == "indistinguishable"
