// Compares estimates with the true counts. The hashes are fixed, so each run gives the same
// numbers.
import spread { Layout, Sketch }
import ./helpers { add_binary_partners, add_noise }

const layout = Layout { array_bits: 1 << 19 }

fn without_shortlist(chosen: Layout) -> Sketch { Sketch.new(chosen, shortlist_size: 0) }

test "estimates are centered on the truth, and their standard error is honest" {
  (fill, partners, max_mean_error) = each(
    (0.05, 100, 10.0),
    (0.2, 300, 25.0),
    (0.2, 3000, 160.0),
    (0.5, 1000, 80.0),
    (0.8, 3000, 350.0),
  )

  keys = 100
  var sketch = without_shortlist(layout)
  for key in 0..keys { add_binary_partners(edit sketch, "song {key}", partners) }
  add_noise(edit sketch, fill)

  // Each miss is measured in standard errors, so they should have a mean of 0 and a variance of 1.
  var sum = 0.0, squares = 0.0, errors = 0.0
  for key in 0..keys {
    :about(estimate) = sketch.estimate("song {key}") else panic("song {key} has no estimate")
    errors += estimate.standard_error
    miss = F64(estimate.partners - partners) / estimate.standard_error
    sum += miss
    squares += miss * miss
  }

  expect errors / F64(keys) < max_mean_error
  expect (sum / F64(keys)).abs() < 0.3
  expect 0.6 < squares / F64(keys) < 1.4
}

// These are the rows of the table in README.md.
test "errors, and the partners needed to stand out, are as documented" {
  (tier_bits, fill, percent, needed) = each(
    (256, 0.01, 4.0, 10),
    (256, 0.2, 5.0, 45),
    (256, 0.5, 7.0, 90),
    (256, 0.9, 17.0, 300),
    (32, 0.2, 15.0, 18),
    (1024, 0.2, 2.4, 90),
  )

  var sketch = without_shortlist(Layout { ..layout, tier_bits })
  add_binary_partners(edit sketch, "broad", 100_000)
  for key in 0..100 { add_binary_partners(edit sketch, "narrow {key}", needed) }
  add_noise(edit sketch, fill)

  :about(broad) = sketch.estimate("broad") else panic("the broad key has no estimate")
  expect (100.0 * broad.standard_error / F64(broad.partners) / percent - 1.0).abs() < 0.1
  expect F64((broad.partners - 100_000).abs()) < 3.0 * broad.standard_error

  // With just the partners needed, a key is about as likely to stand out as not.
  spreads = List.filled_by(100, key => sketch.estimate("narrow {key}"))
  expect 30 <= spreads.count(found => found is :about(_)) <= 70
}

test "keys that were never added are seldom mistaken for real ones" {
  var sketch = without_shortlist(Layout { array_bits: 1 << 17, tier_bits: 64, tiers: 6 })
  add_noise(edit sketch, each(0.001, 0.2, 0.8))

  // One in 700 would be 14.
  var mistaken = 0
  for key in 0..10_000 {
    mistaken += Int(sketch.estimate("absent {key}") is not :indistinguishable)
  }

  expect mistaken <= 25
}

test "a narrow key fades into growing noise, and a broad one doesn't" {
  var sketch = without_shortlist(layout)
  add_binary_partners(edit sketch, "narrow", 20)
  add_binary_partners(edit sketch, "broad", 5000)
  expect sketch.estimate("narrow") is :about(narrow) and 15 <= narrow.partners <= 25

  add_noise(edit sketch, 0.5)
  expect sketch.estimate("narrow") is :indistinguishable
  expect sketch.estimate("broad") is :about(broad) and 4000 < broad.partners < 6000
}

test "a key that outgrows its tiers is saturated, and more tiers count it" {
  var few = without_shortlist(Layout { ..layout, tiers: 3 }), many = without_shortlist(layout)
  add_binary_partners(edit few, "hit", 50_000)
  add_binary_partners(edit many, "hit", 50_000)
  expect few.estimate("hit") is :saturated
  expect many.estimate("hit") is :about(hit) and 44_000 < hit.partners < 56_000
}

test "the smallest and largest layouts work" {
  (tier_bits, tiers) = each((2, 1), (2, 32), (1 << 20, 1), (1 << 20, 32))
  var sketch = Sketch.new(Layout { array_bits: tier_bits * tiers, tier_bits, tiers }, 1)
  for key in ["", "a", "b"] { add_binary_partners(edit sketch, key, 1000) }

  if tier_bits == 2 {
    expect sketch.fill() > 0.0 and sketch.broadest().size <= 1
  } else {
    // The keys share one portion's worth of array, so the noise is up to sqrt(3000) partners.
    expect sketch.broadest() is [entry]
      and entry.spread is :about(estimate)
      and estimate.standard_error < 60.0
      and F64((estimate.partners - 1000).abs()) < 3.0 * estimate.standard_error
  }
}
