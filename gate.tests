const small = Layout { array_bits: 1 << 17, tier_bits: 64, tiers: 10 }

// Fills a key's portion, and returns how many of its new bits the gate watched.
fn grow(edit bits: BitArray, gate: Gate, key: Str, partners: Int) -> Int {
  portion = small.portion_of(key)
  var looks = 0
  for partner in 0..partners {
    slot = small.slot_of(portion, u64(partner).le_bytes())
    if bits.set(small.position(portion, slot)) and gate.watches_new_bit(slot) { looks += 1 }
  }

  looks
}

test "keys near the bar are looked at often enough, and narrow ones seldom" {
  gate = Gate.at(:about(Estimate { partners: 1000, standard_error: 80.0 }), small, 0.1)
  var bits = BitArray.new(small.array_bits), broad_looks = 0, narrow_looks = 0
  for key in 0..50 {
    broad_looks += grow(edit bits, gate, "broad {key}", 1000)
    narrow_looks += grow(edit bits, gate, "narrow {key}", 100)
  }

  // Which pairs are watched is random, so these rates hold on average and not for each key.
  expect broad_looks >= 50 * 3 * 1000 / 80
  expect narrow_looks < 50 * 100 / 6
}

test "a key passes if its full estimate is above the bar, and not if it's below" {
  var bits = BitArray.new(small.array_bits)
  for key in 0..300 { _ = grow(edit bits, :open, "{key}", 3 * key) }

  bar = each(40, 200, 700)
  gate = Gate.at(:about(Estimate { partners: bar, standard_error: 20.0 }), small, bits.fill())
  for key in 0..300 {
    portion = small.portion_of("{key}")
    spread = reading.Reading.of(small, bits, portion).spread(0.0)
    partners = if spread is :about(estimate) { estimate.partners } else { 0 }
    if partners != bar { expect gate.passes(small, bits, portion) == (partners > bar) }
  }
}

test "one tier is enough to turn away a key that is far below the bar" {
  var bits = BitArray.new(small.array_bits)
  for key in 0..300 { _ = grow(edit bits, :open, "{key}", 50) }

  var screen = Screen.at(Estimate { partners: 1000, standard_error: 80.0 }, small, bits.fill())
  screen.checks.truncate(1)
  for key in 0..300 {
    expect not Gate.screening(screen).passes(small, bits, small.portion_of("{key}"))
  }
}

test "a bar that's known exactly has every new bit watched" {
  gate = Gate.at(:about(Estimate { partners: 2, standard_error: 0.0 }), small, 1e-9)
  expect gate.watches_new_bit(Slot { tier: 0, index: 0 })
}

test "a gate expires when a quarter of the clear bits have been set" {
  (ones, last_ones) = each((0, 256), (512, 640), (1008, 1012))
  var bits = BitArray.new(1024)
  for at in 0..ones { _ = bits.set(at) }
  gate = Gate.at(:about(Estimate { partners: 1000, standard_error: 80.0 }), small, bits.fill())

  for at in ones..1024 {
    expect gate.has_expired(bits) == (bits.ones > last_ones)
    _ = bits.set(at)
  }
}

expect Gate.at(:indistinguishable, small, 0.5) is :open
expect Gate.at(:saturated, small, 0.5) is :closed

test "one pair in `tier_bits` on an old bit leads to a look, unless the gate is closed" {
  bar = Spread.about(Estimate { partners: 1000, standard_error: 80.0 })
  (gate, expected) = each((Gate.open, 1), (Gate.at(bar, small, 0.1), 1), (Gate.closed, 0))
  for tier in 0..small.tiers {
    slots = List.filled_by(small.tier_bits, index => Slot { tier, index })
    expect slots.count(slot => gate.watches_old_bit(slot)) == expected
  }
}
