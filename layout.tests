const small = Layout { array_bits: 1 << 20, tier_bits: 10, tiers: 5 }

fn positions_of(layout: Layout, key: Str) -> Set<Int> {
  portion = layout.portion_of(key)
  var positions = Set<Int>()
  for tier in 0..layout.tiers {
    for index in 0..layout.tier_bits {
      positions.add(layout.position(portion, Slot { tier, index }))
    }
  }

  positions
}

test "the tiers' shares add up to 1" (tiers: TierCount) {
  layout = Layout { array_bits: 1 << 20, tiers }
  var total = 0.0
  for tier in 0..tiers { total += layout.share_of(tier) }
  expect total == 1.0
}

test "each slot gets its share of the partners" {
  portion = small.portion_of("song")
  var counts = Map<Slot, Int>()
  for n in 0..160_000 { counts.increment(small.slot_of(portion, "listener {n}")) }

  expect counts.size == 50
  for slot, count in counts {
    expected = F64([8000, 4000, 2000, 1000, 1000][slot.tier])
    expect (F64(count) - expected).abs() < 4.0 * expected.sqrt()
  }
}

test "a portion is scattered evenly over the array" {
  layout = Layout { array_bits: 10_000_000 }
  positions = positions_of(layout, "song")
  expect positions.size >= 4090
  for tenth in 0..10 {
    expect 330 < positions.count(at => at / 1_000_000 == tenth) < 490
  }
}

test "another key or another seed gets another portion" {
  positions = positions_of(small, "song")
  expect not positions.has_any(positions_of(small, "sonh"))
  expect not positions.has_any(positions_of(Layout { ..small, seed: [1; 16] }, "song"))
}

// Saved sketches depend on these positions, which were worked out by a separate program.
test "a pair's bit never moves" {
  layout = Layout { array_bits: 1_000_000_000, seed: [7; 16] }
  (key, partner, expected) =
    each(("song", "ann", 983_292_393), ("song", "bob", 595_280_153), ("", "", 824_214_887))
  portion = layout.portion_of(key)
  expect layout.position(portion, layout.slot_of(portion, partner)) == expected
}
