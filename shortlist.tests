const roomy = Layout { array_bits: 1 << 22, tier_bits: 64, tiers: 10 }

// A look costs at most one estimate, and each key that's let in costs two at a later pruning.
data Work { looks: Int = 0, admissions: Int = 0 }

fn work_for(pairs: [(Int, Int)], capacity: Size) -> Work {
  var bits = BitArray.new(roomy.array_bits), list = Shortlist.new(capacity), work = Work {}
  for (number, partner) in pairs {
    key = u64(number).le_bytes()
    portion = roomy.portion_of(key)
    slot = roomy.slot_of(portion, u64(partner).le_bytes())
    if not bits.set(roomy.position(portion, slot)) { continue }

    was_candidate = list.candidates.has(key)
    is_watched = list.gate.watches(slot) or list.gate.has_expired(bits)
    list.offer(roomy, bits, key, portion, slot)
    if was_candidate { continue }

    expect is_watched or not list.candidates.has(key)
    work.looks += Int(is_watched)
    work.admissions += Int(list.candidates.has(key))
  }

  work
}

// These count work and not time, so that a slower gate fails them on any machine.
test "behind a few broad keys, narrow ones cost next to nothing" {
  broad = List.filled_by(50_000, n => (n / 5000, n % 5000))
  narrow = List.filled_by(100_000, n => (10 + n, 0))
  work = work_for(broad + narrow, 4)
  expect work.looks < 2000
  expect work.admissions <= 12
}

test "keys that grow side by side are looked at often, but seldom let in" {
  work = work_for(List.filled_by(200_000, n => (n % 1000, n / 1000)), 10)
  expect work.looks < 130_000
  expect work.admissions < 2000
}
