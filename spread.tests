import sim
import tasks

// It's small enough that pairs often land on the same bit.
const tiny = Layout { array_bits: 100, tier_bits: 4, tiers: 3 }

data Pair { key: u8, partner: u8 }

fn sketch_of(pairs: [Pair], shortlist_size: Size = 100, layout: Layout = tiny) -> Sketch {
  var sketch = Sketch.new(layout, shortlist_size)
  for pair in pairs { sketch.add([pair.key], [pair.partner]) }
  sketch
}

test "a pair sets one bit, however often it's added" {
  var sketch = Sketch.new(tiny)
  for _ in 0..1000 { sketch.add("song", "ann") }
  expect sketch.fill() == 0.01
}

test "replaying a stream changes nothing, but for keeping saturated keys" (pairs: List<Pair>) {
  once = sketch_of(pairs)
  twice = sketch_of(pairs + pairs.reversed())
  expect twice.bits == once.bits
  gained = twice.shortlist.candidates.difference(once.shortlist.candidates)
  expect gained.all(key => once.estimate(key) is :saturated)
  if gained.is_empty() { expect twice == once }
}

test "merged arrays equal the array of the combined streams" (
  first: List<Pair>,
  second: List<Pair>,
) {
  var merged = sketch_of(first)
  merged.merge(sketch_of(second))
  expect merged.bits == sketch_of(first + second).bits
  expect merged.bits == sketch_of(second + first).bits
}

type ArrayBits = Int where 12 <= it <= 200
type Multiple = Int where 1 <= it <= 200

test "a larger array merges as though its pairs had been counted in the smaller one" (
  array_bits: ArrayBits,
  multiple: Multiple,
  first: List<Pair>,
  second: List<Pair>,
) {
  small = Layout { ..tiny, array_bits }
  var merged = sketch_of(first, layout: small)
  merged.merge(sketch_of(second, layout: Layout { ..tiny, array_bits: multiple * array_bits }))
  expect merged.layout == small
  expect merged.bits == sketch_of(first + second, layout: small).bits
}

test "whatever an array's size, merging it in never loses or invents a pair" {
  pairs = List.filled_by(40, n => Pair { key: u8(n), partner: 0 })
  var accepted = List<Int>()
  for array_bits in 12..=550 {
    var merged = Sketch.new(tiny)
    merged.merge(sketch_of(pairs, layout: Layout { ..tiny, array_bits })) catch _ {
      expect merged == Sketch.new(tiny)
      continue
    }

    expect merged.bits == sketch_of(pairs).bits
    accepted.push(array_bits)
  }

  expect accepted == [100, 200, 300, 400, 500]
}

test "a sketch with another layout is refused, and changes nothing" {
  (other_layout, refusal) = each(
    (Layout { ..tiny, array_bits: 50 }, DifferentLayouts { array_bits: :smaller }),
    (Layout { ..tiny, array_bits: 99 }, DifferentLayouts { array_bits: :smaller }),
    (Layout { ..tiny, array_bits: 101 }, DifferentLayouts { array_bits: :not_a_multiple }),
    (Layout { ..tiny, tier_bits: 5 }, DifferentLayouts { tier_bits: true }),
    (Layout { ..tiny, tiers: 2 }, DifferentLayouts { tiers: true }),
    (Layout { ..tiny, seed: [1; 16] }, DifferentLayouts { seed: true }),
  )

  var sketch = Sketch.new(tiny), other = Sketch.new(other_layout)
  other.add("song", "ann")
  expect sketch.merge(other) fails refusal
  expect sketch == Sketch.new(tiny)
}

test "a key is saturated exactly when all its bits are set" (pairs: List<Pair>, key: u8) {
  var sketch = sketch_of(pairs)
  portion = tiny.portion_of([key])
  var positions = List<Int>()
  for tier in 0..3 {
    for index in 0..4 {
      positions.push(tiny.position(portion, layout.Slot { tier, index }))
    }
  }

  for partner in 0..500 {
    expect (sketch.estimate([key]) is :saturated) == positions.all(at => sketch.has_bit(at))
    sketch.add([key], "{partner}")
  }

  expect sketch.estimate([key]) is :saturated
}

test "every key is indistinguishable in an empty sketch, and saturated in a full one" {
  var sketch = Sketch.new(tiny)
  expect sketch.estimate("song") is :indistinguishable
  for n in 0..5000 { sketch.add("{n}", "ann") }
  expect sketch.fill() == 1.0
  expect sketch.estimate("song") is :saturated
}

test "many listeners differ from many plays by one" {
  var sketch = Sketch.new(Layout { array_bits: 1 << 28 })
  for _ in 0..100_000 { sketch.add("lullaby", "ann") }
  expect sketch.estimate("lullaby") is :about(Estimate { partners: 1, .. })

  for n in 0..100_000 { sketch.add("hit", "listener {n}") }
  expect sketch.estimate("hit") is :about(hit) and 88_000 < hit.partners < 112_000

  // The hit's bits are noise to other keys, and now one set bit could be chance.
  expect sketch.estimate("lullaby") is :indistinguishable
}

test "every byte of a long key or partner counts" {
  var sketch = Sketch.new(Layout { array_bits: 1 << 28 }, shortlist_size: 0)
  long = List.filled(300, u8(0))
  var others = List<List<u8>>()
  for at in 0..300 {
    others.push(List.filled_by(300, index => u8(Int(index == at))))
    others.push(copy long[..at])
  }

  // The keys are tried while only one bit is set, so that there's no noise to speak of.
  sketch.add(long, long)
  for key in others { expect sketch.estimate(key) is :indistinguishable }

  for partner in others { sketch.add(long, partner) }
  expect sketch.estimate(long) is :about(estimate) and 550 < estimate.partners < 650
}

test "a layout needs room for a key's portion" {
  sim.allow_panics(1)
  array_bits = each(11, 12)
  made = tasks.isolated(() => Layout { ..tiny, array_bits }.array_bits) catch _ { 0 }
  expect made == if array_bits == 12 { 12 } else { 0 }
}

test "asking for a bit beyond the array panics, even within the last word" {
  sim.allow_panics(1)
  sketch = Sketch.new(tiny)
  expect not sketch.has_bit(99)
  at = each(100, 127)
  expect tasks.isolated(() => sketch.has_bit(at)) fails tasks.StopReport { .. }
}

// A look costs at most one estimate, and each key that's let in costs two at a later pruning.
data Work { new_bit_looks: Int = 0, old_bit_looks: Int = 0, admissions: Int = 0 }

// Adds pairs to a real sketch, and counts the work for keys that it wasn't keeping.
fn work_for(pairs: [(Int, Int)], shortlist_size: Size) -> Work {
  roomy = Layout { array_bits: 1 << 22, tier_bits: 64, tiers: 10 }
  var sketch = Sketch.new(roomy, shortlist_size), work = Work {}
  for (key_number, partner_number) in pairs {
    (key, partner) = (u64(key_number).le_bytes(), u64(partner_number).le_bytes())
    gate = sketch.shortlist.gate
    was_kept = sketch.shortlist.candidates.has(key)
    ones = sketch.bits.ones
    sketch.add(key, partner)
    if was_kept { continue }

    slot = roomy.slot_of(roomy.portion_of(key), partner)
    is_new = sketch.bits.ones > ones
    new_bit_look = is_new and (gate.watches_new_bit(slot) or gate.has_expired(sketch.bits))
    old_bit_look = not is_new and gate.watches_old_bit(slot)
    is_kept = sketch.shortlist.candidates.has(key)
    expect new_bit_look or not is_kept  // None of these keys is saturated.
    work.new_bit_looks += Int(new_bit_look)
    work.old_bit_looks += Int(old_bit_look)
    work.admissions += Int(is_kept)
  }

  work
}

// These count work and not time, so that a slower gate fails them on any machine.
test "behind a few broad keys, narrow ones cost next to nothing" {
  broad = List.filled_by(50_000, n => (n / 5000, n % 5000))
  narrow = List.filled_by(100_000, n => (10 + n, 0))
  work = work_for(broad + narrow, 4)
  expect work.new_bit_looks + work.old_bit_looks < 2000
  expect work.admissions <= 12
}

test "keys that grow side by side are looked at often, but seldom let in" {
  work = work_for(List.filled_by(200_000, n => (n % 1000, n / 1000)), 10)
  expect work.new_bit_looks + work.old_bit_looks < 130_000
  expect work.admissions < 2000
}
