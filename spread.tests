// It's small enough that pairs often land on the same bit.
const tiny = Layout { array_bits: 100, tier_bits: 4, tiers: 3 }

data Pair { key: u8, partner: u8 }

fn sketch_of(pairs: [Pair]) -> Sketch {
  var sketch = Sketch.new(tiny)
  for pair in pairs { sketch.add([pair.key], [pair.partner]) }
  sketch
}

test "a pair sets one bit, however often it's added" {
  var sketch = Sketch.new(tiny)
  for _ in 0..1000 { sketch.add("song", "ann") }
  expect sketch.fill() == 0.01
}

test "replaying a stream changes nothing" (pairs: List<Pair>) {
  expect sketch_of(pairs + pairs.reversed()) == sketch_of(pairs)
}

test "merged arrays equal the array of the combined streams" (
  first: List<Pair>,
  second: List<Pair>,
) {
  var merged = sketch_of(first)
  merged.merge(sketch_of(second))
  expect merged.bits == sketch_of(first + second).bits
  expect merged.bits == sketch_of(second + first).bits
}

test "a sketch with another layout is refused, and changes nothing" {
  var other = Sketch.new(
    each(
      Layout { ..tiny, array_bits: 101 },
      Layout { ..tiny, tier_bits: 5 },
      Layout { ..tiny, tiers: 2 },
      Layout { ..tiny, seed: [1; 16] },
    )
  )

  other.add("song", "ann")
  var sketch = Sketch.new(tiny)
  expect sketch.merge(other) fails DifferentLayouts {}
  expect sketch == Sketch.new(tiny)
}
