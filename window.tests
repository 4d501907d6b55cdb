const tiny = Layout { array_bits: 100, tier_bits: 4, tiers: 3 }

// Each of its spans has more bits than the one before.
fn sample() -> Window {
  var window = Window.new(tiny, period_length: 10, periods: 3, start: -15, shortlist_size: 2)
  for (key, time) in [("old", -40), ("middle", -30), ("new", -20)] {
    for n in 0..20 { window.add(key, "p{n}", time) }
  }

  window
}

// It's written as a window with no checksum is, but can hold what no window could.
data Parts is Bytes { period_length: Int, current_period: Int, spans: List<Sketch> }

fn Window.parts(self) -> Parts {
  Parts { period_length: @period_length, current_period: @current_period, spans: @spans }
}

fn is_accepted(saved: Parts) -> Bool { bytes.try_decode<Window>(bytes.encode(saved)) is not none }

test "a window reads back with the same settings, bits and shortlists" {
  window = sample()
  expect bytes.try_decode<Window>(bytes.encode(window)) == window
}

test "a saved window is refused if a span has a bit that a longer one lacks" {
  var saved = sample().parts()
  expect is_accepted(saved)
  (shorter, longer) = each((0, 1), (1, 2), (0, 2))
  saved.spans.swap(shorter, longer)
  expect not is_accepted(saved)
}

test "a saved window is refused if its spans have different settings" {
  var saved = Window.new(tiny, 10, 3, start: 0, shortlist_size: 2).parts()
  expect is_accepted(saved)
  saved.spans[each(0..3)] = each(
    Sketch.new(tiny, 3),
    Sketch.new(Layout { ..tiny, array_bits: 200 }, 2),
    Sketch.new(Layout { ..tiny, seed: [1; 16] }, 2),
  )

  expect not is_accepted(saved)
}

test "a saved window has from 1 to 256 spans" {
  count = each(0, 1, 256, 257)
  saved = Parts { ..sample().parts(), spans: List.filled(count, Sketch.new(tiny)) }
  expect is_accepted(saved) == (1 <= count <= 256)
}

test "a saved window's period length is 1 or more" {
  period_length = each(-1, 0, 1)
  expect is_accepted(Parts { ..sample().parts(), period_length }) == (period_length == 1)
}

test "a saved window is refused if no time falls in its period" {
  (start, step) = each((Int.min_value(), -1), (Int.max_value(), 1))
  var saved = Window.new(tiny, period_length: 10, periods: 3, start).parts()
  expect is_accepted(saved)
  saved.current_period += step
  expect not is_accepted(saved)
}

test "a saved sketch isn't taken for a window, nor a window for a sketch" {
  expect bytes.try_decode<Window>(bytes.encode(sample().to_sketch())) is none
  expect bytes.try_decode<Sketch>(bytes.encode(sample())) is none
}

test "damaged bytes are refused, or give a window that works" {
  encoded = each(bytes.encode(sample()), bytes.encode(sample().parts()))
  expect bytes.try_decode<Window>(encoded + [0]) is none
  for at in 0..encoded.size {
    expect bytes.try_decode<Window>(encoded[..at]) is none
    for bit in 0..8 {
      var damaged = copy encoded
      damaged[at] ^= u8(1) << bit
      var window = bytes.try_decode<Window>(damaged) else continue
      for span in 1..window.periods { expect window.fill(span) <= window.fill(span + 1) }

      window.move_to(Int.max_value())
      window.add("song", "ann", Int.max_value())
      expect window.fill(span: 1) == 0.01
    }
  }
}
