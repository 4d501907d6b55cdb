// Prints README.md's costs for a window of 24 periods, beside those of sketches that are given the
// same pairs. Time it with `stet build`, since `stet run` doesn't optimize. It takes a few minutes.
import bytes
import spread { Layout, Sketch, Window }
import ./timing { Stream, micros_each }

const layout = Layout { array_bits: 1 << 24 }
const periods = 24

const streams: List<Stream> = [
  Stream { keys: 100, partners: 200, is_side_by_side: false },
  Stream { keys: 5000, partners: 1, is_side_by_side: false },
  Stream { keys: 1001, partners: 4, is_side_by_side: true, keys_return: true },
]

fn time_pairs(stream: Stream, shortlist_size: Size) -> Window {
  pairs = stream.size()
  var window = Window.new(layout, period_length: 1, periods, start: 0, shortlist_size)
  start = Clock.monotonic()
  for period in 0..periods {
    window.move_to(period)
    for n in 0..pairs {
      (key, partner) = stream.pair(n, period)
      window.add(key, partner, period)
    }
  }

  in_window = micros_each(start, periods * pairs)
  Console.print("{stream}, shortlist of {shortlist_size}: {in_window} a pair")
  time_sketch(stream, shortlist_size, is_renewed: false)
  time_sketch(stream, shortlist_size, is_renewed: true)
  window
}

fn time_sketch(stream: Stream, shortlist_size: Size, is_renewed: Bool) {
  pairs = stream.size()
  var sketch = Sketch.new(layout, shortlist_size)
  start = Clock.monotonic()
  for period in 0..periods {
    if is_renewed { sketch = Sketch.new(layout, shortlist_size) }
    for n in 0..pairs {
      (key, partner) = stream.pair(n, period)
      sketch.add(key, partner)
    }
  }

  name = if is_renewed { "a new sketch for each period" } else { "one sketch" }
  Console.print("  {name}: {micros_each(start, periods * pairs)} a pair")
  _ = Stdout.flush()
}

// Prints how long a call took, and starts timing the next.
fn lap(edit start: MonotonicTime, call: Str) {
  Console.print("  {call}: {Clock.monotonic() - start}")
  _ = Stdout.flush()
  start = Clock.monotonic()
}

fn time_other_calls(take window: Window) {
  key = u64(7).le_bytes()
  var start = Clock.monotonic()
  var sketch = window.to_sketch()
  sketch.add(key, "a pair that only the copy gets")
  lap(edit start, "to_sketch")
  lap(edit start, "estimate, {window.estimate(key)}")
  lap(edit start, "broadest, {window.broadest().size} keys")
  lap(edit start, "a sketch's broadest, {sketch.broadest().size} keys")
  saved = bytes.encode(window)
  lap(edit start, "encode, {saved.size.with_commas()} bytes")
  var restored = bytes.try_decode<Window>(saved) else panic("a saved window was refused")
  lap(edit start, "decode")

  restored.move_to(periods)
  lap(edit start, "move by one period, leaving a fill of {restored.fill()}")

  // This one keeps other keys, which is what makes a merge slow.
  var other = Window.new(layout, period_length: 1, periods, start: periods - 1)
  for n in 0..200 { other.add("other {n}", "partner", periods - 1) }
  start = Clock.monotonic()
  window.merge(other)
  lap(edit start, "merge")
  var shrunk = Window.new(Layout { array_bits: 1 << 20 }, period_length: 1, periods, start: 0)
  shrunk.merge(window)
  lap(edit start, "shrink to 2^20 bits, leaving a fill of {shrunk.fill()}")
  window.move_to(Int.max_value())
  lap(edit start, "move to the end of time, leaving a fill of {window.fill()}")
}

fn main() {
  for stream in streams {
    _ = time_pairs(stream, 0)
    time_other_calls(time_pairs(stream, 100))
  }
}
