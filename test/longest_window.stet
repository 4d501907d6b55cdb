// Merges, saves and shrinks a window of the most periods allowed, and moves it by its whole length.
// Each period has one passing key of 40 partners, and a scanner gains 4 partners in each.
import bytes
import spread { Layout, Sketch, Window }
import ./wrong { Wrong }

// The tiers are small only to keep this quick.
const layout = Layout { array_bits: 1 << 22, tier_bits: 32, tiers: 8 }
const periods = 256
const last = periods + 9

fn main() {
  var window = Window.new(layout, period_length: 1, periods, start: 0, shortlist_size: 1)
  var other = copy window
  for period in 0..=last {
    window.move_to(period)
    for n in 0..4 { window.add("scanner", "{period} {n}", period) }
    other.move_to(period)
    for n in 0..40 { other.add("passing {period}", "{n}", period) }
  }

  window.merge(other)
  var restored = bytes.try_decode<Window>(bytes.encode(window))
    else fail Wrong { reason: "it wasn't read back" }

  check_spans(restored)
  var shrunk =
    Window.new(Layout { ..layout, array_bits: 1 << 17 }, 1, periods, start: 0, shortlist_size: 1)
  shrunk.merge(restored)
  check_spans(shrunk)

  restored.move_to(last + periods - 1)
  if restored.fill() != window.fill(span: 1) { fail Wrong { reason: "the last period was lost" } }
  restored.move_to(last + periods)
  if restored.fill() != 0.0 { fail Wrong { reason: "the last period wasn't forgotten" } }
}

fn check_spans(window: Window) {
  var sketch = Sketch.new(window.layout, shortlist_size: 0)
  for span in 1..=periods {
    period = last + 1 - span
    for n in 0..4 { sketch.add("scanner", "{period} {n}") }
    for n in 0..40 { sketch.add("passing {period}", "{n}") }
    if window.fill(span) != sketch.fill() {
      fail Wrong { reason: "a span of {span} has the wrong fill" }
    }

    if span >= 20 and not window.broadest(span).any(entry => entry.key == "scanner".bytes) {
      fail Wrong { reason: "a span of {span} doesn't list the scanner" }
    }
  }
}
