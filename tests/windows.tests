// Windows and pairs for the tests. Partner n is the text "pn".
import bytes
import spread { Entry, Layout, Sketch, Spread, Window }

pub const roomy = Layout { array_bits: 1 << 22 }

pub fn window_at(start: Int) -> Window {
  Window.new(roomy, period_length: 10, periods: 3, start, shortlist_size: 5)
}

// Gives a key the partners from `first` up to but not including `end`.
pub fn give(edit window: Window, key: Str, first: Int, end: Int, time: Int) {
  for n in first..end { window.add(key, "p{n}", time) }
}

pub fn plain_sketch(key: Str, first: Int, end: Int) -> Sketch {
  var sketch = Sketch.new(roomy, shortlist_size: 5)
  for n in first..end { sketch.add(key, "p{n}") }
  sketch
}

pub fn partners(spread: Spread) -> Int? {
  if spread is :about(estimate) { estimate.partners } else { none }
}

pub fn counts(entries: [Entry]) -> List<(Text, Int?)> {
  entries.map(entry => (entry.key.utf8_lossy(), partners(entry.spread)))
}

// Returns the keys on a span's shortlist, in order.
pub fn listed(window: Window, span: Int? = none) -> List<Text> {
  window.broadest(span).map(entry => entry.key.utf8_lossy())
}

pub fn has_bits_of(window: Window, sketch: Sketch, span: Int? = none) -> Bool {
  for at in 0..sketch.layout.array_bits {
    if window.has_bit(at, span) != sketch.has_bit(at) { return false }
  }

  true
}

pub fn read_back(window: Window) -> Window {
  bytes.try_decode<Window>(bytes.encode(window)) else panic("a saved window was refused")
}
