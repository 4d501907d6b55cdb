// An overfull array lists no key, and gives no key a number.
import spread { Layout, Sketch, Spread, Window }
import ./helpers { add_narrow_keys, add_text_partners, add_text_partners_at, counts, partners }

const small = Layout { array_bits: 1 << 16 }

test "a sketch that's shrunk too far gives no numbers" {
  var original = Sketch.new(Layout { array_bits: 1 << 22 })
  add_text_partners(edit original, "a", 0, 5000)
  add_narrow_keys(edit original, 0, 420_000)
  expect partners(original.estimate("a")) == 4942

  var shrunk = Sketch.new(small)
  shrunk.merge(original)
  expect shrunk.fill().to_fixed(4) == "0.9986" and shrunk.broadest().is_empty()
  for key in ["a", "k47"] { expect shrunk.estimate(key) is :indistinguishable }

  spreads = List.filled_by(20_000, n => shrunk.estimate("k{n}"))
  expect spreads.count(found => found is :saturated) == 49
  expect spreads.count(found => found is :indistinguishable) == 20_000 - 49
}

test "a broad key has a number until the array is overfull" {
  var sketch = Sketch.new(small)
  add_text_partners(edit sketch, "big", 0, 1_000_000)
  add_narrow_keys(edit sketch, 0, 330_000)
  expect sketch.fill().to_fixed(4) == "0.9935"
  expect partners(sketch.estimate("big")) == 1_518_066
  expect counts(sketch.broadest()) == [("big", 1_518_066)]

  add_narrow_keys(edit sketch, 330_000, 390_000)
  expect sketch.fill().to_fixed(4) == "0.9975" and sketch.broadest().is_empty()
  expect sketch.estimate("big") is :indistinguishable
}

test "each span of a window is overfull by its own bits" {
  var window = Window.new(small, period_length: 10, periods: 2, start: 10, shortlist_size: 5)
  for n in 0..420_000 { window.add("k{n}", "p0", 0) }
  add_text_partners_at(edit window, "a", 0, 5000, 10)

  expect partners(window.estimate("a", span: 1)) == 5060
  expect counts(window.broadest(span: 1)) == [("a", 5060)]
  expect window.broadest(span: 2).is_empty()
  for key in ["a", "k47"] { expect window.estimate(key, span: 2) is :indistinguishable }
}
