// A saturated key's pairs set no new bit, but it has to reach the shortlist all the same.
import spread { Layout, Sketch, Window }
import ./streams { add_narrow_keys, add_range, names, read_back }
import ./windows { counts, give, listed, partners }

const six_tiers = Layout { array_bits: 1 << 20, tiers: 6 }

test "a key that noise saturated is listed as it gains partners" {
  var sketch = Sketch.new(six_tiers, shortlist_size: 1)
  for key in ["a", "b", "c", "hit22"] { add_range(edit sketch, key, 0, 40_000) }
  add_narrow_keys(edit sketch, 0, 700_000)
  if each(false, true) { sketch = read_back(sketch) }

  add_range(edit sketch, "hit22", 40_000, 400_000)
  expect names(sketch) == ["hit22"] and sketch.broadest()[0].spread is :saturated
  expect partners(sketch.estimate("a")) == 45_617
}

test "a key that noise saturated is listed in every span of a window" {
  var window = Window.new(six_tiers, period_length: 10, periods: 3, start: 0, shortlist_size: 1)
  for key in ["a", "b", "c", "hit22"] { give(edit window, key, 0, 40_000, 0) }
  for n in 0..700_000 { window.add("k{n}", "p0", 0) }

  give(edit window, "hit22", 40_000, 400_000, 0)
  for span in 1..=3 {
    expect listed(window, span) == ["hit22"] and window.broadest(span)[0].spread is :saturated
  }
}

test "a key that a merge saturated is listed as it gains partners" {
  var sketch = Sketch.new(six_tiers, shortlist_size: 1)
  for key in ["a", "b", "c"] { add_range(edit sketch, key, 0, 1000) }
  var other = Sketch.new(six_tiers, shortlist_size: 0)
  add_range(edit other, "hit", 0, 400_000)
  sketch.merge(other)
  expect counts(sketch.broadest()) == [("b", 1045)]

  add_range(edit sketch, "hit", 400_000, 800_000)
  expect names(sketch) == ["hit"] and sketch.broadest()[0].spread is :saturated
}
