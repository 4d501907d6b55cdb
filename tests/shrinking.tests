// Merges that take in a larger array.
import bytes
import spread { DifferentLayouts, DifferentWindows, Layout, Sketch, Window }
import ./helpers { add_text_partners, add_text_partners_at, counts, partners, read_back }

const small = Layout { array_bits: 1 << 20 }
const large = Layout { array_bits: 1 << 22 }

fn first_site() -> Sketch {
  var sketch = Sketch.new(small, shortlist_size: 5)
  add_text_partners(edit sketch, "a", 0, 1000)
  sketch
}

fn second_site(layout: Layout = large) -> Sketch {
  var sketch = Sketch.new(layout, shortlist_size: 5)
  add_text_partners(edit sketch, "a", 500, 1500)
  add_text_partners(edit sketch, "b", 0, 300)
  sketch
}

test "a site takes in another's larger array, and each keeps its layout" {
  var first = first_site()
  second = second_site()
  first.merge(second)
  expect first.layout == small and first.fill() == 1001.0 / F64(1 << 20)
  expect counts(first.broadest()) == [("a", 1516), ("b", 294)]
  expect second.layout == large and counts(second.broadest()) == [("a", 972), ("b", 294)]
}

test "a smaller array is refused" {
  var second = second_site()
  refusal = DifferentLayouts { array_bits: :smaller }
  expect second.merge(first_site()) fails refusal
  expect "{refusal}".contains("a smaller array can't go into a larger one")
  expect second == second_site() and partners(second.estimate("a")) == 972
}

test "a larger array is refused for just the settings that are in the way" {
  uneven = "array sizes (the larger isn't a whole multiple of the smaller)"
  (layout, differences) = each(
    (Layout { ..large, seed: [1; 16] }, "seeds"),
    (Layout { ..large, tiers: 8 }, "numbers of tiers"),
    (Layout { ..large, tier_bits: 128 }, "bits per tier"),
    (Layout { array_bits: 3 << 19 }, uneven),
    (Layout { array_bits: 3 << 19, seed: [1; 16] }, "{uneven} and different seeds"),
  )

  var first = first_site(), message = ""
  first.merge(second_site(layout)) catch refusal { message = "{refusal}" }
  expect message == "the sketches have different {differences}, so they can't be merged"
  expect first == first_site() and counts(first.broadest()) == [("a", 1011)]
}

test "a saved sketch is shrunk, saved again and added to" {
  var original = Sketch.new(Layout { array_bits: 12_000_000 }, shortlist_size: 5)
  for (key, end) in [("a", 3000), ("b", 2000), ("c", 1000)] {
    add_text_partners(edit original, key, 0, end)
  }

  var shrunk = Sketch.new(Layout { array_bits: 1_000_000 }, shortlist_size: 2)
  shrunk.merge(read_back(original))
  expect counts(shrunk.broadest()) == [("a", 2944), ("b", 2025)]
  expect partners(shrunk.estimate("c")) == 978
  expect bytes.encode(shrunk).size < 130_000

  shrunk = read_back(shrunk)
  add_text_partners(edit shrunk, "c", 1000, 6000)
  expect counts(shrunk.broadest()) == [("c", 6099), ("a", 2942)]
}

test "a sketch that's shrunk too far is overfull" {
  var original = Sketch.new(large, shortlist_size: 5)
  add_text_partners(edit original, "b", 0, 100)
  for n in 0..100_000 { original.add("k{n}", "p0") }
  expect partners(original.estimate("b")) == 96

  var shrunk = Sketch.new(Layout { array_bits: 4096 }, shortlist_size: 5)
  shrunk.merge(original)
  expect shrunk.fill() == 1.0 and shrunk.estimate("b") is :saturated
  expect shrunk.broadest().is_empty()
}

test "two sizes that refuse each other meet in a third" {
  var first = Sketch.new(Layout { array_bits: 3_000_000 }, shortlist_size: 5)
  add_text_partners(edit first, "a", 0, 1000)
  var second = second_site(Layout { array_bits: 2_000_000 })
  expect first.merge(second) fails DifferentLayouts { array_bits: some(:smaller), .. }
  expect second.merge(first) fails DifferentLayouts { array_bits: some(:not_a_multiple), .. }

  var third = Sketch.new(Layout { array_bits: 1_000_000 }, shortlist_size: 5)
  third.merge(first)
  third.merge(second)
  expect counts(third.broadest()) == [("a", 1515), ("b", 293)]
}

fn shrunk_to(array_bits: Int, original: Sketch) -> Sketch {
  var sketch = Sketch.new(Layout { array_bits }, shortlist_size: 5)
  sketch.merge(original)
  sketch
}

test "shrinking by steps is the same as shrinking at once, and merging a copy changes nothing" {
  var original = Sketch.new(large, shortlist_size: 5)
  add_text_partners(edit original, "a", 0, 2000)
  add_text_partners(edit original, "b", 0, 500)
  at_once = shrunk_to(1 << 16, original)
  expect at_once.fill() == 1226.0 / F64(1 << 16)
  expect counts(at_once.broadest()) == [("a", 2057), ("b", 482)]

  var by_steps = shrunk_to(1 << 16, shrunk_to(1 << 19, original))
  expect by_steps == at_once
  by_steps.merge(copy by_steps)
  expect by_steps == at_once
}

fn first_window() -> Window {
  var window = Window.new(small, period_length: 10, periods: 3, start: 50, shortlist_size: 5)
  add_text_partners_at(edit window, "x", 0, 1000, 40)
  add_text_partners_at(edit window, "y", 0, 1000, 50)
  window
}

fn second_window(array_bits: Int = 1 << 23, period_length: Int = 10, periods: Int = 3) -> Window {
  var window = Window.new(Layout { array_bits }, period_length, periods, 70, shortlist_size: 5)
  add_text_partners_at(edit window, "z", 0, 300, 60)
  add_text_partners_at(edit window, "y", 500, 1500, 70)
  window
}

test "a window takes in another's larger array, at the later period" {
  var first = first_window(), second = second_window()
  if each(false, true) { (first, second) = (read_back(first), read_back(second)) }

  first.merge(second)
  expect first.layout == small and first.current_period == 7
  expect counts(first.broadest()) == [("y", 1477), ("z", 301)]
  expect counts(first.broadest(span: 2)) == [("y", 965), ("z", 302)]
  expect counts(first.broadest(span: 1)) == [("y", 964)]
  expect second == second_window()
}

test "a window with a smaller array is refused" {
  var second = second_window()
  refusal = DifferentWindows {
    layout: true,
    period_length: false,
    periods: false,
    layout_details: DifferentLayouts { array_bits: :smaller },
  }

  expect second.merge(first_window()) fails refusal
  expect second == second_window()
}

test "a window with a larger array is refused for just the setting that's in the way" {
  (second, difference) = each(
    (second_window(periods: 4), "numbers of periods"),
    (second_window(period_length: 20), "period lengths"),
    (second_window(3 << 19), "array sizes (the larger isn't a whole multiple of the smaller)"),
  )

  var first = first_window(), message = ""
  first.merge(second) catch refusal {
    expect refusal.layout == difference.starts_with("array sizes")
    message = "{refusal}"
  }

  expect message == "the windows have different {difference}, so they can't be merged"
  expect first == first_window() and first.current_period == 5
  expect counts(first.broadest()) == [("x", 1019), ("y", 993)]
}

test "a window that's shrunk into a later one keeps just the pairs that are live there" {
  var original = Window.new(large, period_length: 10, periods: 3, start: 20, shortlist_size: 5)
  add_text_partners_at(edit original, "x", 0, 900, 0)
  add_text_partners_at(edit original, "y", 0, 600, 10)
  add_text_partners_at(edit original, "z", 0, 300, 20)

  var later = Window.new(small, period_length: 10, periods: 3, start: 30, shortlist_size: 5)
  later.merge(original)
  expect later.current_period == 3
  expect counts(later.broadest(span: 3)) == [("y", 626), ("z", 302)]
  expect counts(later.broadest(span: 2)) == [("z", 301)]
  expect later.broadest(span: 1).is_empty()

  var too_late = Window.new(small, period_length: 10, periods: 3, start: 50, shortlist_size: 5)
  too_late.merge(original)
  expect too_late.current_period == 5 and too_late.fill() == 0.0 and too_late.broadest().is_empty()
}
