import spread { DifferentLayouts, DifferentWindows, Layout, Sketch, Window }
import ./helpers { add_text_partners_at, names, plain_sketch, roomy, window_at }

fn has_same_bits(window: Window, sketch: Sketch, span: Int? = none) -> Bool {
  every at in 0..sketch.layout.array_bits { window.has_bit(at, span) == sketch.has_bit(at) }
}

fn earlier_window() -> Window {
  var window = window_at(50)
  add_text_partners_at(edit window, "x", 0, 1000, 40)
  add_text_partners_at(edit window, "y", 0, 1000, 50)
  window
}

test "a merge either way is at the later period, and has both windows' live pairs" {
  var merged = earlier_window(), other = window_at(70)
  add_text_partners_at(edit other, "y", 500, 1500, 70)
  if each(false, true) { swap(edit merged, edit other) }

  merged.merge(other)
  expect merged.current_period == 7
  expect has_same_bits(merged, plain_sketch("y", 0, 1500))
  expect has_same_bits(merged, plain_sketch("y", 500, 1500), span: 2)
  expect names(merged.broadest()) == ["y"]
}

test "a merge with other settings is refused, says what differs, and changes nothing" {
  (layout, period_length, periods, differences) = each(
    (roomy, 20, 3, "period lengths"),
    (roomy, 10, 4, "numbers of periods"),
    (Layout { ..roomy, seed: [1; 16] }, 10, 3, "seeds"),
    (Layout { ..roomy, tiers: 8 }, 10, 4, "numbers of tiers and different numbers of periods"),
  )

  var window = earlier_window(), other = Window.new(layout, period_length, periods, start: 700)
  add_text_partners_at(edit other, "y", 500, 1500, 700)
  refusal = DifferentWindows {
    layout: layout != roomy,
    period_length: period_length != 10,
    periods: periods != 3,
    layout_details: DifferentLayouts { tiers: layout.tiers != 16, seed: layout.seed != roomy.seed },
  }

  expect window.merge(other) fails refusal
  expect "{refusal}" == "the windows have different {differences}, so they can't be merged"
  expect window == earlier_window()
  expect window.current_period == 5 and names(window.broadest()).sorted() == ["x", "y"]
}

test "a refusal names every setting that's in the way" {
  var window = Window.new(Layout { array_bits: 1 << 20 }, 10, 3, start: 0, shortlist_size: 5)
  layout = Layout { array_bits: 1 << 19, tier_bits: 128, tiers: 8, seed: [1; 16] }
  var message = ""
  window.merge(Window.new(layout, 20, 4, start: 0, shortlist_size: 5)) catch refusal {
    message = "{refusal}"
  }

  expect message
    == "the windows have different array sizes (a smaller array can't go into a larger one)"
      + " and different bits per tier and different numbers of tiers and different seeds"
      + " and different period lengths and different numbers of periods, so they can't be merged"
}

test "a merge keeps the shortlist's size, and ranks each span's keys by both windows' pairs" {
  var east = Window.new(roomy, period_length: 10, periods: 3, start: 10, shortlist_size: 2)
  add_text_partners_at(edit east, "old", 0, 5000, 0)
  add_text_partners_at(edit east, "eastern", 0, 900, 10)
  add_text_partners_at(edit east, "both", 0, 800, 10)

  var west = window_at(20)
  add_text_partners_at(edit west, "western", 0, 1100, 20)
  add_text_partners_at(edit west, "both", 800, 1600, 20)

  east.merge(west)
  expect east.shortlist_size() == 2
  expect names(east.broadest(span: 1)) == ["western", "both"]
  expect names(east.broadest(span: 2)) == ["both", "western"]
  expect names(east.broadest(span: 3)) == ["old", "both"]
}

test "a key that neither window was keeping is listed once it's put forward" {
  var window = window_at(10), other = Window.new(roomy, 10, 3, start: 10, shortlist_size: 0)
  add_text_partners_at(edit other, "hidden", 0, 1000, 0)
  window.merge(other)
  expect names(window.broadest()).is_empty()

  window.consider("hidden")
  expect names(window.broadest(span: 1)).is_empty()
    and names(window.broadest(span: 2)) == ["hidden"]
  window.move_to(20)
  expect names(window.broadest()) == ["hidden"]
}

test "a span doesn't choose among the keys that were kept only for other spans" {
  layout = Layout { array_bits: roomy.array_bits * each(1, 2) }
  var window = window_at(10), other = Window.new(layout, 10, 3, start: 10, shortlist_size: 1)
  add_text_partners_at(edit other, "steady", 0, 5000, 0)
  for key in ["first", "second", "third"] { add_text_partners_at(edit other, key, 0, 1000, 10) }
  add_text_partners_at(edit other, "steady", 0, 200, 10)

  window.merge(other)
  expect names(window.broadest()).has("steady")
    and not names(window.broadest(span: 1)).has("steady")
  window.consider("steady")
  expect names(window.broadest(span: 1)).has("steady")
}

test "windows at opposite ends of time merge" {
  var merged = Window.new(roomy, 1, 3, start: Int.min_value())
  var other = Window.new(roomy, 1, 3, start: Int.max_value())
  add_text_partners_at(edit merged, "first", 0, 100, Int.min_value())
  add_text_partners_at(edit other, "last", 0, 100, Int.max_value())
  expected = copy other
  if each(false, true) { swap(edit merged, edit other) }

  merged.merge(other)
  expect merged == expected
}
