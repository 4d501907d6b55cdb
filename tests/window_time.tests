// Which pairs a window counts, and for how long.
import sim
import spread { Layout, Sketch, Window }
import tasks
import ./helpers { add_text_partners_at, names, partners, plain_sketch, roomy, window_at }

const tiny = Layout { array_bits: 100, tier_bits: 4, tiers: 3 }

test "a window gives back its settings, and starts empty in its starting time's period" {
  (start, period) = each((25, 2), (0, 0), (9, 0), (-1, -1), (-10, -1), (-11, -2))
  window = window_at(start)
  expect window.layout == roomy and window.shortlist_size() == 5
  expect window.period_length == 10 and window.periods == 3
  expect window.current_period == period
  expect window.fill() == 0.0 and window.broadest().is_empty()
}

test "a pair counts only if its period is live, and never moves the window" {
  (start, first, last) = each((25, 0, 29), (-1, -30, -1))
  var window = window_at(start)
  window.add("a", "first", first)
  window.add("a", "last", last)
  expect partners(window.estimate("a")) == 2
  expect partners(window.estimate("a", span: 2)) == 1

  before = copy window
  expect window.add("a", "early", first - 1) fails :too_old
  expect window.add("a", "late", last + 1) fails :in_future
  expect window == before and window.current_period == window_at(start).current_period
}

test "a refused pair says why" {
  (time, expected) = each(
    (-1, "the pair is too old for the window"),
    (30, "the pair is from a period that the window hasn't been moved to"),
  )

  var window = window_at(25), message = ""
  window.add("a", "p0", time) catch refusal { message = "{refusal}" }
  expect message == expected
}

test "each span answers as a plain sketch of its periods does" {
  var window = window_at(10)
  add_text_partners_at(edit window, "a", 0, 1000, 0)
  add_text_partners_at(edit window, "a", 500, 1500, 10)

  (span, sketch) = each((1, plain_sketch("a", 500, 1500)), (2, plain_sketch("a", 0, 1500)))
  expect window.estimate("a", span) == sketch.estimate("a")
  expect window.broadest(span) == sketch.broadest() and names(window.broadest(span)) == ["a"]
  expect window.fill(span) == sketch.fill()
  expect window.to_sketch(span) == sketch
}

test "a move forgets the periods that stop being live, and never goes back" {
  var window = window_at(25), oldest = Sketch.new(roomy), rest = Sketch.new(roomy, 5)
  window.add("a", "oldest", 0)
  oldest.add("a", "oldest")
  var bit = 0
  while not oldest.has_bit(bit) { bit += 1 }
  window.add("a", "newest", 29)
  expect window.has_bit(bit)

  window.move_to(30)
  expect window.current_period == 3 and not window.has_bit(bit)
  expect window.add("a", "too old", 9) fails :too_old
  window.add("a", "late", 10)
  for partner in ["newest", "late"] { rest.add("a", partner) }
  expect window.to_sketch() == rest

  before = copy window
  window.move_to(each(5, 30, 39))
  expect window == before
}

fn window_with_repeats() -> Window {
  var window = window_at(0)
  add_text_partners_at(edit window, "a", 0, 1000, 0)
  window.move_to(10)
  add_text_partners_at(edit window, "a", 500, 1500, 10)
  window
}

test "a pair that's seen in several periods counts once, until the last of them expires" {
  var window = window_with_repeats()
  expect partners(window.estimate("a")) == 1517
  expect partners(window.estimate("a", span: 1)) == 972

  before = copy window
  add_text_partners_at(edit window, "a", 500, 1500, 0)
  expect window == before

  window.move_to(30)
  expect partners(window.estimate("a")) == 972
  expect window.estimate("a", span: 2) is :indistinguishable

  window.move_to(40)
  expect window.fill() == 0.0 and window.broadest().is_empty()
  expect window == window_at(40)
}

test "a sketch that's taken out and its window don't affect each other" {
  var window = window_with_repeats(), sketch = window.to_sketch(span: 1)
  expect partners(sketch.estimate("a")) == 972 and names(sketch.broadest()) == ["a"]

  sketch.merge(plain_sketch("a", 0, 500))
  expect partners(sketch.estimate("a")) == 1517
  expect partners(window.estimate("a", span: 1)) == 972

  window.move_to(40)
  expect partners(sketch.estimate("a")) == 1517
}

test "a window works at both ends of time, and moves from one to the other" {
  (lowest, highest) = (Int.min_value(), Int.max_value())
  (period_length, periods) = each((1, 3), (1, 1), (10, 3), (highest, 3))
  var window = Window.new(roomy, period_length, periods, start: lowest, shortlist_size: 5)
  window.add("a", "first", lowest)
  expect window.add("a", "last", highest) fails :in_future
  expect partners(window.estimate("a")) == 1

  window.move_to(highest)
  expect window.fill() == 0.0
  window.add("a", "last", highest)
  expect window.add("a", "first", lowest) fails :too_old
  expect partners(window.estimate("a")) == 1
}

test "a length or a number of periods that's out of range panics" {
  sim.allow_panics(1)
  (length, periods, is_valid) = each(
    (1, 1, true),
    (Int.max_value(), 256, true),
    (0, 1, false),
    (-1, 1, false),
    (1, 0, false),
    (1, 257, false),
  )

  made = tasks.isolated(() => Window.new(tiny, length, periods, 0).periods == periods) catch _ {
    false
  }

  expect made == is_valid
}

test "a question about a span that the window doesn't have panics" {
  sim.allow_panics(5)
  window = Window.new(tiny, period_length: 10, periods: 3, start: 0)
  span = each(-1, 0, 4)
  expect tasks.isolated(() => window.estimate("a", span)) fails tasks.StopReport { .. }
  expect tasks.isolated(() => window.broadest(span)) fails tasks.StopReport { .. }
  expect tasks.isolated(() => window.fill(span)) fails tasks.StopReport { .. }
  expect tasks.isolated(() => window.has_bit(0, span)) fails tasks.StopReport { .. }
  expect tasks.isolated(() => window.to_sketch(span)) fails tasks.StopReport { .. }
}
