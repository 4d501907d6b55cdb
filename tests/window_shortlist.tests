// A key that is clearly among a span's broadest has to be on that span's shortlist.
import spread { Layout, Window }
import ./helpers { add_text_partners_at, names, partners, read_back, roomy, window_at }

fn numbered(name: Str, count: Int) -> List<Text> { List.filled_by(count, n => "{name} {n}") }

test "slow scanners are listed, though they're modest in every period" {
  var window = Window.new(roomy, period_length: 10, periods: 12, start: 0, shortlist_size: 5)
  for period in 0..12 {
    time = 10 * period
    window.move_to(time)
    for key in numbered("passing {period}", 30) {
      add_text_partners_at(edit window, key, 0, 400, time)
    }

    for key in numbered("scanner", 5) {
      add_text_partners_at(edit window, key, 100 * period, 100 * period + 100, time)
    }
  }

  expect names(window.broadest()).sorted() == numbered("scanner", 5)
  for entry in window.broadest() { expect partners(entry.spread) is some(n) and 1050 < n < 1350 }
  expect names(window.broadest(span: 1)).size == 5
  expect names(window.broadest(span: 1)).all(key => key.starts_with("passing 11 "))
}

fn add_leaders(edit window: Window) {
  for key in numbered("leader", 20) { add_text_partners_at(edit window, key, 0, 5000, 0) }
}

test "keys that were hidden behind leaders are listed once those expire, with no more pairs" {
  leaders_are_late = each(false, true)
  var window = window_at(0)
  if not leaders_are_late { add_leaders(edit window) }
  window.move_to(10)
  for key in numbered("hidden", 5) { add_text_partners_at(edit window, key, 0, 1000, 10) }
  for key in numbered("minor", 50) { add_text_partners_at(edit window, key, 0, 200, 10) }
  if leaders_are_late { add_leaders(edit window) }

  expect names(window.broadest()).size == 5
    and names(window.broadest()).all(key => key.starts_with("leader"))
  expect names(window.broadest(span: 1)).sorted() == numbered("hidden", 5)

  if each(false, true) { window = read_back(window) }
  window.move_to(30)
  expect names(window.broadest()).sorted() == numbered("hidden", 5)
}

test "a flood blinds only the spans that it's in" {
  var window = Window.new(Layout { array_bits: 4096 }, 10, 3, start: 0, shortlist_size: 5)
  for key in numbered("flood", 100_000) { add_text_partners_at(edit window, key, 0, 1, 0) }
  window.move_to(10)
  add_text_partners_at(edit window, "b", 0, 100, 10)

  expect window.fill() == 1.0
    and window.estimate("b") is :saturated
    and names(window.broadest()).is_empty()
  expect partners(window.estimate("b", span: 1)) == 91 and names(window.broadest(span: 1)) == ["b"]

  window.move_to(30)
  expect partners(window.estimate("b")) == 91 and names(window.broadest()) == ["b"]
}

// `add` stops looking once a list is full of saturated keys, so only `consider` can list "a".
test "a key that's put forward competes in every span, on the partners that it has there" {
  layout = Layout { array_bits: 1 << 20, tier_bits: 16, tiers: 2 }
  var window = Window.new(layout, period_length: 10, periods: 3, start: 20, shortlist_size: 1)
  for key in ["z", "y", "x"] { add_text_partners_at(edit window, key, 0, 1000, 20) }
  (time, expected) = each((20, ["a", "a", "a"]), (10, ["x", "a", "a"]), (0, ["x", "x", "a"]))
  add_text_partners_at(edit window, "a", 0, 1000, time)
  for span in 1..=3 { expect names(window.broadest(span)) == ["x"] }

  window.consider("a")
  for at, key in expected { expect names(window.broadest(span: at + 1)) == [key] }
}

test "a size of 0 turns every span's shortlist off" {
  var window = Window.new(roomy, period_length: 10, periods: 3, start: 0, shortlist_size: 0)
  window.move_to(10)
  add_text_partners_at(edit window, "a", 0, 1000, 10)
  window.consider("a")
  for span in 1..=3 { expect names(window.broadest(span)).is_empty() }
}
