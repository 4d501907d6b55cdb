// A saturated key's pairs set no new bit, but it has to reach the shortlist all the same.
import spread { Layout, Sketch, Window }
import ./helpers {
  add_narrow_keys, add_text_partners, add_text_partners_at, counts, names, partners, read_back,
}

const six_tiers = Layout { array_bits: 1 << 20, tiers: 6 }

test "a key that noise saturated is listed as it gains partners" {
  var sketch = Sketch.new(six_tiers, shortlist_size: 1)
  for key in ["a", "b", "c", "hit22"] { add_text_partners(edit sketch, key, 0, 40_000) }
  add_narrow_keys(edit sketch, 0, 700_000)
  if each(false, true) { sketch = read_back(sketch) }

  add_text_partners(edit sketch, "hit22", 40_000, 400_000)
  expect names(sketch.broadest()) == ["hit22"] and sketch.broadest()[0].spread is :saturated
  expect partners(sketch.estimate("a")) == 45_617
}

test "a key that noise saturated is listed in every span of a window" {
  set_time_limit(120s)
  var window = Window.new(six_tiers, period_length: 10, periods: 3, start: 0, shortlist_size: 1)
  for key in ["a", "b", "c", "hit22"] { add_text_partners_at(edit window, key, 0, 40_000, 0) }
  for n in 0..700_000 { window.add("k{n}", "p0", 0) }

  add_text_partners_at(edit window, "hit22", 40_000, 400_000, 0)
  for span in 1..=3 {
    expect names(window.broadest(span)) == ["hit22"]
      and window.broadest(span)[0].spread is :saturated
  }
}

test "a key that a merge saturated is listed as it gains partners" {
  var sketch = Sketch.new(six_tiers, shortlist_size: 1)
  for key in ["a", "b", "c"] { add_text_partners(edit sketch, key, 0, 1000) }
  var other = Sketch.new(six_tiers, shortlist_size: 0)
  add_text_partners(edit other, "hit", 0, 400_000)
  sketch.merge(other)
  expect counts(sketch.broadest()) == [("b", 1045)]

  add_text_partners(edit sketch, "hit", 400_000, 800_000)
  expect names(sketch.broadest()) == ["hit"] and sketch.broadest()[0].spread is :saturated
}

test "late repeats list a saturated key in their own spans" {
  layout = Layout { array_bits: 1 << 20, tiers: 4 }
  var window = Window.new(layout, period_length: 10, periods: 2, start: 10, shortlist_size: 1)
  for key in ["a", "b", "c"] { add_text_partners_at(edit window, key, 0, 1000, 10) }
  var other = Window.new(layout, period_length: 10, periods: 2, start: 10, shortlist_size: 0)
  add_text_partners_at(edit other, "hit", 0, 50_000, 0)
  window.merge(other)
  expect counts(window.broadest(span: 1)) == [("b", 1050)]
  expect counts(window.broadest(span: 2)) == [("b", 1051)]

  fill = window.fill()
  add_text_partners_at(edit window, "hit", 0, 50_000, 0)
  expect window.fill() == fill
  expect names(window.broadest(span: 2)) == ["hit"]
    and window.broadest(span: 2)[0].spread is :saturated
  expect counts(window.broadest(span: 1)) == [("b", 1050)]
}

type Tiers = Int where 1 <= it <= 4
type TierBits = Int where 2 <= it <= 40
type ListSize = Int where 1 <= it <= 3
type Percent = Int where 0 <= it <= 100
type Cause = own_pairs | noise | merge | merge_of_larger

// Gives a key more partners until it's saturated. It returns the first partner that it didn't give.
fn saturate(edit sketch: Sketch, key: Str, first: Int) -> Int {
  var next = first
  while sketch.estimate(key) is not :saturated {
    add_text_partners(edit sketch, key, next, next + 10)
    next += 10
  }

  next
}

// README.md promises that 20 times `tier_bits` new partners are all but sure to be enough.
test "however a key became saturated, it's listed once it gains more partners" (
  tiers: Tiers,
  tier_bits: TierBits,
  seed: u8,
  size: ListSize,
  rivals: List<Percent>,
  head_start: Percent,
) {
  layout = Layout { array_bits: 1 << 13, tier_bits, tiers, seed: [seed; 16] }
  cause = each(Cause.all)
  multiple = if cause is :merge_of_larger { 3 } else { 1 }
  var other = Sketch.new(Layout { ..layout, array_bits: multiple * layout.array_bits }, 0)
  needed = saturate(edit other, "hit", 0)

  // There are enough rivals that the list has to choose, and starts turning keys away.
  var sketch = Sketch.new(layout, size)
  add_text_partners(edit sketch, "hit", 0, needed * head_start / 100)
  for n in 0..=2 * size {
    add_text_partners(edit sketch, "rival {n}", 0, needed * (rivals.get(n) else 40) / 100)
  }

  match cause {
    :own_pairs => {}
    :noise => add_narrow_keys(edit sketch, 0, 20 * tiers * tier_bits)
    :merge | :merge_of_larger => sketch.merge(other)
  }

  next = saturate(edit sketch, "hit", 0)
  if each(false, true) { sketch = read_back(sketch) }
  add_text_partners(edit sketch, "hit", next, next + 20 * tier_bits)

  is_full_of_saturated = sketch.broadest().count(entry => entry.spread is :saturated) == size
  expect names(sketch.broadest()).has("hit") or is_full_of_saturated
}
