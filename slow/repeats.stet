// Times pairs that set no new bit, for README.md. Time it with `stet build`, since `stet run`
// doesn't optimize.
import spread { Layout, Sketch }

const layout = Layout { array_bits: 1 << 20 }
const pairs = 10_000_000

fn time(name: Str, edit sketch: Sketch, pair: fn(Int) -> (Int, Int)) {
  start = Clock.monotonic()
  for n in 0..pairs {
    (key, partner) = pair(n)
    sketch.add(u64(key).le_bytes(), u64(partner).le_bytes())
  }

  nanos = (Clock.monotonic() - start).float_seconds() * 1e9 / F64(pairs)
  Console.print("{name}, to a fill of {sketch.fill().to_fixed(4)}: {nanos.to_fixed(1)} ns a pair")
}

// A stream of one pair is slower if that pair happens to be one that leads to a look.
fn time_slowest_pair(edit sketch: Sketch, key: Int) {
  repeats = 20_000
  var slowest = 0.0
  for partner in 0..2000 {
    start = Clock.monotonic()
    for _ in 0..repeats { sketch.add(u64(key).le_bytes(), u64(partner).le_bytes()) }
    slowest = max(slowest, (Clock.monotonic() - start).float_seconds())
  }

  Console.print("  one key's slowest pair: {(slowest * 1e9 / F64(repeats)).to_fixed(1)} ns")
}

fn main() {
  // The last of these leaves the array overfull, and the one before just short of that.
  for keys in [200_000, 5_500_000, 10_000_000] {
    var sketch = Sketch.new(layout)
    for key in 0..keys { sketch.add(u64(key).le_bytes(), u64(0).le_bytes()) }
    time("narrow keys again", edit sketch, n => (n % keys, 0))
    time_slowest_pair(edit sketch, 5)
  }

  // The leader keeps the last key off the list, though that one is nearly saturated too.
  var sketch = Sketch.new(layout, shortlist_size: 1)
  for (key, partners) in [(0, 45_000_000), (3, 1), (4, 1), (2, 30_000_000)] {
    for partner in 0..partners { sketch.add(u64(key).le_bytes(), u64(partner).le_bytes()) }
  }

  time("a key that's nearly saturated", edit sketch, n => (2, n))
  time_slowest_pair(edit sketch, 2)

  var few_tiers = Sketch.new(Layout { ..layout, tiers: 6 })
  time("saturated keys", edit few_tiers, n => (n % 10, n))
}
