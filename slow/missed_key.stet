// Prints README.md's figures for the two ways to list a key that a merge missed: what `consider`
// costs, and how many new partners the key needs otherwise. Time it with `stet build`, since
// `stet run` doesn't optimize. It takes a few minutes.
import spread { Layout, Sketch, Window }
import ./timing { micros_each }

const layout = Layout { array_bits: 1 << 24 }
const periods = 24

// The keys are there, but none is being kept, as after a merge from a site with no shortlist.
fn time_consider(keys: Int) {
  var site = Window.new(layout, period_length: 1, periods, start: 0, shortlist_size: 0)
  for key in 0..keys {
    for partner in 0..20 { site.add(u64(key).le_bytes(), u64(partner).le_bytes(), 0) }
  }

  var window = Window.new(layout, period_length: 1, periods, start: 0)
  window.merge(site)
  var sketch = window.to_sketch()

  var start = Clock.monotonic()
  for key in 0..keys { sketch.consider(u64(key).le_bytes()) }
  Console.print("consider, in a sketch: {micros_each(start, keys)} a key")

  start = Clock.monotonic()
  for key in 0..keys { window.consider(u64(key).le_bytes()) }
  Console.print("consider, in a window of {periods} periods: {micros_each(start, keys)} a key")
  _ = Stdout.flush()
}

// A scanner comes from a site with no shortlist, into a list of narrower rivals. Returns how many
// more partners it gains before it's listed.
fn partners_until_listed(partners: Int, rivals_partners: Int, seed: u8) -> Int {
  seeded = Layout { ..layout, seed: [seed; 16] }
  var sketch = Sketch.new(seeded, shortlist_size: 5), site = Sketch.new(seeded, shortlist_size: 0)
  for key in 0..11 {
    for partner in 0..rivals_partners { sketch.add(u64(key).le_bytes(), u64(partner).le_bytes()) }
  }

  for partner in 0..partners { site.add("scanner", u64(partner).le_bytes()) }
  sketch.merge(site)

  var gained = 0
  while not sketch.broadest().any(entry => entry.key == "scanner".bytes) {
    // It isn't saturated, so only a new bit can get it listed.
    fill = sketch.fill()
    while sketch.fill() == fill {
      sketch.add("scanner", u64(partners + gained).le_bytes())
      gained += 1
    }
  }

  gained
}

// Each is the scanner's partners, and then each rival's.
const setups: List<(Int, Int)> = [
  (4000, 400),
  (40_000, 4000),
  (400_000, 40_000),
  (400_000, 200_000),
  (4_000_000, 400_000),
]

fn main() {
  time_consider(20_000)
  for (partners, rivals) in setups {
    needed = List.filled_by(200, seed => partners_until_listed(partners, rivals, u8(seed))).sorted()
    Console.print("a key of {partners}, with rivals of {rivals}:")
    Console.print("  {needed[0]} to {needed[199]}, half by {needed[99]}, 9 in 10 by {needed[179]}")
    _ = Stdout.flush()
  }
}
