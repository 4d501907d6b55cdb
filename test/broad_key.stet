// Runs one key through the whole range of the default tiers, which README.md says count well to 20
// million partners and saturate near 60 million.
import spread { Layout, Sketch }
import ./wrong { Wrong }

fn main() {
  var sketch = Sketch.new(Layout { array_bits: 1 << 26 }), partners = 0
  for goal in [1_000_000, 5_000_000, 20_000_000, 100_000_000] {
    for partner in partners..goal { sketch.add("anthem", u64(partner).le_bytes()) }
    partners = goal

    found = sketch.estimate("anthem")
    is_right = match found {
      :about(estimate) => goal <= 20_000_000 and (estimate.partners - goal).abs() < goal * 15 / 100
      :saturated => goal > 60_000_000
      :indistinguishable => false
    }

    if not is_right {
      fail Wrong { reason: "a key with {goal} partners is {found}" }
    }
  }
}
