// A key that is clearly among the broadest has to reach the shortlist whatever came before it.
import spread { Layout, Sketch }
import ./streams { add_noise, add_partners, names }

type Noise = added | merged

// Only a pair that sets a clear bit can get its key noticed, and here one bit in 100 is clear.
test "a broad latecomer is listed after noise has nearly filled the array" {
  layout = Layout { array_bits: 1 << 16, tier_bits: 1024, tiers: 12 }
  var sketch = Sketch.new(layout, shortlist_size: 3)
  for key in 0..7 { add_partners(edit sketch, "early {key}", 100_000) }

  match each(Noise.all) {
    :added => add_noise(edit sketch, 0.99)
    :merged => {
      var other = Sketch.new(layout, shortlist_size: 0)
      add_noise(edit other, 0.99)
      sketch.merge(other)
    }
  }

  for key in 0..12 {
    var later = copy sketch
    add_partners(edit later, "late {key}", 300_000)
    expect names(later).has("late {key}")
  }
}
