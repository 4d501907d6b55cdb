// A key that is clearly among the broadest has to reach the shortlist whatever came before it.
import random
import spread { Layout, Sketch }
import ./helpers {
  add_binary_partners, add_noise, expect_no_broader_key_left_out, names, read_back,
}

const small = Layout { array_bits: 1 << 18, tier_bits: 64, tiers: 10 }

type Break =
  | saved
  | merged
  | merged_without_shortlist
  | merged_into_new
  | merged_and_saved
  | merged_with_larger

// Returns a sketch to go on with. Unless it's only saved, it takes in a crowd of other keys.
fn interrupted(take sketch: Sketch, kind: Break) -> Sketch {
  if kind is :saved { return read_back(sketch) }

  layout = if kind is :merged_with_larger { Layout { ..small, array_bits: 3 << 18 } } else { small }
  var other = Sketch.new(layout, if kind is :merged_without_shortlist { 0 } else { 4 })
  for key in 0..30 { add_binary_partners(edit other, "other {key}", 100) }
  add_noise(edit other, 0.3 / F64(layout.array_bits / small.array_bits))
  sketch.merge(other)

  if kind is :merged_into_new {
    var total = Sketch.new(small, sketch.shortlist_size())
    total.merge(sketch)
    return total
  }

  if kind is :merged_and_saved { read_back(sketch) } else { sketch }
}

test "a latecomer is listed after a break, and a broad key that has gone quiet stays" {
  var sketch = Sketch.new(small, shortlist_size: 2)
  add_binary_partners(edit sketch, "quiet", 5000)

  // The break comes with the candidates at each number up to their limit, and after a pruning.
  for key in 0..each(0, 1, 2, 3, 4, 20) { add_binary_partners(edit sketch, "early {key}", 500) }
  sketch = interrupted(sketch, each(Break.all))
  expect names(sketch.broadest())[0] == "quiet"

  for key in 0..10 { add_binary_partners(edit sketch, "before {key}", 500) }
  add_binary_partners(edit sketch, "late", 1500)
  for key in 0..10 { add_binary_partners(edit sketch, "after {key}", 500) }
  expect names(sketch.broadest()) == ["quiet", "late"]
}

test "across several breaks, no key that's left out is clearly broader than one that's listed" {
  var rng = random.new(each(1, 2)), sketch = Sketch.new(small, shortlist_size: each(1, 3, 10))
  kind = each(Break.all)

  // Each round favors other keys, so the leaders keep changing.
  for round in 0..3 {
    var pairs = List<(Int, Int)>()
    for key in 0..80 {
      for partner in 0..rng.below(400 << round) { pairs.push((key, partner)) }
    }

    rng.shuffle(edit pairs)
    for (key, partner) in pairs { sketch.add("{key}", "{round} {partner}") }

    entries = sketch.broadest()
    expect entries.size == sketch.shortlist_size()
    expect_no_broader_key_left_out(entries, keys: 80, margin: 3.0, key => sketch.estimate(key))
    sketch = interrupted(sketch, kind)
  }
}

test "a key that neither sketch was keeping is listed once it gains more partners" {
  var sketch = Sketch.new(small, shortlist_size: 1), other = Sketch.new(small, shortlist_size: 0)
  for key in 0..5 { add_binary_partners(edit sketch, "{key}", 1000) }
  add_binary_partners(edit other, "hidden", 10_000)
  sketch.merge(other)
  if each(false, true) { sketch = read_back(sketch) }

  // Its old partners set no new bit, so they count for nothing.
  add_binary_partners(edit sketch, "hidden", 10_000)
  expect names(sketch.broadest()) != ["hidden"]

  add_binary_partners(edit sketch, "hidden", 11_000)
  expect names(sketch.broadest()) == ["hidden"]
}

type Noise = added | merged

// A key that isn't saturated is noticed only when it sets a new bit, and here one in 100 is clear.
test "a broad latecomer is listed after noise has nearly filled the array" {
  layout = Layout { array_bits: 1 << 16, tier_bits: 1024, tiers: 12 }
  var sketch = Sketch.new(layout, shortlist_size: 3)
  for key in 0..7 { add_binary_partners(edit sketch, "early {key}", 100_000) }

  match each(Noise.all) {
    :added => add_noise(edit sketch, 0.99)
    :merged => {
      var other = Sketch.new(layout, shortlist_size: 0)
      add_noise(edit other, 0.99)
      sketch.merge(other)
    }
  }

  for key in 0..12 {
    var later = copy sketch
    add_binary_partners(edit later, "late {key}", 300_000)
    expect names(later.broadest()).has("late {key}")
  }
}
