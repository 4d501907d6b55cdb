import random
import spread { Estimate, Layout, Sketch }
import ./helpers {
  add_binary_partners, add_noise, add_text_partners, counts, expect_no_broader_key_left_out, names,
  read_back,
}

const layout = Layout { array_bits: 1 << 19, tier_bits: 64, tiers: 10 }

test "the broadest keys come first, and plays by one listener don't count" {
  var sketch = Sketch.new(layout, shortlist_size: 3)
  expect sketch.broadest().is_empty()

  for (key, partners) in [("c", 100), ("a", 3000), ("d", 20), ("b", 500)] {
    add_binary_partners(edit sketch, key, partners)
  }

  for _ in 0..10_000 { sketch.add("lullaby", "ann") }
  expect names(sketch.broadest()) == ["a", "b", "c"]
}

test "saturated keys lead, in the order of their bytes" {
  var sketch = Sketch.new(Layout { ..layout, tiers: 2 })
  for (key, partners) in [("a", 100), ("z", 5000), ("y", 5000)] {
    add_binary_partners(edit sketch, key, partners)
  }

  expect names(sketch.broadest()) == ["y", "z", "a"]
  expect sketch.broadest()[1].spread is :saturated
}

test "equal estimates go in the order of their bytes, which also decides who makes the list" {
  var sketch = Sketch.new(Layout { array_bits: 1 << 28 }, shortlist_size: 4)
  for key in ["é", "b", "ab", "z", "", "a", "B"] { sketch.add(key, "ann") }

  expect sketch.broadest().all(entry => entry.spread is :about(Estimate { partners: 1, .. }))
  expect names(sketch.broadest()) == ["", "B", "a", "ab"]
}

test "on a list that's full of saturated keys, only another saturated key takes a place" {
  var sketch = Sketch.new(Layout { array_bits: 1 << 20, tier_bits: 16, tiers: 2 }, 1)
  add_binary_partners(edit sketch, "z", 5000)
  expect names(sketch.broadest()) == ["z"]
  add_binary_partners(edit sketch, "y", 5000)
  expect names(sketch.broadest()) == ["y"]

  // A third key causes a pruning, which finds the list full. From then on, `add` stops looking.
  add_binary_partners(edit sketch, "b", 20)
  add_binary_partners(edit sketch, "a", 5000)
  expect names(sketch.broadest()) == ["y"]

  sketch.consider("a")
  expect names(sketch.broadest()) == ["a"]
}

test "a size of 0 turns the shortlist off" {
  var sketch = Sketch.new(layout, shortlist_size: 0)
  add_binary_partners(edit sketch, "hit", 1000)
  expect sketch.broadest().is_empty()
  expect sketch.estimate("hit") is :about(_)
}

test "a sketch with no shortlist passes on no keys" {
  wide = Layout { array_bits: 1 << 20 }
  var first = Sketch.new(wide, shortlist_size: 5), unlisted = Sketch.new(wide, shortlist_size: 0)
  add_text_partners(edit first, "a", 0, 1000)
  unlisted.merge(first)
  expect unlisted.broadest().is_empty()
  unlisted.consider("a")
  if each(false, true) { unlisted = read_back(unlisted) }
  expect unlisted.broadest().is_empty()
  expect unlisted.estimate("a") is :about(Estimate { partners: 1011, .. })

  var last = Sketch.new(wide, shortlist_size: 5)
  last.merge(unlisted)
  expect last.broadest().is_empty()
  last.consider("a")
  expect counts(last.broadest()) == [("a", 1011)]
}

test "noise alone lists nothing, and doesn't push out a key that has gone quiet" {
  var sketch = Sketch.new(Layout { ..layout, array_bits: 1 << 16 }, shortlist_size: 5)
  add_binary_partners(edit sketch, "early", 300)
  add_noise(edit sketch, 0.3)
  expect names(sketch.broadest()) == ["early"]
}

// At this fill, noise sets all 4,096 bits of about one key in 200.
test "a key that noise has saturated isn't listed" {
  var sketch = Sketch.new(Layout { array_bits: 1 << 20 }, shortlist_size: 10)
  for key in 0..10 { add_binary_partners(edit sketch, "broad {key}", 20_000) }
  for key in 0..7_000_000 { sketch.add(u64(key).le_bytes(), "ann") }

  expect List.filled_by(2000, key => sketch.estimate(u64(key).le_bytes())).has(:saturated)
  expect sketch.broadest().is_empty()
}

// Noise sets all 32 bits of one key in 12 million at a fill of 0.6, and one in 90,000 at 0.7.
test "a saturated key is listed until noise could have saturated one of the others" {
  var sketch = Sketch.new(Layout { array_bits: 1 << 18, tier_bits: 16, tiers: 2 }, 3)
  add_binary_partners(edit sketch, "hit", 5000)
  add_noise(edit sketch, 0.6)
  expect names(sketch.broadest()) == ["hit"]

  add_noise(edit sketch, each(0.7, 0.9, 1.0))
  expect sketch.broadest().is_empty()
  expect sketch.estimate("hit") is :saturated
}

test "the luckiest narrow key is seldom listed, at any fill" {
  fills = [0.2, 0.5, 0.9, 0.97, 0.98, 0.99, 0.999]
  var mistakes = List.filled(fills.size, 0)
  for seed in 0..30 {
    var sketch = Sketch.new(Layout { ..layout, array_bits: 1 << 14, seed: [u8(seed); 16] }, 3)
    for at, fill in fills {
      add_noise(edit sketch, fill)
      mistakes[at] += Int(not sketch.broadest().is_empty())
    }
  }

  // With the evidence that `estimate` asks for, nearly all 30 sketches would list one.
  for count in mistakes { expect count <= 4 }
}

type Order = broadest_first | broadest_last | shuffled

test "the broadest keys are found in any order of arrival" {
  // Five keys stand well clear of 300 others.
  var pairs = List<(Int, Int)>()
  for key in 0..305 {
    partners = if key < 5 { 2000 } else { 4000 / key }
    for partner in 0..partners { pairs.push((key, partner)) }
  }

  var rng = random.new(1)
  match each(Order.all) {
    :broadest_first => {}
    :broadest_last => pairs.reverse()
    :shuffled => rng.shuffle(edit pairs)
  }

  var sketch = Sketch.new(layout, shortlist_size: 5)
  for (key, partner) in pairs { sketch.add("{key}", "{partner}") }
  expect names(sketch.broadest()).sorted() == ["0", "1", "2", "3", "4"]
}

type Key = u8 where it < 12
type Capacity = Int where 0 <= it <= 4

test "each entry has its key's present estimate" (bursts: List<(Key, u8)>, size: Capacity) {
  var sketch = Sketch.new(Layout { array_bits: 2000, tier_bits: 8, tiers: 4 }, size)
  for (key, partners) in bursts { add_binary_partners(edit sketch, "{key}", partners) }

  entries = sketch.broadest()
  expect entries.size <= size
  for entry in entries { expect entry.spread == sketch.estimate(entry.key) }
}

test "no key that's left out is clearly broader than one that's listed" {
  var rng = random.new(each(1, 2, 3))
  var sketch = Sketch.new(Layout { ..layout, tiers: each(5, 10) }, shortlist_size: each(1, 10))

  // The keys crowd together at the top, so that many of them are near the bar.
  var pairs = List<(Int, Int)>()
  for key in 0..200 {
    for partner in 0..20 + rng.below(600) { pairs.push((key, partner)) }
  }

  rng.shuffle(edit pairs)
  for (key, partner) in pairs { sketch.add("{key}", "{partner}") }

  entries = sketch.broadest()
  expect entries.size == sketch.shortlist_size()
  expect_no_broader_key_left_out(entries, keys: 200, margin: 1.0, key => sketch.estimate(key))
}

// All three of this key's partners fall in high tiers, so its first four tiers are empty.
test "a key with three partners takes the place of a key with one" {
  var sketch = Sketch.new(Layout { array_bits: 1 << 26 }, shortlist_size: 1)
  for key in ["a", "b", "c"] { add_binary_partners(edit sketch, key, 1) }
  add_binary_partners(edit sketch, "song 3542", 3)

  expect sketch.estimate("song 3542") is :about(Estimate { partners: 3, .. })
  expect names(sketch.broadest()) == ["song 3542"]
}

test "a latecomer gets onto a list that has long been full" {
  var sketch = Sketch.new(layout, shortlist_size: 3)
  for key in 0..50 { add_binary_partners(edit sketch, "{key}", 1000) }
  add_binary_partners(edit sketch, "late", 2000)
  expect names(sketch.broadest())[0] == "late"
}

test "a merge ranks both sketches' keys by their partners in both streams" {
  var east = Sketch.new(layout, shortlist_size: 2), west = Sketch.new(layout, shortlist_size: 5)
  add_binary_partners(edit east, "eastern", 900)
  add_binary_partners(edit west, "western", 1400)
  for key in 0..8 { add_binary_partners(edit west, "minor {key}", 200) }
  for n in 0..1000 {
    east.add("both", "east {n}")
    west.add("both", "west {n}")
  }

  east.merge(west)
  expect names(east.broadest()) == ["both", "western"]
}

test "a key that is broad only after a merge is listed once it's considered" {
  var total = Sketch.new(layout, shortlist_size: 1)
  for site in 0..10 {
    var part = Sketch.new(layout, shortlist_size: 1)
    for key in 0..3 { add_binary_partners(edit part, "local {site} {key}", 500) }
    for n in 0..150 { part.add("everywhere", "{site} {n}") }
    total.merge(part)
  }

  expect names(total.broadest()) != ["everywhere"]
  total.consider("everywhere")
  total.consider("never added")
  expect names(total.broadest()) == ["everywhere"]
}
