// `add` glances at a key to decide whether to keep it, while `consider` keeps it without asking. A
// glance that's wrong for one key in a few hundred only shows among thousands of them.
import spread { Layout, Sketch }
import ./helpers { add_binary_partners, add_noise, names }

const trials = 2000

test "add misses no key that's clearly broader than the one that's listed" {
  // The less noise there is, the smaller the lead that counts as clear.
  (array_bits, fill, early_partners, late_partners) = each(
    (1 << 21, 0.0, 1, 2),
    (1 << 21, 0.0, 2, 3),
    (1 << 21, 0.0, 3, 4),
    (1 << 21, 0.0, 5, 7),
    (1 << 21, 0.0, 10, 13),
    (1 << 16, 0.01, 30, 50),
    (1 << 16, 0.2, 100, 200),
  )

  // The third key makes the shortlist choose, and start turning keys away.
  var start = Sketch.new(Layout { array_bits, tier_bits: 64, tiers: 8 }, shortlist_size: 1)
  for key in ["a", "b", "c"] { add_binary_partners(edit start, key, early_partners) }
  add_noise(edit start, fill)
  :about(bar) = start.broadest()[0].spread else panic("the listed key has no estimate")

  var clear_leads = 0
  for trial in 0..trials {
    var sketch = copy start
    key = "late {trial}"
    add_binary_partners(edit sketch, key, late_partners)
    listed = names(sketch.broadest())

    sketch.consider(key)
    if sketch.broadest() is [entry]
        and entry.key == key.bytes
        and entry.spread is :about(late)
        and F64(late.partners - bar.partners) > 3.0 * bar.standard_error {
      expect listed == [key]
      clear_leads += 1
    }
  }

  expect clear_leads > trials / 2
}
