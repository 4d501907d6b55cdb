// Runs the package at the size that it's for: three million keys, the broadest of which has a
// million partners. It checks the answers against the true counts, and prints the time taken.
import random
import spread { Layout, Sketch, Spread }
import ./wrong { Wrong }

const keys = 3_000_000
const shortlist_size = 100

// Key k has a million partners divided by k, and at least one.
fn partners_of(key: Int) -> Int { max(1_000_000 / key, 1) }

fn key_bytes(key: Int) -> [u8; 8] { u64(key).le_bytes() }

fn check_estimate(key: Int, found: Spread) {
  :about(estimate) = found else fail Wrong { reason: "key {key} is {found}" }
  if F64((estimate.partners - partners_of(key)).abs()) > 4.0 * estimate.standard_error {
    fail Wrong { reason: "key {key} has {partners_of(key)} partners, and not {found}" }
  }
}

fn shuffled_pairs() -> List<(u32, u32)> {
  var pairs = List<(u32, u32)>()
  for key in 1..=keys {
    for partner in 0..partners_of(key) { pairs.push((u32(key), u32(partner))) }
  }

  var rng = random.new(1)
  rng.shuffle(edit pairs)
  pairs
}

fn main() {
  pairs = shuffled_pairs()
  var sketch = Sketch.new(Layout { array_bits: 1 << 26 }, shortlist_size)
  start = Clock.monotonic()
  for (key, partner) in pairs { sketch.add(key_bytes(key), partner.le_bytes()) }
  added = Clock.monotonic()
  entries = sketch.broadest()
  listed = Clock.monotonic()

  Console.print(
    "{pairs.size} pairs took {added - start}, and left a fill of {sketch.fill().to_fixed(2)}"
  )
  Console.print(
    "The shortlist took {listed - added}, and the broadest key has {sketch.estimate(key_bytes(1))}"
  )

  if entries.size != shortlist_size { fail Wrong { reason: "{entries.size} keys are listed" } }

  // Keys near the end of the list are within the error of each other, so either may be listed.
  for key in 1..=130 {
    check_estimate(key, sketch.estimate(key_bytes(key)))
    if key <= 80 and not entries.any(entry => entry.key == key_bytes(key)) {
      fail Wrong { reason: "key {key} isn't listed" }
    }
  }

  if not entries.all(entry => entry.key.le64(0) is some(key) and key <= 130) {
    fail Wrong { reason: "a narrow key is listed" }
  }
}
