// What several files of tests share: streams whose true counts are known, and ways to read answers.
import bytes
import bytes { Bytes }
import spread { Entry, Layout, Sketch, Spread, Window }

// Gives a key the partners "pn", for each n from `first` up to but not including `end`.
pub fn add_text_partners(edit sketch: Sketch, key: Str, first: Int, end: Int) {
  for n in first..end { sketch.add(key, "p{n}") }
}

// Gives a key those same partners in a window.
pub fn add_text_partners_at(edit window: Window, key: Str, first: Int, end: Int, time: Int) {
  for n in first..end { window.add(key, "p{n}", time) }
}

// Gives a key the first `count` numbers, as eight bytes each. None of them is a text partner.
pub fn add_binary_partners(edit sketch: Sketch, key: Str, count: Int) {
  for partner in 0..count { sketch.add(key, u64(partner).le_bytes()) }
}

// Gives the one partner "p0" to each key "kn", from `first` up to but not including `end`.
pub fn add_narrow_keys(edit sketch: Sketch, first: Int, end: Int) {
  for n in first..end { sketch.add("k{n}", "p0") }
}

// Adds keys with one partner each, until that share of the array is set.
pub fn add_noise(edit sketch: Sketch, fill: F64) {
  var key: u64 = 0
  while sketch.fill() < fill {
    sketch.add(key.le_bytes(), "ann")
    key += 1
  }
}

pub const roomy = Layout { array_bits: 1 << 22 }

pub fn window_at(start: Int) -> Window {
  Window.new(roomy, period_length: 10, periods: 3, start, shortlist_size: 5)
}

// Returns a sketch with the settings of `window_at`, and one key's text partners.
pub fn plain_sketch(key: Str, first: Int, end: Int) -> Sketch {
  var sketch = Sketch.new(roomy, shortlist_size: 5)
  add_text_partners(edit sketch, key, first, end)
  sketch
}

pub fn partners(spread: Spread) -> Int? {
  if spread is :about(estimate) { estimate.partners } else { none }
}

pub fn names(entries: [Entry]) -> List<Text> { entries.map(entry => entry.key.utf8_lossy()) }

pub fn counts(entries: [Entry]) -> List<(Text, Int?)> {
  entries.map(entry => (entry.key.utf8_lossy(), partners(entry.spread)))
}

pub fn decoded<T: Bytes<bytes.Anywhere>>(saved: [u8]) -> T {
  bytes.try_decode<T>(saved) else panic("an undamaged save was refused")
}

pub fn read_back<T: Bytes<bytes.Anywhere> + Owned>(original: T) -> T {
  decoded(bytes.encode(original))
}

// The plain version of a shortlist remembers every key, and estimates them all at the end. The keys
// are "0", "1" and so on. Any that's left out must lead the list's last entry by less than `margin`
// of that entry's standard errors.
pub fn expect_no_broader_key_left_out(
  entries: [Entry],
  keys: Int,
  margin: F64,
  estimate_of: fn(Str) -> Spread,
) {
  :about(bar) = entries[entries.size - 1].spread else panic("the last has no estimate")
  listed = names(entries)
  for key in 0..keys {
    if not listed.has("{key}") and estimate_of("{key}") is :about(estimate) {
      expect F64(estimate.partners - bar.partners) < margin * bar.standard_error
    }
  }
}
