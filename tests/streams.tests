// Streams whose true counts are known.
import bytes
import spread { Sketch }

pub fn add_partners(edit sketch: Sketch, key: Str, count: Int) {
  for partner in 0..count { sketch.add(key, u64(partner).le_bytes()) }
}

// Gives a key the partners from `first` up to but not including `end`. Partner n is "pn".
pub fn add_range(edit sketch: Sketch, key: Str, first: Int, end: Int) {
  for n in first..end { sketch.add(key, "p{n}") }
}

// Gives the one partner "p0" to each key "kn", from `first` up to but not including `end`.
pub fn add_narrow_keys(edit sketch: Sketch, first: Int, end: Int) {
  for n in first..end { sketch.add("k{n}", "p0") }
}

// Adds keys with one partner each, until that share of the array is set.
pub fn add_noise(edit sketch: Sketch, fill: F64) {
  var key: u64 = 0
  while sketch.fill() < fill {
    sketch.add(key.le_bytes(), "ann")
    key += 1
  }
}

// Returns the keys on the shortlist, in order.
pub fn names(sketch: Sketch) -> List<Text> {
  sketch.broadest().map(entry => entry.key.utf8_lossy())
}

pub fn read_back(sketch: Sketch) -> Sketch {
  bytes.try_decode<Sketch>(bytes.encode(sketch)) else panic("a saved sketch was refused")
}
