// A save that was damaged is refused, and never read as another sketch or window.
import bytes
import bytes { Bytes }
import spread { Layout, Sketch, Window }
import ./streams { add_range }
import ./windows { counts, give }

const one_portion = Layout { array_bits: 4096 }

pub fn sample_sketch() -> Sketch {
  var sketch = Sketch.new(one_portion, shortlist_size: 5)
  add_range(edit sketch, "a", 0, 100)
  sketch
}

pub fn sample_window() -> Window {
  var window = Window.new(one_portion, 3600, periods: 3, start: 1_800_000_000, shortlist_size: 5)
  give(edit window, "a", 0, 100, 1_799_996_400)
  give(edit window, "b", 0, 200, 1_800_000_000)
  window
}

fn flipped(saved: [u8], bit: Size) -> List<u8> {
  var damaged = copy saved
  damaged[bit / 8] ^= u8(1) << (bit % 8)
  damaged
}

// Counts the bits that make a save read back as something else when they're flipped.
pub fn harmful_flips<T: Bytes<bytes.Anywhere> + Equal>(saved: [u8]) -> Int {
  original = bytes.try_decode<T>(saved) else panic("an undamaged save was refused")
  var harmful = 0
  for bit in 0..8 * saved.size {
    if bytes.try_decode<T>(flipped(saved, bit)) is some(found) and found != original {
      harmful += 1
    }
  }

  harmful
}

test "a window with the top bit of its last byte flipped is refused" {
  saved = bytes.encode(Window.new(one_portion, 3600, periods: 24, start: 1_800_000_000))
  expect bytes.try_decode<Window>(flipped(saved, 8 * saved.size - 1))?.current_period is none
}

test "no flipped bit turns the sample sketch into another" {
  expect counts(sample_sketch().broadest()) == [("a", 97)]
  expect harmful_flips<Sketch>(bytes.encode(sample_sketch())) == 0
}

test "no flipped bit turns the sample window into another" {
  expect counts(sample_window().broadest()) == [("b", 186), ("a", 97)]
  expect harmful_flips<Window>(bytes.encode(sample_window())) == 0
}
