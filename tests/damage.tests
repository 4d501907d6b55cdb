// A save that was damaged is refused, and never read as another sketch or window.
import bytes
import bytes { Bytes }
import spread { Layout, PeriodLength, Sketch, Window }
import ./streams { add_range }
import ./windows { counts, give }

const one_portion = Layout { array_bits: 4096 }

pub fn sample_sketch() -> Sketch {
  var sketch = Sketch.new(one_portion, shortlist_size: 5)
  add_range(edit sketch, "a", 0, 100)
  sketch
}

pub fn sample_window() -> Window {
  var window = Window.new(one_portion, 3600, periods: 3, start: 1_800_000_000, shortlist_size: 5)
  give(edit window, "a", 0, 100, 1_799_996_400)
  give(edit window, "b", 0, 200, 1_800_000_000)
  window
}

pub fn flipped(saved: [u8], bit: Size) -> List<u8> {
  var damaged = copy saved
  damaged[bit / 8] ^= u8(1) << (bit % 8)
  damaged
}

// Whether damaged bytes read back as something that wasn't saved. They're read as one value among
// several, which refuses less than `try_decode` does, since bytes may be left over.
fn misleads<T: Bytes<bytes.Anywhere> + Equal>(damaged: [u8], saved: [u8]) -> Bool {
  var at = 0
  found = bytes.try_decode_at<T>(concat([damaged, saved]), edit at) else return false
  found != (bytes.try_decode<T>(saved) else panic("an undamaged save was refused"))
}

// Counts the bits that make a save read back as something else when they're flipped.
pub fn harmful_flips<T: Bytes<bytes.Anywhere> + Equal>(saved: [u8]) -> Int {
  var harmful = 0
  for bit in 0..8 * saved.size { harmful += Int(misleads<T>(flipped(saved, bit), saved)) }
  harmful
}

test "a window with the top bit of its last byte flipped is refused" {
  saved = bytes.encode(Window.new(one_portion, 3600, periods: 24, start: 1_800_000_000))
  expect bytes.try_decode<Window>(flipped(saved, 8 * saved.size - 1))?.current_period is none
}

test "no flipped bit turns the sample sketch into another" {
  expect counts(sample_sketch().broadest()) == [("a", 97)]
  expect harmful_flips<Sketch>(bytes.encode(sample_sketch())) == 0
}

test "no flipped bit turns the sample window into another" {
  expect counts(sample_window().broadest()) == [("b", 186), ("a", 97)]
  expect harmful_flips<Window>(bytes.encode(sample_window())) == 0
}

type ArrayBits = Int where 12 <= it <= 200
type ListSize = Int where 0 <= it <= 3
type Periods = Int where 1 <= it <= 3
type Key = List<u8> where it.size <= 30

data Recipe {
  array_bits: ArrayBits,
  seed: [u8; 16],
  shortlist_size: ListSize,
  period_length: PeriodLength,
  periods: Periods,
  start: Int,
  pairs: List<(Key, u8)>,
}

// The first few pairs each get a period of their own, so that the spans differ.
fn Recipe.window(self) -> Window {
  layout = Layout { array_bits: @array_bits, tier_bits: 4, tiers: 3, seed: @seed }
  var window = Window.new(layout, @period_length, @periods, @start, @shortlist_size)
  var time = @start
  for at, (key, partner) in @pairs {
    if 0 < at < @periods { time = time.checked_add(@period_length) else time }
    window.move_to(time)
    window.add(key, [partner], time)
  }

  window
}

test "no flipped bit turns any sketch or window into another" (recipe: Recipe) {
  window = recipe.window()
  expect harmful_flips<Sketch>(bytes.encode(window.to_sketch())) == 0
  expect harmful_flips<Window>(bytes.encode(window)) == 0
}

type Damage = overwritten(List<u8>) | zeroed(u8) | dropped(u8) | inserted(List<u8>)

fn Damage.done_to(self, saved: [u8], place: u16) -> List<u8> {
  at = Int(place) % saved.size
  (junk, lost) = match self {
    :overwritten(run) => (copy run, run.size)
    :zeroed(count) => (List.filled(Int(count), u8(0)), Int(count))
    :dropped(count) => (List<u8>(), Int(count))
    :inserted(run) => (copy run, 0)
  }

  concat([saved[..at], junk, saved[min(at + lost, saved.size)..]])
}

test "nor does a run of bad bytes" (recipe: Recipe, damage: Damage, place: u16) {
  window = bytes.encode(recipe.window())
  expect not misleads<Window>(damage.done_to(window, place), window)
  sketch = bytes.encode(recipe.window().to_sketch())
  expect not misleads<Sketch>(damage.done_to(sketch, place), sketch)
}

// Each of its spans may be sound by itself.
test "a window that was half written over an earlier save is refused" {
  var window = sample_window()
  earlier = bytes.encode(window)
  give(edit window, "a", 100, 110, 1_799_996_400)
  later = bytes.encode(window)

  (first, second) = each((earlier, later), (later, earlier))
  for at in 0..min(earlier.size, later.size) {
    torn = concat([first[..at], second[at..]])
    expect (bytes.try_decode<Window>(torn) is not none) == (torn == earlier or torn == later)
  }
}
