// Saving and reading back: sound saves first, and then malformed ones, damaged ones, and those of
// earlier releases. A save is *unchecked* if it has no checksum, as earlier releases' don't.
import bytes
import bytes { Bytes }
import spread { Layout, PeriodLength, Sketch, Window }
import ./helpers {
  add_binary_partners, add_text_partners, add_text_partners_at, counts, decoded, read_back,
}
import ./old_saves

const tiny = Layout { array_bits: 100, tier_bits: 4, tiers: 3 }
const one_portion = Layout { array_bits: 4096 }

fn sample_sketch() -> Sketch {
  var sketch = Sketch.new(one_portion, shortlist_size: 5)
  add_text_partners(edit sketch, "a", 0, 100)
  sketch
}

fn sample_window() -> Window {
  var window = Window.new(one_portion, 3600, periods: 3, start: 1_800_000_000, shortlist_size: 5)
  add_text_partners_at(edit window, "a", 0, 100, 1_799_996_400)
  add_text_partners_at(edit window, "b", 0, 200, 1_800_000_000)
  window
}

fn tiny_sketch(pairs: [(u8, u8)], shortlist_size: Size = 100) -> Sketch {
  var sketch = Sketch.new(tiny, shortlist_size)
  for (key, partner) in pairs { sketch.add([key], [partner]) }
  sketch
}

// Each of its spans has more bits than the one before.
fn tiny_window() -> Window {
  var window = Window.new(tiny, period_length: 10, periods: 3, start: -15, shortlist_size: 2)
  for (key, time) in [("old", -40), ("middle", -30), ("new", -20)] {
    for n in 0..20 { window.add(key, "p{n}", time) }
  }

  window
}

// These two are written as unchecked saves are, but can hold what no sketch or window could.
data UncheckedSketch {
  layout: Layout,
  words: List<u64>,
  shortlist_size: Size,
  candidates: Set<List<u8>>,
}

data UncheckedWindow { period_length: Int, current_period: Int, spans: List<Sketch> }

UncheckedSketch is Bytes { removed = ["crc"] }
UncheckedWindow is Bytes { removed = ["crc"] }

fn unchecked_sketch(sketch: Sketch) -> UncheckedSketch { decoded(bytes.encode(sketch)) }
fn unchecked_window(window: Window) -> UncheckedWindow { decoded(bytes.encode(window)) }

// Sound saves

test "a sketch reads back with the same bits and shortlist" (pairs: List<(u8, u8)>) {
  sketch = tiny_sketch(pairs, shortlist_size: each(0, 1, 2, 100))
  restored = read_back(sketch)
  expect restored.layout == sketch.layout and restored.fill() == sketch.fill()
  for at in 0..tiny.array_bits { expect restored.has_bit(at) == sketch.has_bit(at) }
  expect restored.shortlist_size() == sketch.shortlist_size()
  claim every pair in pairs { restored.is_keeping([pair.0]) == sketch.is_keeping([pair.0]) }
  expect unchecked_sketch(restored) == unchecked_sketch(sketch)
  expect restored.broadest() == sketch.broadest()
}

test "a window reads back with the same settings, bits and shortlists" {
  window = tiny_window()
  expect bytes.try_decode<Window>(bytes.encode(window)) == window
}

// Malformed saves, which have no checksum to give them away

fn is_sketch(saved: UncheckedSketch) -> Bool {
  bytes.try_decode<Sketch>(bytes.encode(saved)) is not none
}

fn is_window(saved: UncheckedWindow) -> Bool {
  bytes.try_decode<Window>(bytes.encode(saved)) is not none
}

test "a saved sketch whose parts don't fit together is refused" {
  saved = unchecked_sketch(Sketch.new(tiny, shortlist_size: 1))
  expect is_sketch(UncheckedSketch { ..saved, words: [0, 1 << 35] })
  expect not is_sketch(UncheckedSketch { ..saved, words: [0, 1 << 36] })
  expect not is_sketch(UncheckedSketch { ..saved, words: [0] })
  expect not is_sketch(UncheckedSketch { ..saved, words: [0, 0, 0] })
  expect not is_sketch(UncheckedSketch { ..saved, candidates: Set.of([[1], [2], [3]]) })
}

test "a saved window is refused if a span has a bit that a longer one lacks" {
  var saved = unchecked_window(tiny_window())
  expect is_window(saved)
  (shorter, longer) = each((0, 1), (1, 2), (0, 2))
  saved.spans.swap(shorter, longer)
  expect not is_window(saved)
}

test "a saved window is refused if its spans have different settings" {
  var saved = unchecked_window(Window.new(tiny, 10, 3, start: 0, shortlist_size: 2))
  expect is_window(saved)
  saved.spans[each(0..3)] = each(
    Sketch.new(tiny, 3),
    Sketch.new(Layout { ..tiny, array_bits: 200 }, 2),
    Sketch.new(Layout { ..tiny, seed: [1; 16] }, 2),
  )

  expect not is_window(saved)
}

test "a saved window has from 1 to 256 spans" {
  count = each(0, 1, 256, 257)
  saved = UncheckedWindow {
    ..unchecked_window(tiny_window()),
    spans: List.filled(count, Sketch.new(tiny)),
  }

  expect is_window(saved) == (1 <= count <= 256)
}

test "a saved window's period length is 1 or more" {
  period_length = each(-1, 0, 1)
  expect is_window(UncheckedWindow { ..unchecked_window(tiny_window()), period_length })
    == (period_length == 1)
}

test "a saved window is refused if no time falls in its period" {
  (start, step) = each((Int.min_value(), -1), (Int.max_value(), 1))
  var saved = unchecked_window(Window.new(tiny, period_length: 10, periods: 3, start))
  expect is_window(saved)
  saved.current_period += step
  expect not is_window(saved)
}

test "a saved sketch isn't taken for a window, nor a window for a sketch" {
  expect bytes.try_decode<Window>(bytes.encode(tiny_window().to_sketch())) is none
  expect bytes.try_decode<Sketch>(bytes.encode(tiny_window())) is none
}

// Damaged saves

fn flipped(saved: [u8], bit: Size) -> List<u8> {
  var damaged = copy saved
  damaged[bit / 8] ^= u8(1) << (bit % 8)
  damaged
}

// Whether damaged bytes read back as something that wasn't saved. They're read as one value among
// several, which refuses less than `try_decode` does, since bytes may be left over.
fn misleads<T: Bytes<bytes.Anywhere> + Equal>(damaged: [u8], saved: [u8]) -> Bool {
  var at = 0
  found = bytes.try_decode_at<T>(concat([damaged, saved]), edit at) else return false
  found != decoded<T>(saved)
}

// Counts the bits that make a save read back as something else when they're flipped.
fn harmful_flips<T: Bytes<bytes.Anywhere> + Equal>(saved: [u8]) -> Int {
  var harmful = 0
  for bit in 0..8 * saved.size { harmful += Int(misleads<T>(flipped(saved, bit), saved)) }
  harmful
}

test "a window with the top bit of its last byte flipped is refused" {
  saved = bytes.encode(Window.new(one_portion, 3600, periods: 24, start: 1_800_000_000))
  expect bytes.try_decode<Window>(flipped(saved, 8 * saved.size - 1))?.current_period is none
}

test "no flipped bit turns the sample sketch into another" {
  expect counts(sample_sketch().broadest()) == [("a", 97)]
  expect harmful_flips<Sketch>(bytes.encode(sample_sketch())) == 0
}

test "no flipped bit turns the sample window into another" {
  expect counts(sample_window().broadest()) == [("b", 186), ("a", 97)]
  expect harmful_flips<Window>(bytes.encode(sample_window())) == 0
}

type ArrayBits = Int where 12 <= it <= 200
type ListSize = Int where 0 <= it <= 3
type Periods = Int where 1 <= it <= 3
type Key = List<u8> where it.size <= 30

data Recipe {
  array_bits: ArrayBits,
  seed: [u8; 16],
  shortlist_size: ListSize,
  period_length: PeriodLength,
  periods: Periods,
  start: Int,
  pairs: List<(Key, u8)>,
}

// The first few pairs each get a period of their own, so that the spans differ.
fn Recipe.window(self) -> Window {
  layout = Layout { array_bits: @array_bits, tier_bits: 4, tiers: 3, seed: @seed }
  var window = Window.new(layout, @period_length, @periods, @start, @shortlist_size)
  var time = @start
  for at, (key, partner) in @pairs {
    if 0 < at < @periods { time = time.checked_add(@period_length) else time }
    window.move_to(time)
    window.add(key, [partner], time)
  }

  window
}

test "no flipped bit turns any sketch or window into another" (recipe: Recipe) {
  window = recipe.window()
  expect harmful_flips<Sketch>(bytes.encode(window.to_sketch())) == 0
  expect harmful_flips<Window>(bytes.encode(window)) == 0
}

type Damage = overwritten(List<u8>) | zeroed(u8) | dropped(u8) | inserted(List<u8>)

fn Damage.done_to(self, saved: [u8], place: u16) -> List<u8> {
  at = Int(place) % saved.size
  (junk, lost) = match self {
    :overwritten(run) => (copy run, run.size)
    :zeroed(count) => (List.filled(Int(count), u8(0)), Int(count))
    :dropped(count) => (List<u8>(), Int(count))
    :inserted(run) => (copy run, 0)
  }

  concat([saved[..at], junk, saved[min(at + lost, saved.size)..]])
}

test "no run of bad bytes turns any sketch or window into another" (
  recipe: Recipe,
  damage: Damage,
  place: u16,
) {
  window = bytes.encode(recipe.window())
  expect not misleads<Window>(damage.done_to(window, place), window)
  sketch = bytes.encode(recipe.window().to_sketch())
  expect not misleads<Sketch>(damage.done_to(sketch, place), sketch)
}

// Each of its spans may be sound by itself.
test "a window that was half written over an earlier save is refused" {
  var window = sample_window()
  earlier = bytes.encode(window)
  add_text_partners_at(edit window, "a", 100, 110, 1_799_996_400)
  later = bytes.encode(window)

  (first, second) = each((earlier, later), (later, earlier))
  for at in 0..min(earlier.size, later.size) {
    torn = concat([first[..at], second[at..]])
    expect (bytes.try_decode<Window>(torn) is not none) == (torn == earlier or torn == later)
  }
}

test "damaged bytes, checked or not, are refused or give a sketch that works" (
  pairs: List<(u8, u8)>,
  at: u8,
  byte: u8,
) {
  whole = tiny_sketch(pairs)
  var encoded = each(bytes.encode(whole), bytes.encode(unchecked_sketch(whole)))
  expect bytes.try_decode<Sketch>(encoded[..Int(at) % encoded.size]) is none

  encoded[Int(at) % encoded.size] = byte
  var sketch = bytes.try_decode<Sketch>(encoded) else return
  sketch.add("song", "ann")
  expect 0.0 < sketch.fill() <= 1.0
  expect sketch.broadest().size <= sketch.shortlist_size()
}

test "damaged bytes, checked or not, are refused or give a window that works" {
  (saved, layout) = each(
    (bytes.encode(tiny_window()), tiny),
    (bytes.encode(unchecked_window(tiny_window())), tiny),
    (old_saves.unchecked_sample_window(), one_portion),
  )

  expect bytes.try_decode<Window>(saved + [0]) is none
  for end in 0..saved.size { expect bytes.try_decode<Window>(saved[..end]) is none }
  for bit in 0..8 * saved.size {
    var window = bytes.try_decode<Window>(flipped(saved, bit)) else continue
    for span in 1..window.periods { expect window.fill(span) <= window.fill(span + 1) }

    window.move_to(Int.max_value())
    window.add("song", "ann", Int.max_value())
    expect window.fill(span: 1) == 1.0 / F64(layout.array_bits)
  }
}

// Earlier releases' saves

// The saturated key uses every slot, so this also pins where each slot is in the array.
test "a sketch from the first release reads back, and its pairs have the bits that they'd get today" {
  var fresh = Sketch.new(Layout { array_bits: 700, tier_bits: 16, tiers: 4, seed: [7; 16] }, 2)
  for (key, partners) in [("anthem", 2000), ("ballad", 90), ("", 5)] {
    add_binary_partners(edit fresh, key, partners)
  }

  encoded = old_saves.first_release_sketch()
  restored = decoded<Sketch>(encoded)
  expect restored.layout == fresh.layout and restored.shortlist_size() == 2
  expect restored.fill() == fresh.fill()
  for at in 0..700 { expect restored.has_bit(at) == fresh.has_bit(at) }
  expect restored.broadest().map(entry => "{entry.key.utf8_lossy()}: {entry.spread}")
    == ["anthem: saturated", "ballad: about 72 ± 11"]

  // It's written as it was, but for a checksum in front.
  expect bytes.Tree.read(bytes.encode(restored)) is some(:record(fields))
    and bytes.Tree.read(encoded) == bytes.Tree.record(copy fields[1..])
}

test "a sketch from the first release can be on either side of a merge with another size" {
  var merged = decoded<Sketch>(old_saves.first_release_sketch())
  var other = Sketch.new(Layout { ..merged.layout, array_bits: each(350, 2100) })
  add_binary_partners(edit other, "chorale", 30)
  if other.layout.array_bits < merged.layout.array_bits { swap(edit merged, edit other) }
  merged.merge(other)

  var fresh = Sketch.new(merged.layout)
  for (key, partners) in [("anthem", 2000), ("ballad", 90), ("", 5), ("chorale", 30)] {
    add_binary_partners(edit fresh, key, partners)
  }

  for at in 0..fresh.layout.array_bits { expect merged.has_bit(at) == fresh.has_bit(at) }
}

fn old_sketch() -> Sketch { decoded(old_saves.unchecked_sample_sketch()) }
fn old_window() -> Window { decoded(old_saves.unchecked_sample_window()) }

expect bytes.encode(unchecked_sketch(old_sketch())) == old_saves.unchecked_sample_sketch()

test "an unchecked sketch reads back and merges" {
  expect old_saves.unchecked_sample_sketch().size == 561
  expect counts(old_sketch().broadest()) == [("a", 97)]

  var merged = Sketch.new(old_sketch().layout, shortlist_size: 5)
  merged.merge(old_sketch())
  expect merged == sample_sketch()
}

test "an unchecked window reads back and merges" {
  window = old_window()
  expect old_saves.unchecked_sample_window().size == 1702 and window.current_period == 500_000
  expect counts(window.broadest()) == [("b", 186), ("a", 97)]

  var merged = Window.new(window.layout, 3600, periods: 3, start: 0, shortlist_size: 5)
  merged.merge(window)
  expect merged == read_back(sample_window())
}

test "an unchecked save that's saved again is only a little larger, and is checked" {
  sketch = bytes.encode(old_sketch())
  expect sketch.size <= 593 and harmful_flips<Sketch>(sketch) == 0
  window = bytes.encode(old_window())
  expect window.size <= 1830 and harmful_flips<Window>(window) == 0
}

// If these change, every checked save that users hold is refused. A separate program worked them
// out. Each has to be its record's first field, so that no damage can make a reader lose it.
test "the checksums never change, and come first" {
  (saved, expected) = each(
    (bytes.encode(old_sketch()), u64(0x20beb2f6dd104c6)),
    (bytes.encode(old_window()), u64(0x90afa93375a76044)),
  )

  expect bytes.Tree.read(saved) is some(:record(fields))
    and fields[0] is (_, value)
    and value == bytes.Tree.read(bytes.encode(expected))
}
