// Takes a sketch or a window of 192 MB through one row of README.md's table of peaks. Build it with
// `stet build`, and measure its peak memory from outside, as with `time -v PROGRAM window save`.
import bytes
import bytes { Bytes }
import spread { Layout, Sketch, Window }

// There are enough pairs to touch every page of memory.
fn big_sketch() -> Sketch {
  var sketch = Sketch.new(Layout { array_bits: 24 << 26 }, shortlist_size: 0)
  for key in 0..2_400_000 { sketch.add("k{key}", "p0") }
  sketch
}

fn big_window() -> Window {
  var window = Window.new(Layout { array_bits: 1 << 26 }, 1, 24, start: 0, shortlist_size: 0)
  for key in 0..100_000 {
    window.add("k{key}", "p0", 0) catch _ { panic("time 0 is live") }
  }

  window
}

type Step = save | read_back | read_back_beside_original

fn run<T: Bytes<bytes.Anywhere> + Equal>(step: Step, make: fn() -> T) -> Bool {
  match step {
    :save => not saved_bytes(make).is_empty()
    :read_back => bytes.try_decode<T>(saved_bytes(make)) is not none
    :read_back_beside_original => {
      original = make()
      bytes.try_decode<T>(bytes.encode(original)) == original
    }
  }
}

// The original is gone by the time that this returns.
fn saved_bytes<T: Bytes<bytes.Anywhere>>(make: fn() -> T) -> List<u8> { bytes.encode(make()) }

fn main() {
  [kind, name] = Env.args() else panic("give `sketch` or `window`, and then a step")
  step = Step.from_name(name) else panic("the steps are {Step.all}")
  worked = if kind == "window" { run(step, big_window) } else { run(step, big_sketch) }
  if not worked { panic("it wasn't saved and read back") }
}
