// Prints README.md's table of speeds. Time it with `stet build`, since `stet run` doesn't optimize.
import spread { Layout, Sketch }

const layout = Layout { array_bits: 1 << 26 }

data Stream { keys: Int, partners: Int, is_side_by_side: Bool }

const streams: List<Stream> = [
  Stream { keys: 20_000, partners: 200, is_side_by_side: false },
  Stream { keys: 2_000_000, partners: 1, is_side_by_side: false },
  Stream { keys: 20_000, partners: 200, is_side_by_side: true },
  Stream { keys: 3001, partners: 50, is_side_by_side: true },
  Stream { keys: 30_001, partners: 50, is_side_by_side: true },
]

fn Stream.add_to(self, edit sketch: Sketch) {
  for n in 0..@keys * @partners {
    (key, partner) = if @is_side_by_side {
      (n % @keys, n / @keys)
    } else {
      (n / @partners, n % @partners)
    }

    sketch.add(u64(key).le_bytes(), u64(partner).le_bytes())
  }
}

fn micros_each(start: MonotonicTime, count: Int) -> Text {
  "{((Clock.monotonic() - start).float_seconds() * 1e6 / F64(count)).to_fixed(2)} µs"
}

fn main() {
  for stream in streams {
    for size in [0, 100, 1000, 10_000] {
      var sketch = Sketch.new(layout, size)
      start = Clock.monotonic()
      stream.add_to(edit sketch)
      each_pair = micros_each(start, stream.keys * stream.partners)

      added = Clock.monotonic()
      listed = sketch.broadest().size
      Console.print(
        "{stream}, shortlist of {size}: {each_pair} a pair; {listed} listed in {Clock.monotonic() - added}"
      )
    }
  }
}
