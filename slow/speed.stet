// Prints README.md's table of speeds. Time it with `stet build`, since `stet run` doesn't optimize.
import spread { Layout, Sketch }
import ./timing { Stream, micros_each }

const layout = Layout { array_bits: 1 << 26 }

const streams: List<Stream> = [
  Stream { keys: 20_000, partners: 200, is_side_by_side: false },
  Stream { keys: 2_000_000, partners: 1, is_side_by_side: false },
  Stream { keys: 20_000, partners: 200, is_side_by_side: true },
  Stream { keys: 3001, partners: 50, is_side_by_side: true },
  Stream { keys: 30_001, partners: 50, is_side_by_side: true },
]

fn main() {
  for stream in streams {
    for size in [0, 100, 1000, 10_000] {
      var sketch = Sketch.new(layout, size)
      start = Clock.monotonic()
      for n in 0..stream.size() {
        (key, partner) = stream.pair(n)
        sketch.add(key, partner)
      }

      each_pair = micros_each(start, stream.size())

      added = Clock.monotonic()
      listed = sketch.broadest().size
      Console.print(
        "{stream}, shortlist of {size}: {each_pair} a pair; {listed} listed in {Clock.monotonic() - added}"
      )
    }
  }
}
