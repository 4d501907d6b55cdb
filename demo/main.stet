// A day of plays at a music service: a hit, two smaller songs, a lullaby that one person has on
// repeat, and a long tail. Two servers count the plays, and then their sketches are merged.
import spread { Layout, Sketch }

fn main() {
  layout = Layout { array_bits: 1 << 22 }
  var east = Sketch.new(layout, shortlist_size: 3), west = Sketch.new(layout, shortlist_size: 3)

  // A third of each song's listeners use both servers, and still count once.
  for (song, listeners) in [("anthem", 90_000), ("ballad", 12_000), ("chorale", 1500)] {
    for n in 0..2 * listeners / 3 { east.add(song, "listener {n}") }
    for n in listeners / 3..listeners { west.add(song, "listener {n}") }
  }

  for _ in 0..90_000 { east.add("lullaby", "listener 7") }
  for n in 0..20_000 { west.add("demo tape {n}", "listener {n}") }

  east.merge(west)
  for entry in east.broadest() { Console.print("{entry.key.utf8_lossy()}: {entry.spread}") }

  match east.estimate("lullaby") {
    :about(estimate) => Console.print("The lullaby has about {estimate.partners} listeners.")
    :saturated => Console.print("The lullaby has more listeners than this layout can count.")
    :indistinguishable => Console.print("The lullaby has too few listeners to tell from noise.")
  }
}
