// Prints README.md's times for the longest window, and for ways to make it cheaper. Time it with
// `stet build`, since `stet run` doesn't optimize. It takes a few minutes.
import spread { Layout, PeriodCount, TierBits, Window }

const keys = 20_000

data Setup { periods: PeriodCount = 256, shortlist_size: Size = 100, tier_bits: TierBits = 256 }

const setups: List<Setup> = [
  Setup {},
  Setup { shortlist_size: 10 },
  Setup { tier_bits: 64 },
  Setup { periods: 24 },
  Setup { shortlist_size: 0 },
]

fn main() {
  for setup in setups {
    layout = Layout { array_bits: 1 << 22, tier_bits: setup.tier_bits }
    var window = Window.new(layout, period_length: 1, setup.periods, start: 0, setup.shortlist_size)
    start = Clock.monotonic()
    for key in 0..keys { window.add("k{key}", "p0", 0) }

    seconds = (Clock.monotonic() - start).float_seconds()
    Console.print("{setup}: {seconds.to_fixed(2)} s, to a fill of {window.fill().to_fixed(4)}")
    _ = Stdout.flush()
  }
}
