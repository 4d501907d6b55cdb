// Runs a day of hourly periods, each with 300 passing keys of 400 partners, and ten slow scanners
// that gain 100 partners an hour. No hour's own shortlist has a scanner on it.
// It's too slow for test/, so run it with `stet build`.
import bytes
import spread { Entry, Layout, Window }
import ../test/wrong { Wrong }

const hour = 3600

fn check_list(entries: [Entry], prefix: Str) {
  if entries.size != 10 or not entries.all(entry => entry.key.starts_with(prefix)) {
    fail Wrong { reason: "{entries.map(entry => entry.key.utf8_lossy())} aren't ten of {prefix}" }
  }
}

fn main() {
  var day =
    Window.new(Layout { array_bits: 1 << 24 }, hour, periods: 24, start: 0, shortlist_size: 10)
  for hours in 0..24 {
    time = hours * hour
    day.move_to(time)
    for key in 0..300 {
      for partner in 0..400 {
        day.add("passing {hours} {key}", u64(partner).le_bytes(), time)
      }
    }

    for key in 0..10 {
      for partner in 0..100 { day.add("scanner {key}", "{hours} {partner}", time) }
    }

    check_list(day.broadest(span: 1), "passing {hours} ")
  }

  restored = bytes.try_decode<Window>(bytes.encode(day))
    else fail Wrong { reason: "it wasn't read back" }
  for span in 8..=24 { check_list(restored.broadest(span), "scanner") }
}
