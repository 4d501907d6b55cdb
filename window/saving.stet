// A window's saved form.
part of window

// What `bytes.encode` writes for a window. The spans give its other settings.
data SavedWindow {
  period_length: PeriodLength,
  current_period: Int,
  spans: List<Sketch>,

  // As in SavedSketch, earlier releases saved none, and the name puts this field first.
  crc: u64? = none,
}

// Each span checks itself too, but that wouldn't notice sound spans from two different saves.
fn Window.checksum(self) -> u64 {
  var sum = Checksum.new()
  sum.add_number(@period_length)
  sum.add_number(@current_period)
  for sketch in @spans { sum.add_word(sketch.checksum()) }
  sum.value
}

// What's saved is enough to rebuild the window, and is never refused.
pub proof fn saving_loses_nothing(window: Window) {
  claim Window.from_stand_in(window.stand_in()) is some(restored) and identical(restored, window)
}

pub Window is Bytes

pub Window is StandIn {
  fn stand_in(self) -> SavedWindow {
    SavedWindow {
      period_length: @period_length,
      current_period: @current_period,
      spans: @spans,
      crc: @checksum(),
    }
  }

  rejection =
    "must be undamaged, with 1 to 256 spans that agree with each other, and a period that has times"

  fn from_stand_in(take saved: SavedWindow) -> Window? {
    SavedWindow { period_length, current_period, spans, crc } = take saved
    periods = try PeriodCount.of(spans.size)
    if not has_times(current_period, period_length) or not agree(spans) { return none }
    layout = spans[0].layout
    window = Window { layout, period_length, periods, current_period, spans }
    if crc is some(expected) and expected != window.checksum() { return none }
    window
  }
}

// Whether the spans have the same settings, and each has all the bits of the one before.
fn agree(spans: [Sketch]) -> Bool {
  for at in 1..spans.size {
    if spans[at].layout != spans[0].layout
        or spans[at].shortlist_size() != spans[0].shortlist_size()
        or not spans[at].covers(spans[at - 1]) {
      return false
    }
  }

  true
}
