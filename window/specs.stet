// The terms that a window's claims are stated in. None of this runs.
part of window

// The period that a time falls in.
pub spec fn Window.period_of(self, time: Int) -> Int {
  claim result * @period_length <= time < (result + 1) * @period_length

  time.floor_div(@period_length)
}

// Whether a span's bit is set once the window is shrunk to a layout that can take it in.
pub spec fn Window.has_bit_in(self, layout: Layout, at: Int, span: Int) -> Bool {
  1 <= span <= @periods and @spans[span - 1].has_bit_in(layout, at)
}

pub spec fn Window.has_settings_of(self, other: Window) -> Bool {
  @layout == other.layout
    and @period_length == other.period_length
    and @periods == other.periods
    and @shortlist_size() == other.shortlist_size()
}

// Whether this is another window after a move to a period. A span that goes on is just what it
// was, shortlist and all, and a new one holds nothing.
pub spec fn Window.is_moved_from(self, before: Window, period: Int) -> Bool {
  steps = period - before.current_period
  if steps <= 0 { return identical(self, before) }
  @has_settings_of(before) and @current_period == period and every at in 0..@periods {
    if at >= steps { identical(@spans[at], before.spans[at - steps]) } else { is_blank(@spans[at]) }
  }
}

// Whether the spans from `lag` up to `end` have taken in the others', and the rest are as before.
spec fn is_merged(spans: [Sketch], before: [Sketch], others: [Sketch], lag: Int, end: Int) -> Bool {
  spans.size == before.size and every index in 0..spans.size {
    if lag <= index < end {
      is_union(spans[index], before[index], others[index - lag])
    } else {
      identical(spans[index], before[index])
    }
  }
}

spec fn is_union(sketch: Sketch, first: Sketch, second: Sketch) -> Bool {
  sketch.layout == first.layout
    and sketch.layout.can_take_in(second.layout)
    and sketch.shortlist_size() == first.shortlist_size()
    and every at in 0..sketch.layout.array_bits {
      sketch.has_bit(at) == (first.has_bit(at) or second.has_bit_in(sketch.layout, at))
    }
}

spec fn is_blank(sketch: Sketch) -> Bool {
  (every at in 0..sketch.layout.array_bits { not sketch.has_bit(at) })
    and every key: List<u8> { not sketch.is_keeping(key) }
}
