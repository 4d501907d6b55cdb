// Moving a window on, and how old a period is.
part of window

// Makes a time's period the current one if it's later, and forgets the periods that stop being
// live.
pub fn Window.move_to(edit self, time: Int) {
  claim @is_moved_from(old self, (old self).period_of(time))

  @move_to_period(time.floor_div(@period_length))
}

// Each span becomes a longer one, since the new periods have no pairs yet. Those that would be
// longer than the window are dropped, and empty ones take their place as the shortest.
fn Window.move_to_period(edit self, period: Int) {
  proved require has_times(period, @period_length)

  claim @is_moved_from(old self, period)

  if period <= @current_period { return }
  dropped = @spans_dropped_by_move_to(period)
  shortlist_size = @shortlist_size()
  @spans.truncate(@periods - dropped)
  @spans.replace_range(0, 0, List.filled_by(dropped, _ => Sketch.new(@layout, shortlist_size)))
  @current_period = period
}

// A move drops one span for each period that passes, until none is left.
fn Window.spans_dropped_by_move_to(self, period: Int) -> Size {
  require period >= @current_period

  Int(min(periods_between(@current_period, period), @periods))
}

// Returns how many periods old a period is, or none if it's no longer live.
fn Window.age_of(self, period: Int) -> Size? {
  require period <= @current_period

  age = periods_between(period, @current_period)
  if age < @periods { Int(age) } else { none }
}

// The two may be at opposite ends of an Int's range.
fn periods_between(earlier: Int, later: Int) -> i128 { i128(later) - i128(earlier) }

// Whether any time falls in a period. A window that was past the last time could never be moved.
fn has_times(period: Int, length: PeriodLength) -> Bool {
  Int.min_value().floor_div(length) <= period <= Int.max_value().floor_div(length)
}
