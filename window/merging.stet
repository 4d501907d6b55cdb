// Merging one window into another, or refusing to.
part of window

// Says which settings keep one window from being merged into another. `layout` is true just when
// `layout_details` names a setting. It came first, when a refusal didn't say which one, and it
// stays because callers read it. The details have a default so that their older code still
// compiles.
pub data DifferentWindows {
  layout: Bool,
  period_length: Bool,
  periods: Bool,
  layout_details: DifferentLayouts = DifferentLayouts {},
}

DifferentWindows is Shown {
  fn text(self) -> Text {
    var settings = @layout_details.settings()
    if @period_length { settings.push("period lengths") }
    if @periods { settings.push("numbers of periods") }
    differences = settings.join(" and different ")
    "the windows have different {differences}, so they can't be merged"
  }
}

// Returns what keeps `other` from being merged into this window, or none if nothing does.
fn Window.refusal_of(self, other: Window) -> DifferentWindows? {
  claim (result is none)
    == (@layout.can_take_in(other.layout)
      and @period_length == other.period_length
      and @periods == other.periods)

  layout_refusal = @layout.refusal_of(other.layout)
  differs = DifferentWindows {
    layout: layout_refusal is not none,
    period_length: @period_length != other.period_length,
    periods: @periods != other.periods,
    layout_details: layout_refusal else DifferentLayouts {},
  }

  if differs.layout or differs.period_length or differs.periods { differs } else { none }
}

// Moves to the other window's period if that's later, and adds its pairs that are then live. Each
// span's shortlist keeps its size, and chooses among the keys that either window was keeping for
// those periods. As with sketches, the other's array may be a whole multiple of this one's size.
pub fn Window.merge(edit self, other: Window) fails DifferentWindows {
  spec later = max(old @current_period, other.current_period)
  spec own_lag = later - old @current_period
  spec other_lag = later - other.current_period

  claim succeeds
    == (@layout.can_take_in(other.layout)
      and @period_length == other.period_length
      and @periods == other.periods)
  claim if fails { identical(self, old self) }
  claim @has_settings_of(old self)
  claim if succeeds { @current_period == later }
  claim if succeeds {
    every span in 1..=@periods {
      every at in 0..@layout.array_bits {
        @has_bit(at, span)
          == ((span > own_lag and (old self).has_bit(at, span - own_lag))
            or (span > other_lag and other.has_bit_in(@layout, at, span - other_lag)))
      }
    }
  }

  if @refusal_of(other) is some(refusal) { fail refusal }
  @move_to_period(other.current_period)
  if @age_of(other.current_period) is some(lag) { @merge_spans(other, lag) }
}

// Merges into each span the other window's span that reaches back to the same period. That one is
// `lag` periods shorter, since the other window is that far behind.
fn Window.merge_spans(edit self, other: Window, lag: Size) {
  proved require @layout.can_take_in(other.layout) and @periods == other.periods and lag < @periods

  spec before = old @spans

  claim @has_settings_of(old self) and @current_period == old @current_period
  claim is_merged(@spans, before, other.spans, lag, @periods)

  for at in lag..@periods {
    invariant is_merged(@spans, before, other.spans, lag, at)

    @spans[at].merge(other.spans[at - lag]) catch _ { panic("every span has its window's layout") }
  }

  prove every longer in 1..@periods { @spans[longer].has_bits_of(@spans[longer - 1]) } by {
    prove before[longer].has_bits_of(before[longer - 1])
    if longer > lag {
      shrinking_keeps_bits(other.spans[longer - lag], other.spans[longer - lag - 1], @layout)
    }
  }
}
