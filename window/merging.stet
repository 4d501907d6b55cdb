// Merging one window into another, or refusing to.
part of window

// Says which settings keep one window from being merged into another. If the layout is among them,
// `layout_details` says what's wrong with it.
pub data DifferentWindows {
  layout: Bool,
  period_length: Bool,
  periods: Bool,
  layout_details: DifferentLayouts = DifferentLayouts {},
}

DifferentWindows is Shown {
  fn text(self) -> Text {
    var settings = @layout_details.settings()
    if @period_length { settings.push("period lengths") }
    if @periods { settings.push("numbers of periods") }
    differences = settings.join(" and different ")
    "the windows have different {differences}, so they can't be merged"
  }
}

// Moves to the other window's period if that's later, and adds its pairs that are then live. Each
// span's shortlist keeps its size, and chooses among the keys that either window was keeping for
// those periods. As with sketches, the other's array may be a whole multiple of this one's size.
pub fn Window.merge(edit self, other: Window) fails DifferentWindows {
  spec later = max(old @current_period, other.current_period)
  spec own_lag = later - old @current_period
  spec other_lag = later - other.current_period

  claim succeeds
    == (@layout.can_take_in(other.layout)
      and @period_length == other.period_length
      and @periods == other.periods)
  claim if fails { identical(self, old self) }
  claim @has_settings_of(old self)
  claim if succeeds { @current_period == later }
  claim if succeeds {
    every span in 1..=@periods {
      every at in 0..@layout.array_bits {
        @has_bit(at, span)
          == ((span > own_lag and (old self).has_bit(at, span - own_lag))
            or (span > other_lag and other.has_bit_in(@layout, at, span - other_lag)))
      }
    }
  }

  refusal = @layout.refusal_of(other.layout)
  differs = DifferentWindows {
    layout: refusal is not none,
    period_length: @period_length != other.period_length,
    periods: @periods != other.periods,
    layout_details: refusal else DifferentLayouts {},
  }

  if differs.layout or differs.period_length or differs.periods { fail differs }
  @move_to_period(other.current_period)
  lag = @age_of(other.current_period, @current_period) else return
  spec moved = @spans
  for at in lag..@periods {
    invariant @spans.size == @periods
    invariant every index in 0..@periods {
      if lag <= index < at {
        is_union(@spans[index], moved[index], other.spans[index - lag])
      } else {
        identical(@spans[index], moved[index])
      }
    }

    @spans[at].merge(other.spans[at - lag]) catch _ { panic("every span has its window's layout") }
  }

  prove every longer in 1..@periods { @spans[longer].has_bits_of(@spans[longer - 1]) } by {
    prove moved[longer].has_bits_of(moved[longer - 1])
    if longer > lag {
      shrinking_keeps_bits(other.spans[longer - lag], other.spans[longer - lag - 1], @layout)
    }
  }
}
