// Counts only the recent past, by keeping a whole sketch for each span of the latest periods.
//
// A sketch for each period would take the same memory, but no shortlist would see a key that is
// modest in every period and broad over all of them. Here each span has seen all of its own pairs
// and no others, so its bits and its shortlist are those of an ordinary sketch.
//
// This file counts pairs and answers questions, and its parts in window/ do the rest.
part window/time, window/merging, window/saving, window/specs

import bytes { Bytes }
import ./checksum { Checksum }
import ./layout { DifferentLayouts, Layout }
import ./reading { Spread }
import ./shortlist { Entry }
import ./spread { Sketch, shrinking_keeps_bits }

pub type PeriodLength = Int where it >= 1
pub type PeriodCount = Int where 1 <= it <= 256

pub type Window {
  pub readonly layout: Layout,
  pub readonly period_length: PeriodLength,
  pub readonly periods: PeriodCount,
  pub readonly current_period: Int,

  // The shortest span comes first. The one at index i has the pairs that are up to i periods old.
  spans: List<Sketch>,
}
  claim @spans.size == @periods
  claim every sketch in @spans {
    sketch.layout == @layout and sketch.shortlist_size() == @spans[0].shortlist_size()
  }

  claim every longer in 1..@periods { @spans[longer].has_bits_of(@spans[longer - 1]) }
  claim has_times(@current_period, @period_length)

// Why a pair wasn't counted.
pub type NotLive = too_old | in_future

NotLive is Shown {
  fn text(self) -> Text {
    match self {
      :too_old => "the pair is too old for the window"
      :in_future => "the pair is from a period that the window hasn't been moved to"
    }
  }
}

// Times are in any unit, so long as the period's length is in the same one.
pub fn Window.new(
  layout: Layout,
  period_length: PeriodLength,
  periods: PeriodCount,
  start: Int,
  shortlist_size: Size = 100,
) -> Window {
  claim result.layout == layout and result.shortlist_size() == shortlist_size
  claim result.period_length == period_length and result.periods == periods
  claim result.current_period == result.period_of(start)
  claim every span in 1..=periods {
    every at in 0..layout.array_bits { not result.has_bit(at, span) }
  }

  Window {
    layout,
    period_length,
    periods,
    current_period: start.floor_div(period_length),
    spans: List.filled_by(periods, _ => Sketch.new(layout, shortlist_size)),
  }
}

// Records that a key was seen with a partner at a time. It never moves the window.
pub fn Window.add(edit self, key: [u8], partner: [u8], time: Int) fails NotLive {
  spec age = old @current_period - (old self).period_of(time)
  spec target = (old @layout).position_of(key, partner)

  claim if age < 0 { fails :in_future } else if age >= @periods { fails :too_old } else { succeeds }
  claim if fails { identical(self, old self) }
  claim @has_settings_of(old self) and @current_period == old @current_period
  claim every span in 1..=@periods {
    every at in 0..@layout.array_bits {
      @has_bit(at, span) == ((old self).has_bit(at, span) or (at == target and 0 <= age < span))
    }
  }

  // A pair leaves nothing in a span that it isn't in, not even its key.
  claim every span in 1..=@periods {
    if span <= age { identical(@to_sketch(span), (old self).to_sketch(span)) }
  }

  period = time.floor_div(@period_length)
  if period > @current_period { fail :in_future }
  first = @age_of(period) else fail :too_old
  for at in first..@periods { @spans[at].add(key, partner) }
}

// Lets a key compete for every span's shortlist, on the partners that it has in that span.
pub fn Window.consider(edit self, key: [u8]) {
  claim @has_settings_of(old self) and @current_period == old @current_period
  claim every span in 1..=@periods {
    every at in 0..@layout.array_bits { @has_bit(at, span) == (old self).has_bit(at, span) }
  }

  claim if @shortlist_size() > 0 {
    every span in 1..=@periods { @to_sketch(span).is_keeping(key) }
  }

  for edit sketch in @spans { sketch.consider(key) }
}

pub fn Window.shortlist_size(self) -> Size { @spans[0].shortlist_size() }

// Each question is a sketch's, asked of the latest `span` periods, or by default of all of them.
pub fn Window.estimate(self, key: [u8], span: Int? = none) -> Spread {
  require @has_span(span)

  claim identical(result, @to_sketch(span).estimate(key))

  @sketch_of(span).estimate(key)
}

pub fn Window.broadest(self, span: Int? = none) -> List<Entry> {
  require @has_span(span)

  claim result.size <= @shortlist_size()
  claim identical(result, @to_sketch(span).broadest())

  @sketch_of(span).broadest()
}

pub fn Window.fill(self, span: Int? = none) -> F64 {
  require @has_span(span)

  claim identical(result, @to_sketch(span).fill())

  @sketch_of(span).fill()
}

pub fn Window.has_bit(self, at: Size, span: Int? = none) -> Bool {
  require @has_span(span), at < @layout.array_bits

  @sketch_of(span).has_bit(at)
}

// Returns a copy of a span as an ordinary sketch, which never forgets.
pub fn Window.to_sketch(self, span: Int? = none) -> Sketch {
  require @has_span(span)

  claim result.layout == @layout and result.shortlist_size() == @shortlist_size()
  claim every at in 0..@layout.array_bits { result.has_bit(at) == @has_bit(at, span else @periods) }

  @sketch_of(span)
}

fn Window.has_span(self, span: Int?) -> Bool { 1 <= (span else @periods) <= @periods }

fn Window.sketch_of(self, span: Int?) -> read Sketch {
  require @has_span(span)

  @spans[(span else @periods) - 1]
}
