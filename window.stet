// Counts only the recent past, by keeping a whole sketch for each span of the latest periods.
//
// A sketch for each period would take the same memory, but no shortlist would see a key that is
// modest in every period and broad over all of them. Here each span has seen all of its own pairs
// and no others, so its bits and its shortlist are those of an ordinary sketch.
import bytes { Bytes }
import ./checksum { Checksum }
import ./layout { DifferentLayouts, Layout }
import ./reading { Spread }
import ./shortlist { Entry }
import ./spread { Sketch, shrinking_keeps_bits }

pub type PeriodLength = Int where it >= 1
pub type PeriodCount = Int where 1 <= it <= 256

pub type Window {
  pub readonly layout: Layout,
  pub readonly period_length: PeriodLength,
  pub readonly periods: PeriodCount,
  pub readonly current_period: Int,

  // The shortest span comes first. The one at index i has the pairs that are up to i periods old.
  spans: List<Sketch>,
}
  claim @spans.size == @periods
  claim every sketch in @spans {
    sketch.layout == @layout and sketch.shortlist_size() == @spans[0].shortlist_size()
  }

  claim every longer in 1..@periods { @spans[longer].has_bits_of(@spans[longer - 1]) }
  claim has_times(@current_period, @period_length)

// Why a pair wasn't counted.
pub type NotLive = too_old | in_future

NotLive is Shown {
  fn text(self) -> Text {
    match self {
      :too_old => "the pair is too old for the window"
      :in_future => "the pair is from a period that the window hasn't been moved to"
    }
  }
}

// Says which settings keep one window from being merged into another. If the layout is among them,
// `layout_details` says what's wrong with it.
pub data DifferentWindows {
  layout: Bool,
  period_length: Bool,
  periods: Bool,
  layout_details: DifferentLayouts = DifferentLayouts {},
}

DifferentWindows is Shown {
  fn text(self) -> Text {
    var settings = @layout_details.settings()
    if @period_length { settings.push("period lengths") }
    if @periods { settings.push("numbers of periods") }
    differences = settings.join(" and different ")
    "the windows have different {differences}, so they can't be merged"
  }
}

// Times are in any unit, so long as the period's length is in the same one.
pub fn Window.new(
  layout: Layout,
  period_length: PeriodLength,
  periods: PeriodCount,
  start: Int,
  shortlist_size: Size = 100,
) -> Window {
  claim result.layout == layout and result.shortlist_size() == shortlist_size
  claim result.period_length == period_length and result.periods == periods
  claim result.current_period == result.period_of(start)
  claim every span in 1..=periods {
    every at in 0..layout.array_bits { not result.has_bit(at, span) }
  }

  Window {
    layout,
    period_length,
    periods,
    current_period: start.floor_div(period_length),
    spans: List.filled_by(periods, _ => Sketch.new(layout, shortlist_size)),
  }
}

// Makes a time's period the current one if it's later, and forgets the periods that stop being
// live.
pub fn Window.move_to(edit self, time: Int) {
  claim @is_moved_from(old self, (old self).period_of(time))

  @move_to_period(time.floor_div(@period_length))
}

// Each span becomes a longer one, since the new periods have no pairs yet. Those that would be
// longer than the window are dropped, and empty ones take their place as the shortest.
fn Window.move_to_period(edit self, period: Int) {
  proved require has_times(period, @period_length)

  claim @is_moved_from(old self, period)

  if period <= @current_period { return }
  steps = @age_of(@current_period, period) else @periods
  shortlist_size = @shortlist_size()
  @spans.truncate(@periods - steps)
  @spans.replace_range(0, 0, List.filled_by(steps, _ => Sketch.new(@layout, shortlist_size)))
  @current_period = period
}

// Records that a key was seen with a partner at a time. It never moves the window.
pub fn Window.add(edit self, key: [u8], partner: [u8], time: Int) fails NotLive {
  spec age = old @current_period - (old self).period_of(time)
  spec target = (old @layout).position_of(key, partner)

  claim if age < 0 { fails :in_future } else if age >= @periods { fails :too_old } else { succeeds }
  claim if fails { identical(self, old self) }
  claim @has_settings_of(old self) and @current_period == old @current_period
  claim every span in 1..=@periods {
    every at in 0..@layout.array_bits {
      @has_bit(at, span) == ((old self).has_bit(at, span) or (at == target and 0 <= age < span))
    }
  }

  // A pair leaves nothing in a span that it isn't in, not even its key.
  claim every span in 1..=@periods {
    if span <= age { identical(@to_sketch(span), (old self).to_sketch(span)) }
  }

  period = time.floor_div(@period_length)
  if period > @current_period { fail :in_future }
  first = @age_of(period, @current_period) else fail :too_old
  for at in first..@periods { @spans[at].add(key, partner) }
}

// Returns how many periods old one period is during another, or none if it's no longer live then.
fn Window.age_of(self, period: Int, during: Int) -> Size? {
  require period <= during

  // The two may be at opposite ends of an Int's range.
  age = i128(during) - i128(period)
  if age < @periods { Int(age) } else { none }
}

// Moves to the other window's period if that's later, and adds its pairs that are then live. Each
// span's shortlist keeps its size, and chooses among the keys that either window was keeping for
// those periods. As with sketches, the other's array may be a whole multiple of this one's size.
pub fn Window.merge(edit self, other: Window) fails DifferentWindows {
  spec later = max(old @current_period, other.current_period)
  spec own_lag = later - old @current_period
  spec other_lag = later - other.current_period

  claim succeeds
    == (@layout.can_take_in(other.layout)
      and @period_length == other.period_length
      and @periods == other.periods)
  claim if fails { identical(self, old self) }
  claim @has_settings_of(old self)
  claim if succeeds { @current_period == later }
  claim if succeeds {
    every span in 1..=@periods {
      every at in 0..@layout.array_bits {
        @has_bit(at, span)
          == ((span > own_lag and (old self).has_bit(at, span - own_lag))
            or (span > other_lag and other.has_bit_in(@layout, at, span - other_lag)))
      }
    }
  }

  refusal = @layout.refusal_of(other.layout)
  differs = DifferentWindows {
    layout: refusal is not none,
    period_length: @period_length != other.period_length,
    periods: @periods != other.periods,
    layout_details: refusal else DifferentLayouts {},
  }

  if differs.layout or differs.period_length or differs.periods { fail differs }
  @move_to_period(other.current_period)
  lag = @age_of(other.current_period, @current_period) else return
  spec moved = @spans
  for at in lag..@periods {
    invariant @spans.size == @periods
    invariant every index in 0..@periods {
      if lag <= index < at {
        is_union(@spans[index], moved[index], other.spans[index - lag])
      } else {
        identical(@spans[index], moved[index])
      }
    }

    @spans[at].merge(other.spans[at - lag]) catch _ { panic("every span has its window's layout") }
  }

  prove every longer in 1..@periods { @spans[longer].has_bits_of(@spans[longer - 1]) } by {
    prove moved[longer].has_bits_of(moved[longer - 1])
    if longer > lag {
      shrinking_keeps_bits(other.spans[longer - lag], other.spans[longer - lag - 1], @layout)
    }
  }
}

// Lets a key compete for every span's shortlist, on the partners that it has in that span.
pub fn Window.consider(edit self, key: [u8]) {
  claim @has_settings_of(old self) and @current_period == old @current_period
  claim every span in 1..=@periods {
    every at in 0..@layout.array_bits { @has_bit(at, span) == (old self).has_bit(at, span) }
  }

  claim if @shortlist_size() > 0 {
    every span in 1..=@periods { @to_sketch(span).is_keeping(key) }
  }

  for edit sketch in @spans { sketch.consider(key) }
}

pub fn Window.shortlist_size(self) -> Size { @spans[0].shortlist_size() }

// Each question is a sketch's, asked of the latest `span` periods, or by default of all of them.
pub fn Window.estimate(self, key: [u8], span: Int? = none) -> Spread {
  require @has_span(span)

  claim identical(result, @to_sketch(span).estimate(key))

  @sketch_of(span).estimate(key)
}

pub fn Window.broadest(self, span: Int? = none) -> List<Entry> {
  require @has_span(span)

  claim result.size <= @shortlist_size()
  claim identical(result, @to_sketch(span).broadest())

  @sketch_of(span).broadest()
}

pub fn Window.fill(self, span: Int? = none) -> F64 {
  require @has_span(span)

  claim identical(result, @to_sketch(span).fill())

  @sketch_of(span).fill()
}

pub fn Window.has_bit(self, at: Size, span: Int? = none) -> Bool {
  require @has_span(span), at < @layout.array_bits

  @sketch_of(span).has_bit(at)
}

// Returns a copy of a span as an ordinary sketch, which never forgets.
pub fn Window.to_sketch(self, span: Int? = none) -> Sketch {
  require @has_span(span)

  claim result.layout == @layout and result.shortlist_size() == @shortlist_size()
  claim every at in 0..@layout.array_bits { result.has_bit(at) == @has_bit(at, span else @periods) }

  @sketch_of(span)
}

fn Window.has_span(self, span: Int?) -> Bool { 1 <= (span else @periods) <= @periods }

fn Window.sketch_of(self, span: Int?) -> read Sketch {
  require @has_span(span)

  @spans[(span else @periods) - 1]
}

// The period that a time falls in.
pub spec fn Window.period_of(self, time: Int) -> Int {
  claim result * @period_length <= time < (result + 1) * @period_length

  time.floor_div(@period_length)
}

// Whether a span's bit is set once the window is shrunk to a layout that can take it in.
pub spec fn Window.has_bit_in(self, layout: Layout, at: Int, span: Int) -> Bool {
  1 <= span <= @periods and @spans[span - 1].has_bit_in(layout, at)
}

pub spec fn Window.has_settings_of(self, other: Window) -> Bool {
  @layout == other.layout
    and @period_length == other.period_length
    and @periods == other.periods
    and @shortlist_size() == other.shortlist_size()
}

// Whether this is another window after a move to a period. A span that goes on is just what it
// was, shortlist and all, and a new one holds nothing.
pub spec fn Window.is_moved_from(self, before: Window, period: Int) -> Bool {
  steps = period - before.current_period
  if steps <= 0 { return identical(self, before) }
  @has_settings_of(before) and @current_period == period and every at in 0..@periods {
    if at >= steps { identical(@spans[at], before.spans[at - steps]) } else { is_blank(@spans[at]) }
  }
}

spec fn is_union(sketch: Sketch, first: Sketch, second: Sketch) -> Bool {
  sketch.layout == first.layout
    and sketch.layout.can_take_in(second.layout)
    and sketch.shortlist_size() == first.shortlist_size()
    and every at in 0..sketch.layout.array_bits {
      sketch.has_bit(at) == (first.has_bit(at) or second.has_bit_in(sketch.layout, at))
    }
}

spec fn is_blank(sketch: Sketch) -> Bool {
  (every at in 0..sketch.layout.array_bits { not sketch.has_bit(at) })
    and every key: List<u8> { not sketch.is_keeping(key) }
}

// What `bytes.encode` writes for a window. The spans give its other settings.
data SavedWindow {
  period_length: PeriodLength,
  current_period: Int,
  spans: List<Sketch>,

  // As in SavedSketch, earlier releases saved none, and the name puts this field first.
  crc: u64? = none,
}

// Each span checks itself too, but that wouldn't notice sound spans from two different saves.
fn Window.checksum(self) -> u64 {
  var sum = Checksum.new()
  sum.add_number(@period_length)
  sum.add_number(@current_period)
  for sketch in @spans { sum.add_word(sketch.checksum()) }
  sum.value
}

// What's saved is enough to rebuild the window, and is never refused.
pub proof fn saving_loses_nothing(window: Window) {
  claim Window.from_stand_in(window.stand_in()) is some(restored) and identical(restored, window)
}

pub Window is Bytes

pub Window is StandIn {
  fn stand_in(self) -> SavedWindow {
    SavedWindow {
      period_length: @period_length,
      current_period: @current_period,
      spans: @spans,
      crc: @checksum(),
    }
  }

  rejection =
    "must be undamaged, with 1 to 256 spans that agree with each other, and a period that has times"

  fn from_stand_in(take saved: SavedWindow) -> Window? {
    SavedWindow { period_length, current_period, spans, crc } = take saved
    periods = try PeriodCount.of(spans.size)
    if not has_times(current_period, period_length) or not agree(spans) { return none }
    layout = spans[0].layout
    window = Window { layout, period_length, periods, current_period, spans }
    if crc is some(expected) and expected != window.checksum() { return none }
    window
  }
}

// Whether any time falls in a period. A window that was past the last time could never be moved.
fn has_times(period: Int, length: PeriodLength) -> Bool {
  Int.min_value().floor_div(length) <= period <= Int.max_value().floor_div(length)
}

// Whether the spans have the same settings, and each has all the bits of the one before.
fn agree(spans: [Sketch]) -> Bool {
  for at in 1..spans.size {
    if spans[at].layout != spans[0].layout
        or spans[at].shortlist_size() != spans[0].shortlist_size()
        or not spans[at].covers(spans[at - 1]) {
      return false
    }
  }

  true
}
