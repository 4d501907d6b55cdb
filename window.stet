// Counts only the recent past, by keeping a whole sketch for each span of the latest periods.
//
// A sketch for each period would take the same memory, but no shortlist would see a key that is
// modest in every period and broad over all of them. Here each span has seen all of its own pairs
// and no others, so its bits and its shortlist are those of an ordinary sketch.
import bytes { Bytes }
import ./layout { Layout }
import ./reading { Spread }
import ./shortlist { Entry }
import ./spread { Sketch }

pub type PeriodLength = Int where it >= 1
pub type PeriodCount = Int where 1 <= it <= 256

pub type Window {
  pub readonly layout: Layout,
  pub readonly period_length: PeriodLength,
  pub readonly periods: PeriodCount,
  pub readonly current_period: Int,

  // The shortest span comes first. The one at index i has the pairs that are up to i periods old.
  spans: List<Sketch>,
}
  claim @spans.size == @periods
  claim every sketch in @spans {
    sketch.layout == @layout and sketch.shortlist_size() == @spans[0].shortlist_size()
  }

// Why a pair wasn't counted.
pub type NotLive = too_old | in_future

NotLive is Shown {
  fn text(self) -> Text {
    match self {
      :too_old => "the pair is too old for the window"
      :in_future => "the pair is from a period that the window hasn't been moved to"
    }
  }
}

// Says which settings differ, in two windows that couldn't be merged.
pub data DifferentWindows { layout: Bool, period_length: Bool, periods: Bool }

DifferentWindows is Shown {
  fn text(self) -> Text {
    var settings = List<Text>()
    if @layout { settings.push("layouts or seeds") }
    if @period_length { settings.push("period lengths") }
    if @periods { settings.push("numbers of periods") }
    differences = settings.join(" and different ")
    "the windows have different {differences}, so they can't be merged"
  }
}

// Times are in any unit, so long as the period's length is in the same one.
pub fn Window.new(
  layout: Layout,
  period_length: PeriodLength,
  periods: PeriodCount,
  start: Int,
  shortlist_size: Size = 100,
) -> Window {
  Window {
    layout,
    period_length,
    periods,
    current_period: start.floor_div(period_length),
    spans: List.filled_by(periods, _ => Sketch.new(layout, shortlist_size)),
  }
}

// Makes a time's period the current one if it's later, and forgets the periods that stop being
// live.
pub fn Window.move_to(edit self, time: Int) { @move_to_period(time.floor_div(@period_length)) }

// Each span becomes a longer one, since the new periods have no pairs yet. Those that would be
// longer than the window are dropped, and empty ones take their place as the shortest.
fn Window.move_to_period(edit self, period: Int) {
  if period <= @current_period { return }
  steps = @age_of(@current_period, period) else @periods
  shortlist_size = @shortlist_size()
  @spans.truncate(@periods - steps)
  @spans.replace_range(0, 0, List.filled_by(steps, _ => Sketch.new(@layout, shortlist_size)))
  @current_period = period
}

// Records that a key was seen with a partner at a time. It never moves the window.
pub fn Window.add(edit self, key: [u8], partner: [u8], time: Int) fails NotLive {
  period = time.floor_div(@period_length)
  if period > @current_period { fail :in_future }
  age = @age_of(period, @current_period) else fail :too_old
  for at in age..@periods { @spans[at].add(key, partner) }
}

// Returns how many periods old one period is during another, or none if it's no longer live then.
fn Window.age_of(self, period: Int, during: Int) -> Size? {
  require period <= during

  // The two may be at opposite ends of an Int's range.
  age = i128(during) - i128(period)
  if age < @periods { Int(age) } else { none }
}

// Moves to the other window's period if that's later, and adds its pairs that are then live. Each
// span's shortlist keeps its size, and chooses among the keys that either window was keeping for
// those periods.
pub fn Window.merge(edit self, other: Window) fails DifferentWindows {
  differs = DifferentWindows {
    layout: @layout != other.layout,
    period_length: @period_length != other.period_length,
    periods: @periods != other.periods,
  }

  if differs.layout or differs.period_length or differs.periods { fail differs }
  @move_to_period(other.current_period)
  lag = @age_of(other.current_period, @current_period) else return
  for at in lag..@periods {
    @spans[at].merge(other.spans[at - lag]) catch _ { panic("every span has its window's layout") }
  }
}

// Lets a key compete for every span's shortlist, on the partners that it has in that span.
pub fn Window.consider(edit self, key: [u8]) {
  for edit sketch in @spans { sketch.consider(key) }
}

pub fn Window.shortlist_size(self) -> Size { @spans[0].shortlist_size() }

// Each question is a sketch's, asked of the latest `span` periods, or by default of all of them.
pub fn Window.estimate(self, key: [u8], span: Int? = none) -> Spread {
  require @has_span(span)

  @sketch_of(span).estimate(key)
}

pub fn Window.broadest(self, span: Int? = none) -> List<Entry> {
  require @has_span(span)

  @sketch_of(span).broadest()
}

pub fn Window.fill(self, span: Int? = none) -> F64 {
  require @has_span(span)

  @sketch_of(span).fill()
}

pub fn Window.has_bit(self, at: Size, span: Int? = none) -> Bool {
  require @has_span(span), at < @layout.array_bits

  @sketch_of(span).has_bit(at)
}

// Returns a copy of a span as an ordinary sketch, which never forgets.
pub fn Window.to_sketch(self, span: Int? = none) -> Sketch {
  require @has_span(span)

  @sketch_of(span)
}

fn Window.has_span(self, span: Int?) -> Bool { 1 <= (span else @periods) <= @periods }

fn Window.sketch_of(self, span: Int?) -> read Sketch {
  require @has_span(span)

  @spans[(span else @periods) - 1]
}

// What `bytes.encode` writes for a window. The spans give its other settings.
data SavedWindow { period_length: PeriodLength, current_period: Int, spans: List<Sketch> }

pub Window is Bytes

pub Window is StandIn {
  fn stand_in(self) -> SavedWindow {
    SavedWindow { period_length: @period_length, current_period: @current_period, spans: @spans }
  }

  rejection =
    "must have from 1 to 256 spans that agree with each other, and a period that has times"

  fn from_stand_in(take saved: SavedWindow) -> Window? {
    SavedWindow { period_length, current_period, spans } = take saved
    periods = try PeriodCount.of(spans.size)
    if not has_times(current_period, period_length) or not agree(spans) { return none }
    layout = spans[0].layout
    Window { layout, period_length, periods, current_period, spans }
  }
}

// Whether any time falls in a period. A window that was past the last time could never be moved.
fn has_times(period: Int, length: PeriodLength) -> Bool {
  Int.min_value().floor_div(length) <= period <= Int.max_value().floor_div(length)
}

// Whether the spans have the same settings, and each has all the bits of the one before.
fn agree(spans: [Sketch]) -> Bool {
  for at in 1..spans.size {
    if spans[at].layout != spans[0].layout
        or spans[at].shortlist_size() != spans[0].shortlist_size()
        or not spans[at].covers(spans[at - 1]) {
      return false
    }
  }

  true
}
