// The plain version of a window remembers every pair that it counted, and makes a new sketch for
// each question.
import random
import spread { Layout, NotLive, Sketch, Window }
import ./helpers { expect_no_broader_key_left_out, names, read_back }

const period_length = 10

data Pair { key: Text, partner: Text, period: Int }

type Model { layout: Layout, periods: Int, current: Int, counted: List<Pair> = [] }

fn period_of(time: Int) -> Int {
  var period = time / period_length
  if period * period_length > time { period -= 1 }
  period
}

fn Model.add(edit self, key: Str, partner: Str, time: Int) -> NotLive? {
  period = period_of(time)
  if period > @current { return :in_future }
  if period <= @current - @periods { return :too_old }
  @counted.push(Pair { key, partner, period })
  none
}

fn Model.move_to(edit self, time: Int) { @current = max(@current, period_of(time)) }

// Returns false if the merge is refused.
fn Model.merge(edit self, other: Model) -> Bool {
  if other.layout.array_bits < @layout.array_bits { return false }
  @current = max(@current, other.current)
  for pair in other.counted { @counted.push_unique(pair) }
  true
}

fn Model.pairs_in(self, span: Int) -> List<Pair> {
  @counted.filter(pair => pair.period > @current - span)
}

fn refusal_of(edit window: Window, key: Str, partner: Str, time: Int) -> NotLive? {
  window.add(key, partner, time) catch refusal { return refusal }
  none
}

fn merges(edit window: Window, other: Window) -> Bool {
  window.merge(other) catch _ { return false }
  true
}

type Key = u8 where it < 6
type Time = Int where -50 <= it <= 50
type Periods = Int where 1 <= it <= 5

// An add or a move is this far from the start of the current period, so that many pairs count.
type Step = add(Key, u8, Time) | move(Time) | merge | save | switch_windows

test "every span agrees with a new sketch of its pairs, after any steps" (
  periods: Periods,
  starts: (Time, Time),
  steps: List<Step>,
) {
  tiny = Layout { array_bits: 200, tier_bits: 4, tiers: 3 }
  var window = Window.new(tiny, period_length, periods, starts.0)
  var model = Model { layout: tiny, periods, current: period_of(starts.0) }
  other_layout = Layout { ..tiny, array_bits: each(200, 600) }
  var other = Window.new(other_layout, period_length, periods, starts.1)
  var other_model = Model { layout: other_layout, periods, current: period_of(starts.1) }

  for step in steps {
    now = model.current * period_length
    match step {
      :add(key, partner, offset) => for time in [now + offset, now - offset.abs() / 2] {
        expect refusal_of(edit window, "{key}", "{partner} {time % 2}", time)
          == model.add("{key}", "{partner} {time % 2}", time)
      }
      :move(offset) => {
        window.move_to(now + offset)
        model.move_to(now + offset)
      }
      :merge => expect merges(edit window, other) == model.merge(other_model)
      :save => window = read_back(window)
      :switch_windows => {
        swap(edit window, edit other)
        swap(edit model, edit other_model)
      }
    }

    layout = model.layout
    expect window.layout == layout and window.current_period == model.current
    for span in 1..=periods {
      pairs = model.pairs_in(span)
      var sketch = Sketch.new(layout)
      for pair in pairs { sketch.add(pair.key, pair.partner) }
      for at in 0..layout.array_bits { expect window.has_bit(at, span) == sketch.has_bit(at) }
      expect window.fill(span) == sketch.fill()
      for key in 0..6 {
        expect window.estimate("{key}", span) == sketch.estimate("{key}")
      }

      for key in names(window.broadest(span)) { expect pairs.any(pair => pair.key == key) }
    }
  }
}

type Break = nothing | saved | merged_into_new

test "in no span is a key that's left out clearly broader than one that's listed" {
  layout = Layout { array_bits: 1 << 19, tier_bits: 64, tiers: 10 }
  size = each(1, 5)
  kind = each(Break.all)
  var rng = random.new(size), window = Window.new(layout, period_length, 4, start: 0, size)

  // Each round favors other keys, and a third of its pairs arrive a period or two late.
  for round in 0..6 {
    now = (round + round / 3) * period_length
    window.move_to(now)
    var pairs = List<(Int, Int)>()
    for key in 0..40 {
      for partner in 0..rng.below(400) { pairs.push((key, partner)) }
    }

    rng.shuffle(edit pairs)
    for (key, partner) in pairs {
      lateness = if partner % 3 == 0 { 1 + key % 2 } else { 0 }
      window.add("{key}", "{round} {partner}", now - lateness * period_length)
    }

    match kind {
      :nothing => {}
      :saved => window = read_back(window)
      :merged_into_new => {
        var total = Window.new(layout, period_length, 4, start: 0, size)
        total.merge(window)
        window = total
      }
    }

    for span in 1..=4 {
      entries = window.broadest(span)
      expect entries.size == size
      expect_no_broader_key_left_out(entries, keys: 40, margin: 3.0, key => {
        window.estimate(key, span)
      })
    }
  }
}
