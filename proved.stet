// The laws that span several calls. This file is only here for its proofs, and users can't import
// it.
import ./layout { positions_shrink }
import ./spread { Layout, PeriodCount, PeriodLength, Sketch, Window }

pub data Pair { key: List<u8>, partner: List<u8> }

// Adding a pair again changes no bit, whatever was added in between. Unless its key is saturated,
// it changes nothing at all.
pub fn repeat_changes_no_bit(take sketch: Sketch, pair: Pair, between: [Pair]) -> ProofOnly<Bool> {
  claim result

  sketch.add(pair.key, pair.partner)
  add_all(edit sketch, between)
  spec before = sketch
  sketch.add(pair.key, pair.partner)
  proof_only(
    (every at in 0..sketch.layout.array_bits { sketch.has_bit(at) == before.has_bit(at) })
      and (before.is_saturated(pair.key) or identical(sketch, before))
  )
}

// Merging the sketches of two streams gives the bits of one sketch that saw both, even if the
// second was counted in a larger array.
pub fn merge_equals_combined(
  layout: Layout,
  other_layout: Layout,
  first: [Pair],
  second: [Pair],
) -> ProofOnly<Bool> {
  proved require layout.can_take_in(other_layout)

  claim succeeds and result

  var merged = Sketch.new(layout), other = Sketch.new(other_layout), combined = Sketch.new(layout)
  add_all(edit merged, first)
  add_all(edit other, second)
  merged.merge(other)
  prove every at in 0..layout.array_bits {
    other.has_bit_in(layout, at) == lands_on(layout, second, at)
  } by {
    shrunk_sketch_has_just(other, second, layout, at)
  }

  add_all(edit combined, first)
  add_all(edit combined, second)
  proof_only(every at in 0..layout.array_bits { merged.has_bit(at) == combined.has_bit(at) })
}

// The bits depend only on which pairs were added, and not on their order or how often they came.
fn add_all(edit sketch: Sketch, pairs: [Pair]) {
  spec layout = (old sketch).layout

  claim sketch.layout == old sketch.layout
  claim every at in 0..layout.array_bits {
    sketch.has_bit(at) == ((old sketch).has_bit(at) or lands_on(layout, pairs, at))
  }

  for done, pair in pairs {
    invariant every at in 0..layout.array_bits {
      sketch.has_bit(at) == ((old sketch).has_bit(at) or lands_on(layout, pairs[..done], at))
    }

    sketch.add(pair.key, pair.partner)
  }
}

spec fn lands_on(layout: Layout, pairs: [Pair], at: Int) -> Bool {
  any pair in pairs { layout.position_of(pair.key, pair.partner) == at }
}

// A sketch that's shrunk has the bits that its pairs would have set in the smaller array.
proof fn shrunk_sketch_has_just(sketch: Sketch, pairs: [Pair], layout: Layout, at: Int) {
  require layout.can_take_in(sketch.layout)
  require every bit in 0..sketch.layout.array_bits {
    sketch.has_bit(bit) == lands_on(sketch.layout, pairs, bit)
  }

  claim sketch.has_bit_in(layout, at) == lands_on(layout, pairs, at)

  prove every pair in pairs { shrinks(layout, sketch.layout, pair) } by {
    positions_shrink(layout, sketch.layout, pair.key, pair.partner)
  }

  prove every pair in pairs {
    sketch.has_bit(sketch.layout.position_of(pair.key, pair.partner))
  }
}

// Whether a pair's bit in the smaller array stands for the run that has its bit in the larger one.
spec fn shrinks(smaller: Layout, larger: Layout, pair: Pair) -> Bool {
  run_length = larger.array_bits / smaller.array_bits
  run_length > 0
    and smaller.position_of(pair.key, pair.partner)
      == larger.position_of(pair.key, pair.partner) / run_length
}

// A pair that a window counted, and the period that it came with.
pub data Counted { pair: Pair, period: Int }

// Whether each span has the bits of the counted pairs of its periods, and no others. The laws below
// say that this holds of a new window, and that every call keeps it so. Saving keeps every bit, by
// `saving_loses_nothing` in window.stet and in spread.stet.
pub spec fn has_just(window: Window, history: [Counted]) -> Bool {
  (every counted in history { counted.period <= window.current_period })
    and every span in 1..=window.periods {
      every at in 0..window.layout.array_bits { matches_at(window, history, span, at) }
    }
}

spec fn matches_at(window: Window, history: [Counted], span: Int, at: Int) -> Bool {
  if 1 <= span <= window.periods and 0 <= at < window.layout.array_bits {
    window.has_bit(at, span)
      == lands_after(window.layout, history, window.current_period - span, at)
  } else {
    true
  }
}

spec fn lands_after(layout: Layout, history: [Counted], period: Int, at: Int) -> Bool {
  any counted in history {
    counted.period > period and layout.position_of(counted.pair.key, counted.pair.partner) == at
  }
}

pub fn new_window_has_nothing(
  layout: Layout,
  length: PeriodLength,
  periods: PeriodCount,
  start: Int,
  shortlist_size: Size,
) -> Window {
  claim has_just(result, [])

  Window.new(layout, length, periods, start, shortlist_size)
}

pub fn adding_counts_one_pair(edit window: Window, history: [Counted], pair: Pair, time: Int) {
  proved require has_just(window, history)

  claim if fails { has_just(window, history) }
  claim if succeeds {
    has_just(window, history + [Counted { pair, period: time.floor_div(window.period_length) }])
  }

  window.add(pair.key, pair.partner, time)
}

pub fn moving_forgets_only_expired_pairs(edit window: Window, history: [Counted], time: Int) {
  proved require has_just(window, history)

  claim has_just(window, history)

  window.move_to(time)
}

pub fn merging_joins_histories(
  edit window: Window,
  history: [Counted],
  other: Window,
  others: [Counted],
) {
  proved require has_just(window, history) and has_just(other, others)

  claim if fails { has_just(window, history) }
  claim if succeeds { has_just(window, history + others) }

  spec before = window
  window.merge(other)
  prove every span in 1..=window.periods {
    every at in 0..window.layout.array_bits { matches_at(window, history + others, span, at) }
  } by {
    spec expired = window.current_period - span
    prove matches_at(before, history, before.current_period - expired, at)
    if other.current_period > expired {
      shrunk_span_has_just(other, others, window.layout, other.current_period - expired, at)
    }
  }
}

// A span that's shrunk has the bits that its pairs would have set in the smaller array.
proof fn shrunk_span_has_just(
  window: Window,
  history: [Counted],
  layout: Layout,
  span: Int,
  at: Int,
) {
  require has_just(window, history), layout.can_take_in(window.layout)
  require 1 <= span <= window.periods

  spec expired = window.current_period - span

  claim window.has_bit_in(layout, at, span) == lands_after(layout, history, expired, at)

  prove every counted in history { shrinks(layout, window.layout, counted.pair) } by {
    positions_shrink(layout, window.layout, counted.pair.key, counted.pair.partner)
  }

  prove every bit in 0..window.layout.array_bits {
    window.has_bit(bit, span) == lands_after(window.layout, history, expired, bit)
  } by {
    prove matches_at(window, history, span, bit)
  }

  prove every counted in history {
    if counted.period > expired {
      window.has_bit(window.layout.position_of(counted.pair.key, counted.pair.partner), span)
    }
  }
}

pub fn considering_counts_nothing(edit window: Window, history: [Counted], key: [u8]) {
  proved require has_just(window, history)

  claim has_just(window, history)

  window.consider(key)
}

// So a span has the bits of a new sketch that's given only the counted pairs of its periods.
pub fn span_equals_new_sketch(window: Window, history: [Counted], span: PeriodCount) -> Sketch {
  proved require has_just(window, history) and span <= window.periods

  claim result.layout == window.layout
  claim every at in 0..window.layout.array_bits { result.has_bit(at) == window.has_bit(at, span) }

  var sketch = Sketch.new(window.layout)
  for done, counted in history {
    invariant every at in 0..window.layout.array_bits {
      sketch.has_bit(at)
        == lands_after(window.layout, history[..done], window.current_period - span, at)
    }

    if i128(window.current_period) - i128(counted.period) < span {
      sketch.add(counted.pair.key, counted.pair.partner)
    }
  }

  sketch
}
