// The laws that span several calls. This file is only here for its proofs, and users can't import
// it.
import ./spread { Layout, Sketch }

pub data Pair { key: List<u8>, partner: List<u8> }

// Adding a pair again changes nothing at all, whatever was added in between.
pub fn repeat_changes_nothing(take sketch: Sketch, pair: Pair, between: [Pair]) -> ProofOnly<Bool> {
  claim result

  sketch.add(pair.key, pair.partner)
  add_all(edit sketch, between)
  spec before = sketch
  sketch.add(pair.key, pair.partner)
  proof_only(identical(sketch, before))
}

// Merging the sketches of two streams gives the bits of one sketch that saw both.
pub fn merge_equals_combined(layout: Layout, first: [Pair], second: [Pair]) -> ProofOnly<Bool> {
  claim succeeds and result

  var merged = Sketch.new(layout), other = Sketch.new(layout), combined = Sketch.new(layout)
  add_all(edit merged, first)
  add_all(edit other, second)
  merged.merge(other)

  add_all(edit combined, first)
  add_all(edit combined, second)
  proof_only(every at in 0..layout.array_bits { merged.has_bit(at) == combined.has_bit(at) })
}

// The bits depend only on which pairs were added, and not on their order or how often they came.
fn add_all(edit sketch: Sketch, pairs: [Pair]) {
  spec layout = (old sketch).layout

  claim sketch.layout == old sketch.layout
  claim every at in 0..layout.array_bits {
    sketch.has_bit(at) == ((old sketch).has_bit(at) or lands_on(layout, pairs, at))
  }

  for done, pair in pairs {
    invariant every at in 0..layout.array_bits {
      sketch.has_bit(at) == ((old sketch).has_bit(at) or lands_on(layout, pairs[..done], at))
    }

    sketch.add(pair.key, pair.partner)
  }
}

spec fn lands_on(layout: Layout, pairs: [Pair], at: Int) -> Bool {
  any pair in pairs { layout.position_of(pair.key, pair.partner) == at }
}
