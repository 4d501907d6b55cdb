// Keeps the keys that may be among the broadest, since the bits don't remember them.
//
// It stores no estimates, as they would go stale when other keys add noise. It lets up to twice as
// many candidates gather as it will report, and then estimates them all and drops the narrower
// half. That costs two estimates for each key that gets in, and nothing for one that's in already.
import ./bit_array { BitArray }
import ./evidence
import ./evidence { is_overfull, spread_of }
import ./gate { Gate }
import ./layout { Layout, Portion, Slot }
import ./reading
import ./reading { Spread }

pub data Entry { key: List<u8>, spread: Spread }

internal type Shortlist {
  pub readonly capacity: Size,
  pub readonly candidates: Set<List<u8>>,
  pub readonly gate: Gate,
}
  claim @candidates.size <= 2 * @capacity

  // No key is turned away while there's room on the list.
  claim @gate is :open or @candidates.size >= @capacity

internal fn Shortlist.new(capacity: Size) -> Shortlist {
  claim (result.gate is :closed) == (capacity == 0)

  Shortlist { capacity, candidates: Set(), gate: if capacity == 0 { :closed } else { :open } }
}

// Returns none if there are too many candidates. The gate starts open, until the next pruning.
internal fn Shortlist.from_candidates(
  capacity: Size,
  take candidates: Set<List<u8>>,
) -> Shortlist? {
  if candidates.size > 2 * capacity { return none }
  Shortlist { ..Shortlist.new(capacity), candidates }
}

// Takes note of a key that has just set a slot, and admits it if it may be broad enough.
internal fn Shortlist.offer_on_new_bit(
  edit self,
  layout: Layout,
  bits: BitArray,
  key: [u8],
  portion: Portion,
  slot: Slot,
) {
  require bits.size == layout.array_bits
  proved require @gate.fits(layout)

  claim @gate.fits(layout) and @capacity == old @capacity
  claim if (old @candidates).size < @capacity { @candidates.has(key) }
  claim every other in old @candidates { @accounts_for(layout, bits, other) }
  claim every kept in @candidates { kept == key or (old @candidates).has(kept) }

  // An open gate soon leads to a pruning, which sets a new one.
  if @gate.has_expired(bits) { @gate = :open }
  if @gate.watches_new_bit(slot)
      and not @candidates.has(key)
      and @gate.passes(layout, bits, portion) {
    @admit(layout, bits, key)
  }
}

// Takes note of a key whose slot was set already, and may admit it if it's saturated. Such a key
// never sets a new bit, so this is the only way that its pairs can get it noticed.
internal fn Shortlist.offer_on_old_bit(
  edit self,
  layout: Layout,
  bits: BitArray,
  key: [u8],
  portion: Portion,
  slot: Slot,
) {
  require bits.size == layout.array_bits
  proved require @gate.fits(layout)

  claim @gate.fits(layout) and @capacity == old @capacity
  claim if not reading.all_are_set(layout, bits, portion) { identical(self, old self) }
  claim every other in old @candidates { @accounts_for(layout, bits, other) }
  claim every kept in @candidates { kept == key or (old @candidates).has(kept) }

  // An overfull array lists nothing, and its clear bits take long to find.
  if not @gate.watches_old_bit(slot) or @candidates.has(key) or is_overfull(layout, bits) { return }
  if reading.has_no_zeros(layout, bits, portion) { @admit(layout, bits, key) }
}

// Makes a key a candidate.
internal fn Shortlist.admit(edit self, layout: Layout, bits: BitArray, key: [u8]) {
  require bits.size == layout.array_bits
  proved require @gate.fits(layout)

  claim @gate.fits(layout) and @capacity == old @capacity
  claim if @capacity > 0 { @candidates.has(key) }
  claim every kept in @candidates { kept == key or (old @candidates).has(kept) }
  claim every other: List<u8> {
    if (old self).accounts_for(layout, bits, other) { @accounts_for(layout, bits, other) }
  }

  if @capacity == 0 or @candidates.has(key) { return }
  if @candidates.size == 2 * @capacity { @prune(layout, bits) }
  @candidates.add(key)
}

// Takes in the candidates of another shortlist. The bits have to be merged first, so that keys are
// compared by their partners in both streams.
internal fn Shortlist.merge(edit self, layout: Layout, bits: BitArray, other: Shortlist) {
  require bits.size == layout.array_bits
  proved require @gate.fits(layout)

  claim @gate.fits(layout) and @capacity == old @capacity

  claim every key in old @candidates { @accounts_for(layout, bits, key) }
  claim every key in other.candidates { @accounts_for(layout, bits, key) }
  claim every kept in @candidates { (old @candidates).has(kept) or other.candidates.has(kept) }

  for key in other.candidates { @admit(layout, bits, key) }
}

// Keeps the broader half. A key that doesn't stand out from the noise yet may still be kept.
fn Shortlist.prune(edit self, layout: Layout, bits: BitArray) {
  require bits.size == layout.array_bits
  proved require @gate.fits(layout)
  proved require @candidates.size >= @capacity > 0

  claim @gate.fits(layout) and @capacity == old @capacity and @candidates.size == @capacity
  claim every key in @candidates { (old @candidates).has(key) }
  claim every key: List<u8> {
    if (old self).accounts_for(layout, bits, key) { @accounts_for(layout, bits, key) }
  }

  var kept = ranked(@candidates, layout, bits, evidence.needed_to(:be_ranked, bits))
  spec all = kept
  kept.truncate(@capacity)
  @candidates.clear()
  for done, entry in kept {
    invariant @candidates.size == done
    invariant every at in 0..done { @candidates.key_at(at) == kept[at].key }

    @candidates.add(entry.key)
  }

  prove every key: List<u8> {
    if (old self).accounts_for(layout, bits, key) { @accounts_for(layout, bits, key) }
  } by {
    spec floor = breadth_of(layout, bits, key)
    if breadth(all[@capacity - 1].spread) < floor {
      few_reach(all, @capacity - 1, floor)
      prove (old @candidates).has(key)
      prove @candidates.has(key)
    } else {
      prove every other in @candidates.keys() { breadth_of(layout, bits, other) >= floor }
    }
  }

  @gate = Gate.at(kept[@capacity - 1].spread, layout, bits.fill())
}

internal fn Shortlist.broadest(self, layout: Layout, bits: BitArray) -> List<Entry> {
  require bits.size == layout.array_bits

  if is_overfull(layout, bits) { return [] }
  var entries = ranked(@candidates, layout, bits, evidence.needed_to(:be_listed, bits))
  entries.retain(entry => entry.spread is not :indistinguishable)
  entries.truncate(@capacity)
  entries
}

// Estimates each key, and puts the broadest first. Ties go by the keys' bytes.
fn ranked(keys: Set<List<u8>>, layout: Layout, bits: BitArray, min_evidence: F64) -> List<Entry> {
  require bits.size == layout.array_bits

  claim result.size == keys.size
  claim every entry in result {
    keys.has(entry.key)
      and identical(entry.spread, spread_of(layout, bits, entry.key, min_evidence))
  }

  claim every key in keys {
    any entry in result { entry.key == key }
  }

  claim every later in 0..result.size {
    every earlier in 0..later { result[earlier].key != result[later].key }
  }

  claim every later in 0..result.size {
    every earlier in 0..later {
      breadth(result[earlier].spread) > breadth(result[later].spread)
        or (breadth(result[earlier].spread) == breadth(result[later].spread)
          and result[earlier].key < result[later].key)
    }
  }

  claim every floor: Int {
    result.count(entry => breadth(entry.spread) >= floor)
      == keys.keys().count(key => breadth(spread_of(layout, bits, key, min_evidence)) >= floor)
  }

  var entries = keys.map(key => Entry { key, spread: spread_of(layout, bits, key, min_evidence) })
  entries.sort_by(entry => (-breadth(entry.spread), entry.key[..]))
  entries
}

table breadth(spread: Spread) -> Int {
  :saturated         => Int.max_value()
  :about(estimate)   => estimate.partners
  :indistinguishable => 0
}

// A key is a candidate, or else there are enough candidates that are as broad to fill the list.
pub spec fn Shortlist.accounts_for(self, layout: Layout, bits: BitArray, key: [u8]) -> Bool {
  @candidates.has(key)
    or @candidates.keys()
        .count(other => breadth_of(layout, bits, other) >= breadth_of(layout, bits, key))
      >= @capacity
}

// This goes by the likeliest number of partners, even for a key that is still lost in the noise. It
// doesn't use `breadth`, so that a slip there can't change it too.
spec fn breadth_of(layout: Layout, bits: BitArray, key: [u8]) -> Int {
  match evidence.likeliest_spread(layout, bits, key) {
    :indistinguishable => 0
    :about(estimate) => estimate.partners
    :saturated => Int.max_value()
  }
}

// The order of the list. It doesn't use `breadth`, so that a slip there can't change it too.
pub spec fn comes_before(first: Entry, second: Entry) -> Bool {
  match (first.spread, second.spread) {
    (:saturated, :saturated) => first.key < second.key
    (:saturated, :about(_)) => true
    (:about(a), :about(b)) =>
      a.partners > b.partners or (a.partners == b.partners and first.key < second.key)
    else => false
  }
}

// If nothing from a position on reaches a breadth, then only the entries before it can.
proof fn few_reach(entries: [Entry], from: Int, floor: Int) {
  require 0 <= from <= entries.size
  require every at in from..entries.size { breadth(entries[at].spread) < floor }

  claim entries.count(entry => breadth(entry.spread) >= floor) <= from
}
