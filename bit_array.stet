// The array of bits that all keys share. It keeps count of its set bits, since every estimate needs
// that to correct for noise.

// The upper limit is that of a List.
pub type BitCount = Int where 1 <= it <= 1 << 48

pub type BitArray {
  pub readonly size: BitCount,
  pub readonly words: List<u64>,
  pub readonly ones: Int,
}
  claim @words.size == @size.ceil_div(64)
  claim @ones == @words.sum(word => word.count_ones())

  // The last word's spare bits are clear, so they don't count toward the fill.
  claim @size % 64 == 0 or @words[@size / 64] < mask_of(@size)

pub fn BitArray.new(size: BitCount) -> BitArray {
  claim result.size == size
  claim every at in 0..size { not result.has(at) }

  BitArray { size, words: List.filled(size.ceil_div(64), u64(0)), ones: 0 }
}

// Returns none unless there are just enough words, with no bit set beyond the size.
pub fn BitArray.from_words(size: BitCount, take words: List<u64>) -> BitArray? {
  claim if result is some(bits) { bits.size == size and bits.words == old words }
  claim every bits: BitArray {
    if bits.size == size and bits.words == old words { result == bits }
  }

  if words.size != size.ceil_div(64) { return none }
  if size % 64 != 0 and words[size / 64] >= mask_of(size) { return none }
  ones = words.sum(word => word.count_ones())
  BitArray { size, words, ones }
}

pub fn BitArray.has(self, at: Size) -> Bool {
  require at < @size

  (@words[at / 64] & mask_of(at)) != 0
}

// Sets a bit, and returns true if it was clear.
pub fn BitArray.set(edit self, at: Size) -> Bool {
  require at < @size

  claim @size == old @size
  claim result == not (old self).has(at)
  claim if not result { identical(self, old self) }
  claim every other in 0..@size { @has(other) == (other == at or (old self).has(other)) }

  if @has(at) { return false }
  @words[at / 64] |= mask_of(at)
  @ones += 1
  true
}

// Sets every bit that is set in `other`. If that's several times as large, each run of that many of
// its bits stands for one bit here.
pub fn BitArray.merge(edit self, other: BitArray) {
  proved require other.size % @size == 0

  claim @size == old @size
  claim every at in 0..@size {
    @has(at) == ((old self).has(at) or other.has_in_run(at, other.size / @size))
  }

  if other.size == @size {
    for index, word in other.words { @words[index] |= word }
    @ones = @words.sum(word => word.count_ones())
  } else {
    @merge_runs(other, other.size / @size)
  }
}

fn BitArray.merge_runs(edit self, other: BitArray, run_length: Size) {
  proved require run_length > 0 and other.size == @size * run_length

  claim @size == old @size
  claim every run in 0..@size {
    @has(run) == ((old self).has(run) or other.has_in_run(run, run_length))
  }

  var from = 0
  while other.next_set(from) is some(found) {
    decreases other.size - from
    invariant @size == old @size and 0 <= from <= other.size
    invariant every run in 0..@size {
      @has(run)
        == ((old self).has(run) or any at in 0..from { other.has(at) and at / run_length == run })
    }

    _ = @set(found / run_length)
    from = found + 1
  }
}

// Returns the first bit that's set, from a position on.
fn BitArray.next_set(self, from: Size) -> Size? {
  claim if result is some(found) { from <= found < @size and @has(found) }
  claim every skipped in from..(result else @size) { not @has(skipped) }

  var at = from
  while at < @size {
    decreases @size + 64 - at
    invariant from <= at
    invariant every skipped in from..min(at, @size) { not @has(skipped) }

    rest = @words[at / 64] >> (at % 64)
    if rest != 0 { return at + rest.trailing_zeros() }
    at += 64 - at % 64
  }

  none
}

// Whether any bit is set in one run, when the array is cut into runs of this length.
pub spec fn BitArray.has_in_run(self, run: Int, length: Int) -> Bool {
  length > 0 and any at in 0..@size { @has(at) and at / length == run }
}

// Whether every bit that's set in `other` is set here too.
pub fn BitArray.covers(self, other: BitArray) -> Bool {
  require other.size == @size

  claim result == every at in 0..@size {
    if other.has(at) { @has(at) }
  }

  for index, word in other.words {
    if (word & ~@words[index]) != 0 {
      spec lacking = 64 * index + (word & ~@words[index]).trailing_zeros()
      prove lacking < @size and other.has(lacking) and not @has(lacking)
      return false
    }
  }

  true
}

// Returns the share of the bits that are set, from 0 to 1.
pub fn BitArray.fill(self) -> F64 { F64(@ones) / F64(@size) }

fn mask_of(at: Size) -> u64 { u64(1) << (at % 64) }
