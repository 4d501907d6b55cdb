// It ends partway through its third word.
const size = 130

type Position = Int where 0 <= it < size

fn array_of(positions: [Position]) -> BitArray {
  var bits = BitArray.new(size)
  for at in positions { _ = bits.set(at) }
  bits
}

test "it behaves like a Set" (positions: List<Position>) {
  var bits = BitArray.new(size), model = Set<Int>()
  for at in positions {
    expect bits.set(at) == not model.has(at)
    model.add(at)
  }

  expect bits.ones == model.size
  for at in 0..size { expect bits.has(at) == model.has(at) }
}

test "a merge is a union" (first: List<Position>, second: List<Position>) {
  var bits = array_of(first)
  bits.merge(array_of(second))
  expect bits == array_of(first + second)
}

test "each bit of a larger array sets just the bit for its run" {
  run_length = each(2, 3, 64, 100)
  for run in 0..size {
    for offset in 0..run_length {
      var bits = BitArray.new(size), larger = BitArray.new(size * run_length)
      _ = larger.set(run * run_length + offset)
      bits.merge(larger)
      expect bits == array_of([run])
    }
  }
}

test "a run counts once, however many of its bits are set" (
  own: List<Position>,
  runs: List<Position>,
) {
  run_length = each(2, 3, 64, 100)
  var bits = array_of(own), larger = BitArray.new(size * run_length)
  for run in runs {
    for offset in 0..run_length { _ = larger.set(run * run_length + offset) }
  }

  bits.merge(larger)
  expect bits == array_of(own + runs)
}

test "an array covers another if it has all its bits" (
  first: List<Position>,
  second: List<Position>,
) {
  expect array_of(first).covers(array_of(second)) == second.all(at => first.has(at))
  expect array_of(first + second).covers(array_of(second))
}

test "the fill runs from 0 to 1, and leaves out the last word's spare bits" {
  var bits = BitArray.new(size)
  expect bits.fill() == 0.0
  for at in 0..size { _ = bits.set(at) }
  expect bits.fill() == 1.0
}
