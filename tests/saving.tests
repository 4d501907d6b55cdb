import bytes
import codec
import spread { Layout, Sketch }
import ./streams { add_partners }

// The first release wrote these bytes. Users hold sketches like it, so never regenerate them.
const first_release_hex: List<Text> = [
  "843128726a3eb63df66346616e7468656d4662616c6c6164400284ae61c9a0e9ecddf804",
  "10500707070707070707070707070707070719bc02eb0b4040084102800120c000801a08",
  "200007000120040042061109800000068404123000040180002800200000080840000100",
  "01440216100804000a91204022104002500000004002a000200880a20440082040600810",
  "802004",
]

// The saturated key uses every slot, so this also pins where each slot is in the array.
test "a sketch from the first release reads back, and its pairs have the bits that they'd get today" {
  var fresh = Sketch.new(Layout { array_bits: 700, tier_bits: 16, tiers: 4, seed: [7; 16] }, 2)
  for (key, partners) in [("anthem", 2000), ("ballad", 90), ("", 5)] {
    add_partners(edit fresh, key, partners)
  }

  encoded = codec.from_hex(first_release_hex.join("")) else panic("the sample isn't hex")
  restored = bytes.try_decode<Sketch>(encoded) else panic("the sample was refused")
  expect restored.layout == fresh.layout and restored.shortlist_size() == 2
  expect restored.fill() == fresh.fill()
  for at in 0..700 { expect restored.has_bit(at) == fresh.has_bit(at) }
  expect restored.broadest().map(entry => "{entry.key.utf8_lossy()}: {entry.spread}")
    == ["anthem: saturated", "ballad: about 72 ± 11"]

  // It's written as it was, but for a checksum in front.
  expect bytes.Tree.read(bytes.encode(restored)) is some(:record(fields))
    and bytes.Tree.read(encoded) == bytes.Tree.record(copy fields[1..])
}

test "a sketch from the first release can be on either side of a merge with another size" {
  encoded = codec.from_hex(first_release_hex.join("")) else panic("the sample isn't hex")
  var merged = bytes.try_decode<Sketch>(encoded) else panic("the sample was refused")
  var other = Sketch.new(Layout { ..merged.layout, array_bits: each(350, 2100) })
  add_partners(edit other, "chorale", 30)
  if other.layout.array_bits < merged.layout.array_bits { swap(edit merged, edit other) }
  merged.merge(other)

  var fresh = Sketch.new(merged.layout)
  for (key, partners) in [("anthem", 2000), ("ballad", 90), ("", 5), ("chorale", 30)] {
    add_partners(edit fresh, key, partners)
  }

  for at in 0..fresh.layout.array_bits { expect merged.has_bit(at) == fresh.has_bit(at) }
}
