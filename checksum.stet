// The CRC-64 that's saved with a sketch or a window, so that damage is noticed when it's read back.
//
// It's taken of the values, and not of their encoding, which would need a second copy in memory.
// Saves depend on what's added to it and in what order, so neither may ever change.
import crc

internal type Checksum { pub readonly value: u64 }

// Words are turned into bytes this many at a time.
const chunk_size = 512

internal fn Checksum.new() -> Checksum { Checksum { value: 0 } }

internal fn Checksum.add_word(edit self, word: u64) { @value = crc.crc64(@value, word.le_bytes()) }

internal fn Checksum.add_number(edit self, number: Int) { @add_word(u64.wrap(number)) }

internal fn Checksum.add_bytes(edit self, data: [u8]) {
  @add_number(data.size)
  @value = crc.crc64(@value, data)
}

internal fn Checksum.add_words(edit self, words: [u64]) {
  @add_number(words.size)
  var buffer = List<u8>()
  for chunk in words.chunks(chunk_size) {
    buffer.clear()
    buffer.put_le64s(chunk, word => word)
    @value = crc.crc64(@value, buffer)
  }
}
