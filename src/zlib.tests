import sim
import cursor/low_bits
import ./decoding { expand }

// The plain version takes all the bytes at once, and looks at them one by one.
fn plain_compress(bytes: [u8]) -> List<u8> {
  var out = low_bits.Writer.append_to([0x78, 0x01])
  out.put(0b01_1, 3)  // This is the last block, and it has the fixed codes.
  var at: Size = 0
  while at < bytes.size {
    byte = bytes[at]
    put(edit out, symbol_codes[byte])
    at += 1
    if at < bytes.size and bytes[at] == byte {
      var repeats = count_leading(bytes[at..], byte)
      while repeats >= min_repeat {
        taken = min(repeats, max_repeat)
        put(edit out, repeat_codes[taken - min_repeat])
        at += taken
        repeats -= taken
      }
    }
  }

  put(edit out, symbol_codes[end_of_block])
  var stream = out.finish()
  stream.put_be32(plain_adler32(bytes))
  stream
}

fn put(edit out: low_bits.Writer, code: Code) { out.put(code.bits, code.size) }

fn plain_adler32(bytes: [u8]) -> u32 {
  var low = 1, high = 0
  for byte in bytes {
    low = (low + byte) % 65_521
    high = (high + low) % 65_521
  }

  u32((high << 16) | low)
}

fn compress(bytes: [u8]) -> List<u8> {
  var compressor = Compressor()
  compressor.add(bytes)
  compressor.finish()
}

fn adler32(bytes: [u8]) -> u32 { compress(bytes).last_items(4).load_be32(0) }

test "a stream is the plain version's, however its bytes are cut" (pieces: u8) {
  var compressor = Compressor(), all = List<u8>(), byte: u8 = 0
  for _ in 0..pieces % 8 {
    count = Sim.below(sim.one_of([4, 140, 600]))
    streak = sim.one_of([1, 2, 8, 300])
    piece = List.filled_by(count, _ => {
      if Sim.below(streak) == 0 { byte = sim.one_of([0, 255, u8(Sim.below(256))]) }
      byte
    })

    compressor.add(piece)
    all.extend(piece)
    zeros = sim.one_of([0, 0, 1, 2, 259, 260, Sim.below(3000)])
    compressor.add_zeros(zeros)
    all.grow_by(zeros, 0)
  }

  expect compressor.finish() == plain_compress(all)
}

test "compressed bytes expand to what they were" (stretches: List<(u8, u8)>) {
  bytes = stretches.flat_map(((byte, count)) => List.filled(count, byte))
  expect expand(compress(bytes)) == bytes
}

test "every byte and every length of repeat has the right code" {
  for count in 0..530 {
    bytes = List.filled(count, u8(count % 256))
    expect expand(compress(bytes)) == bytes
  }
}

test "the checksum is Adler-32" {
  expect compress("") == [0x78, 0x01, 0x03, 0x00, 0, 0, 0, 1]
  expect adler32("Wikipedia") == 0x11e6_0398
  expect adler32(List.filled(10_000, u8(255))) == 0xb623_eb2b
}
