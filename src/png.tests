import ./fixtures { Picture }

// Splits a file into its chunks, and checks their checksums.
fn chunks_of(file: [u8]) -> List<(Text, List<u8>)> {
  expect file.starts_with([137, 80, 78, 71, 13, 10, 26, 10])
  var chunks = List<(Text, List<u8>)>(), at = 8
  while at < file.size {
    end = at + 8 + file.load_be32(at)
    expect file.load_be32(end) == crc.crc32(0, file[at + 4..end])
    chunks.push((file[at + 4..at + 8].utf8_lossy(), copy file[at + 8..end]))
    at = end + 4
  }

  chunks
}

test "a still picture has a header, and rows of differences" {
  image = Picture { width: 2, height: 1, pixels: [[10, 20, 30], [10, 25, 29]] }
  chunks = chunks_of(still(fixtures.frame_of(image)))
  expect chunks.map(chunk => chunk.0) == ["IHDR", "IDAT", "IEND"]
  expect chunks[0].1 == [0, 0, 0, 2, 0, 0, 0, 1, 8, 2, 0, 0, 0]
  expect chunks[1].1 == compress([1, 10, 20, 30, 0, 5, 255])
}

fn compress(bytes: [u8]) -> List<u8> {
  var compressor = zlib.Compressor()
  compressor.add(bytes)
  compressor.finish()
}

test "a row's black ends can be left out" (left: u8, middle: List<[u8; 3]>, right: u8) {
  row = List.filled(left % 3, fixtures.black) + middle + List.filled(right % 3, fixtures.black)
  var filtered: List<u8> = [1], previous = fixtures.black
  for color in row {
    for k in 0..3 { filtered.push(color[k] -% previous[k]) }
    previous = color
  }

  var encoder = Encoder(row.size)
  for _ in 0..2 {
    encoder.add_row(left % 3, middle.map(color => picture.rgb_of(color)))
  }

  expect encoder.finish()
    == Frame { width: row.size, height: 2, stream: compress(filtered + filtered) }
}

test "an animation numbers its frames' chunks in one sequence" {
  frames = [u8(1), 2, 3].map(gray => fixtures.frame_of(Picture {
    width: 1,
    height: 1,
    pixels: [[gray; 3]],
  }))

  var file = List<u8>()
  animation(frames, piece => file.extend(piece))
  chunks = chunks_of(file)
  expect chunks.map(chunk => chunk.0)
    == ["IHDR", "acTL", "fcTL", "IDAT", "fcTL", "fdAT", "fcTL", "fdAT", "IEND"]
  expect chunks[1].1 == [0, 0, 0, 3, 0, 0, 0, 0]
  expect [2, 4, 5, 6, 7].map(i => chunks[i].1.load_be32(0)) == [0, 1, 2, 3, 4]
  expect chunks[3].1 == frames[0].stream and chunks[7].1[4..] == frames[2].stream
}
