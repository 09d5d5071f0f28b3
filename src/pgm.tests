fn file_of(header: Str, body: [u8]) -> List<u8> { concat([header.bytes, body]) }

test "samples have one byte, or two with the high one first" {
  narrow = decode(file_of("P5\n3 2\n255\n", [1, 2, 3, 4, 5, 255]))
  expect narrow.format == Format { width: 3, height: 2, max_density: 255 }
  expect narrow.densities == [1, 2, 3, 4, 5, 255]
  expect decode(file_of("P5 2 1 256 ", [1, 0, 0, 7])).densities == [256, 7]
}

test "a header may have comments, and a sample may look like whitespace or a comment" {
  slice = decode(file_of("P5 # Gebäude 3\r\n#\n 3#wide\n\t1\n255\n", ['\n', '#', ' ']))
  expect slice.densities == [10, 35, 32]
}

test "each kind of damage is refused" {
  expect decode("") fails :not_pgm
  expect decode("P2 1 1 255 7") fails :not_pgm
  expect decode("P5 1 1") fails :bad_header
  expect decode("P5 1 -1 255 a") fails :bad_header
  expect decode("P5 1 1 255xa") fails :bad_header
  expect decode("P5 99999999999999999999 1 255 a") fails :bad_header
  expect decode("P5 0 1 255 ") fails :bad_size
  expect decode("P5 1 1073741825 255 ") fails :bad_size
  expect decode("P5 1 1 0 a") fails :bad_maximum
  expect decode("P5 1 1 65536 aa") fails :bad_maximum
  expect decode("P5 1 1 255") fails :cut_short
  expect decode("P5 1 1 256 a") fails :cut_short
  expect decode("P5 1073741824 1073741824 65535 a") fails :cut_short
  expect decode("P5 1 1 255 aa") fails :too_long
  expect decode("P5 2 1 97 ab") fails :too_dense
  expect decode(file_of("P5 1 1 256 ", [1, 1])) fails :too_dense
}

test "a slice reads back as it was written" (first: u16, rest: List<u16>) {
  densities = [first] + rest
  max_density = max(densities.max() else 0, 1)
  slice = Slice { format: Format { width: 1, height: densities.size, max_density }, densities }
  expect decode(slice.encode()) == slice
}
