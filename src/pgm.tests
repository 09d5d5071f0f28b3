import ./raw

fn file_of(header: Str, body: [u8]) -> List<u8> { concat([header.bytes, body]) }

fn decoded(file: [u8]) -> Slice { decode(copy file) }

fn Slice.densities(self) -> List<u16> {
  List.filled_by(@format.width * @format.height, i => raw.density(@body(), @format.is_wide(), i))
}

test "samples have one byte, or two with the high one first" {
  narrow = decoded(file_of("P5\n3 2\n255\n", [1, 2, 3, 4, 5, 255]))
  expect narrow.format == Format { width: 3, height: 2, max_density: 255 }
  expect narrow.densities() == [1, 2, 3, 4, 5, 255]
  expect decoded(file_of("P5 2 1 256 ", [1, 0, 0, 7])).densities() == [256, 7]
}

test "a header may have comments, and a sample may look like whitespace or a comment" {
  slice = decoded(file_of("P5 # Gebäude 3\r\n#\n 3#wide\n\t1\n255\n", ['\n', '#', ' ']))
  expect slice.densities() == [10, 35, 32]
}

test "each kind of damage is refused" {
  expect decoded("") fails :not_pgm
  expect decoded("P2 1 1 255 7") fails :not_pgm
  expect decoded("P5 1 1") fails :bad_header
  expect decoded("P5 1 -1 255 a") fails :bad_header
  expect decoded("P5 1 1 255xa") fails :bad_header
  expect decoded("P5 99999999999999999999 1 255 a") fails :bad_header
  expect decoded("P5 0 1 255 ") fails :bad_size
  expect decoded("P5 1 1073741825 255 ") fails :bad_size
  expect decoded("P5 1 1 0 a") fails :bad_maximum
  expect decoded("P5 1 1 65536 aa") fails :bad_maximum
  expect decoded("P5 1 1 255") fails :cut_short
  expect decoded("P5 1 1 256 a") fails :cut_short
  expect decoded("P5 1073741824 1073741824 65535 a") fails :cut_short
  expect decoded("P5 1 1 255 aa") fails :too_long
  expect decoded("P5 2 1 97 ab") fails :too_dense
  expect decoded(file_of("P5 1 1 256 ", [1, 1])) fails :too_dense
}

test "a slice reads back as it was written" (first: u16, rest: List<u16>) {
  densities = [first] + rest
  max_density = max(densities.max() else 0, 1)
  format = Format { width: 1, height: densities.size, max_density }
  slice = decode(encode(format, densities))
  expect slice.format == format and slice.densities() == densities
}
