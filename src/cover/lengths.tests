test "a spacing is one length, or two if the slices differ" {
  expect Spacing.read("0.7") == Spacing { sample: 700_000, slice: 700_000 }
  expect Spacing.read(".333,1.25") == Spacing { sample: 333_000, slice: 1_250_000 }
  expect Spacing.read("0.000001,1000.000000") == Spacing { sample: 1, slice: 1_000_000_000 }
  expect Spacing.read("1,2,3") is none and CoverBand.read("1,2") is none
}

test "a length is above 0 and at most 1000, in plain digits with up to six decimals" {
  out_of_range: [Str] = ["0", "0.000000", "-1", "1000.000001", "99999999999999999999"]
  misspelled: [Str] = ["", ".", "1.2.3", "0.0000001", "1.0000000", "1e2", "+1", " 1", "1mm", "nan"]
  for text in out_of_range + misspelled {
    expect CoverBand.read(text) is none and Spacing.read(text) is none
    expect Spacing.read("1,{text}") is none and Spacing.read("{text},1") is none
  }
}

test "a spacing and a band read back exactly" (spacing: Spacing, band: CoverBand) {
  expect Spacing.read("{spacing}") == spacing and CoverBand.read("{band}") == band
}

test "a length is rounded down to two decimals" {
  expect "{millimeters(3 * 700_000)}" == "2.10"
  expect "{millimeters(3 * 333_000)}" == "0.99"
  expect "{millimeters(9999)}" == "0.00"
  expect "{millimeters((1 << 30) * 1_000_000_000)}" == "1073741824000.00"
}
