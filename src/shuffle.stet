// Rearranges vectors of words. Each of the zips is one instruction.
import ./raw { Words, lanes }

// Returns the lanes that are one place to the left of `own`'s.
pub inline fn shifted<T: Plain + Equal, n>(before: [T; n], own: [T; n]) -> [T; n] {
  claim every k in 0..n {
    result[k] == if k == 0 { before[n - 1] } else { own[k - 1] }
  }

  var moved = own
  for k in 0..n {
    moved[k] = if k == 0 { before[n - 1] } else { own[k - 1] }
  }

  moved
}

// These two interleave the low or the high half of each group of four lanes, in ones or in twos.
inline fn zip_ones<T: Plain>(a: [T; lanes], b: [T; lanes], half: Int) -> [T; lanes] {
  var zipped = a
  for k in 0..lanes {
    from = k / 4 * 4 + 2 * half + k % 4 / 2
    zipped[k] = if k % 2 == 0 { a[from] } else { b[from] }
  }

  zipped
}

inline fn zip_twos<T: Plain>(a: [T; lanes], b: [T; lanes], half: Int) -> [T; lanes] {
  var zipped = a
  for k in 0..lanes {
    from = k / 4 * 4 + 2 * half + k % 2
    zipped[k] = if k % 4 < 2 { a[from] } else { b[from] }
  }

  zipped
}

// Returns the even or the odd groups of four lanes from a, and then those from b.
inline fn zip_groups<T: Plain>(a: [T; lanes], b: [T; lanes], parity: Int) -> [T; lanes] {
  var zipped = a
  for k in 0..lanes {
    from = k % 8 / 4 * 8 + 4 * parity + k % 4
    zipped[k] = if k < 8 { a[from] } else { b[from] }
  }

  zipped
}

// Transposes each square that a group of four lanes makes with the four vectors.
inline fn transposed_groups<T: Plain>(
  a: [T; lanes],
  b: [T; lanes],
  c: [T; lanes],
  d: [T; lanes],
) -> [[T; lanes]; 4] {
  var columns = [a; 4]
  for half in 0..2 {
    (first, second) = (zip_ones(a, b, half), zip_ones(c, d, half))
    for j in 0..2 { columns[2 * half + j] = zip_twos(first, second, j) }
  }

  columns
}

// Takes four words for each lane, and returns a vector of the first ones, one of the second, and so
// on.
pub inline fn split_quads<T: Plain>(quad: fn(Int) -> [T; 4]) -> [[T; lanes]; 4] {
  transposed_groups(
    every_fourth(0, quad),
    every_fourth(1, quad),
    every_fourth(2, quad),
    every_fourth(3, quad),
  )
}

inline fn every_fourth<T: Plain>(first: Int, quad: fn(Int) -> [T; 4]) -> [T; lanes] {
  var row = [quad(first)[0]; lanes]
  for j in 0..4 {
    words = quad(first + 4 * j)
    for c in 0..4 { row[4 * j + c] = words[c] }
  }

  row
}

pub inline fn transposed(rows: [Words; lanes]) -> [Words; lanes] {
  claim every i in 0..lanes {
    every k in 0..lanes { result[i][k] == rows[k][i] }
  }

  var a = [[u32(0); lanes]; lanes], b = [[u32(0); lanes]; lanes]
  for i in 0..4 {
    four = transposed_groups(rows[4 * i], rows[4 * i + 1], rows[4 * i + 2], rows[4 * i + 3])
    for j in 0..4 { a[4 * i + j] = four[j] }
  }

  for i in 0..lanes {
    b[i] = zip_groups(a[i / 8 * 8 + i % 4], a[i / 8 * 8 + i % 4 + 4], i % 8 / 4)
  }

  for i in 0..lanes { a[i] = zip_groups(b[i % 8], b[i % 8 + 8], i / 8) }
  a
}
