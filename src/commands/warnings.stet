// Every warning that the program gives.
//
// `Log.line` puts quotes around any text that isn't one plain word of at most 63 bytes. So a long
// or odd file name is quoted in a warning, though a failure's message has it bare. Text that's all
// the program's own goes through `unquoted_line`.
import system { unquoted_line }
import ../raw { Range }
import ../cover/relief { Dimension, Face }

pub fn uneven_numbers(a: Str, b: Str, c: Str) {
  Log.line(
    "fossil: {a}, {b} and {c} aren't evenly numbered, so a slice may be missing or misplaced"
  )
}

pub fn all_hidden(densities: Range) {
  Range { low, high } = densities
  Log.line("fossil: the table hides every sample. This scan's densities are from {low} to {high}")
}

pub fn at_edge(faces: [Face]) {
  names = unquoted_line(faces.map(face => face.name).join(", "))
  advice = unquoted_line(
    "Check that --rock is above the air's noise, that --bed covers the bed and that the scan is whole"
  )

  Log.line("fossil: the block reaches the scan's edge: {names}. {advice}")
}

pub fn in_pieces(splits: [Dimension]) {
  directions =
    unquoted_line(splits.map(split => "{split.near.name} to {split.far.name}").join(", "))
  advice = unquoted_line(
    "Check for crumbs, packing, a bed or blank slices, which can make a trim run through bone"
  )

  Log.line("fossil: the block is in pieces: {directions}. {advice}")
}
