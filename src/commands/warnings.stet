// Every warning that the program gives.
import system
import /src/raw { Range }
import /src/relief { Face }

pub fn uneven_numbers(a: Str, b: Str, c: Str) {
  Log.line(
    "fossil: {a}, {b} and {c} aren't evenly numbered, so a slice may be missing or misplaced"
  )
}

pub fn all_hidden(densities: Range) {
  Range { low, high } = densities
  Log.line("fossil: the table hides every sample. This scan's densities are from {low} to {high}")
}

pub fn at_edge(faces: [Face]) {
  warn(
    "the block reaches the scan's edge: {faces.map(face => face.name).join(", ")}. Check that "
      + "--rock is above the air's noise, that --bed covers the bed and that the scan is whole"
  )
}

pub fn in_pieces(splits: [(Face, Face)]) {
  directions = splits.map(((near, far)) => "{near.name} to {far.name}").join(", ")
  warn(
    "the block is in pieces: {directions}. "
      + "Check for crumbs, packing, a bed or blank slices, which can make a trim run through bone"
  )
}

fn warn(message: Str) { Log.line("fossil: {system.unquoted_line(message)}") }
