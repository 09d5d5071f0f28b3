// Each message that several tests expect. They're spelled out here, and not taken from the program,
// so that a slip in its wording is noticed.
pub const no_slices = "the scan's folder has no .pgm files"
pub const cut_short = "it ends before its last sample"
pub const all_air = "the scan is all air: it has no bone, and nothing as dense as --rock"
pub const out_is_input = "--out can't be the table, or be in the scan's folder"
pub const is_link = "it's a symbolic link, so remove it or choose another --out"
pub const is_table = "it's the table, so move it or choose another --out"

pub fn old_frame(name: Str) -> Text {
  "--out has frames that this turntable wouldn't replace, such as {name}"
}

pub fn uneven_refusal(names: [Text]) -> Text {
  "{first_three(names)} aren't evenly numbered, and a lost slice would make the lengths wrong"
}

pub fn uneven_warning(names: [Text]) -> Text {
  "{first_three(names)} aren't evenly numbered, so a slice may be missing or misplaced"
}

fn first_three(names: [Text]) -> Text { "{names[0]}, {names[1]} and {names[2]}" }

pub const every_face = "front, right, back, left, top, bottom"

pub fn at_edge(faces: Str) -> Text {
  "the block reaches the scan's edge: {faces}. "
    + "Check that --rock is above the air's noise, that --bed covers the bed and that the scan is whole"
}

pub fn in_pieces(directions: Str) -> Text {
  "the block is in pieces: {directions}. "
    + "Check for crumbs, packing, a bed or blank slices, which can make a trim run through bone"
}

pub fn all_hidden(low: u16, high: u16) -> Text {
  "the table hides every sample. This scan's densities are from {low} to {high}"
}
