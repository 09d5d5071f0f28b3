// The scanner's bed, which lies under the block and isn't measured.
import ./pgm { Side }
import ./probe { Kind }

// How many rows it takes up, at the bottom of every slice.
pub data Bed { rows: Size }

pub const no_bed = Bed { rows: 0 }

pub Bed is Shown {
  fn text(self) -> Text { "{@rows}" }
}

pub Bed is FromText {
  misfit = "has to be a whole number of rows, 0 or more"

  // A number that's too large for a Size is still a whole number, and is higher than any slice.
  fn read(text: Str) -> Bed? { Bed { rows: try text.parse_size_clamped() } }
}

// Turns the bed's rows of a slice into air. The slice is in rows, from the top left.
pub fn Bed.leave_out(self, edit kinds: [Kind], width: Side) {
  require @rows * width <= kinds.size

  kinds[kinds.size - @rows * width..].fill(probe.air)
}

// Returns how many of the bed's rows lie below all of a slice's bone.
pub fn Bed.rows_below_bone(self, kinds: [Kind], width: Side) -> Size {
  require @rows * width <= kinds.size

  in_bed = kinds[kinds.size - @rows * width..]
  lowest = in_bed.find_last_where(kind => kind >= probe.bone) else return @rows
  (in_bed.size - 1 - lowest) / width
}
