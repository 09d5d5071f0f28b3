// The scanner's bed, which lies under the block and isn't measured.
import ../pgm { Side }
import ./probe { Kind }

// How many rows it takes up, at the bottom of every slice.
pub data Bed { rows: Size }

pub const no_bed = Bed { rows: 0 }

pub Bed is Shown {
  fn text(self) -> Text { "{@rows}" }
}

pub Bed is FromText {
  misfit = "has to be a whole number of rows, 0 or more"

  // A number that's too large for a Size is still a whole number, and is higher than any slice.
  fn read(text: Str) -> Bed? { Bed { rows: try text.parse_size_clamped() } }
}

// How many rows of a slice lie below its sample i. The slice is in rows, from the top left.
spec fn rows_below(i: Int, kinds: [Kind], width: Side) -> Int { (kinds.size - 1 - i) / width }

pub fn Bed.leave_out(self, edit kinds: [Kind], width: Side) {
  require @rows * width <= kinds.size

  // The bed's rows become air, whatever they held, and no other sample changes.
  claim every i, kind in kinds {
    kind == if rows_below(i, kinds, width) < @rows { probe.air } else { (old kinds)[i] }
  }

  kinds[kinds.size - @rows * width..].fill(probe.air)
}

// Returns how many of the bed's rows lie below all of a slice's bone.
pub fn Bed.rows_below_bone(self, kinds: [Kind], width: Side) -> Size {
  require @rows * width <= kinds.size

  // Leaving out that many hides no bone, and only bone makes it less than the whole bed.
  claim every i, kind in kinds {
    if kind >= probe.bone { rows_below(i, kinds, width) >= result }
  }

  claim result <= @rows
  claim result == @rows
    or any i, kind in kinds { kind >= probe.bone and rows_below(i, kinds, width) == result }

  in_bed = kinds[kinds.size - @rows * width..]
  lowest = in_bed.find_last_where(kind => kind >= probe.bone) else return @rows
  (in_bed.size - 1 - lowest) / width
}
