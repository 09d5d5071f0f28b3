// The scanner's bed, which lies under the block and isn't measured.
import ./pgm { Side }
import ./probe { Kind }

// How many rows it takes up, at the bottom of every slice.
pub data Bed { rows: Size }

pub const no_bed = Bed { rows: 0 }

// Turns the bed's rows of a slice into air. The slice is in rows, from the top left.
pub fn Bed.leave_out(self, edit kinds: [Kind], width: Side) {
  require @rows * width <= kinds.size

  kinds[kinds.size - @rows * width..].fill(probe.air)
}
