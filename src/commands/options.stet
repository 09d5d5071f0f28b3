// The command line. The comments on these types and their fields are what --help prints.
import cli
import ../cover/beds { Bed }
import ../cover/lengths { CoverBand, Spacing }
import ../pgm
import ../render { FrameCount }
import ../view { Tilt, Turn }

// Draws the bone inside a scanned block of rock. SCAN is a folder with a binary PGM file for each
// slice. Each line of TABLE is DENSITY OPACITY, and perhaps RED GREEN BLUE.
pub type Command =
  | draw(scan: cli.File, table: cli.File, DrawOptions)  // draw one picture
  | turntable(scan: cli.File, table: cli.File, TurntableOptions)  // draw a full turn
  | sample(SampleOptions)  // make up a scan and two tables to try
  // measure the rock over the bone, and map each face in these colors:
  // under 1 band    255 0 0      red
  // under 2 bands   255 160 0    orange
  // under 4 bands   255 255 120  yellow
  // under 8 bands   160 230 255  pale blue
  // under 16 bands  60 150 255   blue
  // deeper          0 40 200     dark blue
  // no bone         90 90 90     gray
  // air             0 0 0        black
  | cover(scan: cli.File, table: cli.File, CoverOptions)

pub data DrawOptions {
  out: cli.File,     // the PNG file to write
  turn: Turn = 0.0,  // degrees to walk around the block, to its right
  tilt: Tilt = 0.0,  // degrees to look down on it, from -90 to 90
  light: Bool,       // shade the bone, to show its shape
}

pub data TurntableOptions {
  out: cli.File,            // the folder for the frames and their animation
  frames: FrameCount = 36,  // how many pictures to draw
  turn: Turn = 0.0,         // the first frame's angle around the block
  tilt: Tilt = 0.0,         // degrees to look down on it, from -90 to 90
  light: Bool,              // shade the bone, to show its shape
}

pub data SampleOptions {
  out: cli.File,       // a new or empty folder
  width: Width = 500,  // how many samples wide the block is
}

pub data CoverOptions {
  out: cli.File,  // the folder for the six maps
  rock: u16,  // the least density that's part of the block
  spacing: Spacing,  // a sample's width and height, and a slice's thickness if that differs
  band: CoverBand = lengths.default_band,  // the thickness of one band of cover
  bed: Bed = beds.no_bed,  // the rows at the bottom of each slice that hold the scanner's bed
}

pub type Width = Int where 1 <= it <= pgm.max_side, "has to be from 1 to 2^30"

pub Command is cli.Cli
pub SampleOptions is cli.Cli { out as "-o --out FOLDER", width as "--width N" }

pub DrawOptions is cli.Cli {
  out as "-o --out FILE", turn as "--turn DEGREES", tilt as "--tilt DEGREES"
}

pub TurntableOptions is cli.Cli {
  out as "-o --out FOLDER",
  frames as "-n --frames N",
  turn as "--turn DEGREES",
  tilt as "--tilt DEGREES"
}

pub CoverOptions is cli.Cli {
  out as "-o --out FOLDER",
  rock as "--rock DENSITY",
  spacing as "--spacing MM[,MM]",
  band as "--band MM",
  bed as "--bed ROWS"
}
