// Exact lengths. A millimeter's six decimals make a whole number of nanometers.
import ../view { Axis }

pub type Nanometers = Int where it >= 0

const places = 6
const per_millimeter = 1_000_000

type Millionths = Decimal(6)
type Hundredths = Decimal(2)

// A length from the command line.
pub type Step = Int where 0 < it <= 1000 * per_millimeter

fn parse_step(text: Str) -> Step? {
  // A Decimal would also take a sign, an exponent or more zeros.
  (whole, fraction) = text.cut('.')
  decimals = fraction else ""
  if decimals.size > places or not (whole + decimals).bytes.all(byte => byte.is_digit()) {
    return none
  }

  Step.of((try Millionths.read(text)).units)
}

fn step_text(step: Step) -> Text { Millionths.units(step).text().without_trailing_zeros() }

// How much cover the maps' first color stands for.
pub data CoverBand { width: Step }

pub const default_band = CoverBand { width: 5 * per_millimeter }

pub CoverBand is Shown {
  fn text(self) -> Text { step_text(@width) }
}

pub CoverBand is FromText {
  misfit = "has to be above 0 and at most 1000, with up to six decimals"
  fn read(text: Str) -> CoverBand? { CoverBand { width: try parse_step(text) } }
}

// A sample's width and height, and a slice's thickness.
pub data Spacing { sample: Step, slice: Step }

pub Spacing is Shown {
  fn text(self) -> Text { "{step_text(@sample)},{step_text(@slice)}" }
}

pub Spacing is FromText {
  misfit = "has to be MM or MM,MM, each above 0 and at most 1000, with up to six decimals"

  fn read(text: Str) -> Spacing? {
    (sample, slice) = text.cut(',')
    Spacing { sample: try parse_step(sample), slice: try parse_step(slice else sample) }
  }
}

pub fn Spacing.along(self, axis: Axis) -> Step {
  if axis == :z { @slice } else { @sample }
}

pub fn millimeters(length: Nanometers) -> Hundredths {
  // It's rounded down, by less than a hundredth.
  claim 0 <= length - result.units * 10_000 < 10_000

  Hundredths.units(length / (per_millimeter / 100))
}
