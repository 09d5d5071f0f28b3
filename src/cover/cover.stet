// Measures the rock over the bone, as a report and a map of each face.
import ./beds { Bed }
import ../blend { Color }
import ./lengths { CoverBand, Nanometers, Spacing, Step, millimeters }
import ../picture
import ../png { Frame }
import ./probe { Depth, Reading }
import ./relief { Dimension, Face, Margin, Relief }
import ../stack { Scan }
import ../transfer { Table }
import ../view { Extent }

// A column that has bone, and its pixel.
data Spot { cover: Depth, x: Depth, y: Depth }

data Finding {
  face: Face,
  margin: Margin,
  thinnest: Spot?,
  map: Frame,
  reaches_edge: Bool,
  is_in_pieces: Bool,
}

// There's a finding for each face, in order.
pub type Measurement { extent: Extent, spacing: Spacing, findings: List<Finding> }

// Why a scan that can be read may still not be measured.
pub type Refusal =
  | all_air  // There's no block above the bed.
  // Bone that was measured as air could be sawn through, so a bed mustn't reach any. This says how
  // many rows could be left out.
  | bone_in_bed(boneless_rows: Size)
  | scan_changed  // The two sweeps can't have read the same slices.

pub fn measure(
  scan: Scan,
  lookup: Table,
  rock: u16,
  bed: Bed,
  spacing: Spacing,
  band: CoverBand,
) -> Measurement {
  // Nothing is measured unless a sweep has found no bone in any of the bed's rows.
  claim if succeeds {
    last relief.sweep(bed: bed) returned swept and swept.boneless_rows >= bed.rows
  }

  by_density = relief.kinds_by_density(lookup, rock, scan.format.max_density)
  var findings = List<Finding>()

  // The near faces go first, so that it's the first damaged slice that's named.
  for is_far in [false, true] {
    swept = relief.sweep(scan, by_density, bed, is_far)
    for side in swept.sides {
      (face, margin) = (side.face, side.margin())
      if margin.air == scan.extent()[face.axis.index] { fail Refusal.all_air }
      map = map_of(side, spacing.along(face.axis), band)
      findings.push(Finding {
        face,
        margin,
        thinnest: thinnest_spot(side),
        map,
        reaches_edge: side.reaches_edge(bed),
        is_in_pieces: side.is_in_pieces(),
      })
    }

    if swept.boneless_rows < bed.rows { fail Refusal.bone_in_bed(swept.boneless_rows) }
  }

  findings.sort_by(finding => Int(finding.face))
  measured = Measurement { extent: scan.extent(), spacing, findings }
  if measured.shows_changed_scan() { fail Refusal.scan_changed }
  measured
}

// The report's lengths join a face from each sweep. So if the scan changed between them, the block
// may seem to have no size, or its bone to lie outside it.
fn Measurement.shows_changed_scan(self) -> Bool {
  Dimension.all.any(dimension => @layers_in(dimension) <= 0) or @findings.any(finding => {
    spot = finding.thinnest else return false
    (across, down) = @place_in_block(finding.face, spot)
    across < 0 or down < 0
  })
}

fn thinnest_spot(side: Relief) -> Spot? {
  claim if result is some(spot) {
    spot.x < side.width() and spot.y < side.height() and side.cover_at(spot.x, spot.y) == spot.cover
  }

  // No column has less cover. Ties go to the topmost, and then the leftmost.
  claim every y in 0..side.height() {
    every x in 0..side.width() { is_no_later(result, side.cover_at(x, y), x, y) }
  }

  var thinnest: Spot? = none
  for y in 0..side.height() {
    for x in 0..side.width() {
      invariant if thinnest is some(spot) { (spot.y, spot.x) <= (y, x) }

      :cover(cover) = side.at(x, y) else continue
      if thinnest is some(spot) and spot.cover <= cover { continue }
      thinnest = Spot { cover, x, y }
    }
  }

  thinnest
}

spec fn is_no_later(thinnest: Spot?, other: Int?, x: Int, y: Int) -> Bool {
  cover = other else return true
  thinnest is some(spot) and (spot.cover, spot.y, spot.x) <= (cover, y, x)
}

// The maps' key, which --help repeats. Each color is for cover of at least so many bands.
table Tint  | bands: Int | color: Color {
  red       | 0          | [255, 0, 0]
  orange    | 1          | [255, 160, 0]
  yellow    | 2          | [255, 255, 120]
  pale_blue | 4          | [160, 230, 255]
  blue      | 8          | [60, 150, 255]
  dark_blue | 16         | [0, 40, 200]
}

fn tint_of(cover: Nanometers, band: CoverBand) -> Tint {
  // A color never promises more cover than there is, and no deeper color would do.
  claim result.bands * band.width <= cover
  claim every tint: Tint {
    tint.bands <= result.bands or cover < tint.bands * band.width
  }

  var deepest = Tint.red
  for tint in Tint.all {
    if tint.bands * band.width <= cover { deepest = tint }
  }

  deepest
}

fn color_of(reading: Reading, step: Step, band: CoverBand) -> Color {
  match reading {
    :all_air => [0, 0, 0]
    :boneless => [90, 90, 90]
    :cover(cover) => tint_of(cover * step, band).color
  }
}

fn map_of(side: Relief, step: Step, band: CoverBand) -> Frame {
  var encoder = png.Encoder(side.width()), row = List.filled(side.width(), picture.black)
  for y in 0..side.height() {
    for x in 0..row.size { row[x] = picture.rgb_of(color_of(side.at(x, y), step, band)) }
    encoder.add_row(0, row)
  }

  encoder.finish()
}

pub fn Measurement.map(self, face: Face) -> read Frame { @findings[Int(face)].map }

pub fn Measurement.has_bone(self) -> Bool { @findings.any(finding => finding.thinnest is not none) }

pub fn Measurement.reaches_edge(self, face: Face) -> Bool { @findings[Int(face)].reaches_edge }

// Whether the block is split by a layer of air between the dimension's two faces.
pub fn Measurement.is_in_pieces(self, dimension: Dimension) -> Bool {
  @findings[Int(dimension.near)].is_in_pieces
}

pub fn Measurement.report(self) -> Text {
  width = millimeters(@length_of(:width))
  height = millimeters(@length_of(:height))
  depth = millimeters(@length_of(:depth))
  lines = @findings.filter_map(finding => @line(finding))
  "block {width} x {height} x {depth} mm\n" + if @has_bone() { lines.join("") } else { "no bone\n" }
}

fn Measurement.line(self, finding: Finding) -> Text? {
  spot = try finding.thinnest
  (left, top) = relief.neighbors(finding.face)
  step = @spacing.along(finding.face.axis)
  (cover, trim) = (millimeters(spot.cover * step), millimeters(finding.margin.trim * step))
  (x, y) = @place_in_block(finding.face, spot)
  (across, down) = (millimeters(@to_center(left, x)), millimeters(@to_center(top, y)))
  "{finding.face.name} cover {cover} across {across} down {down} trim {trim}\n"
}

fn Measurement.air_before(self, face: Face) -> Depth { @findings[Int(face)].margin.air }

// How many layers of samples the block spans.
fn Measurement.layers_in(self, dimension: Dimension) -> Int {
  @extent[dimension.near.axis.index] - @air_before(dimension.near) - @air_before(dimension.far)
}

// Counts a spot's pixel from the block's left and top edges, in place of the scan's.
fn Measurement.place_in_block(self, face: Face, spot: Spot) -> (Int, Int) {
  (left, top) = relief.neighbors(face)
  (spot.x - @air_before(left), spot.y - @air_before(top))
}

fn Measurement.length_of(self, dimension: Dimension) -> Nanometers {
  @layers_in(dimension) * @spacing.along(dimension.near.axis)
}

// From the block's outermost point on one side to the center of a layer, which is counted from
// there.
fn Measurement.to_center(self, from: Face, layer: Depth) -> Nanometers {
  (2 * layer + 1) * @spacing.along(from.axis) / 2
}
