// Shear-warp rendering, from a block to its pictures.
import cores
import parallel
import ./runs/encoded { EncodedScan }
import ./streamed/streamed
import ./haze/haze
import ./haze/group { Group }
import ./haze/volume { Volume }
import ./stack { Scan }
import ./runs/runs
import ./runs/palette { Palette }
import ./picture { Patch }
import ./png { Frame }
import ./view { Axis, Canvas, Extent, Tilt, Turn, View }
import ./warp
import ./legend { Legend }
import ./raw { segment_size }
import ./runs/layer

// An animated PNG numbers two chunks for each frame, and its numbers have to be below 2^31.
pub type FrameCount = Int where 1 <= it <= 1 << 30, "has to be from 1 to 2^30"

pub data Drawing { frames: List<Frame>, is_all_hidden: Bool }

// Draws the block from evenly spaced angles around a full turn. The frames are all the same size.
pub fn turntable(scan: Scan, first: Turn, tilt: Tilt, count: FrameCount) -> Drawing {
  views = views_around(scan.extent(), first, tilt, count)
  var canvas = views[0].canvas()
  for view in views { canvas = canvas.union(view.canvas()) }

  draw(scan, views, canvas, quickest_way(scan, views)) catch e {
    // Slices are read out of order, but it's the first bad one that should be named.
    scan.check()
    fail e
  }
}

// The ways to blend the slices, which all give the same pixels. Each has a folder of its name.
type Way = runs | streamed | haze

// Only `runs` notices that nothing is visible, so the others need a visible sample in the
// survey.
fn quickest_way(scan: Scan, views: [View]) -> Way {
  // The others take lines in segments, which short ones wouldn't fill.
  [width, height, depth] = scan.extent()
  if min(width, height) < segment_size { return :runs }

  densities = scan.survey()
  if depth >= segment_size and suits_haze(scan.legend, views, densities) { return :haze }

  // Runs are slow to make. They pay if they're few, and more so if several views use them.
  visible = densities.count(density => scan.legend.is_visible[density])
  if visible > densities.size * min(views.size, 5) / 40 { :streamed } else { :runs }
}

// A group takes about as long as three views do singly, and longer for each sample that isn't
// faint.
fn suits_haze(legend: Legend, views: [View], densities: [u16]) -> Bool {
  // At a slant, an opacity is often half as much again.
  range =
    legend.range_of(legend.materials.map(material => material.opacity > group.max_faint * 2 / 3))
  strong = densities.count(density => range.low <= density <= range.high)
  faint = densities.count(density => legend.is_visible[density]) - strong
  faint > max(densities.size / 16, 2 * strong)
    and views.size >= 3 * groups_of(views, group.can_join).size
}

// Frames are drawn in any order, so each comes with its view's number.
type Numbered = List<(Int, Frame)>

fn draw(scan: Scan, views: [View], canvas: Canvas, way: Way) -> Drawing {
  var is_all_hidden = false
  var frames = match way {
    :runs => {
      var encoded = EncodedScan.read(scan)
      is_all_hidden = encoded.is_empty()
      draw_runs(edit encoded, views, canvas)
    }
    :streamed => draw_streamed(scan, views, canvas)
    :haze => draw_haze(scan, views, canvas)
  }

  frames.sort_by(frame => frame.0)
  var drawing = Drawing { frames: [], is_all_hidden }
  for (_, frame) in take frames { drawing.frames.push(frame) }
  drawing
}

fn draw_runs(edit encoded: EncodedScan, views: [View], canvas: Canvas) -> Numbered {
  // The scan is only transposed once: the frames that can do without that are drawn first.
  var frames: Numbered = []
  for axis in reverse Axis.all {
    numbers = List.filled_by(views.size, n => n).filter(n => views[n].axis == axis)
    if numbers.is_empty() { continue }
    encoded.prepare_for(axis)
    layers = layer.all_across(encoded, axis)
    frames.append(parallel.map(numbers, n => {
      palette = Palette(encoded.legend.materials, views[n])
      (n, frame_of(runs.sheared_image(layers, views[n], palette), views[n], canvas))
    }))
  }

  frames
}

fn draw_streamed(scan: Scan, views: [View], canvas: Canvas) -> Numbered {
  var frames: Numbered = []
  for numbers in groups_of(views, streamed.can_join) {
    sheared = streamed.sheared_images(scan, numbers.map(n => views[n]))
    frames.append(parallel.filled_by(numbers.size, i => {
      (numbers[i], frame_of(sheared[i], views[numbers[i]], canvas))
    }))
  }

  frames
}

fn draw_haze(scan: Scan, views: [View], canvas: Canvas) -> Numbered {
  var volume = Volume.read(scan), frames: Numbered = []
  (groups, core_count) = (groups_of(views, group.can_join), cores.count())
  for axis in reverse Axis.all {
    for batch in groups.filter(numbers => views[numbers[0]].axis == axis).chunks(core_count) {
      volume.prepare_for(axis)

      // The groups are cut into as few parts as give each core the same number.
      part_count = core_count / core_count.gcd(batch.size)
      drawn = parallel.map(batch, numbers => {
        together = Group(numbers.map(n => views[n]), scan.legend, scan.is_lit)
        images = haze.sheared_images(volume, together, part_count)
        parallel.filled_by(numbers.size, i => {
          (numbers[i], frame_of(images.patch(i), views[numbers[i]], canvas))
        })
      })

      for some_frames in take drawn { frames.append(some_frames) }
    }
  }

  frames
}

// Puts each view in a group that it can join, and returns the numbers of each group's views.
fn groups_of(views: [View], can_join: fn([View], View) -> Bool) -> List<List<Int>> {
  var members = List<List<View>>(), numbers = List<List<Int>>()

  // Views at the same slant go best together.
  for n in List.filled_by(views.size, n => n).sorted_by(n => views[n].ray_step()) {
    view = views[n]
    if members.find_last_where(group => can_join(group, view)) is some(at) {
      members[at].push(view)
      numbers[at].push(n)
    } else {
      members.push([view])
      numbers.push([n])
    }
  }

  numbers
}

fn frame_of(sheared: Patch, view: View, canvas: Canvas) -> Frame {
  var encoder = png.Encoder(canvas.width())
  warp.straighten(sheared, view, canvas, (start, row) => encoder.add_row(start, row))
  encoder.finish()
}

fn views_around(extent: Extent, first: Turn, tilt: Tilt, count: FrameCount) -> List<View> {
  // Whole turns are taken off first, or the steps would be lost when they're added to a huge angle.
  start = first.floor_mod(360.0)
  List.filled_by(count, i => View(extent, start + 360.0 * F64(i) / F64(count), tilt))
}
