// Shear-warp rendering, from a block to its pictures.
import parallel
import ./blend
import ./dense
import ./stack { Scan }
import ./composite
import ./palette { Palette }
import ./picture { Patch }
import ./png { Frame }
import ./view { Axis, Canvas, Extent, Tilt, Turn, View }
import ./warp
import ./layer

// An animated PNG numbers two chunks for each frame, and its numbers have to be below 2^31.
pub type FrameCount = Int where 1 <= it <= 1 << 30, "has to be from 1 to 2^30"

pub data Drawing { frames: List<Frame>, is_all_hidden: Bool }

// Draws the block from evenly spaced angles around a full turn. The frames are all the same size.
pub fn turntable(scan: Scan, first: Turn, tilt: Tilt, count: FrameCount) -> Drawing {
  views = views_around(scan.extent(), first, tilt, count)
  var canvas = views[0].canvas()
  for view in views { canvas = canvas.union(view.canvas()) }

  draw(scan, views, canvas, quickest_method(scan, views)) catch e {
    // Slices are read out of order, but it's the first bad one that should be named.
    scan.check()
    fail e
  }
}

// The ways to blend the slices. They all give the same pixels.
type Method = by_runs | streamed

// Only `by_runs` notices that nothing is visible, so the others need a visible sample in the
// survey.
fn quickest_method(scan: Scan, views: [View]) -> Method {
  opacities = scan.survey().map(density => scan.legend.material(density).opacity)
  visible = opacities.count(opacity => opacity > 0)
  translucent = opacities.count(opacity => 0 < opacity < blend.unit / 16)

  // Runs are slow to make. They pay if they're few, or if most are soon hidden in each of many
  // views.
  if translucent > opacities.size / 8 or visible > opacities.size * views.size / 40 {
    :streamed
  } else {
    :by_runs
  }
}

fn draw(scan: Scan, views: [View], canvas: Canvas, method: Method) -> Drawing {
  var frames = List<(Int, Frame)>(), is_all_hidden = false
  match method {
    :by_runs => {
      var block = scan.block()
      is_all_hidden = block.is_empty()

      // The block is only transposed once: the frames that can do without that are drawn first.
      for axis in reverse Axis.all {
        numbers = numbers_where(views, view => view.axis == axis)
        if numbers.is_empty() { continue }
        block.prepare_for(axis)
        layers = layer.all_across(block, axis)
        frames.append(parallel.map(numbers, n => {
          sheared =
            composite.sheared_image(layers, views[n], Palette(scan.legend.materials, views[n]))
          (n, frame_of(sheared, views[n], canvas))
        }))
      }
    }
    :streamed => for numbers in groups_of(views, dense.can_join) {
      sheared = dense.sheared_images(scan, numbers.map(n => views[n]))
      frames.append(frames_of(sheared, numbers, views, canvas))
    }
  }

  frames.sort_by(frame => frame.0)
  var drawing = Drawing { frames: [], is_all_hidden }
  for (_, frame) in take frames { drawing.frames.push(frame) }
  drawing
}

fn numbers_where(views: [View], passes: fn(View) -> Bool) -> List<Int> {
  List.filled_by(views.size, n => n).filter(n => passes(views[n]))
}

// Puts each view in a group that it can join, and returns the numbers of each group's views.
fn groups_of(views: [View], can_join: fn([View], View) -> Bool) -> List<List<Int>> {
  var members = List<List<View>>(), numbers = List<List<Int>>()
  for n, view in views {
    if members.find_last_where(group => can_join(group, view)) is some(at) {
      members[at].push(view)
      numbers[at].push(n)
    } else {
      members.push([view])
      numbers.push([n])
    }
  }

  numbers
}

fn frames_of(
  sheared: [Patch],
  numbers: [Int],
  views: [View],
  canvas: Canvas,
) -> List<(Int, Frame)> {
  parallel.filled_by(
    numbers.size,
    i => (numbers[i], frame_of(sheared[i], views[numbers[i]], canvas)),
  )
}

fn frame_of(sheared: Patch, view: View, canvas: Canvas) -> Frame {
  var encoder = png.Encoder(canvas.width())
  warp.straighten(sheared, view, canvas, (start, row) => encoder.add_row(start, row))
  encoder.finish()
}

fn views_around(extent: Extent, first: Turn, tilt: Tilt, count: FrameCount) -> List<View> {
  // Whole turns are taken off first, or the steps would be lost when they're added to a huge angle.
  start = first.floor_mod(360.0)
  List.filled_by(count, i => View(extent, start + 360.0 * F64(i) / F64(count), tilt))
}
