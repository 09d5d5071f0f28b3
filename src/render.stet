// Shear-warp rendering, from a block to its pictures.
import parallel
import ./block { Block }
import ./composite
import ./palette { Palette }
import ./picture { Patch }
import ./png { Frame }
import ./view { Canvas, Extent, Tilt, Turn, View }
import ./warp

pub fn draw(block: Block, view: View, canvas: Canvas) -> Frame {
  frame_of(
    composite.sheared_image(block, view, Palette(block.legend.materials, view)),
    view,
    canvas,
  )
}

fn frame_of(sheared: Patch, view: View, canvas: Canvas) -> Frame {
  var encoder = png.Encoder(canvas.width())
  warp.straighten(sheared, view, canvas, (start, row) => encoder.add_row(start, row))
  encoder.finish()
}

// An animated PNG numbers two chunks for each frame, and its numbers have to be below 2^31.
pub type FrameCount = Int where 1 <= it <= 1 << 30, "has to be from 1 to 2^30"

// Draws the block from evenly spaced angles around a full turn. The frames are all the same size.
pub fn turntable(edit block: Block, first: Turn, tilt: Tilt, count: FrameCount) -> List<Frame> {
  views = views_around(block.extent, first, tilt, count)
  var canvas = views[0].canvas()
  for view in views { canvas = canvas.union(view.canvas()) }

  // The block is only transposed once: the frames that can do without that are drawn first.
  var frames = parallel.map(views, view => {
    if block.is_ready_for(view.axis) { some(draw(block, view, canvas)) } else { none }
  })

  if frames.find_where(frame => frame is none) is some(waiting) {
    block.prepare_for(views[waiting].axis)
    frames.parallel_each((i, edit frame) => {
      if frame is none { frame = draw(block, views[i], canvas) }
    })
  }

  var finished = List<Frame>()
  for frame in take frames {
    finished.push(frame else panic("the second pass draws the rest"))
  }

  finished
}

fn views_around(extent: Extent, first: Turn, tilt: Tilt, count: FrameCount) -> List<View> {
  // Whole turns are taken off first, or the steps would be lost when they're added to a huge angle.
  start = first.floor_mod(360.0)
  List.filled_by(count, i => View(extent, start + 360.0 * F64(i) / F64(count), tilt))
}
