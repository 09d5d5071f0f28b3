// Shear-warp rendering, from a block to its pictures.
import ./block { Block }
import ./composite
import ./palette { Palette }
import ./picture { Picture }
import ./view { Canvas, View }
import ./warp

pub fn draw(block: Block, view: View, canvas: Canvas) -> Picture {
  sheared = composite.sheared_image(block, view, Palette(block.materials, view))
  warp.straighten(sheared, view, canvas)
}
