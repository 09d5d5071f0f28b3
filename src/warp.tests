import sim
import ./blend { Color }
import ./fixtures { Picture }
import ./view { Tilt, Turn }

// The plain version mixes four pixels for each of the picture's, whether or not they're black.
fn plain_straighten(sheared: Patch, view: View, canvas: Canvas) -> Picture {
  (along, stacked) = (view.warp(view.axis.along), view.warp(view.axis.stacked))
  (width, height) = (canvas.width(), canvas.height())
  pixels = List.filled_by(width * height, i => {
    (x, y) = (canvas.left + i % width, canvas.top + i / width)
    plain_interpolate(sheared, position(along, x, y), position(stacked, x, y))
  })

  Picture { width, height, pixels }
}

fn plain_interpolate(image: Patch, u: Int, v: Int) -> Color {
  (x, y) = (u >> fraction_bits, v >> fraction_bits)
  (right, lower) = ((u >> (fraction_bits - 8)) & 255, (v >> (fraction_bits - 8)) & 255)
  corners = List.filled_by(4, n => fixtures.color_of(image.at(x + n % 2, y + n / 2)))
  var color = fixtures.black
  for k in 0..3 {
    above = corners[0][k] * (256 - right) + corners[1][k] * right
    below = corners[2][k] * (256 - right) + corners[3][k] * right
    color[k] = u8((above * (256 - lower) + below * lower + (1 << 15)) >> 16)
  }

  color
}

test "skipping black changes no pixel" (turn: Turn, tilt: Tilt) {
  view = View([sim.one_of([9, 50, 150]), 24, 20], turn, tilt)
  width = Sim.below(view.shear(view.axis.along).size() + 1)
  height = Sim.below(view.shear(view.axis.stacked).size() + 1)
  rarity = sim.one_of([1, 30, 400])
  pixels = List.filled_by(width * height, _ => {
    if Sim.below(rarity) == 0 { u32(Sim.below(1 << 24)) } else { picture.black }
  })

  sheared = Patch { left: Sim.below(9), top: Sim.below(9), width, height, pixels }
  expect fixtures.straightened(sheared, view, view.canvas())
    == plain_straighten(sheared, view, view.canvas())
}
