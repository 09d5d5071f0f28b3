// The plain version of `cover`. It holds the whole block, and walks each column of each face along
// the directions of `draw`'s own view.
import sim
import ./fixtures { Grid }
import ./probe { Reading }
import ./relief { Face }
import ./transfer
import ./view { Extent, Tilt, Turn, View }

// A block, with the text of its table and the density of its rock.
pub data Find { grid: Grid, lookup: Text, rock: u16 }

// Makes a ragged lump with air around it. Its bone may be less dense than its rock, or missing.
pub fn any_find() -> Find {
  var extent: Extent = [1 + Sim.below(6), 1 + Sim.below(6), 1 + Sim.below(6)]
  if Sim.below(8) == 0 {
    for k in 0..2 { extent[k] += sim.one_of([0, 63, 70]) }
  }

  scale = sim.one_of([1, 300])
  bone = scale * (1 + Sim.below(3))
  lookup = "{bone - 1} 0\n{bone} {sim.one_of(["1", "0.01"])}\n{bone + 1} 0\n"
  gaps = List.filled_by(6, n => Sim.below(1 + extent[n / 2] / 3))
  rarity = sim.one_of([2, 10, 50])
  grid = Grid.filled_by(extent, transfer.parse(lookup).materials(u16(4 * scale)), at => {
    for k in 0..3 {
      if not (gaps[2 * k] <= at[k] < extent[k] - gaps[2 * k + 1]) { return 0 }
    }

    u16(if Sim.below(rarity) == 0 { bone } else { scale * sim.one_of([0, 2, 4, 4]) })
  })

  Find { grid, lookup, rock: u16(scale * sim.one_of([2, 2, 3, 4, 0, 5])) }
}

pub fn Find.is_bone(self, density: u16) -> Bool { @grid.materials[density].opacity > 0 }
pub fn Find.is_block(self, density: u16) -> Bool { @is_bone(density) or density >= @rock }

pub table angles(face: Face) -> (Turn, Tilt) {
  :front  => (0.0, 0.0)
  :right  => (90.0, 0.0)
  :back   => (180.0, 0.0)
  :left   => (270.0, 0.0)
  :top    => (0.0, 90.0)
  :bottom => (0.0, -90.0)
}

// A pixel of a face, and the depths of the first block sample and the first bone behind it.
pub data Column { x: Int, y: Int, block: Int?, bone: Int? }

pub fn Column.reading(self) -> Reading {
  block = @block else return :all_air
  bone = @bone else return :boneless
  :cover(bone - block)
}

// Lists a face's columns in rows, from the top left.
pub fn Find.columns(self, face: Face) -> List<Column> {
  angle = View(@grid.extent, angles(face).0, angles(face).1)
  canvas = angle.canvas()
  List.filled_by(canvas.width() * canvas.height(), n => {
    (x, y) = (n % canvas.width(), n / canvas.width())
    densities = List.filled_by(angle.slice_count(), depth => {
      var at = [0; 3]
      for k in 0..3 {
        at[k] = @grid.extent[k] / 2
          + (canvas.left + x) * angle.right.component(k).to_int_clamped(-1, 1)
          + (canvas.top + y) * angle.down.component(k).to_int_clamped(-1, 1)
      }

      at[angle.axis.index] = angle.slice_from_front(depth)
      @grid.density(at) else panic("a view along an axis has no margin")
    })

    block = densities.find_where(density => @is_block(density))
    Column { x, y, block, bone: densities.find_where(density => @is_bone(density)) }
  })
}
