// Views that are blended together, so that each sample is only looked up once for all of them. A
// faint paint's levels fit in 15 bits, so one vector holds all that they need of it: four lanes for
// its paint at each slant, and one for its shade in each view. A turntable's views come in pairs of
// one slant.
import ./blend { Paint, opacity }
import ./legend { Legend }
import ./light { full_brightness }
import ./palette
import ./raw { Range }
import ./view { Axis, Placement, View }
import ./volume

pub const lane_count = 32
pub type Lanes = [u16; lane_count]
pub const max_faint = (1 << 15) - 1

// Any more views would push their rows out of the cache.
const max_members = 9

// Colors are doubled and shades are scaled by this, so the high half of their product is the shaded
// color.
pub const shade_scale = (1 << 15) / full_brightness

// Shades go in the upper half of the lanes.
pub const shade_lanes = lane_count / 2
pub type Shades = [u16; shade_lanes]

// A group's views need the same slices, in the same order.
pub fn can_join(views: [View], view: View) -> Bool {
  index = view.axis.index
  views.size < max_members
    and views[0].axis == view.axis
    and views[0].runs_down(index) == view.runs_down(index)
    and 4 * ray_steps(views + [view]).size + views.size + 1 <= lane_count
}

fn ray_steps(views: [View]) -> List<F64> {
  var steps = List<F64>()
  for view in views { steps.push_unique(view.ray_step()) }
  steps
}

// One view, whose sheared image has its rows the way that a volume's lines run.
pub data Member {
  width: Size,
  height: Size,
  placements: List<Placement>,
  slant: Int where 0 <= it < lane_count / 4,
  shade_lane: Int where 0 <= it < lane_count,
}

// These tables have room for any u16, so that an index needs no check.
pub const table_size = 1 << 16

pub data Group {
  axis: Axis,
  members: List<Member>,
  is_lit: Bool,
  visible: Range,
  numbers: List<u16>,                // By density.
  paints: List<Lanes>,               // By material.
  shades: List<Shades>,              // By facing.
  strong: Range,                     // The densities that may be too opaque for the lanes.
  strong_paints: List<List<Paint>>,  // By slant, and then by material.
}

pub fn Group.new(views: [View], legend: Legend, is_lit: Bool) -> Group {
  (axis, steps) = (views[0].axis, ray_steps(views))
  (along, stacked) = volume.directions(axis)
  members = List.filled_by(views.size, n => Member {
    width: views[n].shear(along).size(),
    height: views[n].shear(stacked).size(),
    placements: views[n].placements_by(along, stacked),
    slant: steps.find(views[n].ray_step()) else panic("each view's step is listed"),
    shade_lane: lane_count - 1 - n,
  })

  strong_paints = steps.map(step => palette.paints_of(legend.materials, step))
  var paints = List<Lanes>.filled(table_size, [0; lane_count])
  var is_strong = List.filled(legend.materials.size, false)
  for slant, by_material in strong_paints {
    for number, paint in by_material {
      if paint[opacity] > max_faint {
        is_strong[number] = true
      } else {
        for c in 0..4 {
          paints[number][4 * slant + c] = u16(if c == opacity { paint[c] } else { 2 * paint[c] })
        }
      }
    }
  }

  var shades = List<Shades>.filled(table_size, [0; shade_lanes])
  for n, view in views {
    for facing, brightness in light.brightnesses(view) {
      shades[facing][members[n].shade_lane - shade_lanes] = u16(brightness * shade_scale)
    }
  }

  var numbers = legend.numbers
  numbers.grow_to(table_size, 0)
  (visible, strong) = (legend.visible, legend.range_of(is_strong))
  Group { axis, members, is_lit, visible, numbers, paints, shades, strong, strong_paints }
}
