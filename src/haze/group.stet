// Views that are blended together, so that each sample is only looked up once for all of them. A
// faint paint's levels fit in 15 bits, so one vector holds all that they need of it: four lanes for
// its paint at each slant, and one for its shade in each view. A turntable's views come in pairs of
// one slant.
import ../blend { Paint, opacity }
import ../legend { Legend }
import ../light { full_brightness }
import ../model
import ../painting
import ../raw { Range, table_size }
import ../view { Axis, Placement, View }
import ./volume

pub const lane_count = 32
pub type Lanes = [u16; lane_count]
pub const max_faint = (1 << 15) - 1

// Any more views would push their rows out of the cache.
const max_members = 9

// Colors are doubled and shades are scaled by this, so the high half of their product is the shaded
// color.
pub const shade_scale = (1 << 15) / full_brightness

// Shades go in the upper half of the lanes.
pub const shade_lanes = lane_count / 2
pub type ShadeLanes = [u16; shade_lanes]

// A group's views need the same slices, in the same order.
pub fn can_join(views: [View], view: View) -> Bool {
  index = view.axis.index
  views.size < max_members
    and views[0].axis == view.axis
    and views[0].runs_down(index) == view.runs_down(index)
    and 4 * ray_steps(views + [view]).size + views.size + 1 <= lane_count
}

fn ray_steps(views: [View]) -> List<F64> {
  var steps = List<F64>()
  for view in views { steps.push_unique(view.ray_step()) }
  steps
}

// One view, whose sheared image has its rows the way that a volume's lines run.
pub data Member {
  width: Size,
  height: Size,
  placements: List<Placement>,
  slant: Int where 0 <= it < lane_count / 4,
  shade_lane: Int where 0 <= it < lane_count,
}

pub type Group {
  pub readonly axis: Axis,
  pub readonly members: List<Member>,
  pub readonly is_lit: Bool,
  pub readonly visible: Range,
  pub readonly numbers: List<u16>,                // By density.
  pub readonly paints: List<Lanes>,               // By material.
  pub readonly shades: List<ShadeLanes>,          // By facing.
  pub readonly strong: Range,                     // Densities that may be too opaque for the lanes.
  pub readonly strong_paints: List<List<Paint>>,  // By slant, and then by material.
}
  claim @numbers.size == table_size and @paints.size == table_size and @shades.size == table_size
  // No lane holds both a paint and a shade.
  claim 4 * @strong_paints.size + @members.size <= lane_count and @members.size <= shade_lanes
  claim every member in @members { @has(member) }
  claim are_packed(@paints, @strong_paints) and are_scaled(@shades, @members.size)
  // A density that's skipped has no paint, and one that's left to the lanes fits in them.
  claim every slant in 0..@strong_paints.size {
    every density in 0..table_size {
      is_classed_by(@visible, @strong, density, @paint(slant, density))
    }
  }

pub spec fn Group.has(self, member: Member) -> Bool {
  member.slant < @strong_paints.size and member.shade_lane >= lane_count - @members.size
}

pub spec fn Group.paint(self, slant: Int, density: Int) -> Paint {
  paint_in(@strong_paints, slant, @numbers.get(density) else 0)
}

pub spec fn Group.brightness(self, member: Member, facing: u16) -> Int {
  (@shades[facing].get(member.shade_lane - shade_lanes) else 0) / shade_scale
}

spec fn paint_in(by_slant: [List<Paint>], slant: Int, number: Int) -> Paint {
  if 0 <= slant < by_slant.size and 0 <= number < by_slant[slant].size {
    by_slant[slant][number]
  } else {
    blend.clear
  }
}

spec fn is_classed_by(visible: Range, strong: Range, density: Int, paint: Paint) -> Bool {
  blend.is_proper(paint)
    and (visible.has(density) or paint == blend.clear)
    and (strong.has(density) or paint[opacity] <= max_faint)
}

// What a lane holds of a paint.
pub spec fn packed(paint: Paint, c: model.Channel) -> Int {
  if paint[opacity] > max_faint { 0 } else if c == opacity { paint[c] } else { 2 * paint[c] }
}

spec fn are_packed(paints: [Lanes], by_slant: [List<Paint>]) -> Bool {
  every number in 0..paints.size {
    every lane in 0..lane_count {
      paints[number][lane] == packed(paint_in(by_slant, lane / 4, number), lane % 4)
    }
  }
}

// The last `count` lanes each have a brightness, and the rest have nothing.
spec fn are_scaled(shades: [ShadeLanes], count: Int) -> Bool {
  every facing in 0..shades.size {
    every lane in 0..shade_lanes {
      shades[facing][lane] % shade_scale == 0
        and shades[facing][lane]
          <= if lane < shade_lanes - count { 0 } else { full_brightness * shade_scale }
    }
  }
}

pub fn Group.new(views: [View], legend: Legend, is_lit: Bool) -> Group {
  require views.size <= max_members
  claim result.members.size == views.size
  claim every n, view in views {
    every density, number in legend.numbers {
      painting.is_paint_of(
        legend.materials[number],
        view.ray_step(),
        result.paint(result.members[n].slant, density),
      )
    }
  }

  (axis, steps) = (views[0].axis, ray_steps(views))
  if 4 * steps.size + views.size > lane_count { panic("a view only joins a group that has room") }
  (along, stacked) = volume.directions(axis)
  members = List.filled_by(views.size, n => Member {
    width: views[n].shear(along).size(),
    height: views[n].shear(stacked).size(),
    placements: views[n].placements_by(along, stacked),
    slant: steps.find(views[n].ray_step()) else panic("each view's step is listed"),
    shade_lane: lane_count - 1 - n,
  })

  // A density that the scan can't have gets the first spare number, whose lanes are clear.
  numbers = List.filled_by(
    table_size,
    density => legend.numbers.get(density) else u16(legend.materials.size),
  )

  strong_paints = steps.map(step => painting.paints_of(legend.materials, step))
  is_strong = List.filled_by(legend.materials.size, number => {
    strong_paints.any(paints => paints[number][opacity] > max_faint)
  })

  (paints, shades) = (lanes_of(strong_paints), shades_of(views))
  (visible, strong) = (legend.visible, legend.range_of(is_strong))
  Group { axis, members, is_lit, visible, numbers, paints, shades, strong, strong_paints }
}

fn lanes_of(by_slant: [List<Paint>]) -> List<Lanes> {
  // There's room for every paint, whatever the table.
  proved require by_slant.size <= lane_count / 4
  proved require every by_material in by_slant { by_material.size <= table_size }
  proved require every by_material in by_slant {
    every paint in by_material { blend.is_proper(paint) }
  }

  claim never panics
  claim result.size == table_size and are_packed(result, by_slant)

  var paints = List<Lanes>.filled(table_size, [0; lane_count])
  for slant, by_material in by_slant {
    for number, paint in by_material {
      // The paints so far are packed, and all the other lanes are clear.
      invariant every other in 0..table_size {
        every lane in 0..lane_count {
          paints[other][lane]
            == if lane / 4 < slant + Int(other < number) {
              packed(paint_in(by_slant, lane / 4, other), lane % 4)
            } else {
              0
            }
        }
      }

      if paint[opacity] > max_faint { continue }
      for c in 0..4 {
        paints[number][4 * slant + c] = u16(if c == opacity { paint[c] } else { 2 * paint[c] })
      }
    }
  }

  paints
}

fn shades_of(views: [View]) -> List<ShadeLanes> {
  claim result.size == table_size and are_scaled(result, views.size)

  var shades = List<ShadeLanes>.filled(table_size, [0; shade_lanes])
  for n, view in views {
    for facing, brightness in light.brightnesses(view) {
      shades[facing][shade_lanes - 1 - n] = u16(brightness * shade_scale)
    }
  }

  shades
}
