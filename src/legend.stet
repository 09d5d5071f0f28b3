// Numbers the materials of a scan's densities. Neighboring densities often look alike, above all in
// a 16-bit scan, so a view has far fewer paints to work out and to keep in the cache.
import ./raw { Range }
import ./transfer { Material }

pub type Legend {
  pub readonly materials: List<Material>,
  pub readonly numbers: List<u16>,      // Where each density's material is in that list.
  pub readonly is_visible: List<Bool>,  // One for each density.
  pub readonly visible: Range,          // All densities outside this are transparent.
}

// Takes the material of each density.
pub fn Legend.new(by_density: [Material]) -> Legend {
  // Only what the table makes wholly transparent is left out.
  claim result.is_visible.size == by_density.size
  claim every density, material in by_density {
    result.is_visible[density] == (material.opacity != 0)
  }

  var materials = List<Material>()
  numbers = by_density.map(material => {
    if not (materials.last() is some(last) and look_alike(last, material)) {
      materials.push(material)
    }

    u16(materials.size - 1)
  })

  Legend {
    materials,
    numbers,
    is_visible: by_density.map(material => material.opacity > 0),
    visible: range_where(by_density, material => material.opacity > 0),
  }
}

fn look_alike(a: Material, b: Material) -> Bool {
  a.opacity == b.opacity and (a.opacity == 0 or a.color == b.color)
}

pub fn Legend.material(self, density: u16) -> Material { @materials[@numbers[density]] }

// Returns the smallest range that has every density whose material's number passes the test.
pub fn Legend.range_of(self, passes: fn(u16) -> Bool) -> Range { range_where(@numbers, passes) }

fn range_where<T: Plain>(by_density: [T], passes: fn(T) -> Bool) -> Range {
  low = by_density.find_where(passes) else return Range { low: 1, high: 0 }
  Range { low: u16(low), high: u16(by_density.find_last_where(passes) else low) }
}
