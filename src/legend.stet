// Numbers the materials of a scan's densities. Neighboring densities often look alike, above all in
// a 16-bit scan, so a view has far fewer paints to work out and to keep in the cache.
import ./raw { Range }
import ./transfer { Material }

pub type Legend {
  pub readonly materials: List<Material>,
  pub readonly numbers: List<u16>,      // Where each density's material is in that list.
  pub readonly is_visible: List<Bool>,  // One for each density.
  pub readonly visible: Range,          // All densities outside this are transparent.
}
  // Every density has a material, and only a transparent one is skipped, by either test.
  claim @is_visible.size == @numbers.size and @numbers.size <= 1 << 16
  claim @materials.size <= @numbers.size
  claim every density, number in @numbers {
    number < @materials.size and @is_visible[density] == (@materials[number].opacity != 0)
  }
  claim every density, is_visible in @is_visible { not is_visible or @visible.has(density) }

// Whether the table makes a density wholly transparent. So are those that the scan can't have.
pub spec fn Legend.hides(self, density: Int) -> Bool {
  not (0 <= density < @numbers.size) or @materials[@numbers[density]].opacity == 0
}

// Takes the material of each density.
pub fn Legend.new(by_density: [Material]) -> Legend {
  require by_density.size <= 1 << 16

  // Only what the table makes wholly transparent is left out.
  claim result.is_visible.size == by_density.size
  claim every density, material in by_density {
    result.is_visible[density] == (material.opacity != 0)
  }

  // Each density is painted with its own opacity, and with its own color unless it's transparent.
  claim is_numbering_of(by_density, result.numbers, result.materials)

  var materials = List<Material>(), numbers = List<u16>()
  for material in by_density {
    if not (materials.last() is some(last) and look_alike(last, material)) {
      materials.push(material)
    }

    numbers.push(u16(materials.size - 1))
  }

  Legend {
    materials,
    numbers,
    is_visible: by_density.map(material => material.opacity > 0),
    visible: range_where(by_density, material => material.opacity > 0),
  }
}

spec fn is_numbering_of(by_density: [Material], numbers: [u16], materials: [Material]) -> Bool {
  numbers.size == by_density.size and every density, wanted in by_density {
    numbers[density] < materials.size
      and materials[numbers[density]].opacity == wanted.opacity
      and (wanted.opacity == 0 or materials[numbers[density]].color == wanted.color)
  }
}

fn look_alike(a: Material, b: Material) -> Bool {
  a.opacity == b.opacity and (a.opacity == 0 or a.color == b.color)
}

// Takes a flag for each material, and returns the smallest range that has every flagged density.
pub fn Legend.range_of(self, is_wanted: [Bool]) -> Range {
  require is_wanted.size == @materials.size
  claim every density, number in @numbers { not is_wanted[number] or result.has(density) }

  range_where(@numbers, number => is_wanted[number])
}

fn range_where<T: Plain>(by_density: [T], passes: fn(T) -> Bool) -> Range {
  low = by_density.find_where(passes) else return Range { low: 1, high: 0 }
  Range { low: u16(low), high: u16(by_density.find_last_where(passes) else low) }
}
