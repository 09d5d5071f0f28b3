import ./blend { Color }

// The pixels are in rows, from the top left.
pub data Picture { width: Size, height: Size, pixels: List<Color> }
  where pixels.size == width * height

pub const black: Color = [0; 3]
