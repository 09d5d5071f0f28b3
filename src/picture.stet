import ./blend { Color }

// The pixels are in rows, from the top left.
pub data Picture { width: Size, height: Size, pixels: List<Color> }
  where pixels.size == width * height

pub const black: Color = [0; 3]

// A color in one word, with red in the lowest byte and nothing in the highest. Black is 0.
pub type Rgb = u32

pub inline fn rgb_of(color: Color) -> Rgb {
  u32(color[0]) | (u32(color[1]) << 8) | (u32(color[2]) << 16)
}
