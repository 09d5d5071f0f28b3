import ./blend { Color }

// A color in one word, with red in the lowest byte and nothing in the highest.
pub type Rgb = u32
pub const black: Rgb = 0

pub inline fn rgb_of(color: Color) -> Rgb {
  u32(color[0]) | (u32(color[1]) << 8) | (u32(color[2]) << 16)
}

// Returns how a pixel with these sums looks against black.
pub inline fn rgb_of_sums(red: u32, green: u32, blue: u32) -> Rgb {
  blend.narrow_channel_of(red)
    | (blend.narrow_channel_of(green) << 8)
    | (blend.narrow_channel_of(blue) << 16)
}

// A rectangle of an image that's black everywhere else. The pixels are in rows, from the top left.
pub data Patch {
  left: Int = 0,
  top: Int = 0,
  width: Size,
  height: Size,
  pixels: List<Rgb>,
  is_transposed: Bool = false,  // Whether the image has its rows and columns swapped.
} where pixels.size == width * height

pub inline fn Patch.at(self, x: Int, y: Int) -> Rgb {
  (column, row) = (x - @left, y - @top)
  if 0 <= column < @width and 0 <= row < @height { @pixels[row * @width + column] } else { black }
}
