// The rows of one view's sheared image that a group is still blending, and those that are finished.
import ../blend { full, opacity }
import ../model { Channel }
import ../picture { Patch, Rgb }
import ../raw { Words, segment_size, lanes }

// A segment of pixels. Each of their four sums has a vector for the even pixels and one for the
// odd.
pub type Sums = [[Words; 2]; 4]
const empty: Sums = [[[0; lanes]; 2]; 4]

pub inline fn sum_at(row: [Sums], x: Size, channel: Size) -> edit u32 {
  row[x / segment_size][channel][x % 2][x % segment_size / 2]
}

// No pixel is more than wholly opaque, and none has more color than opacity. So no sum can wrap.
pub spec fn is_proper(segment: Sums) -> Bool {
  every side in 0..2 {
    every k in 0..lanes {
      every c in 0..4 { segment[c][side][k] <= segment[opacity][side][k] <= full }
    }
  }
}

pub spec fn are_proper(row: [Sums]) -> Bool {
  every segment in row { is_proper(segment) }
}

pub spec fn sum_in(segment: Sums, x: Int, c: Channel) -> Int {
  require x >= 0

  segment[c][x % 2][x % segment_size / 2]
}

// A finished row, without the black at its ends.
pub type Row { start: Size, pixels: List<Rgb> }

// Covers the rows in `top..bottom`. Those that are unfinished take turns in a ring.
pub type Rows {
  pub readonly top: Int,
  pub readonly bottom: Int,
  segments: Size,
  room: Size,
  ring: List<Sums>,
  next: Int,  // The first unfinished row.
}

pub spec fn Rows.are_proper(self) -> Bool { are_proper(@ring) }

// At most `room` rows can be unfinished at once.
pub fn Rows.new(width: Size, top: Int, bottom: Int, room: Size) -> Rows {
  claim result.are_proper()

  segments = width.ceil_div(segment_size) + 1  // A line's last segment may overhang.
  ring = List.filled(min(room, bottom - top) * segments, empty)
  Rows { top, bottom, segments, room, ring, next: top }
}

pub inline fn Rows.row(self, number: Int) -> edit [Sums] {
  require 0 <= number - @next < @room

  @ring.chunk((number - @top) % @room, @segments)
}

pub fn Rows.finish_above(edit self, end: Int, finish: fn([Sums])) {
  proved require @are_proper()
  claim @are_proper()

  while @next < min(end, @bottom) {
    edit row = @row(@next)
    finish(row)
    row.fill(empty)
    @next += 1
  }
}

pub fn Row.of(row: [Sums]) -> Row {
  var colors = List.filled(row.size * segment_size, picture.black)
  color(row, edit colors)
  start = colors.find_where(rgb => rgb != picture.black) else 0
  last = colors.find_last_where(rgb => rgb != picture.black) else -1
  Row { start, pixels: copy colors[start..last + 1] }
}

simd fn color(row: [Sums], edit colors: [Rgb]) {
  for s, sums in row {
    edit segment = colors.chunk(s, segment_size)
    var words = [[picture.black; lanes]; 2]
    for side in 0..2 {
      for k in 0..lanes {
        words[side][k] = picture.rgb_of_sums(sums[0][side][k], sums[1][side][k], sums[2][side][k])
      }
    }

    for k in 0..segment_size { segment[k] = words[k % 2][k / 2] }
  }
}

// Joins the finished parts of an image, from its top.
pub fn patch_of(parts: [[Row]], is_transposed: Bool) -> Patch {
  width = parts.flat_map(part => part.map(row => row.start + row.pixels.size)).max() else 0
  height = parts.sum(part => part.size)
  var pixels = List.filled(width * height, picture.black), y = 0
  for part in parts {
    for row in part {
      pixels[y * width + row.start..][..row.pixels.size].copy_from(row.pixels)
      y += 1
    }
  }

  Patch { width, height, pixels, is_transposed }
}
