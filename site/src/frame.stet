// How the patch is fitted to the canvas.
import ./cloth
import ./pose { half_width }

// A stitch can be this much taller or shorter than it's wide, to make better use of the space.
const flattest_stitch = 0.88
const tallest_stitch = 1.25
const margin = 1.5

// `x` and `y` are where the patch's origin is on the canvas.
pub data Frame { x: F64, y: F64, stitch_width: F64, stitch_height: F64 }

pub fn Frame.fitting(rows: Size, width: F64, height: F64) -> Frame {
  (top, bottom) = cloth.extent(rows)
  widest = width / (2.0 * (half_width + margin))
  tallest = height / (bottom - top + 2.0 * margin)
  stitch_width = min(widest, tallest / flattest_stitch)
  stitch_height = min(tallest, stitch_width * tallest_stitch)
  Frame {
    x: width / 2.0,
    y: height / 2.0 - (top + bottom) / 2.0 * stitch_height,
    stitch_width,
    stitch_height,
  }
}

pub fn Frame.to_canvas(self, x: F64, y: F64) -> (F64, F64) {
  (@x + x * @stitch_width, @y + y * @stitch_height)
}

pub fn Frame.to_patch(self, x: F64, y: F64) -> (F64, F64) {
  ((x - @x) / @stitch_width, (y - @y) / @stitch_height)
}
