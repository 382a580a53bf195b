// A course is one line of stitches, which here runs from the cut out to one side of the patch.
import ./mending { Side }
import ./pose { half_width, tugged }
import ./yarn { Wool }

// Enough to reach the side of the patch from wherever the cut is.
pub const stitches_per_course = 52

// `x` and `y` are the stitch's middle.
pub data Stitch { x: F64, y: F64, wool: Wool }

// `edge`, `y` and `height` are as they are at the cut. `rest_y` is where it lay before any tugging.
pub data Course { side: Side, edge: F64, y: F64, rest_y: F64, height: F64, wools: List<Wool> = [] }

// How far across the patch the course is, `along` stitches from the cut.
pub fn Course.x_at(self, along: F64) -> F64 { @edge + outward(@side) * along }
pub fn Course.y_at(self, along: F64) -> F64 { tugged(@rest_y, @y, @x_at(along)) }
pub fn Course.height_at(self, along: F64) -> F64 { tugged(1.0, @height, @x_at(along)) }

// How many of its stitches are inside the patch.
pub fn Course.length(self) -> Int {
  min(whole(half_width + 0.5 - @edge * outward(@side)), stitches_per_course)
}

pub fn outward(side: Side) -> F64 {
  if side == :left { -1.0 } else { 1.0 }
}

pub fn whole(x: F64) -> Int { x.round().to_int() else panic("a stitch is off the patch") }
