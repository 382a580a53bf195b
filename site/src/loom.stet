// Draws the cloth. A patch has thousands of stitches, which is too many to draw in every frame. So
// each course is knitted once on a straight strip, and that's bent into place a piece at a time.
import browser
import ./course { Course, stitches_per_course }
import ./skeins { Skeins }
import ./yarn { Wool }

const stitches_per_piece = 5

type Strip { wools: List<Wool>, picture: OffscreenCanvas }

pub type Loom { pub readonly skeins: Skeins, strips: Map<Int, Strip> = Map() }

pub fn Loom.new(take skeins: Skeins) -> Loom { Loom { skeins } }

pub fn Loom.draw(edit self, pen: CanvasRenderingContext2D, courses: [Course]) {
  for number, course in courses {
    if @strips.get(number)?.wools != course.wools { @strips[number] = knit(@skeins, course) }
    for from in 0..course.length() by stitches_per_piece {
      to = min(from + stitches_per_piece, course.length())
      draw_piece(pen, @skeins, course, @strips[number].picture, F64(from), F64(to))
    }
  }

  pen.reset_transform()
}

// Each strip starts at the cut, so one for the left side is drawn in a mirror.
fn knit(skeins: Skeins, course: Course) -> Strip {
  width = skeins.frame.stitch_width
  picture = OffscreenCanvas((F64(stitches_per_course) * width).ceil(), skeins.cell_height)
  if picture.get_context("2d") is some(pen) {
    for count, wool in course.wools { skeins.stamp(pen, wool, (F64(count) + 0.5) * width) }
  }

  Strip { wools: course.wools, picture }
}

// Draws the part of a strip that's between `from` and `to` stitches from the cut.
fn draw_piece(
  pen: CanvasRenderingContext2D,
  skeins: Skeins,
  line: Course,
  strip: OffscreenCanvas,
  from: F64,
  to: F64,
) {
  frame = skeins.frame
  (x, y) = frame.to_canvas(line.x_at(from), line.y_at(from))
  (_, end_y) = frame.to_canvas(line.x_at(to), line.y_at(to))
  length = (to - from) * frame.stitch_width
  stretch = line.height_at((from + to) / 2.0)
  pen.set_transform(course.outward(line.side), (end_y - y) / length, 0, stretch, x, y)

  // Pieces overlap by a pixel, or a hairline would show between them.
  (width, height) = (length + 1.0, skeins.cell_height)
  pen.draw_image(
    strip,
    from * frame.stitch_width,
    0,
    width,
    height,
    0,
    -height / 2.0,
    width,
    height,
  )
}
