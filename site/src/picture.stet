// Paints the patch, from the back to the front.
import browser
import ./cloth
import ./frame { Frame }
import ./mending { Mending }
import ./pose { Pose }
import ./scar
import ./skeins { Skeins }
import ./threads { Thread }

pub fn paint(pen: CanvasRenderingContext2D, skeins: Skeins, mending: Mending, pose: Pose) {
  frame = skeins.frame
  pen.clear_rect(0, 0, pen.canvas.width, pen.canvas.height)
  for strand in threads.strands(mending, pose, none) { draw_thread(pen, frame, strand, 0.22) }
  for end in threads.frayed_ends(mending, pose) { draw_thread(pen, frame, end, 0.42) }
  skeins.knit(pen, scar.stitches(mending, pose))
  skeins.knit(pen, cloth.stitches(mending, pose))
}

// `thickness` is in stitches. Lighter dashes over the line make it look twisted.
fn draw_thread(pen: CanvasRenderingContext2D, frame: Frame, thread: Thread, thickness: F64) {
  (from_x, from_y) = frame.to_canvas(thread.from.x, thread.from.y)
  (first_x, first_y) = frame.to_canvas(thread.bends.0.x, thread.bends.0.y)
  (second_x, second_y) = frame.to_canvas(thread.bends.1.x, thread.bends.1.y)
  (to_x, to_y) = frame.to_canvas(thread.to.x, thread.to.y)
  pen.begin_path()
  pen.move_to(from_x, from_y)
  pen.bezier_curve_to(first_x, first_y, second_x, second_y, to_x, to_y)

  width = max(thickness * frame.stitch_width, 1.2)
  pen.line_cap = :round
  pen.line_width = width
  pen.stroke_style = thread.yarn.color()
  pen.stroke()

  pen.save()
  pen.set_line_dash([width * 0.8, width * 1.6])
  pen.line_width = width * 0.7
  pen.stroke_style = thread.yarn.color(light: 1.45)
  pen.stroke()
  pen.restore()
}
