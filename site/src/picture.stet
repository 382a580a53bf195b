// Paints the patch, from the back to the front.
import browser
import math { tau }
import ./cloth
import ./frame { Frame }
import ./loom { Loom }
import ./pose { Place, Pose, slot_outline, slot_rise, slot_tuck }
import ./scar
import ./scene { Scene }
import ./threads { Thread }
import ./yarn { Yarn }

pub fn paint(pen: CanvasRenderingContext2D, edit loom: Loom, scene: Scene, pose: Pose) {
  frame = loom.skeins.frame
  Scene { mending, held, draft, .. } = scene
  pen.clear_rect(0, 0, pen.canvas.width, pen.canvas.height)
  if held is some(pair) {
    draw_slot(pen, frame, pose.left[pair.left], pose.right[pair.right])
  }

  for strand in threads.strands(mending, pose, held) { draw_thread(pen, frame, strand, 0.26) }
  for end in threads.frayed_ends(mending, pose, held) { draw_thread(pen, frame, end, 0.42) }

  loom.skeins.knit(pen, scar.stitches(mending, pose))
  loom.draw(pen, cloth.courses(mending, pose, held))
  for cross in threads.cross_stitches(mending, pose) { draw_thread(pen, frame, cross, 0.34) }

  pair = held else return
  (left, right) = (pose.left[pair.left], pose.right[pair.right])
  loom.skeins.knit(pen, scar.loose_letters(left, right, draft))
  if draft.is_empty() { draw_needle(pen, frame, (left + right) / 2.0) }
}

// A band across the cut, where the held pair's letters go.
fn draw_slot(pen: CanvasRenderingContext2D, frame: Frame, left: Place, right: Place) {
  pen.save()
  pen.set_transform(frame.stitch_width, 0, 0, frame.stitch_height, frame.x, frame.y)
  pen.begin_path()
  pen.move_to(left.x - slot_tuck, left.y - slot_rise)
  pen.line_to(right.x + slot_tuck, right.y - slot_rise)
  pen.line_to(right.x + slot_tuck, right.y + slot_rise)
  pen.line_to(left.x - slot_tuck, left.y + slot_rise)
  pen.fill_style = Yarn.blush.color(opacity: 0.35)
  pen.fill()
  pen.set_line_dash([0.7, 0.6])
  pen.line_width = slot_outline
  pen.stroke_style = Yarn.pearl.color()
  pen.stroke()
  pen.restore()
}

// A darning needle, which stands in the slot until a letter is typed.
fn draw_needle(pen: CanvasRenderingContext2D, frame: Frame, at: Place) {
  (x, y) = frame.to_canvas(at.x, at.y)
  pen.save()
  pen.set_transform(frame.stitch_width, 0, 0, frame.stitch_width, x, y)
  pen.rotate(0.75)
  steel = pen.create_linear_gradient(-0.5, 0, 0.5, 0)
  steel.add_color_stop(0, "#ffffff")
  steel.add_color_stop(1, "#8791a0")
  pen.fill_style = steel
  pen.begin_path()
  pen.move_to(0, 5)
  pen.bezier_curve_to(-0.45, 2, -0.3, -1, -0.55, -4)
  pen.bezier_curve_to(-0.6, -5.6, 0.6, -5.6, 0.55, -4)
  pen.bezier_curve_to(0.3, -1, 0.45, 2, 0, 5)
  pen.move_to(0.2, -3.8)
  pen.ellipse(0, -3.8, 0.2, 0.8, 0, 0, tau)
  pen.fill(fill_rule: :evenodd)
  pen.restore()
}

// `thickness` is in stitches. Lighter dashes over the line make it look twisted.
fn draw_thread(pen: CanvasRenderingContext2D, frame: Frame, thread: Thread, thickness: F64) {
  (from_x, from_y) = frame.to_canvas(thread.from.x, thread.from.y)
  (first_x, first_y) = frame.to_canvas(thread.bends.0.x, thread.bends.0.y)
  (second_x, second_y) = frame.to_canvas(thread.bends.1.x, thread.bends.1.y)
  (to_x, to_y) = frame.to_canvas(thread.to.x, thread.to.y)
  pen.begin_path()
  pen.move_to(from_x, from_y)
  pen.bezier_curve_to(first_x, first_y, second_x, second_y, to_x, to_y)

  emphasis = thread.emphasis
  width = max(thickness * frame.stitch_width, 1.2) * emphasis.width
  pen.line_cap = :round
  pen.line_width = width
  pen.stroke_style = thread.yarn.color(light: 1.15 * emphasis.light, opacity: emphasis.opacity)
  pen.stroke()

  pen.save()
  pen.set_line_dash([width * 0.8, width * 1.6])
  pen.line_width = width * 0.7
  pen.stroke_style = thread.yarn.color(light: 1.7 * emphasis.light, opacity: emphasis.opacity)
  pen.stroke()
  pen.restore()
}
