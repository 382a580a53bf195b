// The canvas that shows the patch.
import browser
import ./advice
import ./frame { Frame }
import ./game
import ./gestures
import ./grip { Grip }
import ./loom { Loom }
import ./motion { Motion }
import ./needle
import ./picture
import ./pose { Pose }
import ./presses
import ./skeins { Skeins }

// A hidden tab gets no frames, so a long gap between two counts as this many milliseconds.
const longest_frame = 100.0

pub view Patch() {
  var pen: CanvasRenderingContext2D? = none
  var loom: Loom? = none
  var motion = Motion(Pose.uncut(game.mending.cut.rows.size))
  var last_frame: F64? = none

  // Only the first finger down moves the cloth.
  var pointer: Int? = none

  fn fit(canvas: HTMLCanvasElement) {
    width = (F64(canvas.client_width) * window.device_pixel_ratio).round()
    height = (F64(canvas.client_height) * window.device_pixel_ratio).round()
    if width < 1.0 or height < 1.0 { return }
    canvas.width = width
    canvas.height = height
    @pen = canvas.get_context("2d")
    @loom = Loom(Skeins(Frame.fitting(@motion.pose.left.size, width, height)))
    paint()
  }

  fn paint() {
    if @pen is some(pen) and edit @loom is some(loom) {
      picture.paint(pen, edit loom, game.scene, @motion.pose)
    }
  }

  // This stops once the cloth is still, so that an idle page does no work.
  task animate {
    restart on game.scene

    target = game.scene.pose()
    if Window.matches_media("(prefers-reduced-motion: reduce)") { @motion = Motion(target) }
    loop {
      now = await Window.next_frame()
      @motion.advance(target, min(now - (@last_frame else now), longest_frame) / 1000.0)
      @last_frame = now
      paint()
      if @motion.pose == target { break }
    }

    @last_frame = none
  }

  fn on_patch(event: PointerEvent) -> (F64, F64) {
    Frame.fitting(@motion.pose.left.size, event.width, event.height).to_patch(event.x, event.y)
  }

  fn press(event: PointerEvent) {
    if event.button != 0 or (@pointer is some(id) and id != event.id) { return }
    if not presses.may_grip(event) { return }
    @pointer = event.id
    (x, y) = on_patch(event)
    game.take_hold(Grip.at(@motion.pose, game.held, x, y))
  }

  fn drag(event: PointerEvent) {
    if @pointer != event.id { return }
    (x, y) = on_patch(event)
    gestures.drag_to(x, y)
  }

  fn release(event: PointerEvent, is_canceled: Bool) {
    if @pointer != event.id { return }
    @pointer = none
    if is_canceled { return game.take_hold(none) }
    gestures.let_go()
    Window.focus(needle.field_id)
  }

  <canvas
    role="img"
    aria-label={advice.description(game.mending)}
    class.gripped={@pointer is not none}
    on.pointerdown={press(event)}
    on.pointermove={drag(event)}
    on.pointerup={release(event, false)}
    on.pointercancel={release(event, true)}
    on.mount={ResizeObserver(_ => fit(element)).observe(element)}
  ></canvas>
}
