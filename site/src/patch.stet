// The canvas that shows the patch.
import browser
import ./frame { Frame }
import ./game
import ./motion { Motion }
import ./picture
import ./pose { Pose }
import ./skeins { Skeins }

// A hidden tab gets no frames, so a long gap between two counts as this many milliseconds.
const longest_frame = 100.0

pub view Patch() {
  var pen: CanvasRenderingContext2D? = none
  var skeins: Skeins? = none
  var motion = Motion(Pose.uncut(game.mending.cut.rows.size))
  var last_frame: F64? = none

  fn fit(canvas: HTMLCanvasElement) {
    width = (F64(canvas.client_width) * window.device_pixel_ratio).round()
    height = (F64(canvas.client_height) * window.device_pixel_ratio).round()
    if width < 1.0 or height < 1.0 { return }
    canvas.width = width
    canvas.height = height
    @pen = canvas.get_context("2d")
    @skeins = Skeins(Frame.fitting(@motion.pose.left.size, width, height))
    paint()
  }

  fn paint() {
    if @pen is some(pen) and @skeins is some(skeins) {
      picture.paint(pen, skeins, game.scene, @motion.pose)
    }
  }

  // This stops once the cloth is still, so that an idle page does no work.
  task animate {
    restart on game.scene

    target = game.scene.pose()
    if Window.matches_media("(prefers-reduced-motion: reduce)") { @motion = Motion(target) }
    loop {
      now = await Window.next_frame()
      @motion.advance(target, min(now - (@last_frame else now), longest_frame) / 1000.0)
      @last_frame = now
      paint()
      if @motion.pose == target { break }
    }

    @last_frame = none
  }

  <canvas
    role="img"
    aria-label="The knitted patch"
    on.mount={ResizeObserver(_ => fit(element)).observe(element)}
  ></canvas>
}
