// The canvas that shows the patch.
import browser
import ./frame { Frame }
import ./mending { Mending }
import ./picture
import ./pose { Pose }
import ./skeins { Skeins }

pub view Patch(mending: Mending) {
  var canvas: HTMLCanvasElement? = none

  // The canvas's size, in the screen's own pixels.
  var size = (0.0, 0.0)

  fn attach(element: HTMLCanvasElement) {
    @canvas = element
    ResizeObserver(_ => {
      ratio = window.device_pixel_ratio
      @size =
        ((F64(element.client_width) * ratio).round(), (F64(element.client_height) * ratio).round())
    }).observe(element)
  }

  task paint {
    restart on @size, mending

    element = @canvas else return
    pen = element.get_context("2d") else return
    (width, height) = @size
    if width < 1.0 or height < 1.0 { return }
    element.width = width
    element.height = height
    skeins = Skeins(Frame.fitting(mending.cut.rows.size, width, height))
    picture.paint(pen, skeins, mending, Pose.at_rest(mending, none))
  }

  <canvas role="img" aria-label="The knitted patch" on.mount={attach(element)}></canvas>
}
