// A sheet with a picture of one stitch in each yarn and shade.
import browser
import math { tau }
import ./course { Stitch }
import ./frame { Frame }
import ./yarn { Shade, Wool, Yarn }

// A stitch's picture is larger than its place, since its point tucks into the stitch below.
const picture_width = 1.1
const picture_height = 1.5

// Stitches of this shape fit together with no holes.
const outline = [
  (-0.53, -0.75), (0.0, -0.55), (0.53, -0.75), (0.53, 0.35), (0.0, 0.75), (-0.53, 0.35),
]

pub type Skeins {
  sheet: OffscreenCanvas,
  pub readonly frame: Frame,
  cell_width: F64,
  pub readonly cell_height: F64,
}

pub fn Skeins.new(frame: Frame) -> Skeins {
  cell_width = (frame.stitch_width * picture_width).ceil() + 2.0
  cell_height = (frame.stitch_height * picture_height).ceil() + 2.0
  sheet = OffscreenCanvas(cell_width * F64(Yarn.all.size), cell_height * F64(Shade.all.size))
  if sheet.get_context("2d") is some(pen) {
    for yarn in Yarn.all {
      for shade in Shade.all {
        (x, y) = ((F64(Int(yarn)) + 0.5) * cell_width, (F64(Int(shade)) + 0.5) * cell_height)
        pen.set_transform(frame.stitch_width, 0, 0, frame.stitch_height, x, y)
        draw_stitch(pen, yarn, shade.light)
      }
    }
  }

  Skeins { sheet, frame, cell_width, cell_height }
}

// A knit stitch is a V of two plump legs, with shadow between them.
fn draw_stitch(pen: OffscreenCanvasRenderingContext2D, yarn: Yarn, light: F64) {
  pen.fill_style = yarn.color(light: 0.55)
  pen.begin_path()
  for (x, y) in outline { pen.line_to(x, y) }
  pen.fill()

  for lean in [-1.0, 1.0] {
    shine = pen.create_radial_gradient(lean * 0.27, -0.12, 0.05, lean * 0.25, 0, 0.75)
    shine.add_color_stop(0, yarn.color(light: light * 1.12))
    shine.add_color_stop(1, yarn.color(light: light * 0.8))
    pen.fill_style = shine
    pen.begin_path()
    pen.ellipse(lean * 0.245, 0, 0.225, 0.7, lean * 0.3, 0, tau)
    pen.fill()
  }
}

// Where a wool's picture is on the sheet.
fn Skeins.cell(self, wool: Wool) -> (F64, F64) {
  (F64(Int(wool.yarn)) * @cell_width, F64(Int(wool.shade)) * @cell_height)
}

// Puts a stitch on a strip that's one picture high.
pub fn Skeins.stamp(self, pen: OffscreenCanvasRenderingContext2D, wool: Wool, x: F64) {
  (left, top) = @cell(wool)
  (width, height) = (@cell_width, @cell_height)
  pen.draw_image(@sheet, left, top, width, height, x - width / 2.0, 0, width, height)
}

pub fn Skeins.knit(self, pen: CanvasRenderingContext2D, stitches: [Stitch]) {
  (width, height) = (@cell_width, @cell_height)
  for stitch in stitches {
    (left, top) = @cell(stitch.wool)
    (x, y) = @frame.to_canvas(stitch.x, stitch.y)
    pen.draw_image(
      @sheet,
      left,
      top,
      width,
      height,
      x - width / 2.0,
      y - height / 2.0,
      width,
      height,
    )
  }
}
