import test_tabs { BrowserTab, TestColor, css, wait }
import ./helpers { open_practice, sew, sew_finest }

with test_tabs

const canvas = css("canvas")

// Where a point of the practice patch, in stitches, is on the canvas.
fn on_canvas(tab: BrowserTab, x: F64, y: F64) -> (F64, F64) {
  box = tab.bounding_box(canvas)
  Frame.fitting(4, box.width, box.height).to_canvas(x, y)
}

// The color of the left leg of the stitch at this point.
fn color_of(tab: BrowserTab, x: F64, y: F64) -> Text {
  (left, top) = on_canvas(tab, x - 0.25, y)
  TestColor { r, g, b, a } = tab.color_at(canvas, left, top)
  if a < 200 { return "hole" }
  if min(min(r, g), b) > 215 { return "pearl" }
  if r > 215 and g > 160 and b < 110 { return "marigold" }
  if r > 140 and g > 90 and (g - b).abs() < 15 and r > g + 35 { "blush" } else { "other" }
}

// The middle course of a letter whose middle is at this point.
fn across_letter(tab: BrowserTab, x: F64, y: F64) -> Text {
  [-2.0, -1.0, 0.0, 1.0, 2.0]
    .map(offset => if color_of(tab, x + offset, y) == "pearl" { "#" } else { "." })
    .join("")
}

test "typed letters hang in the cut, and sewing knits the scar around them" {
  tab = open_practice()
  tab.set_frame_rate(10)
  tab.press("h")
  wait(2s)
  expect across_letter(tab, 0.0, 0.0) == "#####" and across_letter(tab, 0.0, -2.0) == "#...#"

  for key in ["backspace", "d", "enter"] { tab.press(key) }
  wait(2s)
  expect across_letter(tab, 0.0, 0.0) == "#...#" and across_letter(tab, 0.0, -2.0) == "####."
  expect color_of(tab, 0.0, 0.0) == "blush"

  // The last E of NEE and the L of LE have been pulled up against the bridge.
  expect color_of(tab, -5.0, 2.0) == "marigold" and color_of(tab, 5.0, 0.0) == "marigold"
}

test "a closed cut leaves no hole, and unpicking opens it again" {
  tab = open_practice()
  tab.set_frame_rate(10)
  sew_finest(tab)
  wait(2s)
  for y in -6..=30 {
    for x in [-3.0, 0.0, 3.0] { expect color_of(tab, x, F64(y)) != "hole" }
  }

  tab.click("Unpick THREAD")
  wait(2s)
  expect color_of(tab, 2.0, 19.0) == "hole"
}

test "the patch is drawn again when the window changes size" {
  tab = open_practice()
  tab.set_frame_rate(10)
  sew(tab, "NEE", "d", "LE")
  wait(2s)
  tab.resize(1000, 700, pixel_ratio: 2.0)
  wait(200ms)
  expect across_letter(tab, 0.0, -2.0) == "####."
}
