import ./cloth { Stitch, whole }
import ./mending { Mending }
import ./pattern { Pattern }
import ./yarn { Yarn }

// Its rows are nee|le, thr|led, over|ad and sti|ch, of which "led" and "over" are whole.
pub fn practice() -> Mending { Mending(Pattern.practice.cut()) }

// Draws the stitches in one yarn that lie within two courses of `y`, cropped to their width.
pub fn chart_of(stitches: [Stitch], yarn: Yarn, y: F64) -> Text {
  inked = stitches
    .filter(stitch => stitch.yarn == yarn and (stitch.y - y).abs() < 2.5)
    .map(stitch => (whole(stitch.x), whole(stitch.y - y)))

  columns = inked.map(((column, _)) => column)
  var lines = List<Text>()
  for course in -2..=2 {
    var line = ""
    for column in (columns.min() else 0)..=(columns.max() else -1) {
      line.add(if inked.has((column, course)) { "#" } else { "." })
    }

    lines.push(line)
  }

  lines.join("\n")
}
