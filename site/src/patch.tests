import test_tabs { BrowserTab, TestColor, css, wait }
import ./helpers {
  held_rows, message, open_page, open_practice, practice_finest, score, sew_all, sew_word, sewn_on,
  sewn_words,
}
import ./scene { Scene }
import ./aim { Aim }
import ./threads

with test_tabs

const canvas = css("canvas")

// Where a point of the patch, in stitches, is on the canvas. The practice patch has four rows.
fn on_canvas(tab: BrowserTab, x: F64, y: F64, rows: Size = 4) -> (F64, F64) {
  box = tab.bounding_box(canvas)
  Frame.fitting(rows, box.width, box.height).to_canvas(x, y)
}

// The color of the left leg of the stitch at this point.
fn color_of(tab: BrowserTab, x: F64, y: F64, rows: Size = 4) -> Text {
  (left, top) = on_canvas(tab, x - 0.25, y, rows: rows)
  TestColor { r, g, b, a } = tab.color_at(canvas, left, top)
  if a < 200 { return "hole" }
  if min(min(r, g), b) > 215 { return "pearl" }
  if r > 215 and g > 160 and b < 110 { return "marigold" }
  if r > 140 and g > 90 and (g - b).abs() < 15 and r > g + 35 { "blush" } else { "other" }
}

// The middle course of a letter whose middle is at this point.
fn across_letter(tab: BrowserTab, x: F64, y: F64) -> Text {
  [-2.0, -1.0, 0.0, 1.0, 2.0]
    .map(offset => if color_of(tab, x + offset, y) == "pearl" { "#" } else { "." })
    .join("")
}

test "typed letters hang in the cut, and sewing knits the scar around them" {
  set_time_limit(120s)
  tab = open_page("/", animated: true)
  tab.press("h")
  wait(2s)
  expect across_letter(tab, 0.0, 0.0) == "#####" and across_letter(tab, 0.0, -2.0) == "#...#"

  for key in ["backspace", "d", "enter"] { tab.press(key) }
  wait(2s)
  expect across_letter(tab, 0.0, 0.0) == "#...#" and across_letter(tab, 0.0, -2.0) == "####."
  expect color_of(tab, 0.0, 0.0) == "blush"

  // The last E of NEE and the L of LE have been pulled up against the bridge.
  expect color_of(tab, -5.0, 2.0) == "marigold" and color_of(tab, 5.0, 0.0) == "marigold"
}

test "a closed cut leaves no hole, and unpicking opens it again" {
  set_time_limit(120s)
  tab = open_page("/", animated: true)
  sew_all(tab, practice_finest)
  wait(2s)
  for y in -6..=30 {
    for x in [-3.0, 0.0, 3.0] { expect color_of(tab, x, F64(y)) != "hole" }
  }

  tab.click("Unpick THREAD")
  wait(2s)
  expect color_of(tab, 2.0, 19.0) == "hole"
}

table symbol_for(color: Str) -> Text {
  "marigold" => "#"
  "pearl"    => "o"
  "blush"    => "+"
  "hole"     => " "
  else       => "."
}

// The stitches where PL meets ANT, on the cut of 8 January 2027. Its lines are read a little close
// together, since ANT is squeezed when the rows above it are crowded.
fn where_pl_meets_ant(tab: BrowserTab) -> Text {
  wait(200ms)
  List
    .filled_by(5, line => {
      List
        .filled_by(
          11,
          at => symbol_for(color_of(tab, F64(at - 7), 36.0 + 0.9 * F64(line - 2), rows: 7)),
        )
        .join("")
    })
    .join("\n")
}

test "PLANT has nothing pale in it, with the cut open or closed, and PLIANT has its I" {
  set_time_limit(120s)
  tab = open_page("/?cut=2027-01-08")
  sew_word(tab, "PL", "i", "ANT")
  expect where_pl_meets_ant(tab) == """
    ..+ooooo+..
    ..+++o+++.#
    ..+++o+++.#
    ..+++o+++.#
    #.+ooooo+.#
    """

  l_beside_a = """
    #......###.
    #.....#...#
    #.....#####
    #.....#...#
    #####.#...#
    """
  tab.click("Unpick PLIANT")
  sew_word(tab, "PL", "", "ANT")
  expect where_pl_meets_ant(tab) == l_beside_a

  sew_all(tab, "lin-ge-rie ca-p-er st-udi-ous hesi-ta-nt")
  expect message(tab).starts_with("Closed") and where_pl_meets_ant(tab) == l_beside_a
}

test "a join with no letters shows a cross stitch above and below it" {
  set_time_limit(120s)
  tab = open_page("/?cut=2027-01-08")
  sew_word(tab, "PL", "", "ANT")
  wait(200ms)
  for y in [32.7, 39.3] {
    expect color_of(tab, -1.75, y, rows: 7) == "blush"

    // It isn't a bar, which would be the top or the foot of an I.
    for x in [-4.0, 0.0] { expect color_of(tab, x, y, rows: 7) != "blush" }
  }
}

// The opacity of the most solid pixel near the middle of a strand.
fn solidity_of(tab: BrowserTab, strand: threads.Thread) -> Int {
  (first, second) = strand.bends
  (x, y) = on_canvas(
    tab,
    (strand.from.x + 3.0 * (first.x + second.x) + strand.to.x) / 8.0,
    (strand.from.y + 3.0 * (first.y + second.y) + strand.to.y) / 8.0,
  )

  [-1.0, 0.0, 1.0].map(offset => tab.color_at(canvas, x, y + offset).a).max() else 0
}

test "on a phone, a held half's strand is solid, and another's is fainter but still there" {
  tab = open_practice()
  tab.resize(390, 800)
  wait(500ms)
  held = Aim { left: 0, right: 0 }
  scene = Scene { mending: sewn_on("practice", ""), held, draft: "", grip: none }
  drawn = threads.strands(scene.mending, scene.pose(), held)
  of_nee = drawn.max_by(strand => -strand.from.y) else panic("NEE can reach LED")
  of_sti = drawn.max_by(strand => strand.from.y + strand.to.y) else panic("STI can reach CH")
  expect solidity_of(tab, of_nee) == 255
  expect 70 <= solidity_of(tab, of_sti) <= 170
}

test "the patch is drawn again when the window changes size" {
  tab = open_practice()
  sew_word(tab, "NEE", "d", "LE")
  wait(2s)
  tab.resize(1000, 700, pixel_ratio: 2.0)
  wait(200ms)
  expect across_letter(tab, 0.0, -2.0) == "####."
}

fn point_at_stitch(tab: BrowserTab, x: F64, y: F64, rows: Size = 4) {
  (left, top) = on_canvas(tab, x, y, rows: rows)
  tab.point_at(canvas, left, top)
}

fn click_stitch(tab: BrowserTab, x: F64, y: F64, rows: Size = 4) {
  point_at_stitch(tab, x, y, rows: rows)
  tab.pointer_down()
  tab.pointer_up()
  wait(200ms)
}

fn settled_practice() -> BrowserTab {
  tab = open_practice()
  wait(200ms)
  tab
}

test "clicking a beginning and an ending holds them, ready for typing" {
  tab = settled_practice()
  click_stitch(tab, -18.0, 8.0)
  click_stitch(tab, 18.0, 17.0)
  expect held_rows(tab) == "1-2" and tab.is_focused("Bridging letters")
  for key in ["e", "enter"] { tab.press(key) }
  expect sewn_words(tab) == ["thread"]
}

// THR and AD are then level at 12, and their slot runs from -4.5 to 8.5.
fn thread_typed() -> BrowserTab {
  tab = open_practice()
  tab.type("Beginning", "THR")
  tab.type("Ending", "AD")
  tab.type("Bridging letters", "e")
  wait(200ms)
  tab
}

fn needle_of(tab: BrowserTab) -> Text { "{held_rows(tab)} {tab.value("Bridging letters")}".trim() }

test "a click on the slot or a held half keeps the pair and its letters" {
  set_time_limit(120s)
  tab = thread_typed()
  for x in [-4.0, 2.0, 8.0, -14.0, 14.0] {
    click_stitch(tab, x, 12.0)
    expect needle_of(tab) == "1-2 e" and tab.is_focused("Bridging letters")
  }

  tab.press("a")
  expect needle_of(tab) == "1-2 ea"
  for key in ["backspace", "enter"] { tab.press(key) }
  expect sewn_words(tab) == ["thread"] and score(tab)[0] == "1"
  wait(200ms)
  click_stitch(tab, 2.0, 12.0)
  expect sewn_words(tab).is_empty()
}

test "a held half can be the first of two clicks that pick another pair" {
  set_time_limit(120s)
  (first, second, picked) =
    each(((-14.0, 12.0), (14.0, 5.3), "1-1"), ((14.0, 12.0), (-14.0, 18.7), "2-2"))

  tab = thread_typed()
  click_stitch(tab, first.0, first.1)
  expect needle_of(tab) == "1-2 e"
  click_stitch(tab, second.0, second.1)
  expect needle_of(tab) == picked
}

// OVER's nearest ending is AD, so it only gets LED if that counts as the first of two.
test "a held ending starts a new pair once letters are typed, or the slot has been clicked" {
  set_time_limit(120s)
  tab = settled_practice()
  click_stitch(tab, -18.0, 8.0)
  if each(true, false) { tab.press("i") } else { click_stitch(tab, 0.0, 8.0) }
  click_stitch(tab, 18.0, 8.0)
  click_stitch(tab, -18.0, 16.0)
  expect needle_of(tab) == "2-1"
}

test "a drag that starts in the slot still slides the edge" {
  tab = thread_typed()
  point_at_stitch(tab, -2.0, 12.0)
  tab.pointer_down()
  point_at_stitch(tab, -2.0, 8.0)
  tab.pointer_up()
  expect needle_of(tab) == "1-1"
}

// A slide of two rows crowds the others, until they're nearer to the slot's corners than its own.
test "a click or a tap in a corner of the slot doesn't pick the row beside it" {
  set_time_limit(120s)
  pair = Aim { left: 1, right: 3 }
  at_rest = Scene { mending: sewn_on("2027-01-08", ""), held: pair, draft: "ab", grip: none }.pose()
  tab = open_page("/?cut=2027-01-08")
  tab.type("Beginning", "CA")
  tab.type("Ending", "AWAY")
  tab.type("Bridging letters", "ab")
  wait(200ms)

  (left, right) = (at_rest.left[pair.left], at_rest.right[pair.right])
  click_stitch(tab, left.x + 0.3, left.y + 3.2, rows: 7)
  expect needle_of(tab) == "1-3 ab"
  (x, y) = on_canvas(tab, right.x - 0.3, right.y - 3.2, rows: 7)
  tab.finger_down(canvas, x, y)
  tab.finger_up()
  expect needle_of(tab) == "1-3 ab"
}

test "dragging an edge slides it past the other, as far as a word can reach" {
  tab = settled_practice()
  point_at_stitch(tab, 18.0, 16.0)
  tab.pointer_down()
  point_at_stitch(tab, 18.0, 12.0)
  expect held_rows(tab) == "1-2"

  // No word starts with NEE and ends with AD, so the edge stops short of that.
  point_at_stitch(tab, 18.0, -5.0)
  expect held_rows(tab) == "1-2"
  point_at_stitch(tab, 18.0, 15.0)
  tab.pointer_up()
  expect held_rows(tab) == "2-2"
}

test "clicking a sewn word unpicks it, but dragging it doesn't" {
  tab = settled_practice()
  sew_word(tab, "NEE", "d", "LE")
  point_at_stitch(tab, -18.0, 0.0)
  tab.pointer_down()
  point_at_stitch(tab, -18.0, 9.0)
  tab.pointer_up()
  expect sewn_words(tab) == ["needle"]
  click_stitch(tab, -18.0, 0.0)
  expect sewn_words(tab).is_empty() and tab.value("Bridging letters") == "d"
}

test "clicking the far end of a tugged half doesn't unpick the word beside it" {
  set_time_limit(120s)
  tab = open_page("/?cut=2027-01-15")
  sew_word(tab, "GE", "ta", "WAY")
  wait(200ms)

  // This is the R of WEAR, which lies higher than its W now that WAY has been pulled down to GE.
  point_at_stitch(tab, 30.0, 10.0, rows: 7)
  tab.pointer_down()
  tab.pointer_up()
  expect sewn_words(tab) == ["getaway"]
}

test "clicking a half that nothing can reach says so" {
  tab = settled_practice()
  sew_word(tab, "THR", "e", "AD")
  wait(200ms)
  click_stitch(tab, -18.0, 18.5)
  expect message(tab) == "Nothing can reach OVER now. It's whole, so it can stay."
}

test "sewing in the middle of a drag ends the drag" {
  tab = settled_practice()
  point_at_stitch(tab, -18.0, 8.0)
  tab.pointer_down()
  point_at_stitch(tab, -18.0, 12.0)
  for key in ["e", "enter"] { tab.press(key) }
  point_at_stitch(tab, -18.0, 4.0)
  tab.pointer_up()
  expect sewn_words(tab) == ["thread"] and held_rows(tab) == "3-3"
}

test "dragging a spare half of a closed cut leaves the way on to another" {
  set_time_limit(120s)
  tab = open_page("/?cut=nick-68")
  sew_all(tab, "smou-l-der shu-dd-er up-he-aval uph-ea-val")
  wait(200ms)
  expect tab.is_visible("Another cut")

  // GOO and ILL are whole, and GOODWILL would still fit between the others.
  point_at_stitch(tab, -10.0, 24.0, rows: 5)
  tab.pointer_down()
  point_at_stitch(tab, -10.0, 27.0, rows: 5)
  tab.pointer_up()
  expect tab.is_visible("Another cut") and not tab.is_visible("Sew")

  // Nor does a drag on a sewn word pass for a click, which would unpick it.
  point_at_stitch(tab, -10.0, 0.0, rows: 5)
  tab.pointer_down()
  point_at_stitch(tab, -10.0, 3.0, rows: 5)
  tab.pointer_up()
  expect sewn_words(tab).size == 4
}

test "a second finger is ignored, and a touch that's interrupted isn't a tap" {
  tab = settled_practice()
  sew_word(tab, "NEE", "d", "LE")
  (x, y) = on_canvas(tab, -18.0, 0.0)
  (other_x, other_y) = on_canvas(tab, -18.0, 24.0)
  tab.finger_down(canvas, x, y)
  tab.finger_down(canvas, other_x, other_y, finger: 2)
  tab.finger_up(finger: 2)
  tab.cancel_touch()
  expect sewn_words(tab) == ["needle"] and held_rows(tab) == "1-1"

  tab.finger_down(canvas, other_x, other_y)
  tab.finger_up()
  expect held_rows(tab) == "3-3"
}

test "an ending can be clicked first, and the next beginning starts a new pair" {
  tab = settled_practice()
  click_stitch(tab, 18.0, 24.0)
  click_stitch(tab, 18.0, 8.0)
  expect held_rows(tab) == "3-1"
  click_stitch(tab, -18.0, 5.0)
  expect held_rows(tab) == "1-1"

  // OVER has a strand to LED too, but LED has already been given its partner.
  click_stitch(tab, -18.0, 16.0)
  expect held_rows(tab) == "2-2"
}

test "the canvas is described to a screen reader" {
  tab = open_practice()
  sew_word(tab, "THR", "e", "AD")
  expect tab.name_of(canvas)
    == "A knitted patch. Beginnings: NEE broken, THR joined, OVER whole, STI broken. "
      + "Endings: LE broken, LED whole, AD joined, CH broken."
}

test "a press that's still down when its word is sewn doesn't unpick it" {
  tab = settled_practice()
  point_at_stitch(tab, -18.0, 0.0)
  tab.pointer_down()
  for key in ["d", "enter"] { tab.press(key) }
  tab.pointer_up()
  expect sewn_words(tab) == ["needle"]
}

// No step presses the middle button, so site/test/rare-events.py tries that.
test "the mouse's right button doesn't unpick a word, and its left one does" {
  set_time_limit(120s)
  tab = open_page("/?cut=nick-12")
  sew_all(tab, "lev-ita-te hes-i-tate")
  wait(200ms)
  point_at_stitch(tab, 0.0, 0.0, rows: 5)
  tab.right_click(canvas)
  expect sewn_words(tab) == ["levitate", "hesitate"]

  // Any sooner, this would be the second press of a double.
  wait(600ms)
  click_stitch(tab, 0.0, 0.0, rows: 5)
  expect sewn_words(tab) == ["hesitate"]
}
