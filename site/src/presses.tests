import json
import test_tabs { BoundingBox, BrowserTab, css, wait }
import ./basket { Basket }
import ./helpers { best, day_button, open_page, sew_all, sewn_on, sewn_words, shared }

with test_tabs

// A point in the window.
data Spot { x: F64, y: F64 }

fn tap_at(tab: BrowserTab, spot: Spot) {
  tab.finger_down(css("body"), spot.x, spot.y)
  tab.finger_up()
}

fn click_at(tab: BrowserTab, spot: Spot) {
  tab.point_at(css("body"), spot.x, spot.y)
  tab.pointer_down()
  tab.pointer_up()
}

const rent_1_across =
  "fl-at-ter un-en-ding comm-o-ner be-he-ld ten-uo-us read-ie-st ma-c-er " + "dis-sua-de ins-ul-in"

test "a tap that unpicks a word doesn't press the Hint or the Sew that comes up under it" {
  set_time_limit(120s)
  tab = open_page("/?cut=rent-1", touch_screen: (390, 664))
  sew_all(tab, rent_1_across)
  all_nine = sewn_words(tab)
  wait(1s)
  tap_at(tab, Spot { x: each(325.0, 275.0), y: 499.0 })
  expect sewn_words(tab) == all_nine[..8]

  tab.click("Start over")
  sew_all(tab, "fl-at-ter un-en-ding comm-o-ner be-he-ld ma--st dis-arm-er ins-i-de")
  expect best(tab) == "11" and not shared(tab).has("With help.")
}

const controls = css("button, select, input, summary")

fn middle(box: BoundingBox) -> Spot {
  Spot { x: box.x + box.width / 2.0, y: box.y + box.height / 2.0 }
}

fn is_inside(spot: Spot, box: BoundingBox) -> Bool {
  box.x < spot.x < box.x + box.width and box.y < spot.y < box.y + box.height
}

// Another tab leaves rent-1 with just these words.
fn put_on_rent_1(tab: BrowserTab, words: Str) {
  var work = Basket {}
  work.keep("rent-1", sewn_on("rent-1", words).joins)
  tab.store(:local, "basket", json.encode(work))
  wait(600ms)
}

// Sizes in which the needle comes up where a closed rent's last rows were.
fn phone_with_rent_1() -> BrowserTab {
  (width, height) = each((390, 664), (320, 568), (768, 1024))
  open_page("/?cut=rent-1", touch_screen: (width, height))
}

// A mouse's click never goes to something that wasn't there when its button went down.
test "a tap on the patch does just what a click does, whichever control comes up under it" {
  set_time_limit(5m)
  tab = phone_with_rent_1()
  put_on_rent_1(tab, "fl-at-ter")
  spots = tab.bounding_boxes(controls).map(middle)
  put_on_rent_1(tab, rent_1_across)
  patch = tab.bounding_box(css("canvas"))
  expect spots.count(spot => is_inside(spot, patch)) >= 5
  for spot in spots.filter(spot => is_inside(spot, patch)) {
    click_at(tab, spot)
    after_click = (tab.screen(), tab.count(css("select:focus")))
    put_on_rent_1(tab, rent_1_across)
    tap_at(tab, spot)
    expect (tab.screen(), tab.count(css("select:focus"))) == after_click
    put_on_rent_1(tab, rent_1_across)
  }
}

test "a finger presses no control that has come up since it went down" {
  set_time_limit(5m)
  tab = phone_with_rent_1()
  (before, after) = each(("fl-at-ter", rent_1_across), (rent_1_across, "fl-at-ter"))
  put_on_rent_1(tab, rent_1_across)
  put_on_rent_1(tab, after)
  (untouched, album) = (tab.screen(), tab.stored(:local, "album"))
  for box in tab.bounding_boxes(css(".needle > button, .next-steps button, .erase")) {
    put_on_rent_1(tab, before)
    tab.finger_down(css("body"), middle(box).x, middle(box).y)
    put_on_rent_1(tab, after)
    tab.finger_up()
    expect tab.screen() == untouched and tab.stored(:local, "album") == album
  }
}

test "a double click on a cut in My cuts opens it with all of its words" {
  set_time_limit(120s)
  tab = open_page("/?cut=nick-12")
  sew_all(tab, "lev-ita-te hes-i-tate")
  tab.visit("/?cut=nick-8")
  tab.click("My cuts")
  wait(1s)
  spot = middle(tab.bounding_box(css(".numbered .knitted")))
  tab.click(css(".numbered .knitted"))
  wait(each(100ms, 400ms))
  click_at(tab, spot)
  expect sewn_words(tab) == ["levitate", "hesitate"]
  expect sewn_words(open_page("/?cut=nick-12")) == ["levitate", "hesitate"]

  wait(1s)
  click_at(tab, spot)
  expect sewn_words(tab) == ["levitate"]
}

fn double_tap(tab: BrowserTab, target: Str) {
  wait(1s)
  spot = middle(tab.bounding_box(target))
  tap_at(tab, spot)
  wait(150ms)
  tap_at(tab, spot)
}

const six_across = "co-mp-ose di-str-ict over-bo-ard down-fa-ll ove-r-stay up-si-de"

test "a double tap on the Sew that closes a cut unpicks nothing" {
  set_time_limit(120s)
  tab = open_page("/?cut=2027-01-09", touch_screen: (375, 553))
  sew_all(tab, six_across)
  tab.type("Bridging letters", "erk")
  double_tap(tab, "Sew")
  expect sewn_words(tab).size == 7 and tab.is_visible("Share")
}

test "a double tap on Undo brings back every word" {
  set_time_limit(120s)
  tab = open_page("/?cut=2027-01-09", touch_screen: (375, 667))
  sew_all(tab, "{six_across} ov-erk-ill")
  tab.click("Start over")
  double_tap(tab, "Undo")
  expect sewn_words(tab).size == 7
}

fn press_at(tab: BrowserTab, spot: Spot, is_touch: Bool) {
  if is_touch { tap_at(tab, spot) } else { click_at(tab, spot) }
}

// Presses a little way from a spot, and expects no change at all.
fn expect_second_press_dropped(tab: BrowserTab, spot: Spot, is_touch: Bool) {
  wait(450ms)
  before = (tab.screen(), tab.stored(:local, "album"))
  near = Spot { x: spot.x - if is_touch { 15.0 } else { 3.0 }, y: spot.y }
  press_at(tab, near, is_touch)
  expect (tab.screen(), tab.stored(:local, "album")) == before
}

test "a double press that begins on anything over the patch does nothing to what's under it" {
  set_time_limit(5m)
  (width, height, opener, target) = each(
    (375, 667, "My cuts", day_button(1)),
    (1280, 800, "My cuts", css(".numbered .knitted")),
    (1280, 800, "My cuts", "Close"),
    (1920, 1080, "How to play", "Back to the patch"),
    (375, 667, "New cut", "The practice patch"),
    (375, 667, "Start over", "Undo"),
    (375, 667, "Start over", "Dismiss"),
  )

  tab = open_page("/?cut=rent-1", touch_screen: (width, height))
  for is_touch in [false, true] {
    tab.visit("/?cut=rent-1")
    put_on_rent_1(tab, rent_1_across)
    tab.click(opener)
    wait(1s)
    spot = middle(tab.bounding_box(target))
    if is_touch { tab.tap(target) } else { tab.click(target) }
    expect is_inside(spot, tab.bounding_box(css("canvas")))
    expect_second_press_dropped(tab, spot, is_touch)
  }
}

// The first press opens the cut, so the patch shrinks, and the needle and the keys come up.
test "a double press on a sewn word unpicks that one, and does nothing else" {
  set_time_limit(5m)
  tab = phone_with_rent_1()
  put_on_rent_1(tab, rent_1_across)
  patch = tab.bounding_box(css("canvas"))
  var unpicked = 0
  for step in 1..16 {
    put_on_rent_1(tab, rent_1_across)
    spot = Spot { x: patch.x + 0.85 * patch.width, y: patch.y + F64(step) / 16.0 * patch.height }
    is_touch = step % 2 == 0
    press_at(tab, spot, is_touch)
    wait(200ms)
    before = (sewn_words(tab), tab.stored(:local, "album"))
    unpicked += 9 - before.0.size
    press_at(tab, spot, is_touch)
    expect (sewn_words(tab), tab.stored(:local, "album")) == before
  }

  expect unpicked >= 8
}

test "a quick press elsewhere works, and so do a later one and two quick presses of Hint" {
  set_time_limit(120s)
  tab = open_page("/?cut=2027-01-09", touch_screen: (375, 667))
  sew_all(tab, "{six_across} ov-erk-ill")
  tab.click("Start over")
  wait(1s)
  undo = middle(tab.bounding_box("Undo"))
  tap_at(tab, undo)
  (delay, distance) = each((550ms, 0.0), (100ms, 60.0))
  wait(delay)
  tap_at(tab, Spot { x: undo.x - distance, y: undo.y })
  expect sewn_words(tab).size == 6

  tab.click("Start over")
  double_tap(tab, "Hint")
  expect tab.value("Bridging letters") != ""
}

// Stet draws this notice outside the page's own elements.
test "a double press that dismisses the notice of a failed save does nothing to the patch" {
  set_time_limit(120s)
  tab = open_page("/?cut=rent-1", touch_screen: (320, 330))
  put_on_rent_1(tab, rent_1_across)
  tab.set_storage_full(true)
  tab.click("Hint")
  tab.scroll_by(css(".next-steps"), 0.0, -1000.0)
  wait(1s)
  spot = middle(tab.bounding_box("Dismiss"))
  tab.tap("Dismiss")
  expect is_inside(spot, tab.bounding_box(css("canvas")))
  expect_second_press_dropped(tab, spot, true)
}

// The browser draws the open list over the patch, and the page hears only what was chosen.
test "a double press on a half in the needle's list does nothing to the patch" {
  set_time_limit(120s)
  tab = open_page("/?cut=rent-1")
  put_on_rent_1(tab, "ins-ul-in")
  tab.click("Beginning")
  wait(2s)
  tab.type("Beginning", "COMM")
  patch = tab.bounding_box(css("canvas"))
  on_insulin = Spot { x: patch.x + 0.4 * patch.width, y: patch.y + 0.87 * patch.height }
  expect_second_press_dropped(tab, on_insulin, false)
  wait(100ms)
  click_at(tab, on_insulin)
  expect sewn_words(tab).is_empty()
}
