import test_tabs { BrowserTab, css, wait }
import ./helpers { earlier_work, open_page, open_practice, sewn_words }

with test_tabs

test "a touch screen gets letter keys, in place of its own keyboard" {
  expect not open_practice().is_visible("Erase")

  tab = open_page("/", touch_screen: (390, 800))
  expect tab.attribute("Bridging letters", "inputmode") == "none"
  for key in ["Erase", "d", "x", "Erase", "Sew"] { tab.tap(key) }
  expect sewn_words(tab) == ["needle"]
}

test "the patch, the needle and the keys all fit on a phone, either way up" {
  set_time_limit(120s)
  (width, height) = each((390, 800), (320, 568), (800, 380))
  tab = open_page("/", touch_screen: (width, height))

  // A day's cut has a longer title, and a best adds a line to the figures.
  if each(false, true) {
    tab.store(:local, "basket", earlier_work)
    tab.visit("/?cut=2027-01-07")
    tab.tap("Start over")
    expect tab.is_visible("Back to my best")
  }

  expect not tab.overflows_horizontally(css("html"))
  patch = tab.bounding_box(css("canvas"))
  expect patch.height >= 200.0
  for part in [css(".needle"), css(".keypad"), css("nav"), css(".figures")] {
    box = tab.bounding_box(part)
    expect not box.overlaps(patch)
    expect box.x >= 0.0 and box.x + box.width <= F64(width) and box.y + box.height <= F64(height)
  }
}

fn tap_key(tab: BrowserTab, key: Str) {
  box = tab.bounding_box(key)
  tab.finger_down(key, box.width / 2.0, box.height / 2.0)
  tab.finger_up()
  wait(150ms)
}

test "on a short screen, every key takes a tap, on a new cut and once it has a best" {
  set_time_limit(120s)
  (width, height) = each((740, 280), (740, 300), (360, 480), (320, 454))
  tab = open_page("/?cut=nick-12", touch_screen: (width, height))
  if each(false, true) {
    tab.store(:local, "basket", earlier_work)
    tab.click("Start over")
    expect tab.is_visible("Back to my best")
  }

  tab.scroll_by(css("h1"), 0.0, 150.0)
  for letters in ["qazm", "werty", "uiops", "dfghj", "klxcv", "bnmm"] {
    for letter in letters.chars { tap_key(tab, "{letter}") }
    expect tab.value("Bridging letters") == letters
    tap_key(tab, "Erase")
    expect tab.value("Bridging letters") == letters[..letters.size - 1]
    for _ in 1..letters.size { tab.press("backspace") }
  }
}
