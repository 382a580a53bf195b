import test_tabs { BrowserTab, css, open_blank_tab }
import ./helpers { earlier_work, open_practice, sewn_words }

with test_tabs

fn open_phone(width: Int, height: Int) -> BrowserTab {
  tab = open_blank_tab()
  tab.add_touch_screen()
  tab.set_reduced_motion(true)
  tab.resize(width, height)
  tab.visit("/")
  tab
}

test "a touch screen gets letter keys, in place of its own keyboard" {
  expect not open_practice().is_visible("Erase")

  tab = open_phone(390, 800)
  expect tab.attribute("Bridging letters", "inputmode") == "none"
  for key in ["Erase", "d", "x", "Erase", "Sew"] { tab.tap(key) }
  expect sewn_words(tab) == ["needle"]
}

test "the patch, the needle and the keys all fit on a phone, either way up" {
  set_time_limit(120s)
  (width, height) = each((390, 800), (320, 568), (800, 380))
  tab = open_phone(width, height)

  // A day's cut has a longer title, and a best adds a line to the figures.
  if each(false, true) {
    tab.store(:local, "basket", earlier_work)
    tab.visit("/?cut=2027-01-07")
    tab.tap("Start over")
    expect tab.is_visible("Back to my best")
  }

  expect not tab.overflows_horizontally(css("html"))
  patch = tab.bounding_box(css("canvas"))
  expect patch.height >= 200.0
  for part in [css(".needle"), css(".keypad"), css("nav"), css(".figures")] {
    box = tab.bounding_box(part)
    expect not box.overlaps(patch)
    expect box.x >= 0.0 and box.x + box.width <= F64(width) and box.y + box.height <= F64(height)
  }
}
