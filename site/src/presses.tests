import test_tabs { BrowserTab, css, wait }
import ./helpers { best, open_touch_screen, sew_all, sewn_words, shared }

with test_tabs

// A point in the window.
data Spot { x: F64, y: F64 }

fn tap_at(tab: BrowserTab, spot: Spot) {
  tab.finger_down(css("body"), spot.x, spot.y)
  tab.finger_up()
}

const rent_1_across =
  "fl-at-ter un-en-ding comm-o-ner be-he-ld ten-uo-us read-ie-st ma-c-er " + "dis-sua-de ins-ul-in"

test "a tap that unpicks a word doesn't press the Hint or the Sew that comes up under it" {
  set_time_limit(120s)
  tab = open_touch_screen("/?cut=rent-1", 390, 664)
  sew_all(tab, rent_1_across)
  all_nine = sewn_words(tab)
  wait(1s)
  tap_at(tab, Spot { x: each(325.0, 275.0), y: 499.0 })
  expect sewn_words(tab) == all_nine[..8]

  tab.click("Start over")
  sew_all(tab, "fl-at-ter un-en-ding comm-o-ner be-he-ld ma--st dis-arm-er ins-i-de")
  expect best(tab) == "11" and not shared(tab).has("With help.")
}
