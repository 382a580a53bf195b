import json
import test_tabs { becomes_true }
import ./basket { Basket }
import ./helpers {
  best, earlier_work, nine, open_page, sew_all, sewn_on, sewn_words, stored_bests, warning,
}
import ./joins { Join }

with test_tabs

test "cuts that an earlier version left closed get their bests without being opened" {
  set_time_limit(120s)
  tab = open_page("/?cut=practice", basket: earlier_work)
  expect becomes_true(10s, () => stored_bests(tab) == [9, 7, none])
  tab.visit("/?cut=nick-12")
  tab.click("Hint")
  tab.click("Start over")
  expect best(tab) == "9" and not tab.is_visible(warning)
}

test "an earlier version's scar is kept, even if the basket drops it before it's checked" {
  set_time_limit(120s)
  var earlier = Basket {}
  earlier.keep("nick-12", sewn_on("nick-12", nine).joins)
  for number in 0..199 { earlier.keep("gash-{number}", [Join { left: 0, right: 0 }]) }
  tab = open_page("/?cut=practice", basket: json.encode(earlier))
  tab.set_frame_rate(1)
  sew_all(tab, "nee-d-le")
  expect stored_bests(tab)[0] is none
  tab.visit("/?cut=nick-12")
  expect sewn_words(tab).is_empty() and best(tab) == "9"
}

test "a hint doesn't mark a scar that an earlier version has just made in another tab" {
  tab = open_page("/?cut=nick-12")
  tab.store(:local, "basket", earlier_work, is_heard: false)
  tab.click("Hint")
  tab.reload()
  expect best(tab) == "9"
}
