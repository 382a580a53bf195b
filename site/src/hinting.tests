import test_tabs { css }
import ./helpers {
  held_rows, message, open_page, open_practice, practice_across, score, sew_all, sew_word,
  sewn_words,
}

with test_tabs

test "a hint gives the pair, and a second one gives its letters" {
  tab = open_practice()
  sew_word(tab, "NEE", "d", "LE")
  tab.click("Hint")
  expect message(tab) == "Try THR and AD, with 1 letter."
  expect held_rows(tab) == "1-2" and tab.value("Bridging letters") == ""
  tab.click("Hint")
  expect message(tab) == "Try THREAD."
  tab.press("enter")
  expect sewn_words(tab) == ["needle", "thread"]
}

test "a hint that's been given is spelled out at the next press, until the cut is started over" {
  set_time_limit(120s)
  tab = open_page("/?cut=nick-3")
  tab.click("Hint")
  expect message(tab) == "Try FA and NE, with 2 letters."
  tab.press("down")
  tab.click("Hint")
  expect message(tab) == "Try FAMINE." and tab.value("Bridging letters") == "mi"
  sew_word(tab, "GU", "", "ST")
  tab.click("Hint")
  expect message(tab) == "Try FAMINE."
  for button in ["Start over", "Hint"] { tab.click(button) }
  expect message(tab) == "Try FA and NE, with 2 letters." and tab.value("Bridging letters") == ""
}

test "a hint for a wide scar says what to unpick, and the finest scar has none" {
  tab = open_practice()
  sew_all(tab, practice_across)
  tab.click("Hint")
  expect message(tab) == "Unpick THRILLED. There's a finer way without it."
  tab.click("Unpick THRILLED")
  tab.click("Unpick OVERHEAD")
  sew_word(tab, "THR", "e", "AD")
  expect score(tab) == ["3", "3", "0"] and not tab.is_visible("Hint")
}

test "a hint names the one word that's in the way, and then the pair to sew in its place" {
  set_time_limit(120s)
  tab = open_page("/?cut=2027-01-08")
  sew_all(tab, "lin-ge-rie ca-p-er hid-e-ous st-ow-away pl-ay-mate hesi-ta-nt")
  expect score(tab) == ["10", "8", "0"]
  tab.click("Hint")
  expect message(tab) == "Unpick PLAYMATE. There's a finer way without it."
  tab.click("Unpick PLAYMATE")
  tab.click("Hint")
  expect message(tab) == "Try PL and ANT, with no letters at all."
  tab.click("Sew")
  expect message(tab) == "Closed with 8 letters. There is no finer scar."
}

test "when a word is sewn twice, a hint and the buttons say which one they mean" {
  set_time_limit(120s)
  tab = open_page("/?cut=2027-05-23")
  sew_all(tab, "dar-k-en da-r-ken")
  tab.click("Hint")
  expect message(tab) == "Unpick DARKEN, from DA to KEN. There's a finer way without it."
  expect tab.is_visible("Unpick DARKEN, from DAR to EN")
  tab.click("Unpick DARKEN, from DA to KEN")
  expect tab.texts(css(".sewn mark")).map(letters => letters.lower_ascii()) == ["k"]
  expect tab.is_visible("Unpick DARKEN")
}
