// The page, when saved text is damaged. basket.tests and album_text.tests try the reading itself.
import json
import test_tabs { css }
import ./helpers {
  best, damaged_work, eleven, nine, open_page, open_practice, practice_finest, score, sew_all,
  sew_word, sewn_on, sewn_words, stored_bests, title_of, warning,
}
import ./workbox { Saved, Workbox }

with test_tabs

test "a damaged link or damaged storage still gives a cut to play" {
  tab = open_page("/?cut=gash-x", basket: "[not json")
  expect tab.has_text(css(".toasts"), "That link doesn't name a cut")
  sew_word(tab, "NEE", "d", "LE")
  expect sewn_words(tab) == ["needle"]
}

test "a damaged join or entry loses only itself, with a warning until the next save" {
  set_time_limit(120s)
  tab = open_page("/?cut=2027-01-08", basket: damaged_work)
  expect sewn_words(tab) == ["plant"] and score(tab) == ["0", "8", "8"]
  expect tab.is_visible(warning)
  tab.reload()
  expect tab.is_visible(warning)

  sew_word(tab, "CA", "p", "ER")
  tab.reload()
  expect sewn_words(tab) == ["caper", "plant"] and not tab.is_visible(warning)
  tab.visit("/?cut=practice")
  expect sewn_words(tab) == ["needle"]
  tab.visit("/?cut=nick-12")
  expect sewn_words(tab).is_empty()
}

test "saved text that can't be told apart starts afresh, with a warning until the next save" {
  set_time_limit(120s)
  tab = open_page("/", basket: each("[not json", damaged_work[..damaged_work.size - 1]))
  expect title_of(tab) == "A practice patch" and sewn_words(tab).is_empty()
  expect tab.is_visible(warning)
  sew_word(tab, "NEE", "d", "LE")
  tab.visit("/?cut=practice")
  expect sewn_words(tab) == ["needle"] and not tab.is_visible(warning)
}

test "damage that's done while the page is open costs no other work either" {
  set_time_limit(120s)
  tab = open_page("/?cut=practice")
  tab.store(:local, "basket", damaged_work, is_heard: each(true, false))
  sew_word(tab, "STI", "t", "CH")
  expect sewn_words(tab) == ["needle", "stitch"]
  tab.visit("/?cut=2027-01-08")
  expect sewn_words(tab) == ["plant"]
}

test "a first visit has no warning, and nor does a join that the rules refuse" {
  expect not open_practice().is_visible(warning)
  refused = `{"left":0,"right":0,"letters":"x"},{"left":90,"right":90,"letters":""}`
  tab = open_page("/", basket: `{"pieces":[{"code":"practice","joins":[` + refused + "]}]}")
  expect sewn_words(tab).is_empty() and not tab.is_visible(warning)
}

// Nick no. 12 has the best of nine letters, and the practice patch has its finest.
fn saved_album() -> Text {
  var made = Workbox(Saved {})
  made.note(:numbered(:nick, 12), sewn_on("nick-12", nine), :changed)
  made.note(:practice, sewn_on("practice", practice_finest), :changed)
  json.encode(made.album)
}

test "damage loses only one cut's result, with a warning until the next word is saved" {
  set_time_limit(120s)
  tab = open_page("/?cut=nick-12", album: saved_album().replace(`"ita"`, each("7", `"ita`)))
  expect best(tab) == "" and tab.is_visible(warning)
  tab.click("Hint")
  tab.visit("/?cut=practice")
  expect best(tab) == "3" and tab.is_visible(warning)
  sew_all(tab, "nee-d-le")
  tab.reload()
  expect best(tab) == "3" and not tab.is_visible(warning)
}

test "a basket that's beyond reading costs no best" {
  tab = open_page("/?cut=nick-12", album: saved_album())
  tab.store(:local, "basket", "[not json")
  tab.reload()
  expect best(tab) == "9" and tab.is_visible(warning)
}

test "a best that doesn't close its cut is dropped as that's opened, with no warning" {
  set_time_limit(120s)
  tab = open_page("/?cut=nick-12", album: saved_album().replace(`"ita"`, `""`))
  expect best(tab) == "" and not tab.is_visible(warning)
  expect stored_bests(tab) == [none, 3]
  sew_all(tab, eleven)
  expect best(tab) == "11"
}
