import json
import test_tabs { BrowserTab, becomes_true, css, wait }
import ./helpers {
  best, earlier_work, eight, eleven, listed_numbers, miss, nine, open_page, open_practice,
  practice_across, practice_finest, remove_nick, score, sew_all, sewn_on, sewn_words, shared,
  warning,
}
import ./joins { Join }

with test_tabs

test "the first scar is the best through a tie, Start over and a reload, and can be gone back to" {
  set_time_limit(120s)
  tab = open_page("/?cut=nick-12")
  expect best(tab) == ""
  sew_all(tab, eleven)
  expect best(tab) == "11" and not tab.is_visible("Back to my best")
  tab.click("Unpick COMMEND")
  expect best(tab) == "11"
  sew_all(tab, "co-nt-end")
  expect score(tab) == ["11", "8", "0"] and tab.is_visible("Back to my best")
  tab.click("Start over")
  tab.reload()
  expect sewn_words(tab).is_empty() and best(tab) == "11"

  sew_all(tab, "lev-ita-te")
  tab.click("Back to my best")
  expect sewn_words(tab) == ["levitate", "hesitate", "official", "important", "commend"]
  expect score(tab) == ["11", "8", "0"] and not tab.is_visible("Back to my best")
  tab.click("Undo")
  expect sewn_words(tab) == ["levitate"] and best(tab) == "11"
}

test "going back to the best is saved, and its Undo is withdrawn at the next move" {
  set_time_limit(120s)
  tab = open_page("/?cut=practice")
  sew_all(tab, practice_finest)
  tab.click("Start over")
  tab.click("Back to my best")
  wait(1s)
  expect tab.count("Undo") == 1
  expect sewn_words(open_page("/?cut=practice")) == ["needle", "thread", "stitch"]
  tab.click("Unpick THREAD")
  wait(1s)
  expect not tab.is_visible("Undo")
}

test "unpicking a word that the cut didn't need makes a finer best" {
  set_time_limit(120s)
  tab = open_page("/?cut=nick-8")
  sew_all(tab, "har-n-ess re-p-ack hi-ghb-row prof-e-ss hot-hou-se")
  expect best(tab) == "9"
  tab.click("Unpick HIGHBROW")
  expect best(tab) == "6"
}

test "opening a cut saves nothing, and the practice patch has a best too" {
  tab = open_practice()
  expect tab.stored(:local, "album") is none
  sew_all(tab, practice_finest)
  expect best(tab) == "3"
}

test "a tab that has missed a finer best doesn't replace it" {
  set_time_limit(120s)
  tab = open_page("/?cut=nick-12")
  miss(tab, "/?cut=nick-12", other => {
    sew_all(other, nine)
    other.click("Start over")
  })

  sew_all(tab, eleven)
  expect score(tab)[0] == "11" and best(tab) == "9"
  tab.reload()
  expect best(tab) == "9"
}

test "a tab that has missed a save goes back to the newest best, and Undo to the newest work" {
  set_time_limit(120s)
  tab = open_page("/?cut=nick-12")
  sew_all(tab, eleven)
  tab.click("Start over")
  miss(tab, "/?cut=nick-12", other => {
    sew_all(other, nine)
    other.click("Unpick CONSTANT")
  })

  tab.click("Back to my best")
  expect score(tab) == ["9", "8", "0"]
  tab.click("Undo")
  expect sewn_words(tab) == ["levitate", "hesitate", "official"]
}

test "showing the finest scar leaves the best as it was, and marks the next one" {
  set_time_limit(120s)
  tab = open_page("/?cut=nick-12")
  sew_all(tab, nine)
  tab.click("Show the finest scar")
  expect best(tab) == "9"
  expect shared(tab) == ["🟨⬜⬜🟨", "My scar: 9 letters. The finest: 8.", "cut=nick-12"]
  tab.click("Start over")
  tab.reload()
  sew_all(tab, eight)
  expect best(tab) == "8 with help"
  expect shared(tab) == ["My scar: 8 letters. The finest: 8.", "With help.", "cut=nick-12"]
}

test "a hint counts in a tab that has missed it" {
  set_time_limit(120s)
  tab = open_page("/?cut=nick-12")
  if each(true, false) {
    miss(tab, "/?cut=nick-12", other => other.click("Hint"))
  } else {
    open_page("/?cut=nick-12").click("Hint")
  }

  sew_all(tab, nine)
  expect best(tab) == "9 with help"
  tab.reload()
  expect best(tab) == "9 with help" and best(open_page("/?cut=nick-12")) == "9 with help"
}

test "a hint in a tab that has missed a best neither undoes nor marks it" {
  set_time_limit(120s)
  tab = open_page("/?cut=nick-12")
  miss(tab, "/?cut=nick-12", other => sew_all(other, nine))
  tab.click("Hint")
  expect best(tab) == "9"
  tab.reload()
  expect best(tab) == "9" and score(tab) == ["9", "8", "0"]
}

test "one cut's finest scar doesn't stay open for the next" {
  set_time_limit(120s)
  tab = open_page("/?cut=nick-12")
  sew_all(tab, nine)
  tab.click("New cut")
  tab.click("The practice patch")
  sew_all(tab, practice_across)
  tab.click("Show the finest scar")
  expect tab.texts(css(".finest .spelling")).size == 3
  tab.back()
  expect tab.is_visible("Show the finest scar") and tab.texts(css(".finest .spelling")).is_empty()
  tab.click("Unpick OFFICIAL")
  sew_all(tab, "imp-er-ial")
  expect best(tab) == "8"
}

// Nick no. 12 has the best of nine letters, and the practice patch has its finest.
fn saved_album() -> Text {
  var made = Workbox(Saved {})
  made.note(:numbered(:nick, 12), sewn_on("nick-12", nine), :changed)
  made.note(:practice, sewn_on("practice", practice_finest), :changed)
  json.encode(made.album)
}

test "damage loses only one cut's result, with a warning until the next word is saved" {
  set_time_limit(120s)
  tab = open_page("/?cut=nick-12", album: saved_album().replace(`"ita"`, each("7", `"ita`)))
  expect best(tab) == "" and tab.is_visible(warning)
  tab.click("Hint")
  tab.visit("/?cut=practice")
  expect best(tab) == "3" and tab.is_visible(warning)
  sew_all(tab, "nee-d-le")
  tab.reload()
  expect best(tab) == "3" and not tab.is_visible(warning)
}

test "a basket that's beyond reading costs no best" {
  tab = open_page("/?cut=nick-12", album: saved_album())
  tab.store(:local, "basket", "[not json")
  tab.reload()
  expect best(tab) == "9" and tab.is_visible(warning)
}

fn stored_bests(tab: BrowserTab) -> List<Int?> {
  json.decode<Album>(tab.stored(:local, "album") else "").outcomes.map(it => it.best?.letters())
}

test "a best that doesn't close its cut is dropped as that's opened, with no warning" {
  set_time_limit(120s)
  tab = open_page("/?cut=nick-12", album: saved_album().replace(`"ita"`, `""`))
  expect best(tab) == "" and not tab.is_visible(warning)
  expect stored_bests(tab) == [none, 3]
  sew_all(tab, eleven)
  expect best(tab) == "11"
}

test "cuts that an earlier version left closed get their bests without being opened" {
  set_time_limit(120s)
  tab = open_page("/?cut=practice", basket: earlier_work)
  expect becomes_true(10s, () => stored_bests(tab) == [9, 7, none])
  tab.visit("/?cut=nick-12")
  tab.click("Hint")
  tab.click("Start over")
  expect best(tab) == "9" and not tab.is_visible(warning)
}

test "an earlier version's scar is kept, even if the basket drops it before it's checked" {
  set_time_limit(120s)
  var earlier = Basket {}
  earlier.keep("nick-12", sewn_on("nick-12", nine).joins)
  for number in 0..199 { earlier.keep("gash-{number}", [Join { left: 0, right: 0 }]) }
  tab = open_page("/?cut=practice", basket: json.encode(earlier))
  tab.set_frame_rate(1)
  sew_all(tab, "nee-d-le")
  expect stored_bests(tab)[0] is none
  tab.visit("/?cut=nick-12")
  expect sewn_words(tab).is_empty() and best(tab) == "9"
}

test "a hint doesn't mark a scar that an earlier version has just made in another tab" {
  tab = open_page("/?cut=nick-12")
  tab.store(:local, "basket", earlier_work, is_heard: false)
  tab.click("Hint")
  tab.reload()
  expect best(tab) == "9"
}

const exact_album = `{"outcomes":[{"pattern":"nick-12","best":{"joins":[`
  + `{"left":0,"right":0,"letters":"ita"},{"left":1,"right":1,"letters":"i"},`
  + `{"left":2,"right":2,"letters":"fic"},{"left":4,"right":3,"letters":"ns"}],`
  + `"finest":8,"is_helped":true},"is_helped":true,"is_counted":false,"seen":"removed",`
  + `"unchecked":[]},{"pattern":"nick-8","is_helped":false,"is_counted":false,"seen":"0n0",`
  + `"unchecked":[]}],"was_damaged":false}`

const exact_basket =
  `{"pieces":[{"code":"nick-8","joins":[{"left":0,"right":0,"letters":"n"}]}],"has_practiced":true}`

test "a hint, a best, a word and a removal are saved as exactly these two texts" {
  set_time_limit(120s)
  tab = open_page("/?cut=nick-12")
  tab.click("Hint")
  sew_all(tab, nine)
  tab.visit("/?cut=nick-8")
  sew_all(tab, "har-n-ess")
  remove_nick(tab, 12)
  expect tab.stored_keys(:local).sorted() == ["album", "basket"]
  expect tab.stored(:local, "album") == exact_album and tab.stored(:local, "basket") == exact_basket
}

test "a new browser that's given those texts has the best, the word and the removal" {
  set_time_limit(120s)
  tab = open_page("/?cut=nick-12", album: exact_album, basket: exact_basket)
  expect sewn_words(tab).is_empty() and best(tab) == "9 with help"
  expect not tab.is_visible(warning) and listed_numbers(tab) == "8"
}
