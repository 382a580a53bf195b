import json
import test_tabs { BrowserTab, becomes_true, css, wait }
import ./helpers {
  best, choose_numbered, earlier_work, eight, eleven, fill_storage, listed_numbers, make_room, miss,
  nine, open_page, open_practice, open_with, remove_nick, score, sew_all, sew_finest,
  sew_straight_across, sewn_on, sewn_words, shared,
}
import ./joins { Join }

with test_tabs

test "the first scar is the best through a tie, Start over and a reload, and can be gone back to" {
  set_time_limit(120s)
  tab = open_page("/?cut=nick-12")
  expect best(tab) == ""
  sew_all(tab, eleven)
  expect best(tab) == "11" and not tab.is_visible("Back to my best")
  tab.click("Unpick COMMEND")
  expect best(tab) == "11"
  sew_all(tab, "co-nt-end")
  expect score(tab) == ["11", "8", "0"] and tab.is_visible("Back to my best")
  tab.click("Start over")
  tab.reload()
  expect sewn_words(tab).is_empty() and best(tab) == "11"

  sew_all(tab, "lev-ita-te")
  tab.click("Back to my best")
  expect sewn_words(tab) == ["levitate", "hesitate", "official", "important", "commend"]
  expect score(tab) == ["11", "8", "0"] and not tab.is_visible("Back to my best")
  tab.click("Undo")
  expect sewn_words(tab) == ["levitate"] and best(tab) == "11"
}

test "going back to the best is saved, and its Undo is withdrawn at the next move" {
  set_time_limit(120s)
  tab = open_page("/?cut=practice")
  sew_finest(tab)
  tab.click("Start over")
  tab.click("Back to my best")
  wait(1s)
  expect tab.count("Undo") == 1
  expect sewn_words(open_page("/?cut=practice")) == ["needle", "thread", "stitch"]
  tab.click("Unpick THREAD")
  wait(1s)
  expect not tab.is_visible("Undo")
}

test "unpicking a word that the cut didn't need makes a finer best" {
  set_time_limit(120s)
  tab = open_page("/?cut=nick-8")
  sew_all(tab, "har-n-ess re-p-ack hi-ghb-row prof-e-ss hot-hou-se")
  expect best(tab) == "9"
  tab.click("Unpick HIGHBROW")
  expect best(tab) == "6"
}

test "opening a cut saves nothing, and the practice patch has a best too" {
  tab = open_practice()
  expect tab.stored(:local, "album") is none
  sew_finest(tab)
  expect best(tab) == "3"
}

test "a tab that has missed a finer best doesn't replace it" {
  set_time_limit(120s)
  tab = open_page("/?cut=nick-12")
  miss(tab, "/?cut=nick-12", other => {
    sew_all(other, nine)
    other.click("Start over")
  })

  sew_all(tab, eleven)
  expect score(tab)[0] == "11" and best(tab) == "9"
  tab.reload()
  expect best(tab) == "9"
}

test "a tab that has missed a save goes back to the newest best, and Undo to the newest work" {
  set_time_limit(120s)
  tab = open_page("/?cut=nick-12")
  sew_all(tab, eleven)
  tab.click("Start over")
  miss(tab, "/?cut=nick-12", other => {
    sew_all(other, nine)
    other.click("Unpick CONSTANT")
  })

  tab.click("Back to my best")
  expect score(tab) == ["9", "8", "0"]
  tab.click("Undo")
  expect sewn_words(tab) == ["levitate", "hesitate", "official"]
}

test "a best that's made while the storage is full stays, and is saved once there's room" {
  set_time_limit(120s)
  tab = open_practice()
  tab.set_storage_full(true)
  sew_finest(tab)
  expect best(tab) == "3"
  tab.set_storage_full(false)
  tab.click("Start over")
  tab.visit("/?cut=practice")
  expect best(tab) == "3"
}

test "a hint that couldn't be saved still counts, even after another tab has saved" {
  set_time_limit(120s)
  tab = open_page("/?cut=nick-12")
  tab.set_storage_full(true)
  tab.click("Hint")
  tab.set_storage_full(false)
  miss(tab, "/?cut=practice", other => {
    sew_finest(other)
    other.click("Start over")
  })

  sew_all(tab, nine)
  tab.reload()
  expect best(tab) == "9 with help"
  tab.visit("/?cut=practice")
  expect best(tab) == "3"
}

test "showing the finest scar leaves the best as it was, and marks the next one" {
  set_time_limit(120s)
  tab = open_page("/?cut=nick-12")
  sew_all(tab, nine)
  tab.click("Show the finest scar")
  expect best(tab) == "9"
  expect shared(tab) == ["🟨⬜⬜🟨", "My scar: 9 letters. The finest: 8.", "cut=nick-12"]
  tab.click("Start over")
  tab.reload()
  sew_all(tab, eight)
  expect best(tab) == "8 with help"
  expect shared(tab) == ["My scar: 8 letters. The finest: 8.", "With help.", "cut=nick-12"]
}

test "a hint counts in a tab that has missed it" {
  set_time_limit(120s)
  tab = open_page("/?cut=nick-12")
  if each(true, false) {
    miss(tab, "/?cut=nick-12", other => other.click("Hint"))
  } else {
    open_page("/?cut=nick-12").click("Hint")
  }

  sew_all(tab, nine)
  expect best(tab) == "9 with help"
  tab.reload()
  expect best(tab) == "9 with help" and best(open_page("/?cut=nick-12")) == "9 with help"
}

test "a hint in a tab that has missed a best neither undoes nor marks it" {
  set_time_limit(120s)
  tab = open_page("/?cut=nick-12")
  miss(tab, "/?cut=nick-12", other => sew_all(other, nine))
  tab.click("Hint")
  expect best(tab) == "9"
  tab.reload()
  expect best(tab) == "9" and score(tab) == ["9", "8", "0"]
}

test "one cut's finest scar doesn't stay open for the next" {
  set_time_limit(120s)
  tab = open_page("/?cut=nick-12")
  sew_all(tab, nine)
  tab.click("New cut")
  tab.click("The practice patch")
  sew_straight_across(tab)
  tab.click("Show the finest scar")
  expect tab.texts(css(".finest .spelling")).size == 3
  tab.back()
  expect tab.is_visible("Show the finest scar") and tab.texts(css(".finest .spelling")).is_empty()
  tab.click("Unpick OFFICIAL")
  sew_all(tab, "imp-er-ial")
  expect best(tab) == "8"
}

const warning = "Some saved work couldn't be read."

// Nick no. 12 has the best of nine letters, and the practice patch has its finest.
fn saved_album() -> Text {
  var made = Album {}
  made.note(:numbered(:nick, 12), sewn_on("nick-12", nine), :changed)
  made.note(:practice, sewn_on("practice", "nee-d-le thr-e-ad sti-t-ch"), :changed)
  json.encode(made)
}

test "damage loses only one cut's result, with a warning until the next word is saved" {
  set_time_limit(120s)
  tab = open_with("album", saved_album().replace(`"ita"`, each("7", `"ita`)), "/?cut=nick-12")
  expect best(tab) == "" and tab.is_visible(warning)
  tab.click("Hint")
  tab.visit("/?cut=practice")
  expect best(tab) == "3" and tab.is_visible(warning)
  sew_all(tab, "nee-d-le")
  tab.reload()
  expect best(tab) == "3" and not tab.is_visible(warning)
}

test "a basket that's beyond reading costs no best" {
  tab = open_with("album", saved_album(), "/?cut=nick-12")
  tab.store(:local, "basket", "[not json")
  tab.reload()
  expect best(tab) == "9" and tab.is_visible(warning)
}

fn stored_bests(tab: BrowserTab) -> List<Int?> {
  json.decode<Album>(tab.stored(:local, "album") else "").outcomes.map(it => it.best?.letters())
}

test "a best that doesn't close its cut is dropped as that's opened, with no warning" {
  set_time_limit(120s)
  tab = open_with("album", saved_album().replace(`"ita"`, `""`), "/?cut=nick-12")
  expect best(tab) == "" and not tab.is_visible(warning)
  expect stored_bests(tab) == [none, 3]
  sew_all(tab, eleven)
  expect best(tab) == "11"
}

test "cuts that an earlier version left closed get their bests without being opened" {
  set_time_limit(120s)
  tab = open_with("basket", earlier_work, "/?cut=practice")
  expect becomes_true(10s, () => stored_bests(tab) == [9, 7, none])
  tab.visit("/?cut=nick-12")
  tab.click("Hint")
  tab.click("Start over")
  expect best(tab) == "9" and not tab.is_visible(warning)
}

test "an earlier version's scar is kept, even if the basket drops it before it's checked" {
  set_time_limit(120s)
  var work = Basket {}
  work.keep("nick-12", sewn_on("nick-12", nine).joins)
  for number in 0..199 { work.keep("gash-{number}", [Join { left: 0, right: 0 }]) }
  tab = open_with("basket", json.encode(work), "/?cut=practice")
  tab.set_frame_rate(1)
  sew_all(tab, "nee-d-le")
  expect stored_bests(tab)[0] is none
  tab.visit("/?cut=nick-12")
  expect sewn_words(tab).is_empty() and best(tab) == "9"
}

test "a hint doesn't mark a scar that an earlier version has just made in another tab" {
  tab = open_page("/?cut=nick-12")
  tab.store(:local, "basket", earlier_work, is_heard: false)
  tab.click("Hint")
  tab.reload()
  expect best(tab) == "9"
}

fn says_unsaved(tab: BrowserTab) -> Bool { tab.has_text(css("body"), "couldn't be saved") }

fn saved_words(code: Str) -> List<Text> { sewn_words(open_page("/?cut={code}")) }

// LEVITATE is saved on nick-12, and HESITATE isn't. Either nothing of it is, or just the album's
// part.
fn tab_with_unsaved_word() -> BrowserTab {
  tab = open_page("/?cut=nick-3")
  sew_all(tab, "gu--st")
  tab.visit("/?cut=nick-12")
  sew_all(tab, "lev-ita-te")
  if each(true, false) { tab.set_storage_full(true) } else { fill_storage(tab, 10) }
  sew_all(tab, "hes-i-tate")
  expect says_unsaved(tab)
  tab.set_storage_full(false)
  make_room(tab)
  tab
}

// Takes some steps in another tab, which this one may hear of or miss.
fn meanwhile(tab: BrowserTab, address: Str, steps: fn(BrowserTab)) {
  if each(true, false) { steps(open_page(address)) } else { miss(tab, address, steps) }
}

test "a word that couldn't be saved is saved at the next move, beside another tab's work" {
  set_time_limit(120s)
  tab = tab_with_unsaved_word()
  meanwhile(tab, "/?cut=nick-8", other => sew_all(other, "har-n-ess"))
  sew_all(tab, "of-fic-ial")
  expect not says_unsaved(tab)
  tab.reload()
  expect sewn_words(tab) == ["levitate", "hesitate", "official"]
  expect saved_words("nick-8") == ["harness"] and listed_numbers(tab) == "12 8 3"
}

test "another tab's word stands in place of one that couldn't be saved on the same cut" {
  set_time_limit(120s)
  tab = tab_with_unsaved_word()
  meanwhile(tab, "/?cut=nick-12", other => {
    expect sewn_words(other) == ["levitate"]
    sew_all(other, "hes-i-tant")
  })

  choose_numbered(tab, "Nick no. 3")
  sew_all(tab, "fa-vo-rite")
  expect saved_words("nick-12") == ["levitate", "hesitant"]
  expect saved_words("nick-3") == ["favorite", "gust"]
  tab.back()
  expect sewn_words(tab) == ["levitate", "hesitant"] and not says_unsaved(tab)
}

test "another tab's removal stands in place of a word that couldn't be saved on that cut" {
  set_time_limit(120s)
  tab = tab_with_unsaved_word()
  meanwhile(tab, "/?cut=practice", other => remove_nick(other, 12))
  tab.click("Hint")
  expect sewn_words(tab).is_empty() and listed_numbers(tab) == "3" and not says_unsaved(tab)
  tab.reload()
  expect sewn_words(tab).is_empty() and listed_numbers(tab) == "3"
}

test "a removal is saved while the storage is full, and makes room for an unsaved word" {
  set_time_limit(120s)
  tab = open_page("/?cut=nick-8")
  sew_all(tab, "har-n-ess re-p-ack hi-ghb-row")
  tab.visit("/?cut=nick-12")
  sew_all(tab, "lev-ita-te")
  fill_storage(tab, 0)
  sew_all(tab, "hes-i-tate")
  expect says_unsaved(tab)
  if each(true, false) {
    remove_nick(tab, 8)
  } else {
    remove_nick(open_page("/?cut=practice"), 8)
    tab.click("Hint")
  }

  tab.reload()
  expect sewn_words(tab) == ["levitate", "hesitate"] and listed_numbers(tab) == "12"
}
