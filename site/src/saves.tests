import json
import random
import test_tabs { BrowserTab, becomes_true, css, wait }
import ./helpers {
  best, choose_numbered, earlier_work, eight, eleven, fill_storage, listed_numbers, make_room, miss,
  nine, open_page, open_practice, practice_across, practice_finest, remove_nick, score, sew_all,
  sewn_on, sewn_words, shared, warning,
}
import ./joins { Join }

with test_tabs

test "the first scar is the best through a tie, Start over and a reload, and can be gone back to" {
  set_time_limit(120s)
  tab = open_page("/?cut=nick-12")
  expect best(tab) == ""
  sew_all(tab, eleven)
  expect best(tab) == "11" and not tab.is_visible("Back to my best")
  tab.click("Unpick COMMEND")
  expect best(tab) == "11"
  sew_all(tab, "co-nt-end")
  expect score(tab) == ["11", "8", "0"] and tab.is_visible("Back to my best")
  tab.click("Start over")
  tab.reload()
  expect sewn_words(tab).is_empty() and best(tab) == "11"

  sew_all(tab, "lev-ita-te")
  tab.click("Back to my best")
  expect sewn_words(tab) == ["levitate", "hesitate", "official", "important", "commend"]
  expect score(tab) == ["11", "8", "0"] and not tab.is_visible("Back to my best")
  tab.click("Undo")
  expect sewn_words(tab) == ["levitate"] and best(tab) == "11"
}

test "going back to the best is saved, and its Undo is withdrawn at the next move" {
  set_time_limit(120s)
  tab = open_page("/?cut=practice")
  sew_all(tab, practice_finest)
  tab.click("Start over")
  tab.click("Back to my best")
  wait(1s)
  expect tab.count("Undo") == 1
  expect sewn_words(open_page("/?cut=practice")) == ["needle", "thread", "stitch"]
  tab.click("Unpick THREAD")
  wait(1s)
  expect not tab.is_visible("Undo")
}

test "unpicking a word that the cut didn't need makes a finer best" {
  set_time_limit(120s)
  tab = open_page("/?cut=nick-8")
  sew_all(tab, "har-n-ess re-p-ack hi-ghb-row prof-e-ss hot-hou-se")
  expect best(tab) == "9"
  tab.click("Unpick HIGHBROW")
  expect best(tab) == "6"
}

test "opening a cut saves nothing, and the practice patch has a best too" {
  tab = open_practice()
  expect tab.stored(:local, "album") is none
  sew_all(tab, practice_finest)
  expect best(tab) == "3"
}

test "a tab that has missed a finer best doesn't replace it" {
  set_time_limit(120s)
  tab = open_page("/?cut=nick-12")
  miss(tab, "/?cut=nick-12", other => {
    sew_all(other, nine)
    other.click("Start over")
  })

  sew_all(tab, eleven)
  expect score(tab)[0] == "11" and best(tab) == "9"
  tab.reload()
  expect best(tab) == "9"
}

test "a tab that has missed a save goes back to the newest best, and Undo to the newest work" {
  set_time_limit(120s)
  tab = open_page("/?cut=nick-12")
  sew_all(tab, eleven)
  tab.click("Start over")
  miss(tab, "/?cut=nick-12", other => {
    sew_all(other, nine)
    other.click("Unpick CONSTANT")
  })

  tab.click("Back to my best")
  expect score(tab) == ["9", "8", "0"]
  tab.click("Undo")
  expect sewn_words(tab) == ["levitate", "hesitate", "official"]
}

test "a best that's made while the storage is full stays, and is saved once there's room" {
  set_time_limit(120s)
  tab = open_practice()
  tab.set_storage_full(true)
  sew_all(tab, practice_finest)
  expect best(tab) == "3"
  tab.set_storage_full(false)
  tab.click("Start over")
  tab.visit("/?cut=practice")
  expect best(tab) == "3"
}

test "a hint that couldn't be saved still counts, even after another tab has saved" {
  set_time_limit(120s)
  tab = open_page("/?cut=nick-12")
  tab.set_storage_full(true)
  tab.click("Hint")
  tab.set_storage_full(false)
  miss(tab, "/?cut=practice", other => {
    sew_all(other, practice_finest)
    other.click("Start over")
  })

  sew_all(tab, nine)
  tab.reload()
  expect best(tab) == "9 with help"
  tab.visit("/?cut=practice")
  expect best(tab) == "3"
}

test "showing the finest scar leaves the best as it was, and marks the next one" {
  set_time_limit(120s)
  tab = open_page("/?cut=nick-12")
  sew_all(tab, nine)
  tab.click("Show the finest scar")
  expect best(tab) == "9"
  expect shared(tab) == ["🟨⬜⬜🟨", "My scar: 9 letters. The finest: 8.", "cut=nick-12"]
  tab.click("Start over")
  tab.reload()
  sew_all(tab, eight)
  expect best(tab) == "8 with help"
  expect shared(tab) == ["My scar: 8 letters. The finest: 8.", "With help.", "cut=nick-12"]
}

test "a hint counts in a tab that has missed it" {
  set_time_limit(120s)
  tab = open_page("/?cut=nick-12")
  if each(true, false) {
    miss(tab, "/?cut=nick-12", other => other.click("Hint"))
  } else {
    open_page("/?cut=nick-12").click("Hint")
  }

  sew_all(tab, nine)
  expect best(tab) == "9 with help"
  tab.reload()
  expect best(tab) == "9 with help" and best(open_page("/?cut=nick-12")) == "9 with help"
}

test "a hint in a tab that has missed a best neither undoes nor marks it" {
  set_time_limit(120s)
  tab = open_page("/?cut=nick-12")
  miss(tab, "/?cut=nick-12", other => sew_all(other, nine))
  tab.click("Hint")
  expect best(tab) == "9"
  tab.reload()
  expect best(tab) == "9" and score(tab) == ["9", "8", "0"]
}

test "one cut's finest scar doesn't stay open for the next" {
  set_time_limit(120s)
  tab = open_page("/?cut=nick-12")
  sew_all(tab, nine)
  tab.click("New cut")
  tab.click("The practice patch")
  sew_all(tab, practice_across)
  tab.click("Show the finest scar")
  expect tab.texts(css(".finest .spelling")).size == 3
  tab.back()
  expect tab.is_visible("Show the finest scar") and tab.texts(css(".finest .spelling")).is_empty()
  tab.click("Unpick OFFICIAL")
  sew_all(tab, "imp-er-ial")
  expect best(tab) == "8"
}

// Nick no. 12 has the best of nine letters, and the practice patch has its finest.
fn saved_album() -> Text {
  var made = Workbox(Saved {})
  made.note(:numbered(:nick, 12), sewn_on("nick-12", nine), :changed)
  made.note(:practice, sewn_on("practice", practice_finest), :changed)
  json.encode(made.album)
}

test "damage loses only one cut's result, with a warning until the next word is saved" {
  set_time_limit(120s)
  tab = open_page("/?cut=nick-12", album: saved_album().replace(`"ita"`, each("7", `"ita`)))
  expect best(tab) == "" and tab.is_visible(warning)
  tab.click("Hint")
  tab.visit("/?cut=practice")
  expect best(tab) == "3" and tab.is_visible(warning)
  sew_all(tab, "nee-d-le")
  tab.reload()
  expect best(tab) == "3" and not tab.is_visible(warning)
}

test "a basket that's beyond reading costs no best" {
  tab = open_page("/?cut=nick-12", album: saved_album())
  tab.store(:local, "basket", "[not json")
  tab.reload()
  expect best(tab) == "9" and tab.is_visible(warning)
}

fn stored_bests(tab: BrowserTab) -> List<Int?> {
  json.decode<Album>(tab.stored(:local, "album") else "").outcomes.map(it => it.best?.letters())
}

test "a best that doesn't close its cut is dropped as that's opened, with no warning" {
  set_time_limit(120s)
  tab = open_page("/?cut=nick-12", album: saved_album().replace(`"ita"`, `""`))
  expect best(tab) == "" and not tab.is_visible(warning)
  expect stored_bests(tab) == [none, 3]
  sew_all(tab, eleven)
  expect best(tab) == "11"
}

test "cuts that an earlier version left closed get their bests without being opened" {
  set_time_limit(120s)
  tab = open_page("/?cut=practice", basket: earlier_work)
  expect becomes_true(10s, () => stored_bests(tab) == [9, 7, none])
  tab.visit("/?cut=nick-12")
  tab.click("Hint")
  tab.click("Start over")
  expect best(tab) == "9" and not tab.is_visible(warning)
}

test "an earlier version's scar is kept, even if the basket drops it before it's checked" {
  set_time_limit(120s)
  var earlier = Basket {}
  earlier.keep("nick-12", sewn_on("nick-12", nine).joins)
  for number in 0..199 { earlier.keep("gash-{number}", [Join { left: 0, right: 0 }]) }
  tab = open_page("/?cut=practice", basket: json.encode(earlier))
  tab.set_frame_rate(1)
  sew_all(tab, "nee-d-le")
  expect stored_bests(tab)[0] is none
  tab.visit("/?cut=nick-12")
  expect sewn_words(tab).is_empty() and best(tab) == "9"
}

test "a hint doesn't mark a scar that an earlier version has just made in another tab" {
  tab = open_page("/?cut=nick-12")
  tab.store(:local, "basket", earlier_work, is_heard: false)
  tab.click("Hint")
  tab.reload()
  expect best(tab) == "9"
}

fn says_unsaved(tab: BrowserTab) -> Bool { tab.has_text(css("body"), "couldn't be saved") }

fn saved_words(code: Str) -> List<Text> { sewn_words(open_page("/?cut={code}")) }

// LEVITATE is saved on nick-12, and HESITATE isn't. Either nothing of it is, or just the album's
// part.
fn tab_with_unsaved_word() -> BrowserTab {
  tab = open_page("/?cut=nick-3")
  sew_all(tab, "gu--st")
  tab.visit("/?cut=nick-12")
  sew_all(tab, "lev-ita-te")
  if each(true, false) { tab.set_storage_full(true) } else { fill_storage(tab, 10) }
  sew_all(tab, "hes-i-tate")
  expect says_unsaved(tab)
  tab.set_storage_full(false)
  make_room(tab)
  tab
}

// Takes some steps in another tab, which this one may hear of or miss.
fn meanwhile(tab: BrowserTab, address: Str, steps: fn(BrowserTab)) {
  if each(true, false) { steps(open_page(address)) } else { miss(tab, address, steps) }
}

test "a word that couldn't be saved is saved at the next move, beside another tab's work" {
  set_time_limit(120s)
  tab = tab_with_unsaved_word()
  meanwhile(tab, "/?cut=nick-8", other => sew_all(other, "har-n-ess"))
  sew_all(tab, "of-fic-ial")
  expect not says_unsaved(tab)
  tab.reload()
  expect sewn_words(tab) == ["levitate", "hesitate", "official"]
  expect saved_words("nick-8") == ["harness"] and listed_numbers(tab) == "12 8 3"
}

test "another tab's word stands in place of one that couldn't be saved on the same cut" {
  set_time_limit(120s)
  tab = tab_with_unsaved_word()
  meanwhile(tab, "/?cut=nick-12", other => {
    expect sewn_words(other) == ["levitate"]
    sew_all(other, "hes-i-tant")
  })

  choose_numbered(tab, "Nick no. 3")
  sew_all(tab, "fa-vo-rite")
  expect saved_words("nick-12") == ["levitate", "hesitant"]
  expect saved_words("nick-3") == ["favorite", "gust"]
  tab.back()
  expect sewn_words(tab) == ["levitate", "hesitant"] and not says_unsaved(tab)
}

test "another tab's removal stands in place of a word that couldn't be saved on that cut" {
  set_time_limit(120s)
  tab = tab_with_unsaved_word()
  meanwhile(tab, "/?cut=practice", other => remove_nick(other, 12))
  tab.click("Hint")
  expect sewn_words(tab).is_empty() and listed_numbers(tab) == "3" and not says_unsaved(tab)
  tab.reload()
  expect sewn_words(tab).is_empty() and listed_numbers(tab) == "3"
}

test "a removal is saved while the storage is full, and makes room for an unsaved word" {
  set_time_limit(120s)
  tab = open_page("/?cut=nick-8")
  sew_all(tab, "har-n-ess re-p-ack hi-ghb-row")
  tab.visit("/?cut=nick-12")
  sew_all(tab, "lev-ita-te")
  fill_storage(tab, 0)
  sew_all(tab, "hes-i-tate")
  expect says_unsaved(tab)
  if each(true, false) {
    remove_nick(tab, 8)
  } else {
    remove_nick(open_page("/?cut=practice"), 8)
    tab.click("Hint")
  }

  tab.reload()
  expect sewn_words(tab) == ["levitate", "hesitate"] and listed_numbers(tab) == "12"
}

// A cut has the first so many of the words that close it.
data ModelCut { words: Size = 3, is_removed: Bool = false }

// What one tab has that isn't saved, for each of two cuts.
data ModelTab {
  cut: Size = 0,
  changes: List<ModelCut?> = [none, none],
  bests: List<Bool> = [false, false],
}

const nicks = [12, 8]
const closing: List<Text> = [nine, "har-n-ess re-p-ack prof-e-ss hot-hou-se"]

fn closing_words(cut: Size, count: Size) -> List<Text> {
  closing[cut].words().list()[..count].map(word => Text(word))
}

fn expect_cut_shown(tab: BrowserTab, cut: Size, model: ModelCut, has_best: Bool) {
  expect sewn_words(tab) == closing_words(cut, model.words).map(word => word.replace("-", ""))
  expect (best(tab) != "") == has_best
}

test "two tabs keep each other's work, however the storage fills up and clears" {
  set_time_limit(5m)

  // A walk takes seconds in Chromium, which is too slow for generated seeds.
  var rng = random.new(each(1, 2, 3, 4))
  first = open_page("/?cut=nick-12")
  sew_all(first, closing_words(0, 3).join(" "))
  first.visit("/?cut=nick-8")
  sew_all(first, closing_words(1, 3).join(" "))

  // Back and Forward then take each tab between the cuts, with no reload.
  tabs = [first, open_page("/?cut=nick-8")]
  for tab in tabs { choose_numbered(tab, "Nick no. 12") }

  var on_disk = List.filled(2, ModelCut {}), bests_on_disk = [false, false]
  var models = List.filled(2, ModelTab {})
  for step in 0..40 {
    // The walk ends with a hint in each tab, once there's room.
    is_last = step >= 38
    (at, is_full) = if is_last { (step % 2, false) } else { (rng.below(2), rng.chance(0.5)) }
    (tab, cut) = (tabs[at], models[at].cut)
    tab.set_storage_full(is_full)
    shown = models[at].changes[cut] else on_disk[cut]
    has_best = bests_on_disk[cut] or models[at].bests[cut]
    match if is_last { 7 } else { rng.below(8) } {
      0 | 1 | 2 if shown.words < 4 => {
        sew_all(tab, closing_words(cut, 4)[shown.words])
        models[at].changes[cut] = ModelCut { words: shown.words + 1 }
        if shown.words == 3 { models[at].bests[cut] = true }
      }
      0..=3 if shown.words > 0 => {
        tab.click(css(".sewn li:last-child button"))
        models[at].changes[cut] = ModelCut { words: shown.words - 1 }
      }
      4 if not shown.is_removed and (shown.words > 0 or has_best) => {
        remove_nick(tab, nicks[cut])
        models[at].changes[cut] = ModelCut { words: 0, is_removed: true }
      }
      7 => tab.click("Hint")
      else => {
        if cut == 0 { tab.back() } else { tab.forward() }
        models[at].cut = 1 - cut
        continue
      }
    }

    if not is_full {
      for each_cut, change in copy models[at].changes {
        if models[at].bests[each_cut] { bests_on_disk[each_cut] = true }
        if change is some(now) and now != on_disk[each_cut] {
          on_disk[each_cut] = now
          models[1 - at].changes[each_cut] = none
        }
      }

      models[at] = ModelTab { cut }
    }

    wait(600ms)
    for place, model in models {
      seen = model.changes[model.cut] else on_disk[model.cut]
      is_best = bests_on_disk[model.cut] or model.bests[model.cut]
      expect_cut_shown(tabs[place], model.cut, seen, is_best)
    }
  }

  for cut, model in on_disk {
    tab = open_page("/?cut=nick-{nicks[cut]}")
    expect_cut_shown(tab, cut, model, bests_on_disk[cut])
    is_listed = not model.is_removed and (model.words > 0 or bests_on_disk[cut])
    expect listed_numbers(tab).words().list().has("{nicks[cut]}") == is_listed
  }
}

test "a scar that Hint spelled out never comes back as unaided, however little could be saved" {
  set_time_limit(120s)
  room = each(0, 120, 200, 300, 400, 1000)
  tab = open_page("/?cut=nick-8")
  sew_all(tab, "har-n-ess")
  tab.visit("/?cut=nick-3")
  fill_storage(tab, 0)
  for _ in 0..3 {
    for button in ["Hint", "Hint", "Sew"] { tab.click(button) }
  }

  for _ in 0..2 { tab.click("Hint") }
  fill_storage(tab, room)
  tab.click("Sew")
  expect best(tab) == "6 with help" and says_unsaved(tab) == (room < 1000)

  tab.reload()
  expect best(tab) == "6 with help" or (best(tab) == "" and room < 1000)
  if tab.is_visible("Share") { expect shared(tab).has("With help.") }
}

test "words aren't saved without their hint, when another cut's best keeps that from being saved" {
  set_time_limit(120s)
  tab = open_page("/?cut=nick-3")
  sew_all(tab, "fa-mi-ne out-cr-op gu--st")
  tab.visit("/?cut=nick-12")
  sew_all(tab, "lev-ita-te hes-i-tate of-fic-ial")
  fill_storage(tab, 100)
  sew_all(tab, "co-ns-tant")
  choose_numbered(tab, "Nick no. 3")
  for button in ["Hint", "Hint", "Sew"] { tab.click(button) }
  expect best(tab) == "6 with help" and says_unsaved(tab)
  tab.reload()
  expect best(tab) == "" and sewn_words(tab) == ["famine", "outcrop", "gust"]
}

test "a best that's made in another tab, after a hint that couldn't be saved, is with help" {
  set_time_limit(120s)
  tab = open_page("/?cut=nick-12")
  tab.set_storage_full(true)
  tab.click("Hint")
  tab.set_storage_full(false)
  meanwhile(tab, "/?cut=nick-12", other => sew_all(other, nine))
  tab.click("Hint")
  expect best(tab) == "9 with help" and best(open_page("/?cut=nick-12")) == "9 with help"
}

test "words that had no hint are saved even if there's no room for their result" {
  set_time_limit(120s)
  tab = open_page("/?cut=nick-12")
  sew_all(tab, "lev-ita-te hes-i-tate of-fic-ial")
  fill_storage(tab, 50)
  sew_all(tab, "co-ns-tant")
  expect says_unsaved(tab)
  tab.reload()
  expect sewn_words(tab).size == 4 and best(tab) == "9"
}

const exact_album = `{"outcomes":[{"pattern":"nick-12","best":{"joins":[`
  + `{"left":0,"right":0,"letters":"ita"},{"left":1,"right":1,"letters":"i"},`
  + `{"left":2,"right":2,"letters":"fic"},{"left":4,"right":3,"letters":"ns"}],`
  + `"finest":8,"is_helped":true},"is_helped":true,"is_counted":false,"seen":"removed",`
  + `"unchecked":[]},{"pattern":"nick-8","is_helped":false,"is_counted":false,"seen":"0n0",`
  + `"unchecked":[]}],"was_damaged":false}`

const exact_basket =
  `{"pieces":[{"code":"nick-8","joins":[{"left":0,"right":0,"letters":"n"}]}],"has_practiced":true}`

test "a hint, a best, a word and a removal are saved as exactly these two texts" {
  set_time_limit(120s)
  tab = open_page("/?cut=nick-12")
  tab.click("Hint")
  sew_all(tab, nine)
  tab.visit("/?cut=nick-8")
  sew_all(tab, "har-n-ess")
  remove_nick(tab, 12)
  expect tab.stored_keys(:local).sorted() == ["album", "basket"]
  expect tab.stored(:local, "album") == exact_album and tab.stored(:local, "basket") == exact_basket
}

test "a new browser that's given those texts has the best, the word and the removal" {
  set_time_limit(120s)
  tab = open_page("/?cut=nick-12", album: exact_album, basket: exact_basket)
  expect sewn_words(tab).is_empty() and best(tab) == "9 with help"
  expect not tab.is_visible(warning) and listed_numbers(tab) == "8"
}

test "a removal and its Undo that couldn't be saved leave the cut in its place, with its words" {
  set_time_limit(120s)
  tab = open_page("/?cut=nick-12")
  sew_all(tab, "lev-ita-te")
  for (number, word) in [(8, "har-n-ess"), (3, "fa-vo-rite")] {
    tab.visit("/?cut=nick-{number}")
    sew_all(tab, word)
  }

  tab.set_storage_full(true)
  remove_nick(tab, 8)
  tab.click("Undo")
  tab.set_storage_full(false)
  meanwhile(tab, "/?cut=nick-12", other => sew_all(other, "hes-i-tate"))
  tab.click("Hint")
  tab.reload()
  expect listed_numbers(tab) == "12 3 8"
  expect saved_words("nick-8") == ["harness"] and saved_words("nick-12") == ["levitate", "hesitate"]
}
