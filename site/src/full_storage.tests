// The page, when the browser's storage is full. workbox.tests tries the same rules without a page.
import random
import test_tabs { BrowserTab, css, wait }
import ./helpers {
  best, choose_cut, choose_numbered, damaged_work, listed_numbers, miss, nine, open_page,
  open_practice, open_three, practice_finest, remove_nick, sew_all, sew_word, sewn_words, shared,
  warning,
}

with test_tabs

// Takes all of the browser's storage but for `room` characters, or up to ten more. Stet keeps about
// 100 that a test can't see.
fn fill_storage(tab: BrowserTab, room: Int) {
  make_room(tab)
  used = tab.stored_keys(:local).sum(key => key.size + (tab.stored(:local, key) else "").size)
  tab.store(:local, "pad", "x".repeat(5 * 1024 * 1024 - used - "pad".size - 110 - room))
}

fn make_room(tab: BrowserTab) { tab.store(:local, "pad", none) }

fn says_unsaved(tab: BrowserTab) -> Bool { tab.has_text(css("body"), "couldn't be saved") }

fn saved_words(code: Str) -> List<Text> { sewn_words(open_page("/?cut={code}")) }

// Takes some steps in another tab, which this one may hear of or miss.
fn meanwhile(tab: BrowserTab, address: Str, steps: fn(BrowserTab)) {
  if each(true, false) { steps(open_page(address)) } else { miss(tab, address, steps) }
}

test "words that are sewn while the storage is full stay, and are saved once there's room" {
  tab = open_practice()
  tab.set_storage_full(true)
  sew_word(tab, "NEE", "d", "LE")
  expect sewn_words(tab) == ["needle"]
  tab.set_storage_full(false)
  sew_word(tab, "STI", "t", "CH")
  tab.reload()
  expect sewn_words(tab) == ["needle", "stitch"]
}

test "looking for a missed save doesn't drop words that couldn't be saved" {
  set_time_limit(120s)
  tab = open_practice()
  sew_word(tab, "NEE", "d", "LE")
  tab.set_storage_full(true)
  sew_all(tab, "sti-t-ch thr-il-led")
  choose_cut(tab, "Today's cut")
  tab.back()
  expect sewn_words(tab) == ["needle", "thrilled", "stitch"]
}

test "a best that's made while the storage is full stays, and is saved once there's room" {
  set_time_limit(120s)
  tab = open_practice()
  tab.set_storage_full(true)
  sew_all(tab, practice_finest)
  expect best(tab) == "3"
  tab.set_storage_full(false)
  tab.click("Start over")
  tab.visit("/?cut=practice")
  expect best(tab) == "3"
}

test "what's removed or sewn again while the storage is full is saved once there's room" {
  set_time_limit(120s)
  tab = open_three()
  remove_nick(tab, 3)
  tab.set_storage_full(true)
  remove_nick(tab, 8)
  sew_all(tab, "fa-vo-rite")
  expect listed_numbers(tab) == "3 12"
  tab.set_storage_full(false)
  choose_numbered(tab, "Nick no. 12")
  sew_all(tab, "hes-i-tate")
  tab.visit("/?cut=nick-8")
  expect sewn_words(tab).is_empty() and listed_numbers(tab) == "12 3"
}

test "the warning outlasts a save that fails, and ends with any that succeeds" {
  set_time_limit(120s)
  tab = open_page("/?cut=practice", basket: damaged_work)
  tab.set_storage_full(true)
  sew_word(tab, "STI", "t", "CH")
  tab.reload()
  expect sewn_words(tab) == ["needle"] and tab.is_visible(warning)

  // This save leaves just what was read, and still has to replace the damaged text.
  sew_word(tab, "STI", "t", "CH")
  tab.set_storage_full(false)
  tab.click("Unpick STITCH")
  tab.reload()
  expect sewn_words(tab) == ["needle"] and not tab.is_visible(warning)
}

// LEVITATE is saved on nick-12, and HESITATE isn't. Either nothing of it is, or just the album's
// part.
fn tab_with_unsaved_word() -> BrowserTab {
  tab = open_page("/?cut=nick-3")
  sew_all(tab, "gu--st")
  tab.visit("/?cut=nick-12")
  sew_all(tab, "lev-ita-te")
  if each(true, false) { tab.set_storage_full(true) } else { fill_storage(tab, 10) }
  sew_all(tab, "hes-i-tate")
  expect says_unsaved(tab)
  tab.set_storage_full(false)
  make_room(tab)
  tab
}

test "a word that couldn't be saved is saved at the next move, beside another tab's work" {
  set_time_limit(120s)
  tab = tab_with_unsaved_word()
  meanwhile(tab, "/?cut=nick-8", other => sew_all(other, "har-n-ess"))
  sew_all(tab, "of-fic-ial")
  expect not says_unsaved(tab)
  tab.reload()
  expect sewn_words(tab) == ["levitate", "hesitate", "official"]
  expect saved_words("nick-8") == ["harness"] and listed_numbers(tab) == "12 8 3"
}

test "another tab's word stands in place of one that couldn't be saved on the same cut" {
  set_time_limit(120s)
  tab = tab_with_unsaved_word()
  meanwhile(tab, "/?cut=nick-12", other => {
    expect sewn_words(other) == ["levitate"]
    sew_all(other, "hes-i-tant")
  })

  choose_numbered(tab, "Nick no. 3")
  sew_all(tab, "fa-vo-rite")
  expect saved_words("nick-12") == ["levitate", "hesitant"]
  expect saved_words("nick-3") == ["favorite", "gust"]
  tab.back()
  expect sewn_words(tab) == ["levitate", "hesitant"] and not says_unsaved(tab)
}

test "another tab's removal stands in place of a word that couldn't be saved on that cut" {
  set_time_limit(120s)
  tab = tab_with_unsaved_word()
  meanwhile(tab, "/?cut=practice", other => remove_nick(other, 12))
  tab.click("Hint")
  expect sewn_words(tab).is_empty() and listed_numbers(tab) == "3" and not says_unsaved(tab)
  tab.reload()
  expect sewn_words(tab).is_empty() and listed_numbers(tab) == "3"
}

test "a removal is saved while the storage is full, and makes room for an unsaved word" {
  set_time_limit(120s)
  tab = open_page("/?cut=nick-8")
  sew_all(tab, "har-n-ess re-p-ack hi-ghb-row")
  tab.visit("/?cut=nick-12")
  sew_all(tab, "lev-ita-te")
  fill_storage(tab, 0)
  sew_all(tab, "hes-i-tate")
  expect says_unsaved(tab)
  if each(true, false) {
    remove_nick(tab, 8)
  } else {
    remove_nick(open_page("/?cut=practice"), 8)
    tab.click("Hint")
  }

  tab.reload()
  expect sewn_words(tab) == ["levitate", "hesitate"] and listed_numbers(tab) == "12"
}

test "a removal and its Undo that couldn't be saved leave the cut in its place, with its words" {
  set_time_limit(120s)
  tab = open_three()
  tab.set_storage_full(true)
  remove_nick(tab, 8)
  tab.click("Undo")
  tab.set_storage_full(false)
  meanwhile(tab, "/?cut=nick-12", other => sew_all(other, "hes-i-tate"))
  tab.click("Hint")
  tab.reload()
  expect listed_numbers(tab) == "12 3 8"
  expect saved_words("nick-8") == ["harness"] and saved_words("nick-12") == ["levitate", "hesitate"]
}

test "a tab that couldn't save doesn't bring back a cut that another has removed since" {
  set_time_limit(120s)
  tab = open_page("/?cut=nick-12")
  sew_all(tab, nine)
  tab.visit("/?cut=nick-8")
  tab.set_storage_full(true)
  sew_all(tab, "har-n-ess")
  tab.set_storage_full(false)
  miss(tab, "/?cut=practice", other => remove_nick(other, 12))
  sew_all(tab, "re-p-ack")
  expect listed_numbers(tab) == "8"
  expect not listed_numbers(open_page("/?cut=practice")).contains("12")
}

// A cut has the first so many of the words that close it.
data ModelCut { words: Size = 3, is_removed: Bool = false }

// What one tab has that isn't saved, for each of two cuts.
data ModelTab {
  cut: Size = 0,
  changes: List<ModelCut?> = [none, none],
  bests: List<Bool> = [false, false],
}

const nicks = [12, 8]
const closing: List<Text> = [nine, "har-n-ess re-p-ack prof-e-ss hot-hou-se"]

fn closing_words(cut: Size, count: Size) -> List<Text> {
  closing[cut].words().list()[..count].map(word => Text(word))
}

fn expect_cut_shown(tab: BrowserTab, cut: Size, model: ModelCut, has_best: Bool) {
  expect sewn_words(tab) == closing_words(cut, model.words).map(word => word.replace("-", ""))
  expect (best(tab) != "") == has_best
}

test "two tabs keep each other's work, however the storage fills up and clears" {
  set_time_limit(5m)

  // A walk takes seconds in Chromium, which is too slow for generated seeds.
  var rng = random.new(each(1, 2, 3, 4))
  first = open_page("/?cut=nick-12")
  sew_all(first, closing_words(0, 3).join(" "))
  first.visit("/?cut=nick-8")
  sew_all(first, closing_words(1, 3).join(" "))

  // Back and Forward then take each tab between the cuts, with no reload.
  tabs = [first, open_page("/?cut=nick-8")]
  for tab in tabs { choose_numbered(tab, "Nick no. 12") }

  var on_disk = List.filled(2, ModelCut {}), bests_on_disk = [false, false]
  var models = List.filled(2, ModelTab {})
  for step in 0..40 {
    // The walk ends with a hint in each tab, once there's room.
    is_last = step >= 38
    (at, is_full) = if is_last { (step % 2, false) } else { (rng.below(2), rng.chance(0.5)) }
    (tab, cut) = (tabs[at], models[at].cut)
    tab.set_storage_full(is_full)
    shown = models[at].changes[cut] else on_disk[cut]
    has_best = bests_on_disk[cut] or models[at].bests[cut]
    match if is_last { 7 } else { rng.below(8) } {
      0 | 1 | 2 if shown.words < 4 => {
        sew_all(tab, closing_words(cut, 4)[shown.words])
        models[at].changes[cut] = ModelCut { words: shown.words + 1 }
        if shown.words == 3 { models[at].bests[cut] = true }
      }
      0..=3 if shown.words > 0 => {
        tab.click(css(".sewn li:last-child button"))
        models[at].changes[cut] = ModelCut { words: shown.words - 1 }
      }
      4 if not shown.is_removed and (shown.words > 0 or has_best) => {
        remove_nick(tab, nicks[cut])
        models[at].changes[cut] = ModelCut { words: 0, is_removed: true }
      }
      7 => tab.click("Hint")
      else => {
        if cut == 0 { tab.back() } else { tab.forward() }
        models[at].cut = 1 - cut
        continue
      }
    }

    if not is_full {
      for each_cut, change in copy models[at].changes {
        if models[at].bests[each_cut] { bests_on_disk[each_cut] = true }
        if change is some(now) and now != on_disk[each_cut] {
          on_disk[each_cut] = now
          models[1 - at].changes[each_cut] = none
        }
      }

      models[at] = ModelTab { cut }
    }

    wait(600ms)
    for place, model in models {
      seen = model.changes[model.cut] else on_disk[model.cut]
      is_best = bests_on_disk[model.cut] or model.bests[model.cut]
      expect_cut_shown(tabs[place], model.cut, seen, is_best)
    }
  }

  for cut, model in on_disk {
    tab = open_page("/?cut=nick-{nicks[cut]}")
    expect_cut_shown(tab, cut, model, bests_on_disk[cut])
    is_listed = not model.is_removed and (model.words > 0 or bests_on_disk[cut])
    expect listed_numbers(tab).words().list().has("{nicks[cut]}") == is_listed
  }
}

test "a hint that couldn't be saved still counts, even after another tab has saved" {
  set_time_limit(120s)
  tab = open_page("/?cut=nick-12")
  tab.set_storage_full(true)
  tab.click("Hint")
  tab.set_storage_full(false)
  miss(tab, "/?cut=practice", other => {
    sew_all(other, practice_finest)
    other.click("Start over")
  })

  sew_all(tab, nine)
  tab.reload()
  expect best(tab) == "9 with help"
  tab.visit("/?cut=practice")
  expect best(tab) == "3"
}

test "a scar that Hint spelled out never comes back as unaided, however little could be saved" {
  set_time_limit(120s)
  room = each(0, 120, 200, 300, 400, 1000)
  tab = open_page("/?cut=nick-8")
  sew_all(tab, "har-n-ess")
  tab.visit("/?cut=nick-3")
  fill_storage(tab, 0)
  for _ in 0..3 {
    for button in ["Hint", "Hint", "Sew"] { tab.click(button) }
  }

  for _ in 0..2 { tab.click("Hint") }
  fill_storage(tab, room)
  tab.click("Sew")
  expect best(tab) == "6 with help" and says_unsaved(tab) == (room < 1000)

  tab.reload()
  expect best(tab) == "6 with help" or (best(tab) == "" and room < 1000)
  if tab.is_visible("Share") { expect shared(tab).has("With help.") }
}

test "words aren't saved without their hint, when another cut's best keeps that from being saved" {
  set_time_limit(120s)
  tab = open_page("/?cut=nick-3")
  sew_all(tab, "fa-mi-ne out-cr-op gu--st")
  tab.visit("/?cut=nick-12")
  sew_all(tab, "lev-ita-te hes-i-tate of-fic-ial")
  fill_storage(tab, 100)
  sew_all(tab, "co-ns-tant")
  choose_numbered(tab, "Nick no. 3")
  for button in ["Hint", "Hint", "Sew"] { tab.click(button) }
  expect best(tab) == "6 with help" and says_unsaved(tab)
  tab.reload()
  expect best(tab) == "" and sewn_words(tab) == ["famine", "outcrop", "gust"]
}

test "a best that's made in another tab, after a hint that couldn't be saved, is with help" {
  set_time_limit(120s)
  tab = open_page("/?cut=nick-12")
  tab.set_storage_full(true)
  tab.click("Hint")
  tab.set_storage_full(false)
  meanwhile(tab, "/?cut=nick-12", other => sew_all(other, nine))
  tab.click("Hint")
  expect best(tab) == "9 with help" and best(open_page("/?cut=nick-12")) == "9 with help"
}

test "words that had no hint are saved even if there's no room for their result" {
  set_time_limit(120s)
  tab = open_page("/?cut=nick-12")
  sew_all(tab, "lev-ita-te hes-i-tate of-fic-ial")
  fill_storage(tab, 50)
  sew_all(tab, "co-ns-tant")
  expect says_unsaved(tab)
  tab.reload()
  expect sewn_words(tab).size == 4 and best(tab) == "9"
}
