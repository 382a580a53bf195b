import json
import random { Rng }
import test_tabs { BrowserTab, css, wait }
import ./basket { Basket }
import ./cut { Cut }
import ./helpers {
  choose_cut, message, open_page, open_practice, score, sew_all, sew_word, sewn_on, sewn_words,
  spelling,
}
import ./joins { Join, count_letters }
import ./mending { Mending }
import ./pattern { Pattern }

with test_tabs

test "two tabs on one cut follow each other" {
  set_time_limit(120s)
  first = open_practice()
  second = open_practice()
  sew_word(first, "NEE", "d", "LE")
  sew_word(second, "STI", "t", "CH")
  expect sewn_words(first) == ["needle", "stitch"] and sewn_words(second) == sewn_words(first)
}

test "a save leaves another cut's work alone, even if the tab hasn't heard of it" {
  set_time_limit(120s)
  tab = open_practice()
  var elsewhere = Basket {}
  elsewhere.keep("2027-01-12", [Join { left: 3, right: 2 }])
  tab.store(:local, "basket", json.encode(elsewhere), is_heard: false)
  sew_word(tab, "NEE", "d", "LE")
  tab.visit("/?cut=2027-01-12")
  expect sewn_words(tab) == ["over"]
  tab.visit("/?cut=practice")
  expect sewn_words(tab) == ["needle"]
}

// Saves work on the practice patch as another tab would. A tab that's asleep doesn't hear of it.
fn save_elsewhere(tab: BrowserTab, work: Mending, is_heard: Bool) {
  var elsewhere = Basket {}
  elsewhere.keep("practice", work.joins)
  tab.store(:local, "basket", json.encode(elsewhere), is_heard: is_heard)
}

test "a word that's sewn in a tab that has missed a save is added to that work" {
  set_time_limit(120s)
  tab = open_practice()
  save_elsewhere(tab, sewn_on("practice", "thr-e-ad sti-t-ch"), false)
  sew_word(tab, "NEE", "d", "LE")
  expect sewn_words(tab) == ["needle", "thread", "stitch"]
  tab.visit("/?cut=practice")
  expect sewn_words(tab) == ["needle", "thread", "stitch"]
}

// Reads back the figures, the words and their buttons, the warning and the beginnings on offer.
fn expect_shown(tab: BrowserTab, model: Mending) {
  figures = [model.scar(), count_letters(model.cut.finest), model.loose_halves().size]
  expect score(tab) == figures.map(figure => "{figure}")
  expect sewn_words(tab) == model.joins.map(join => model.cut.word(join))
  buttons =
    List.filled_by(model.joins.size, at => tab.name_of(css(".sewn li:nth-child({at + 1}) button")))

  expect Set.of(buttons).size == buttons.size
  expect message(tab).ends_with("to make room.") == (model.best_finish() is none)
  if tab.is_visible("Sew") {
    beginnings = model.open_choices().map(join => model.cut.rows[join.left].beginning.upper_ascii())
    expect tab.texts(css("select.left option")) == Set.of(beginnings).keys()
  }
}

// `Mending` is proved, so it's the model here. This tests all that lies between it and the player.
test "two tabs show and keep just what was sewn on each of two cuts" {
  set_time_limit(5m)

  // A walk takes seconds in Chromium, which is too slow for generated seeds.
  seed = each(1, 2, 24)
  codes = ["2027-01-12", "nick-68"]
  var models = codes.map(code => sewn_on(code, ""))
  tabs = [open_page("/?cut={codes[0]}"), open_page("/?cut={codes[0]}")]
  var cut_in = [0, 0], in_use = 0, rng = random.new(seed)
  for _ in 0..30 {
    tab = tabs[in_use]
    edit model = models[cut_in[in_use]]
    match rng.below(12) {
      0..=5 => if tab.is_visible("Sew") and rng.choice(model.open_choices()) is some(join) {
        sew_all(tab, spelling(model, join))
        model.sew(join)
      }
      6 => if not model.joins.is_empty() {
        at = rng.below(model.joins.size)
        tab.click(css(".sewn li:nth-child({at + 1}) button"))
        model.unpick(model.joins[at].left)
      }
      7 => if not model.joins.is_empty() {
        tab.click("Start over")
        if rng.chance(0.5) { tab.click("Undo") } else { model = Mending(model.cut) }
      }
      8 => tab.reload()
      9 => {
        cut_in[in_use] = 1 - cut_in[in_use]
        tab.visit("/?cut={codes[cut_in[in_use]]}")
      }
      else => in_use = 1 - in_use
    }

    for at, each_tab in tabs { expect_shown(each_tab, models[cut_in[at]]) }
  }

  for at, code in codes { expect_shown(open_page("/?cut={code}"), models[at]) }
}

type Move = sew | unpick | start_over | start_over_and_undo | late_undo | come_back

// One to three words, which may close the cut or lead to a dead end.
fn some_work(cut: Cut, edit rng: Rng) -> Mending {
  var work = Mending(cut)
  for _ in 0..=rng.below(3) {
    if not work.is_closed() and rng.choice(work.open_choices()) is some(join) { work.sew(join) }
  }

  work
}

test "whatever a tab does after it has missed a save, it does to the newest work" {
  set_time_limit(5m)
  move: Move = each(:sew, :unpick, :start_over, :start_over_and_undo, :late_undo, :come_back)
  made = Pattern.practice.cut()
  tab = open_page("/?cut=practice")
  var rng = random.new(7)
  for _ in 0..if move is :sew | :unpick { 24 } else { 3 } {
    shown = some_work(made, edit rng)
    var newest = some_work(made, edit rng)
    save_elsewhere(tab, shown, true)
    if move == :late_undo { tab.click("Start over") }
    if move == :come_back { choose_cut(tab, "Today's cut") }
    save_elsewhere(tab, newest, false)

    match move {
      :sew => {
        if not tab.is_visible("Sew") { continue }
        join = rng.choice(shown.open_choices()) else panic("the needle holds a pair")
        sew_all(tab, spelling(shown, join))
        if not newest.is_closed() and newest.open_choices().has(join) { newest.sew(join) }
      }
      :unpick => {
        join = rng.choice(shown.joins) else panic("a word is sewn")
        tab.click("Unpick {made.word(join).upper_ascii()}")
        if newest.joins.has(join) { newest.unpick(join.left) }
      }
      :start_over => {
        tab.click("Start over")
        newest = Mending(made)
      }
      :start_over_and_undo => for button in ["Start over", "Undo"] { tab.click(button) }
      :late_undo => tab.click("Undo")
      :come_back => tab.back()
    }

    expect_shown(tab, newest)
    expect json.decode<Basket>(tab.stored(:local, "basket") else "").joins_for("practice")
      == newest.joins
    wait(1s)
  }
}
