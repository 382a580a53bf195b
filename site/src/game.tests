import json
import random { Rng }
import test_tabs { BrowserTab, css, role, wait }
import ./basket { Basket }
import ./joins { count_letters }
import ./helpers {
  choose_cut, clock_at, finest_of, held_rows, message, open_page, open_practice, practice_finest,
  score, sew_all, sew_word, sewn_on, sewn_words, spelling, title_of,
}

with test_tabs

test "someone who has closed the practice patch comes back to the day's cut, by their own calendar" {
  tab = open_page("/", zone: "Pacific/Honolulu")
  expect title_of(tab) == "A practice patch"
  sew_all(tab, practice_finest)
  tab.reload()
  expect title_of(tab) == "The cut of 28 February 2027"
}

test "each cut has its own address and its own work, and Back returns to the last" {
  set_time_limit(120s)
  tab = open_practice()
  sew_word(tab, "NEE", "d", "LE")
  tab.press("i")
  choose_cut(tab, "Rent, 9 rows")
  expect tab.address().starts_with("/?cut=rent-") and title_of(tab).starts_with("Rent no. ")
  expect sewn_words(tab).is_empty() and tab.value("Bridging letters") == ""
  expect tab.count(css("select.left option")) == 9
  tab.back()
  expect title_of(tab) == "A practice patch" and sewn_words(tab) == ["needle"]
  choose_cut(tab, "Today's cut")
  expect tab.address() == "/?cut=2027-03-01" and tab.count(css("select.left option")) == 7
}

test "choosing today's cut gives its link, even if it's already showing" {
  set_time_limit(120s)
  tab = open_practice()
  sew_all(tab, practice_finest)
  tab.reload()
  choose_cut(tab, "Today's cut")
  expect tab.address() == "/?cut=2027-03-01"
}

test "after any choice from the menu, the address names the cut that's showing" {
  set_time_limit(120s)
  start = each("/", "/?cut=gash-x", "/?cut=practice")
  has_practiced = each(false, true)
  tab = open_page(start, basket: json.encode(Basket { has_practiced }))
  for item in ["Today's cut", "Yesterday's cut", "The practice patch", "Nick, 5 rows"] {
    tab.visit(start)
    choose_cut(tab, item)
    linked = Pattern.from_code(tab.address().strip_prefix("/?cut=") else "")
    expect linked?.title() == title_of(tab)
  }
}

// What's saved for someone who has played before.
const practiced = `{"pieces":[],"has_practiced":true}`

test "after midnight, Yesterday's cut has the work that was done at the bare address" {
  set_time_limit(120s)
  with Clock = clock_at("2027-01-08T23:50:00-10:00") {
    tab = open_page("/", basket: practiced, zone: "Pacific/Honolulu")
    sew_word(tab, "PL", "", "ANT")
    wait(20m)
    if each(true, false) {
      tab.reload()
      expect title_of(tab) == "The cut of 9 January 2027" and sewn_words(tab).is_empty()
    }

    choose_cut(tab, "Yesterday's cut")
    expect title_of(tab) == "The cut of 8 January 2027" and sewn_words(tab) == ["plant"]
    expect tab.address() == "/?cut=2027-01-08"
  }
}

// In New York, 14 March 2027 has 23 hours, and 7 November has 25.
test "Yesterday's cut is that of the calendar day before the player's own" {
  set_time_limit(120s)
  (zone, now, yesterday) = each(
    ("UTC", "2028-03-01T12:00:00Z", "2028-02-29"),
    ("Asia/Tokyo", "2028-01-01T00:10:00+09:00", "2027-12-31"),
    ("America/New_York", "2027-03-15T00:30:00-04:00", "2027-03-14"),
    ("America/New_York", "2027-11-07T23:30:00-05:00", "2027-11-06"),
  )

  with Clock = clock_at(now) {
    tab = open_page("/", basket: practiced, zone: zone)
    choose_cut(tab, "Yesterday's cut")
    expect tab.address() == "/?cut={yesterday}"
  }
}

test "Yesterday's cut is offered just under Today's, even on a first visit" {
  tab = open_practice()
  tab.click("New cut")
  expect tab.texts(role(:menuitem))[..2] == ["Today's cut", "Yesterday's cut"]
}

test "a link gives the same cut in the browser as it does here" {
  made = Pattern.numbered(:nick, 12).cut()
  tab = open_page("/?cut=nick-12")
  expect tab.texts(css("select.left option")) == made.rows.map(row => row.beginning.upper_ascii())
  expect score(tab)[1] == "{count_letters(made.finest)}"
}

test "a link of each kind gives the beginnings that it always has" {
  set_time_limit(120s)
  (code, beginnings) = each(
    ("2028-02-29", "SI DI TOGE PRE RO IN OUT"),
    ("nick-999999", "DEL DE PE FOR ESCA"),
    ("gash-4821", "COO INQ WO WIN UN PLA REF"),
    ("rent-4821", "REC FR ADA LUSC FU JUNC TEN MI MUM"),
  )

  expect open_page("/?cut={code}").texts(css("select.left option")).join(" ") == beginnings
}

test "a link that was recut for a rude half can be closed, and is the same after a reload" {
  set_time_limit(120s)
  (code, beginnings) = each(
    ("2027-09-29", "MI PERM FORT LI TOP UN OVE"),
    ("2028-11-23", "UP OP OPT PO NU FRE ARCH"),
    ("nick-735", "ROA FO PART TRE TR"),
    ("gash-96", "PER DES DE TR WO SU OUT"),
    ("gash-190", "MAR DEV RU RE DI TA SIT"),
  )

  tab = open_page("/?cut={code}")
  expect tab.texts(css("select.left option")).join(" ") == beginnings
  sew_all(tab, finest_of(code).join(" "))
  description = tab.name_of(css("canvas"))
  tab.reload()
  expect tab.name_of(css("canvas")) == description and message(tab).starts_with("Closed")
}

test "starting over can be undone, until something new is sewn" {
  tab = open_practice()
  expect tab.is_disabled("Start over")
  sew_all(tab, practice_finest)
  tab.click("Start over")
  expect score(tab) == ["0", "3", "6"] and held_rows(tab) == "0-0"
  tab.click("Undo")
  expect score(tab) == ["3", "3", "0"]

  tab.click("Start over")
  expect tab.is_visible("Undo")
  sew_word(tab, "THR", "il", "LED")
  wait(1s)
  expect not tab.is_visible("Undo") and sewn_words(tab) == ["thrilled"]
}

test "Undo is withdrawn when the cut changes, or another tab works on it" {
  set_time_limit(120s)
  tab = open_practice()
  sew_word(tab, "NEE", "d", "LE")
  tab.click("Start over")
  expect tab.is_visible("Undo")
  if each(true, false) {
    choose_cut(tab, "Today's cut")
  } else {
    sew_word(open_practice(), "STI", "t", "CH")
  }

  wait(1s)
  expect not tab.is_visible("Undo")
}

test "a save leaves another cut's work alone, even if the tab hasn't heard of it" {
  set_time_limit(120s)
  tab = open_practice()
  var elsewhere = Basket {}
  elsewhere.keep("2027-01-12", [Join { left: 3, right: 2 }])
  tab.store(:local, "basket", json.encode(elsewhere), is_heard: false)
  sew_word(tab, "NEE", "d", "LE")
  tab.visit("/?cut=2027-01-12")
  expect sewn_words(tab) == ["over"]
  tab.visit("/?cut=practice")
  expect sewn_words(tab) == ["needle"]
}

// Saves work on the practice patch as another tab would. A tab that's asleep doesn't hear of it.
fn save_elsewhere(tab: BrowserTab, work: Mending, is_heard: Bool) {
  var elsewhere = Basket {}
  elsewhere.keep("practice", work.joins)
  tab.store(:local, "basket", json.encode(elsewhere), is_heard: is_heard)
}

test "a word that's sewn in a tab that has missed a save is added to that work" {
  set_time_limit(120s)
  tab = open_practice()
  save_elsewhere(tab, sewn_on("practice", "thr-e-ad sti-t-ch"), false)
  sew_word(tab, "NEE", "d", "LE")
  expect sewn_words(tab) == ["needle", "thread", "stitch"]
  tab.visit("/?cut=practice")
  expect sewn_words(tab) == ["needle", "thread", "stitch"]
}

test "two tabs on one cut follow each other" {
  set_time_limit(120s)
  first = open_practice()
  second = open_practice()
  sew_word(first, "NEE", "d", "LE")
  sew_word(second, "STI", "t", "CH")
  expect sewn_words(first) == ["needle", "stitch"] and sewn_words(second) == sewn_words(first)
}

test "unpicking a word that the cut didn't need leaves it closed, with a finer scar" {
  set_time_limit(120s)

  // This cut's finest scar leaves two whole halves that can be joined as well.
  chosen = Pattern.numbered(:nick, 68)
  made = chosen.cut()
  var closed = basket.resume(made, made.finest)
  spare = closed.open_choices().first() else panic("this test needs another cut")
  closed.sew(spare)

  var saved = Basket {}
  saved.keep(chosen.code(), closed.joins)
  tab = open_page("/?cut={chosen.code()}", basket: json.encode(saved))
  tab.click("Unpick {advice.word_of(closed, spare)}")
  expect score(tab)[0] == score(tab)[1]
  expect tab.is_visible("Another cut") and not tab.is_visible("Sew")
}

// Reads back the figures, the words and their buttons, the warning and the beginnings on offer.
fn expect_shown(tab: BrowserTab, model: Mending) {
  figures = [model.scar(), count_letters(model.cut.finest), model.loose_halves().size]
  expect score(tab) == figures.map(figure => "{figure}")
  expect sewn_words(tab) == model.joins.map(join => model.cut.word(join))
  buttons =
    List.filled_by(model.joins.size, at => tab.name_of(css(".sewn li:nth-child({at + 1}) button")))

  expect Set.of(buttons).size == buttons.size
  expect message(tab).ends_with("to make room.") == (model.best_finish() is none)
  if tab.is_visible("Sew") {
    beginnings = model.open_choices().map(join => model.cut.rows[join.left].beginning.upper_ascii())
    expect tab.texts(css("select.left option")) == Set.of(beginnings).keys()
  }
}

// `Mending` is proved, so it's the model here. This tests all that lies between it and the player.
test "two tabs show and keep just what was sewn on each of two cuts" {
  set_time_limit(5m)

  // A walk takes seconds in Chromium, which is too slow for generated seeds.
  seed = each(1, 2, 24)
  codes = ["2027-01-12", "nick-68"]
  var models = codes.map(code => sewn_on(code, ""))
  tabs = [open_page("/?cut={codes[0]}"), open_page("/?cut={codes[0]}")]
  var cut_in = [0, 0], in_use = 0, rng = random.new(seed)
  for _ in 0..30 {
    tab = tabs[in_use]
    edit model = models[cut_in[in_use]]
    match rng.below(12) {
      0..=5 => if tab.is_visible("Sew") and rng.choice(model.open_choices()) is some(join) {
        sew_all(tab, spelling(model, join))
        model.sew(join)
      }
      6 => if not model.joins.is_empty() {
        at = rng.below(model.joins.size)
        tab.click(css(".sewn li:nth-child({at + 1}) button"))
        model.unpick(model.joins[at].left)
      }
      7 => if not model.joins.is_empty() {
        tab.click("Start over")
        if rng.chance(0.5) { tab.click("Undo") } else { model = Mending(model.cut) }
      }
      8 => tab.reload()
      9 => {
        cut_in[in_use] = 1 - cut_in[in_use]
        tab.visit("/?cut={codes[cut_in[in_use]]}")
      }
      else => in_use = 1 - in_use
    }

    for at, each_tab in tabs { expect_shown(each_tab, models[cut_in[at]]) }
  }

  for at, code in codes { expect_shown(open_page("/?cut={code}"), models[at]) }
}

type Move = sew | unpick | start_over | start_over_and_undo | late_undo | come_back

// One to three words, which may close the cut or lead to a dead end.
fn some_work(cut: Cut, edit rng: Rng) -> Mending {
  var work = Mending(cut)
  for _ in 0..=rng.below(3) {
    if not work.is_closed() and rng.choice(work.open_choices()) is some(join) { work.sew(join) }
  }

  work
}

test "whatever a tab does after it has missed a save, it does to the newest work" {
  set_time_limit(5m)
  move: Move = each(:sew, :unpick, :start_over, :start_over_and_undo, :late_undo, :come_back)
  made = Pattern.practice.cut()
  tab = open_page("/?cut=practice")
  var rng = random.new(7)
  for _ in 0..if move is :sew | :unpick { 24 } else { 3 } {
    shown = some_work(made, edit rng)
    var newest = some_work(made, edit rng)
    save_elsewhere(tab, shown, true)
    if move == :late_undo { tab.click("Start over") }
    if move == :come_back { choose_cut(tab, "Today's cut") }
    save_elsewhere(tab, newest, false)

    match move {
      :sew => {
        if not tab.is_visible("Sew") { continue }
        join = rng.choice(shown.open_choices()) else panic("the needle holds a pair")
        sew_all(tab, spelling(shown, join))
        if not newest.is_closed() and newest.open_choices().has(join) { newest.sew(join) }
      }
      :unpick => {
        join = rng.choice(shown.joins) else panic("a word is sewn")
        tab.click("Unpick {made.word(join).upper_ascii()}")
        if newest.joins.has(join) { newest.unpick(join.left) }
      }
      :start_over => {
        tab.click("Start over")
        newest = Mending(made)
      }
      :start_over_and_undo => for button in ["Start over", "Undo"] { tab.click(button) }
      :late_undo => tab.click("Undo")
      :come_back => tab.back()
    }

    expect_shown(tab, newest)
    expect json.decode<Basket>(tab.stored(:local, "basket") else "").joins_for("practice")
      == newest.joins
    wait(1s)
  }
}
