import clock { FakeClock }
import json
import test_tabs { BrowserTab, css, open_blank_tab }
import time
import ./album { Album }
import ./basket { Basket }
import ./course { Stitch, whole }
import ./cut { Cut, Row }
import ./joins { Join }
import ./mending { Mending }
import ./outcome { Best, Outcome }
import ./pattern { Pattern }
import ./seen { Seen }
import ./yarn { Yarn }

// Cuts and their words, with no page.

// Its rows are nee|le, thr|led, over|ad and sti|ch, of which "led" and "over" are whole.
pub fn practice() -> Mending { Mending(Pattern.practice.cut()) }

// Two ways to close the practice patch.
pub const practice_finest = "nee-d-le thr-e-ad sti-t-ch"
pub const practice_across = "nee-d-le thr-il-led over-he-ad sti-t-ch"

pub const nick_12 = Pattern.numbered(:nick, 12)

// Three ways to close nick-12, named for their letters. The last is a finest scar.
pub const eleven = "lev-ita-te hes-i-tate of-fic-ial imp-or-tant co-mm-end"
pub const nine = "lev-ita-te hes-i-tate of-fic-ial co-ns-tant"
pub const eight = "lev-ita-te hes-i-tate imp-er-ial co-ns-tant"

pub fn best_on_nick_12(album: Album) -> Best? {
  album.outcome_of(nick_12, sewn_on("nick-12", "").cut).best
}

// A join as its beginning, letters and ending, such as "thr-e-ad" or "pl--ant".
pub fn spelling(mending: Mending, join: Join) -> Text {
  "{mending.cut.rows[join.left].beginning}-{join.letters}-{mending.cut.rows[join.right].ending}"
}

// The cut that a link names, with some words sewn, each given by its `spelling`.
pub fn sewn_on(code: Str, words: Str) -> Mending {
  var mending = Mending((Pattern.from_code(code) else panic("no cut is named {code}")).cut())
  for word in words.words() {
    found = mending.open_choices().first_where(join => spelling(mending, join) == word)
    mending.sew(found else panic("{word} can't be sewn"))
  }

  mending
}

// The words of a cut's finest scar.
pub fn finest_of(code: Str) -> List<Text> {
  blank = sewn_on(code, "")
  blank.cut.finest.map(join => spelling(blank, join))
}

// A cut of these beginnings and endings, with a word list of its own.
pub fn mending_of(rows: [(Str, Str)], words: [Text]) -> Mending {
  halves = rows.map(((beginning, ending)) => Row { beginning, ending })
  Mending(Cut.through(halves, words) else panic("it closes"))
}

// Sews one of the open choices for each drawn number, while there are any.
pub fn sew_picks(edit mending: Mending, picks: [u8]) {
  for pick in picks {
    choices = mending.open_choices()
    if not choices.is_empty() { mending.sew(choices[Int(pick) % choices.size]) }
  }
}

const knit_words: List<Text> = ["knit", "knobkit"]

// Nine rows of KN|IT, in which any two near ones can be joined, with these picks sewn.
pub fn knit_patch(picks: [u8], words: [Text] = knit_words) -> Mending {
  var mending = mending_of(List.filled(9, ("kn", "it")), words)
  sew_picks(edit mending, picks)
  mending
}

// Draws the stitches in one yarn that lie within two courses of `y`, cropped to their width.
pub fn chart_of(stitches: [Stitch], yarn: Yarn, y: F64) -> Text {
  inked = stitches
    .filter(stitch => stitch.wool.yarn == yarn and (stitch.y - y).abs() < 2.5)
    .map(stitch => (whole(stitch.x), whole(stitch.y - y)))

  columns = inked.map(((column, _)) => column)
  var lines = List<Text>()
  for course in -2..=2 {
    var line = ""
    for column in (columns.min() else 0)..=(columns.max() else -1) {
      line.add(if inked.has((column, course)) { "#" } else { "." })
    }

    lines.push(line)
  }

  lines.join("\n")
}

// Setting up a tab.

// Opens a tab, with any texts already saved. Drawing takes most of a test's time, so the cloth
// jumps into place unless it's `animated`. A `touch_screen` has this width and height.
pub fn open_page(
  address: Str,
  album: Str? = none,
  basket: Str? = none,
  touch_screen: (Int, Int)? = none,
  zone: Str? = none,
  language: Str? = none,
  animated: Bool = false,
  browser: Str = "tab",
) -> BrowserTab {
  tab = open_blank_tab(browser: browser)
  tab.set_reduced_motion(not animated)
  tab.set_frame_rate(10)
  if album is not none { tab.store(:local, "album", album) }
  if basket is not none { tab.store(:local, "basket", basket) }
  if zone is some(name) { tab.set_time_zone(name) }
  if language is some(name) { tab.set_language(name) }
  if touch_screen is some((width, height)) {
    tab.add_touch_screen()
    tab.resize(width, height)
  }

  tab.visit(address)
  tab
}

// A first visit starts on the practice patch.
pub fn open_practice() -> BrowserTab { open_page("/") }

// The list is then 3, 8 and 12, and 3 is on the patch.
pub fn begin_three(tab: BrowserTab) {
  for (number, word) in [(12, "lev-ita-te"), (8, "har-n-ess"), (3, "fa-vo-rite")] {
    tab.visit("/?cut=nick-{number}")
    sew_all(tab, word)
  }
}

pub fn open_three() -> BrowserTab {
  tab = open_practice()
  begin_three(tab)
  tab
}

pub fn clock_at(moment: Str) -> FakeClock {
  FakeClock { ms: (time.parse(moment) else panic("that's a time")).ms() }
}

// The page saved this on 9 January 2027, before it had an album. The first two cuts are closed.
pub const earlier_work = `{"pieces":[{"code":"nick-12","joins":[`
  + `{"left":0,"right":0,"letters":"ita"},{"left":1,"right":1,"letters":"i"},`
  + `{"left":2,"right":2,"letters":"fic"},{"left":4,"right":3,"letters":"ns"}]},`
  + `{"code":"2027-01-07","joins":[{"left":0,"right":1,"letters":"m"},`
  + `{"left":2,"right":2,"letters":"ea"},{"left":3,"right":4,"letters":"n"},`
  + `{"left":4,"right":5,"letters":""},{"left":6,"right":6,"letters":"ter"}]},`
  + `{"code":"2027-01-08","joins":[{"left":4,"right":5,"letters":""}]}],"has_practiced":true}`

pub const damaged_work =
  `{"pieces":[{"code":"practice","joins":[{"left":0,"right":0,"letters":"d"},`
    + `{"left":-1,"right":3,"letters":"t"}]},{"code":"nick-12","joins":7},`
    + `{"code":"2027-01-08","joins":[{"left":4,"right":5,"letters":""}]}],"has_practiced":true}`

// Steps in a tab, or in another beside it.

pub fn sew_word(tab: BrowserTab, beginning: Str, letters: Str, ending: Str) {
  tab.type("Beginning", beginning)
  tab.type("Ending", ending)
  tab.type("Bridging letters", letters)
  tab.click("Sew")
}

// Sews some words, each given by its `spelling`.
pub fn sew_all(tab: BrowserTab, words: Str) {
  for word in words.words() {
    [beginning, letters, ending] = word.split('-').list() else panic("{word} isn't a spelling")
    sew_word(tab, beginning.upper_ascii(), letters, ending.upper_ascii())
  }
}

pub fn choose_cut(tab: BrowserTab, item: Str) {
  tab.click("New cut")
  tab.click(item)
}

// Opens a cut from the list in My cuts, without reloading.
pub fn choose_numbered(tab: BrowserTab, title: Str) {
  tab.click("My cuts")
  tab.click(css(".numbered .knitted", showing: title))
}

pub fn remove_nick(tab: BrowserTab, number: Int) {
  tab.click("My cuts")
  tab.click("Remove Nick no. {number}")
  tab.click("Close")
}

// Takes some steps in another tab, whose saves this one misses.
pub fn miss(tab: BrowserTab, address: Str, steps: fn(BrowserTab)) {
  (album, basket) = (tab.stored(:local, "album"), tab.stored(:local, "basket"))
  other = open_page(address, album: album, basket: basket, browser: "elsewhere")
  steps(other)
  for key in ["album", "basket"] {
    tab.store(:local, key, other.stored(:local, key), is_heard: false)
  }
}

// Adds a word on each of some other cuts to what's saved, as another tab would.
pub fn sew_elsewhere(tab: BrowserTab, count: Int) {
  var album = json.decode<Album>(tab.stored(:local, "album") else "")
  var basket = json.decode<Basket>(tab.stored(:local, "basket") else "")
  joins = [Join { left: 0, right: 0 }]
  for number in 0..count {
    album.outcomes.push(Outcome { pattern: :numbered(:gash, number), seen: Seen.of(joins).text() })
    basket.keep("gash-{number}", joins)
  }

  tab.store(:local, "album", json.encode(album))
  tab.store(:local, "basket", json.encode(basket))
}

// Reading back what the page shows and saves.

pub fn title_of(tab: BrowserTab) -> Text { tab.texts(css(".pattern")).join("") }

// The size of the scar, the finest possible, and the number of loose halves.
pub fn score(tab: BrowserTab) -> List<Text> { tab.texts(css(".score dd")) }
pub fn best(tab: BrowserTab) -> Text { tab.texts(css(".best dd")).join("") }

pub fn message(tab: BrowserTab) -> Text { tab.texts(css(".message")).join("") }

pub const warning = "Some saved work couldn't be read."

pub fn sewn_words(tab: BrowserTab) -> List<Text> {
  tab.texts(css(".sewn .spelling")).map(word => word.lower_ascii())
}

// The rows of the beginning and the ending that are held.
pub fn held_rows(tab: BrowserTab) -> Text { "{tab.value("Beginning")}-{tab.value("Ending")}" }

// The last three lines that Share copies, with just the end of the link.
pub fn shared(tab: BrowserTab) -> List<Text> {
  tab.click("Share")
  lines = (tab.copied() else "").lines()
  lines[lines.size - 3..].map(line => Text(line.cut('?').1 else line))
}

// Opens the panel, reads all that matches, and closes it again.
pub fn read_panel(tab: BrowserTab, selector: Str) -> List<Text> {
  tab.click("My cuts")
  texts = tab.texts(css(selector))
  tab.click("Close")
  texts
}

pub fn listed(tab: BrowserTab) -> List<Text> { read_panel(tab, ".numbered .knitted") }

// Each entry's number, in a panel that's open.
pub fn numbers(tab: BrowserTab) -> Text {
  tab.texts(css(".numbered b")).map(title => Text(title.cut_last(' ').1 else "")).join(" ")
}

pub fn listed_numbers(tab: BrowserTab) -> Text {
  tab.click("My cuts")
  found = numbers(tab)
  tab.click("Close")
  found
}

// What each day of the calendar's month says of its cut, from the 1st on.
pub fn day_summaries(tab: BrowserTab) -> List<Text> {
  List.filled_by(tab.count(css(".days button")), at => {
    Text(tab.name_of(day_button(at + 1)).cut_text(": ").1 else "")
  })
}

pub fn day_button(day: Int) -> Text { css(".days button:nth-of-type({day})") }

pub fn stored_bests(tab: BrowserTab) -> List<Int?> {
  json.decode<Album>(tab.stored(:local, "album") else "").outcomes.map(it => it.best?.letters())
}
