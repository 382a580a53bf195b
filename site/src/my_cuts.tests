import json
import test_tabs { BrowserTab, css, wait }
import ./album { Album }
import ./basket { Basket }
import ./helpers {
  begin_three, best, choose_numbered, clock_at, day_summaries, eight, finest_of, listed_numbers,
  miss, nine, numbers, open_page, open_practice, open_three, practice_finest, remove_nick, score,
  sew_all, sewn_on, sewn_words,
}
import ./joins { Join }
import ./outcome { Outcome }
import ./seen { Seen }

with test_tabs

// Opens the panel, reads all that matches, and closes it again.
fn read_panel(tab: BrowserTab, selector: Str) -> List<Text> {
  tab.click("My cuts")
  texts = tab.texts(css(selector))
  tab.click("Close")
  texts
}

fn listed(tab: BrowserTab) -> List<Text> { read_panel(tab, ".numbered .knitted") }
fn streaks(tab: BrowserTab) -> List<Text> { read_panel(tab, ".streaks dd") }

test "neither the practice patch nor a cut that has only had a hint is listed" {
  set_time_limit(120s)
  tab = open_practice()
  sew_all(tab, practice_finest)
  tab.visit("/?cut=nick-12")
  tab.click("Hint")
  expect listed(tab).is_empty() and streaks(tab) == ["0", "0"]
  expect read_panel(tab, ".numbered p")[0].starts_with("None yet.")
}

test "a numbered cut is listed as begun, closed or finest, with its best" {
  set_time_limit(120s)
  tab = open_page("/?cut=nick-8")
  sew_all(tab, "har-n-ess")
  expect listed(tab) == ["Nick no. 8 Begun"]
  sew_all(tab, "re-p-ack hi-ghb-row prof-e-ss hot-hou-se")
  tab.click("Unpick HIGHBROW")
  tab.visit("/?cut=nick-12")
  tab.click("Hint")
  sew_all(tab, eight)
  expect listed(tab) == [
    "Nick no. 12 Finest, 8 letters with help. The finest: 8",
    "Nick no. 8 Closed, 6 letters. The finest: 3",
  ]
}

test "the cut that was last sewn or unpicked is first, and one with nothing left isn't listed" {
  set_time_limit(120s)
  tab = open_page("/?cut=nick-12")
  sew_all(tab, "lev-ita-te hes-i-tate")
  miss(tab, "/?cut=nick-8", other => sew_all(other, "har-n-ess"))
  expect listed(tab) == ["Nick no. 8 Begun", "Nick no. 12 Begun"]
  tab.click("Unpick HESITATE")
  choose_numbered(tab, "Nick no. 8")
  expect tab.address() == "/?cut=nick-8" and sewn_words(tab) == ["harness"]
  tab.click("Hint")
  expect listed(tab) == ["Nick no. 12 Begun", "Nick no. 8 Begun"]
  tab.click("Start over")
  expect listed(tab) == ["Nick no. 12 Begun"]
}

// Adds a word on each of some other cuts to what's saved, as another tab would.
fn sew_elsewhere(tab: BrowserTab, count: Int) {
  var album = json.decode<Album>(tab.stored(:local, "album") else "")
  var basket = json.decode<Basket>(tab.stored(:local, "basket") else "")
  joins = [Join { left: 0, right: 0 }]
  for number in 0..count {
    album.outcomes.push(Outcome { pattern: :numbered(:gash, number), seen: Seen.of(joins).text() })
    basket.keep("gash-{number}", joins)
  }

  tab.store(:local, "album", json.encode(album))
  tab.store(:local, "basket", json.encode(basket))
}

test "a best and a help mark outlast work on 200 other cuts" {
  set_time_limit(120s)
  tab = open_page("/?cut=nick-12")
  sew_all(tab, nine)
  tab.click("Hint")
  sew_elsewhere(tab, 199)
  tab.visit("/?cut=nick-8")
  sew_all(tab, "har-n-ess")

  tab.click("My cuts")
  for _ in 0..2 { tab.scroll_by(css(".numbered ul"), 0.0, 20_000.0) }
  expect tab.texts(css(".numbered .knitted")).last()
    == "Nick no. 12 Closed, 9 letters. The finest: 8"
  tab.click(css(".numbered .knitted", showing: "Nick no. 12"))
  expect sewn_words(tab).is_empty() and best(tab) == "9"
  tab.click("Back to my best")
  expect sewn_words(tab) == ["levitate", "hesitate", "official", "constant"]
  tab.click("Unpick OFFICIAL")
  sew_all(tab, "imp-er-ial")
  expect best(tab) == "8 with help"
}

fn close_cut(tab: BrowserTab, code: Str) {
  tab.visit("/?cut={code}")
  sew_all(tab, finest_of(code).join(" "))
}

test "the streak counts the days whose cut was closed on the day" {
  set_time_limit(5m)
  with Clock = clock_at("2027-01-04T12:00:00Z") {
    tab = open_page("/", zone: "UTC")
    close_cut(tab, "2027-01-04")
    wait(24h)
    close_cut(tab, "2027-01-05")
    wait(48h)
    for code in ["2027-01-07", "2027-01-06", "2027-01-08"] { close_cut(tab, code) }
    expect streaks(tab) == ["1", "2"]

    // Putting the 8th's words back on the 8th isn't sewing one.
    wait(24h)
    for button in ["Start over", "Undo", "Start over", "Back to my best"] { tab.click(button) }
    expect streaks(tab) == ["1", "2"]
    wait(24h)
    expect streaks(tab) == ["0", "2"]
    tab.click("My cuts")
    expect day_summaries(tab)[2..9].map(summary => Text(summary.cut(',').0))
      == ["Untouched", "Finest", "Finest", "Finest", "Finest", "Finest", "Untouched"]

    tab.visit("/?cut=2027-01-09")
    tab.click("Hint")
    close_cut(tab, "2027-01-09")
    expect streaks(tab) == ["1", "2"]
    tab.click("Start over")
    expect streaks(tab) == ["1", "2"]
  }
}

test "a day is the player's own, and ends at their midnight" {
  set_time_limit(5m)
  with Clock = clock_at("2028-02-28T23:50:00-10:00") {
    tab = open_page("/", zone: "Pacific/Honolulu")
    for days, code in ["2028-02-28", "2028-02-29", "2028-03-01"] {
      close_cut(tab, code)
      expect streaks(tab) == ["{days + 1}", "{days + 1}"]
      wait(24h)
    }

    words = finest_of("2028-03-02")
    tab.visit("/?cut=2028-03-02")
    sew_all(tab, words[0])
    tab.click("My cuts")
    expect tab.texts(css(".streaks dd")) == ["3", "3"]
    wait(20m)
    expect tab.texts(css(".streaks dd")) == ["0", "3"]
    tab.click("Close")
    sew_all(tab, words[1..].join(" "))
    expect best(tab) != "" and streaks(tab) == ["0", "3"]
  }
}

test "a tab that has missed a counted day doesn't undo it" {
  set_time_limit(120s)
  tab = open_page("/?cut=2027-03-01")
  miss(tab, "/", other => {
    close_cut(other, "2027-03-01")
    other.click("Start over")
  })

  tab.click("Hint")
  sew_all(tab, finest_of("2027-03-01")[0])
  tab.reload()
  expect streaks(tab) == ["1", "1"]
}

test "a removed cut is unpicked, and stays off the list until a word is sewn on it" {
  set_time_limit(120s)
  tab = open_three()
  tab.click("My cuts")
  expect numbers(tab) == "3 8 12"
  tab.click("Remove Nick no. 8")
  expect numbers(tab) == "3 12" and tab.is_visible("Nick no. 8 was removed.")
  expect sewn_words(tab) == ["favorite"]
  tab.reload()
  expect listed_numbers(tab) == "3 12"

  tab.visit("/?cut=nick-8")
  rows = sewn_on("nick-8", "").cut.rows
  expect tab.texts(css("select.left option")) == rows.map(row => row.beginning.upper_ascii())
  expect sewn_words(tab).is_empty() and listed_numbers(tab) == "3 12"
  sew_all(tab, "re-p-ack")
  expect listed_numbers(tab) == "8 3 12" and sewn_words(tab) == ["repack"]
}

test "a removed cut keeps its best and its help mark, which don't list it" {
  set_time_limit(120s)
  tab = open_page("/?cut=nick-12")
  tab.click("Hint")
  sew_all(tab, nine)
  other = open_page("/?cut=nick-12")
  other.click("My cuts")
  remove_nick(tab, 12)
  expect sewn_words(tab).is_empty() and best(tab) == "9 with help"
  expect sewn_words(other).is_empty() and numbers(other) == ""

  tab.reload()
  tab.click("Hint")
  expect listed(tab).is_empty()
  tab.click("Back to my best")
  expect listed(tab) == ["Nick no. 12 Closed, 9 letters with help. The finest: 8"]
  tab.click("Start over")
  expect numbers(other) == "12"
}

test "a tab that has missed a removal sews on the emptied cut" {
  set_time_limit(120s)
  tab = open_three()
  tab.visit("/?cut=nick-12")
  miss(tab, "/?cut=nick-3", other => remove_nick(other, 12))
  expect sewn_words(tab) == ["levitate"]
  sew_all(tab, "hes-i-tate")
  tab.reload()
  expect sewn_words(tab) == ["hesitate"] and listed_numbers(tab) == "12 3 8"
  expect listed_numbers(open_page("/?cut=nick-3")) == "12 3 8"
}

test "a tab that has missed a removal doesn't list the cut by a move that changes no words" {
  set_time_limit(120s)
  tab = open_page("/?cut=nick-12")
  sew_all(tab, nine)
  miss(tab, "/?cut=practice", other => remove_nick(other, 12))
  for button in each(["Start over", "Undo"], ["Unpick OFFICIAL", "Hint"], ["Hint", "Hint"]) {
    tab.click(button)
  }

  expect sewn_words(tab).is_empty() and listed(tab).is_empty()
}

test "a removal in a tab that has missed a save leaves that work alone" {
  set_time_limit(120s)
  tab = open_three()
  tab.click("My cuts")
  miss(tab, "/?cut=nick-12", other => sew_all(other, "hes-i-tate"))
  tab.click("Remove Nick no. 8")
  expect numbers(tab) == "12 3"
  tab.visit("/?cut=nick-12")
  expect sewn_words(tab) == ["levitate", "hesitate"]
}

test "Undo brings back a removed cut's words and its place" {
  set_time_limit(120s)
  tab = open_three()
  saved = ["album", "basket"].map(key => tab.stored(:local, key))
  for button in ["My cuts", "Remove Nick no. 8", "Undo"] { tab.click(button) }
  expect numbers(tab) == "3 8 12" and sewn_words(tab) == ["favorite"]
  expect ["album", "basket"].map(key => tab.stored(:local, key)) == saved
  tab.reload()
  expect listed_numbers(tab) == "3 8 12"
  choose_numbered(tab, "Nick no. 8")
  expect sewn_words(tab) == ["harness"]
}

test "the patch follows its own cut's removal, and the Undo" {
  set_time_limit(120s)
  tab = open_three()
  remove_nick(tab, 3)
  expect tab.address() == "/?cut=nick-3" and sewn_words(tab).is_empty() and score(tab)[0] == "0"
  tab.click("Undo")
  expect sewn_words(tab) == ["favorite"] and listed_numbers(tab) == "3 8 12"
}

test "only the last removal can be undone" {
  set_time_limit(120s)
  tab = open_three()
  for button in ["My cuts", "Remove Nick no. 12", "Remove Nick no. 8"] { tab.click(button) }
  expect tab.count("Undo") == 1
  tab.click("Undo")
  expect numbers(tab) == "3 8" and tab.count("Undo") == 0
  tab.visit("/?cut=nick-12")
  expect sewn_words(tab).is_empty()
}

test "a removal's Undo takes the place of Start over's, and lists a cut that has only a best" {
  set_time_limit(120s)
  tab = open_page("/?cut=nick-12")
  sew_all(tab, nine)
  tab.click("Start over")
  remove_nick(tab, 12)
  expect listed(tab).is_empty() and tab.count("Undo") == 1
  tab.click("Undo")
  expect listed(tab) == ["Nick no. 12 Closed, 9 letters. The finest: 8"]
  expect sewn_words(tab).is_empty()
}

test "a removal's Undo ends as Start over's does, and never replaces newer words" {
  set_time_limit(120s)
  tab = open_three()
  remove_nick(tab, 8)
  expect tab.is_visible("Undo")
  var words: List<Text> = []
  match each("move", "other cut", "other tab", "missed save") {
    "move" => tab.click("Unpick FAVORITE")
    "other cut" => choose_numbered(tab, "Nick no. 12")
    "other tab" => {
      sew_all(open_page("/?cut=nick-8"), "re-p-ack")
      words = ["repack"]
    }
    else => {
      miss(tab, "/?cut=nick-8", other => sew_all(other, "re-p-ack"))
      tab.click("Undo")
      words = ["repack"]
    }
  }

  wait(1s)
  expect not tab.is_visible("Undo")
  tab.visit("/?cut=nick-8")
  expect sewn_words(tab) == words
}

test "Undo after another tab's work on other cuts keeps that work, and the order" {
  set_time_limit(120s)
  tab = open_three()
  remove_nick(tab, 8)
  miss(tab, "/?cut=nick-12", other => sew_all(other, "hes-i-tate"))
  tab.click("Undo")
  expect listed_numbers(tab) == "12 3 8"
  tab.visit("/?cut=nick-12")
  expect sewn_words(tab) == ["levitate", "hesitate"]
}

test "removing a cut that another tab has just removed offers no Undo" {
  set_time_limit(120s)
  tab = open_three()
  tab.click("My cuts")
  miss(tab, "/?cut=nick-3", other => remove_nick(other, 8))
  tab.click("Remove Nick no. 8")
  expect numbers(tab) == "3 12" and not tab.is_visible("Undo")
}

test "the focus goes to the next Remove button, or the one before, or Close" {
  set_time_limit(120s)
  tab = open_practice()
  for_a_new_player = read_panel(tab, ".numbered")
  begin_three(tab)
  tab.press_in("My cuts", "enter")
  for _ in 0..4 { tab.press("tab") }
  for next in ["Remove Nick no. 8", "Remove Nick no. 12", "Remove Nick no. 3"] {
    expect tab.is_focused(next)
    tab.press("enter")
  }

  expect tab.is_focused("Close") and tab.texts(css(".numbered")) == for_a_new_player
}

test "holding Enter down removes just one cut" {
  set_time_limit(120s)
  tab = open_three()
  tab.click("My cuts")
  tab.focus("Remove Nick no. 3")
  tab.key_down("enter")
  for _ in 0..3 { tab.key_repeat("enter") }
  tab.key_up("enter")
  expect numbers(tab) == "8 12"
}

test "the focus follows the list down past the rows that were drawn at first" {
  set_time_limit(120s)
  tab = open_page("/?cut=nick-12")
  sew_all(tab, "lev-ita-te")
  sew_elsewhere(tab, 199)
  if each(false, true) { tab.resize(375, 667) }
  tab.click("My cuts")
  tab.focus("Remove Gash no. 198")
  for _ in 0..30 { tab.press("enter") }
  expect tab.is_focused("Remove Gash no. 168")

  // The row that has the focus may have been scrolled far away.
  tab.scroll_by(css(".numbered .knitted", showing: "Gash no. 168"), 0.0, 5_000.0)
  tab.press("enter")
  expect tab.is_focused("Remove Gash no. 167")
}

// Expects the whole notice to be in the window, and clear of everything that `parts` matches.
fn expect_notice_clear_of(tab: BrowserTab, parts: Str, width: Int, height: Int) {
  wait(1s)
  notice = tab.bounding_box(css(".toast"))
  expect notice.x >= 0.0 and notice.x + notice.width <= F64(width)
  expect notice.y >= 0.0 and notice.y + notice.height <= F64(height)
  expect not tab.overflows_horizontally(css(".toast"))
  expect tab.bounding_boxes(css(parts)).filter(part => part.overlaps(notice)) == []
}

test "on a touch screen, Remove shows in full, and no notice covers what's needed next" {
  set_time_limit(120s)
  (width, height) = each((375, 667), (320, 568), (430, 932), (568, 320), (800, 380), (1366, 650))
  tab = open_page("/", touch_screen: (width, height))
  begin_three(tab)
  tab.tap("My cuts")
  expect not tab.overflows_horizontally(css("html, .my-cuts, .swatches, .numbered :is(ul, li)"))
  entries = tab.bounding_boxes(css(".numbered .knitted"))
  for at, button in tab.bounding_boxes(css(".numbered .icon")) {
    expect button.y == entries[at].y and button.x >= entries[at].x + entries[at].width
    expect button.width >= 44.0 and button.x + button.width <= F64(width)
  }

  tab.tap("Remove Nick no. 8")
  expect_notice_clear_of(tab, ".my-cuts > header, .numbered button", width, height)
  tab.tap("Close")
  controls = "nav, .figures, .needle, .keypad"
  expect_notice_clear_of(tab, controls, width, height)
  tab.tap("Start over")
  expect_notice_clear_of(tab, controls, width, height)
  tab.scroll_by(css(".needle"), 0.0, 100.0)
  expect_notice_clear_of(tab, controls, width, height)
  tab.tap("Undo")
  expect sewn_words(tab) == ["favorite"]
}

fn saved_pieces(tab: BrowserTab) -> List<basket.Piece> {
  json.decode<Basket>(tab.stored(:local, "basket") else "").pieces
}

test "in a full basket, a removal makes room, and its Undo leaves the oldest cut the oldest" {
  set_time_limit(120s)
  tab = open_page("/?cut=nick-12")
  sew_all(tab, "lev-ita-te")
  tab.visit("/?cut=nick-8")
  sew_all(tab, "har-n-ess")
  sew_elsewhere(tab, 198)
  full = saved_pieces(tab)
  expect full.size == 200 and full[0].code == "nick-12"

  tab.visit("/?cut=nick-3")
  tab.click("My cuts")
  for _ in 0..2 { tab.scroll_by(css(".numbered ul"), 0.0, 20_000.0) }
  for button in ["Remove Nick no. 12", "Close"] { tab.click(button) }
  expect saved_pieces(tab) == full[1..]
  if each(true, false) {
    tab.click("Undo")
    expect saved_pieces(tab) == full
  }

  sew_all(tab, "fa-vo-rite")
  favorite = basket.Piece { code: "nick-3", joins: sewn_on("nick-3", "fa-vo-rite").joins }
  expect saved_pieces(tab) == full[1..] + [favorite]
  tab.visit("/?cut=nick-12")
  expect sewn_words(tab).is_empty()
  tab.visit("/?cut=nick-8")
  expect sewn_words(tab) == ["harness"]
}

test "Undo lasts ten seconds, after Start over or a removal" {
  set_time_limit(120s)
  tab = open_page("/?cut=nick-12")
  sew_all(tab, "lev-ita-te")
  if each(true, false) {
    tab.click("Start over")
    wait(9s)
  } else {
    for button in ["My cuts", "Remove Nick no. 12"] { tab.click(button) }
    wait(3s)
    tab.click("Close")
    wait(6s)
  }

  expect tab.is_visible("Undo")
  wait(2s)
  expect not tab.is_visible("Undo")
}
