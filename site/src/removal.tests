// Removing a cut in My cuts, and what its Undo brings back. undo.tests says when that's offered.
import json
import test_tabs { BrowserTab, css, wait }
import ./basket { Basket, Piece }
import ./helpers {
  begin_three, best, choose_numbered, listed, listed_numbers, miss, nine, numbers, open_page,
  open_practice, open_three, read_panel, remove_nick, score, sew_all, sew_elsewhere, sewn_on,
  sewn_words,
}

with test_tabs

test "a removed cut is unpicked, and stays off the list until a word is sewn on it" {
  set_time_limit(120s)
  tab = open_three()
  tab.click("My cuts")
  expect numbers(tab) == "3 8 12"
  tab.click("Remove Nick no. 8")
  expect numbers(tab) == "3 12" and tab.is_visible("Nick no. 8 was removed.")
  expect sewn_words(tab) == ["favorite"]
  tab.reload()
  expect listed_numbers(tab) == "3 12"

  tab.visit("/?cut=nick-8")
  rows = sewn_on("nick-8", "").cut.rows
  expect tab.texts(css("select.left option")) == rows.map(row => row.beginning.upper_ascii())
  expect sewn_words(tab).is_empty() and listed_numbers(tab) == "3 12"
  sew_all(tab, "re-p-ack")
  expect listed_numbers(tab) == "8 3 12" and sewn_words(tab) == ["repack"]
}

test "a removed cut keeps its best and its help mark, which don't list it" {
  set_time_limit(120s)
  tab = open_page("/?cut=nick-12")
  tab.click("Hint")
  sew_all(tab, nine)
  other = open_page("/?cut=nick-12")
  other.click("My cuts")
  remove_nick(tab, 12)
  expect sewn_words(tab).is_empty() and best(tab) == "9 with help"
  expect sewn_words(other).is_empty() and numbers(other) == ""

  tab.reload()
  tab.click("Hint")
  expect listed(tab).is_empty()
  tab.click("Back to my best")
  expect listed(tab) == ["Nick no. 12 Closed, 9 letters with help. The finest: 8"]
  tab.click("Start over")
  expect numbers(other) == "12"
}

test "Undo brings back a removed cut's words and its place" {
  set_time_limit(120s)
  tab = open_three()
  saved = ["album", "basket"].map(key => tab.stored(:local, key))
  for button in ["My cuts", "Remove Nick no. 8", "Undo"] { tab.click(button) }
  expect numbers(tab) == "3 8 12" and sewn_words(tab) == ["favorite"]
  expect ["album", "basket"].map(key => tab.stored(:local, key)) == saved
  tab.reload()
  expect listed_numbers(tab) == "3 8 12"
  choose_numbered(tab, "Nick no. 8")
  expect sewn_words(tab) == ["harness"]
}

test "the patch follows its own cut's removal, and the Undo" {
  set_time_limit(120s)
  tab = open_three()
  remove_nick(tab, 3)
  expect tab.address() == "/?cut=nick-3" and sewn_words(tab).is_empty() and score(tab)[0] == "0"
  tab.click("Undo")
  expect sewn_words(tab) == ["favorite"] and listed_numbers(tab) == "3 8 12"
}

fn saved_pieces(tab: BrowserTab) -> List<Piece> {
  json.decode<Basket>(tab.stored(:local, "basket") else "").pieces
}

test "in a full basket, a removal makes room, and its Undo leaves the oldest cut the oldest" {
  set_time_limit(120s)
  tab = open_page("/?cut=nick-12")
  sew_all(tab, "lev-ita-te")
  tab.visit("/?cut=nick-8")
  sew_all(tab, "har-n-ess")
  sew_elsewhere(tab, 198)
  full = saved_pieces(tab)
  expect full.size == 200 and full[0].code == "nick-12"

  tab.visit("/?cut=nick-3")
  tab.click("My cuts")
  for _ in 0..2 { tab.scroll_by(css(".numbered ul"), 0.0, 20_000.0) }
  for button in ["Remove Nick no. 12", "Close"] { tab.click(button) }
  expect saved_pieces(tab) == full[1..]
  if each(true, false) {
    tab.click("Undo")
    expect saved_pieces(tab) == full
  }

  sew_all(tab, "fa-vo-rite")
  favorite = Piece { code: "nick-3", joins: sewn_on("nick-3", "fa-vo-rite").joins }
  expect saved_pieces(tab) == full[1..] + [favorite]
  tab.visit("/?cut=nick-12")
  expect sewn_words(tab).is_empty()
  tab.visit("/?cut=nick-8")
  expect sewn_words(tab) == ["harness"]
}

test "a tab that has missed a removal sews on the emptied cut" {
  set_time_limit(120s)
  tab = open_three()
  tab.visit("/?cut=nick-12")
  miss(tab, "/?cut=nick-3", other => remove_nick(other, 12))
  expect sewn_words(tab) == ["levitate"]
  sew_all(tab, "hes-i-tate")
  tab.reload()
  expect sewn_words(tab) == ["hesitate"] and listed_numbers(tab) == "12 3 8"
  expect listed_numbers(open_page("/?cut=nick-3")) == "12 3 8"
}

test "a tab that has missed a removal doesn't list the cut by a move that changes no words" {
  set_time_limit(120s)
  tab = open_page("/?cut=nick-12")
  sew_all(tab, nine)
  miss(tab, "/?cut=practice", other => remove_nick(other, 12))
  for button in each(["Start over", "Undo"], ["Unpick OFFICIAL", "Hint"], ["Hint", "Hint"]) {
    tab.click(button)
  }

  expect sewn_words(tab).is_empty() and listed(tab).is_empty()
}

test "a removal in a tab that has missed a save leaves that work alone" {
  set_time_limit(120s)
  tab = open_three()
  tab.click("My cuts")
  miss(tab, "/?cut=nick-12", other => sew_all(other, "hes-i-tate"))
  tab.click("Remove Nick no. 8")
  expect numbers(tab) == "12 3"
  tab.visit("/?cut=nick-12")
  expect sewn_words(tab) == ["levitate", "hesitate"]
}

test "Undo after another tab's work on other cuts keeps that work, and the order" {
  set_time_limit(120s)
  tab = open_three()
  remove_nick(tab, 8)
  miss(tab, "/?cut=nick-12", other => sew_all(other, "hes-i-tate"))
  tab.click("Undo")
  expect listed_numbers(tab) == "12 3 8"
  tab.visit("/?cut=nick-12")
  expect sewn_words(tab) == ["levitate", "hesitate"]
}

test "removing a cut that another tab has just removed offers no Undo" {
  set_time_limit(120s)
  tab = open_three()
  tab.click("My cuts")
  miss(tab, "/?cut=nick-3", other => remove_nick(other, 8))
  tab.click("Remove Nick no. 8")
  expect numbers(tab) == "3 12" and not tab.is_visible("Undo")
}

test "the focus goes to the next Remove button, or the one before, or Close" {
  set_time_limit(120s)
  tab = open_practice()
  for_a_new_player = read_panel(tab, ".numbered")
  begin_three(tab)
  tab.press_in("My cuts", "enter")
  for _ in 0..4 { tab.press("tab") }
  for next in ["Remove Nick no. 8", "Remove Nick no. 12", "Remove Nick no. 3"] {
    expect tab.is_focused(next)
    tab.press("enter")
  }

  expect tab.is_focused("Close") and tab.texts(css(".numbered")) == for_a_new_player
}

test "holding Enter down removes just one cut" {
  set_time_limit(120s)
  tab = open_three()
  tab.click("My cuts")
  tab.focus("Remove Nick no. 3")
  tab.key_down("enter")
  for _ in 0..3 { tab.key_repeat("enter") }
  tab.key_up("enter")
  expect numbers(tab) == "8 12"
}

test "the focus follows the list down past the rows that were drawn at first" {
  set_time_limit(120s)
  tab = open_page("/?cut=nick-12")
  sew_all(tab, "lev-ita-te")
  sew_elsewhere(tab, 199)
  if each(false, true) { tab.resize(375, 667) }
  tab.click("My cuts")
  tab.focus("Remove Gash no. 198")
  for _ in 0..30 { tab.press("enter") }
  expect tab.is_focused("Remove Gash no. 168")

  // The row that has the focus may have been scrolled far away.
  tab.scroll_by(css(".numbered .knitted", showing: "Gash no. 168"), 0.0, 5_000.0)
  tab.press("enter")
  expect tab.is_focused("Remove Gash no. 167")
}

// Expects the whole notice to be in the window, and clear of everything that `parts` matches.
fn expect_notice_clear_of(tab: BrowserTab, parts: Str, width: Int, height: Int) {
  wait(1s)
  notice = tab.bounding_box(css(".toast"))
  expect notice.x >= 0.0 and notice.x + notice.width <= F64(width)
  expect notice.y >= 0.0 and notice.y + notice.height <= F64(height)
  expect not tab.overflows_horizontally(css(".toast"))
  expect tab.bounding_boxes(css(parts)).filter(part => part.overlaps(notice)) == []
}

test "on a touch screen, Remove shows in full, and no notice covers what's needed next" {
  set_time_limit(120s)
  (width, height) = each((375, 667), (320, 568), (430, 932), (568, 320), (800, 380), (1366, 650))
  tab = open_page("/", touch_screen: (width, height))
  begin_three(tab)
  tab.tap("My cuts")
  expect not tab.overflows_horizontally(css("html, .my-cuts, .swatches, .numbered :is(ul, li)"))
  entries = tab.bounding_boxes(css(".numbered .knitted"))
  for at, button in tab.bounding_boxes(css(".numbered .icon")) {
    expect button.y == entries[at].y and button.x >= entries[at].x + entries[at].width
    expect button.width >= 44.0 and button.x + button.width <= F64(width)
  }

  tab.tap("Remove Nick no. 8")
  expect_notice_clear_of(tab, ".my-cuts > header, .numbered button", width, height)
  tab.tap("Close")
  controls = "nav, .figures, .needle, .keypad"
  expect_notice_clear_of(tab, controls, width, height)
  tab.tap("Start over")
  expect_notice_clear_of(tab, controls, width, height)
  tab.scroll_by(css(".needle"), 0.0, 100.0)
  expect_notice_clear_of(tab, controls, width, height)
  tab.tap("Undo")
  expect sewn_words(tab) == ["favorite"]
}
