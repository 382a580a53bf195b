import test_tabs { wait }
import ./helpers {
  choose_cut, choose_numbered, held_rows, listed, miss, nine, numbers, open_page, open_practice,
  open_three, practice_finest, remove_nick, score, sew_all, sew_word, sewn_words,
}

with test_tabs

test "starting over can be undone, until something new is sewn" {
  tab = open_practice()
  expect tab.is_disabled("Start over")
  sew_all(tab, practice_finest)
  tab.click("Start over")
  expect score(tab) == ["0", "3", "6"] and held_rows(tab) == "0-0"
  tab.click("Undo")
  expect score(tab) == ["3", "3", "0"]

  tab.click("Start over")
  expect tab.is_visible("Undo")
  sew_word(tab, "THR", "il", "LED")
  wait(1s)
  expect not tab.is_visible("Undo") and sewn_words(tab) == ["thrilled"]
}

test "Undo is withdrawn when the cut changes, or another tab works on it" {
  set_time_limit(120s)
  tab = open_practice()
  sew_word(tab, "NEE", "d", "LE")
  tab.click("Start over")
  expect tab.is_visible("Undo")
  if each(true, false) {
    choose_cut(tab, "Today's cut")
  } else {
    sew_word(open_practice(), "STI", "t", "CH")
  }

  wait(1s)
  expect not tab.is_visible("Undo")
}

test "Undo lasts ten seconds, after Start over or a removal" {
  set_time_limit(120s)
  tab = open_page("/?cut=nick-12")
  sew_all(tab, "lev-ita-te")
  if each(true, false) {
    tab.click("Start over")
    wait(9s)
  } else {
    for button in ["My cuts", "Remove Nick no. 12"] { tab.click(button) }
    wait(3s)
    tab.click("Close")
    wait(6s)
  }

  expect tab.is_visible("Undo")
  wait(2s)
  expect not tab.is_visible("Undo")
}

test "only the last removal can be undone" {
  set_time_limit(120s)
  tab = open_three()
  for button in ["My cuts", "Remove Nick no. 12", "Remove Nick no. 8"] { tab.click(button) }
  expect tab.count("Undo") == 1
  tab.click("Undo")
  expect numbers(tab) == "3 8" and tab.count("Undo") == 0
  tab.visit("/?cut=nick-12")
  expect sewn_words(tab).is_empty()
}

test "a removal's Undo takes the place of Start over's, and lists a cut that has only a best" {
  set_time_limit(120s)
  tab = open_page("/?cut=nick-12")
  sew_all(tab, nine)
  tab.click("Start over")
  remove_nick(tab, 12)
  expect listed(tab).is_empty() and tab.count("Undo") == 1
  tab.click("Undo")
  expect listed(tab) == ["Nick no. 12 Closed, 9 letters. The finest: 8"]
  expect sewn_words(tab).is_empty()
}

test "a removal's Undo ends as Start over's does, and never replaces newer words" {
  set_time_limit(120s)
  tab = open_three()
  remove_nick(tab, 8)
  expect tab.is_visible("Undo")
  var words: List<Text> = []
  match each("move", "other cut", "other tab", "missed save") {
    "move" => tab.click("Unpick FAVORITE")
    "other cut" => choose_numbered(tab, "Nick no. 12")
    "other tab" => {
      sew_all(open_page("/?cut=nick-8"), "re-p-ack")
      words = ["repack"]
    }
    else => {
      miss(tab, "/?cut=nick-8", other => sew_all(other, "re-p-ack"))
      tab.click("Undo")
      words = ["repack"]
    }
  }

  wait(1s)
  expect not tab.is_visible("Undo")
  tab.visit("/?cut=nick-8")
  expect sewn_words(tab) == words
}
