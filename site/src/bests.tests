// Your best, and the help mark, as the page shows them.
import test_tabs { css, wait }
import ./helpers {
  best, eight, eleven, miss, nine, open_page, open_practice, practice_across, practice_finest,
  score, sew_all, sewn_words, shared,
}

with test_tabs

test "the first scar is the best through a tie, Start over and a reload, and can be gone back to" {
  set_time_limit(120s)
  tab = open_page("/?cut=nick-12")
  expect best(tab) == ""
  sew_all(tab, eleven)
  expect best(tab) == "11" and not tab.is_visible("Back to my best")
  tab.click("Unpick COMMEND")
  expect best(tab) == "11"
  sew_all(tab, "co-nt-end")
  expect score(tab) == ["11", "8", "0"] and tab.is_visible("Back to my best")
  tab.click("Start over")
  tab.reload()
  expect sewn_words(tab).is_empty() and best(tab) == "11"

  sew_all(tab, "lev-ita-te")
  tab.click("Back to my best")
  expect sewn_words(tab) == ["levitate", "hesitate", "official", "important", "commend"]
  expect score(tab) == ["11", "8", "0"] and not tab.is_visible("Back to my best")
  tab.click("Undo")
  expect sewn_words(tab) == ["levitate"] and best(tab) == "11"
}

test "going back to the best is saved, and its Undo is withdrawn at the next move" {
  set_time_limit(120s)
  tab = open_page("/?cut=practice")
  sew_all(tab, practice_finest)
  tab.click("Start over")
  tab.click("Back to my best")
  wait(1s)
  expect tab.count("Undo") == 1
  expect sewn_words(open_page("/?cut=practice")) == ["needle", "thread", "stitch"]
  tab.click("Unpick THREAD")
  wait(1s)
  expect not tab.is_visible("Undo")
}

test "unpicking a word that the cut didn't need makes a finer best" {
  set_time_limit(120s)
  tab = open_page("/?cut=nick-8")
  sew_all(tab, "har-n-ess re-p-ack hi-ghb-row prof-e-ss hot-hou-se")
  expect best(tab) == "9"
  tab.click("Unpick HIGHBROW")
  expect best(tab) == "6"
}

test "opening a cut saves nothing, and the practice patch has a best too" {
  tab = open_practice()
  expect tab.stored(:local, "album") is none
  sew_all(tab, practice_finest)
  expect best(tab) == "3"
}

test "showing the finest scar leaves the best as it was, and marks the next one" {
  set_time_limit(120s)
  tab = open_page("/?cut=nick-12")
  sew_all(tab, nine)
  tab.click("Show the finest scar")
  expect best(tab) == "9"
  expect shared(tab) == ["🟨⬜⬜🟨", "My scar: 9 letters. The finest: 8.", "cut=nick-12"]
  tab.click("Start over")
  tab.reload()
  sew_all(tab, eight)
  expect best(tab) == "8 with help"
  expect shared(tab) == ["My scar: 8 letters. The finest: 8.", "With help.", "cut=nick-12"]
}

test "one cut's finest scar doesn't stay open for the next" {
  set_time_limit(120s)
  tab = open_page("/?cut=nick-12")
  sew_all(tab, nine)
  tab.click("New cut")
  tab.click("The practice patch")
  sew_all(tab, practice_across)
  tab.click("Show the finest scar")
  expect tab.texts(css(".finest .spelling")).size == 3
  tab.back()
  expect tab.is_visible("Show the finest scar") and tab.texts(css(".finest .spelling")).is_empty()
  tab.click("Unpick OFFICIAL")
  sew_all(tab, "imp-er-ial")
  expect best(tab) == "8"
}

test "a tab that has missed a finer best doesn't replace it" {
  set_time_limit(120s)
  tab = open_page("/?cut=nick-12")
  miss(tab, "/?cut=nick-12", other => {
    sew_all(other, nine)
    other.click("Start over")
  })

  sew_all(tab, eleven)
  expect score(tab)[0] == "11" and best(tab) == "9"
  tab.reload()
  expect best(tab) == "9"
}

test "a tab that has missed a save goes back to the newest best, and Undo to the newest work" {
  set_time_limit(120s)
  tab = open_page("/?cut=nick-12")
  sew_all(tab, eleven)
  tab.click("Start over")
  miss(tab, "/?cut=nick-12", other => {
    sew_all(other, nine)
    other.click("Unpick CONSTANT")
  })

  tab.click("Back to my best")
  expect score(tab) == ["9", "8", "0"]
  tab.click("Undo")
  expect sewn_words(tab) == ["levitate", "hesitate", "official"]
}

test "a hint counts in a tab that has missed it" {
  set_time_limit(120s)
  tab = open_page("/?cut=nick-12")
  if each(true, false) {
    miss(tab, "/?cut=nick-12", other => other.click("Hint"))
  } else {
    open_page("/?cut=nick-12").click("Hint")
  }

  sew_all(tab, nine)
  expect best(tab) == "9 with help"
  tab.reload()
  expect best(tab) == "9 with help" and best(open_page("/?cut=nick-12")) == "9 with help"
}

test "a hint in a tab that has missed a best neither undoes nor marks it" {
  set_time_limit(120s)
  tab = open_page("/?cut=nick-12")
  miss(tab, "/?cut=nick-12", other => sew_all(other, nine))
  tab.click("Hint")
  expect best(tab) == "9"
  tab.reload()
  expect best(tab) == "9" and score(tab) == ["9", "8", "0"]
}
