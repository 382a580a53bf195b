import json
import test_tabs { css }
import ./advice
import ./basket { Basket }
import ./helpers {
  held_rows, message, open_page, open_practice, practice_across, practice_finest, score, sew_all,
  sew_word, sewn_words,
}
import ./pattern { Pattern }

with test_tabs

test "the finest scar can be sewn with the keyboard alone" {
  tab = open_practice()
  expect score(tab) == ["0", "3", "6"] and sewn_words(tab).is_empty()
  for key in ["d", "enter", "right", "e", "enter"] { tab.press(key) }
  expect score(tab) == ["2", "3", "2"]
  for key in ["t", "enter"] { tab.press(key) }
  expect score(tab) == ["3", "3", "0"] and sewn_words(tab) == ["needle", "thread", "stitch"]
  expect message(tab) == "Closed with 3 letters. There is no finer scar."
}

test "going straight across closes the cut with a wider scar" {
  tab = open_practice()
  sew_all(tab, practice_across)
  expect score(tab) == ["6", "3", "0"]
  expect tab.texts(css(".sewn .cost")) == ["+1", "+2", "+2", "+1"]
  expect message(tab) == "Closed with 6 letters. Unpick and sew again, and you could save 3."
}

test "a word that isn't listed is refused, and its letters stay to be corrected" {
  tab = open_practice()
  sew_word(tab, "NEE", "x", "LE")
  expect message(tab) == "NEEXLE isn't in the list." and score(tab) == ["0", "3", "6"]
  expect tab.value("Bridging letters") == "x"
  sew_word(tab, "NEE", "", "LE")
  expect message(tab) == "NEELE isn't in the list."
}

test "the field takes up to five letters, and nothing else" {
  tab = open_practice()
  tab.type("Bridging letters", "D 1é-")
  expect tab.value("Bridging letters") == "d"
  tab.type("Bridging letters", "abcdefg")
  expect tab.value("Bridging letters") == "abcde"
}

test "letters that were typed for one pair don't follow to the next" {
  tab = open_practice()
  tab.press("d")
  tab.press("down")
  expect held_rows(tab) == "1-1" and tab.value("Bridging letters") == ""
}

test "a join takes the halves that it uses or crosses out of the choices" {
  tab = open_practice()
  tab.type("Beginning", "OVER")
  expect tab.texts(css("select.right option")).has("LED")
  sew_word(tab, "THR", "e", "AD")
  expect tab.texts(css("select.left option")) == ["NEE", "STI"]
}

test "a dead end is pointed out, and unpicking gets out of it" {
  tab = open_practice()
  sew_word(tab, "NEE", "d", "LED")
  expect message(tab) == "Nothing can reach LE now. Unpick a word to make room."
  tab.click("Unpick NEEDLED")
  expect score(tab) == ["0", "3", "6"]
  sew_all(tab, practice_finest)
  expect score(tab) == ["3", "3", "0"]
}

test "the legend says what a pink half is" {
  expect open_practice().texts(css(".legend li")).has("Pink ones are those that nothing can reach.")
}

test "a word that's unpicked by mistake is sewn again with one key" {
  tab = open_practice()
  sew_all(tab, practice_finest)
  tab.click("Unpick THREAD")
  expect score(tab) == ["2", "3", "2"] and held_rows(tab) == "1-2"
  tab.press("enter")
  expect sewn_words(tab) == ["needle", "thread", "stitch"]
}

test "letters reach the needle when the focus is elsewhere" {
  tab = open_practice()
  sew_word(tab, "STI", "t", "CH")
  tab.focus("Unpick STITCH")
  for key in ["x", "backspace", "d", "enter"] { tab.press(key) }
  expect sewn_words(tab) == ["needle", "stitch"]
}

test "the practice patch teaches sliding after the first word" {
  tab = open_practice()
  expect message(tab).starts_with("A cut has split these words.")
  for key in ["d", "enter"] { tab.press(key) }
  expect message(tab) == "THR…LED needs two letters. For a finer scar, drag AD up to meet THR."
  tab.press("right")
  expect message(tab).starts_with("One letter joins THR to AD.")
  tab.press("up")
  expect message(tab) == "Type the letters that join STI to CH, or follow another strand."
}

test "the practice patch doesn't say to drag AD once that's sewn" {
  tab = open_practice()
  sew_word(tab, "OVER", "he", "AD")
  tab.type("Beginning", "THR")
  expect message(tab) == "Type the letters that join THR to LED, or follow another strand."
}

test "keys pressed over the help don't reach the patch" {
  tab = open_practice()
  tab.click("How to play")
  expect tab.has_text(css("dialog"), "up to 2 rows apart")
  for key in ["d", "down", "escape"] { tab.press(key) }
  expect tab.count(css("dialog")) == 0
  expect held_rows(tab) == "0-0" and tab.value("Bridging letters") == ""
}

test "the arrow keys in the menu don't move the needle" {
  tab = open_practice()
  tab.click("New cut")
  for key in ["down", "g", "escape"] { tab.press(key) }
  expect held_rows(tab) == "0-0" and tab.value("Bridging letters") == ""
}

test "letters typed just after picking from a list go to the needle, and don't change the list" {
  tab = open_practice()
  tab.type("Beginning", "STI")
  for key in ["t", "enter"] { tab.press(key) }
  expect sewn_words(tab) == ["stitch"]
}

test "Enter sews after a click on the background" {
  tab = open_practice()
  tab.press("d")
  tab.click(css("h1"))
  tab.press("enter")
  expect sewn_words(tab) == ["needle"]
}

test "a letter that's pressed with Ctrl or Alt is left to the browser" {
  set_time_limit(120s)
  tab = open_page("/?cut=nick-12")
  sew_all(tab, "lev-ita-te hes-i-tate")
  tab.click(css("h1"))
  for key in ["ctrl+a", "alt+b", "c"] { tab.press(key) }
  expect tab.value("Bridging letters") == "c"
}

test "unpicking a word that the cut didn't need leaves it closed, with a finer scar" {
  set_time_limit(120s)

  // This cut's finest scar leaves two whole halves that can be joined as well.
  chosen = Pattern.numbered(:nick, 68)
  made = chosen.cut()
  var closed = basket.resume(made, made.finest)
  spare = closed.open_choices().first() else panic("this test needs another cut")
  closed.sew(spare)

  var saved = Basket {}
  saved.keep(chosen.code(), closed.joins)
  tab = open_page("/?cut={chosen.code()}", basket: json.encode(saved))
  tab.click("Unpick {advice.word_of(closed, spare)}")
  expect score(tab)[0] == score(tab)[1]
  expect tab.is_visible("Another cut") and not tab.is_visible("Sew")
}

test "random clicks and keys never panic the page" {
  set_time_limit(5m)
  open_practice().run_random_steps(60)
}
