import test_tabs { css }
import ./helpers {
  message, open_page, open_practice, practice_across, practice_finest, score, sew_all,
}

with test_tabs

test "the finest words are offered only after a wider scar has closed the cut" {
  tab = open_practice()
  expect not tab.is_visible("Show the finest scar")
  sew_all(tab, practice_across)
  expect tab.texts(css(".finest .spelling")).is_empty()
  tab.click("Show the finest scar")
  expect tab.texts(css(".finest .spelling")).map(word => word.lower_ascii())
    == ["needle", "thread", "stitch"]
  expect tab.texts(css(".finest mark")).map(word => word.lower_ascii()) == ["d", "e", "t"]
}

test "sharing copies the scar's shape and a link, and none of the words" {
  tab = open_practice()
  sew_all(tab, practice_across)
  tab.click("Share")
  lines = (tab.copied() else "").lines().map(line => Text(line))
  expect lines[..7].join("\n") == """
    Words Knit the Cut
    A practice patch
    🟨⬜🟨
    🟨⬜⬜🟨
    🟨⬜⬜🟨
    🟨⬜🟨
    My scar: 6 letters. The finest: 3.
    """
  expect lines.size == 8 and lines[7].ends_with("/?cut=practice")
}

test "the practice patch leads on to the day's cut" {
  tab = open_practice()
  sew_all(tab, practice_finest)
  tab.click("Mend today's cut")
  expect tab.address() == "/?cut=2027-03-01" and score(tab)[0] == "0"
}

test "hints close a made cut with its finest scar, and it leads on to another of its length" {
  set_time_limit(120s)
  tab = open_page("/?cut=nick-7", animated: true)
  tab.set_frame_rate(4)
  for _ in 0..5 {
    if not tab.is_visible("Hint") { break }
    for button in ["Hint", "Hint", "Sew"] { tab.click(button) }
  }

  expect score(tab)[0] == score(tab)[1] and message(tab).ends_with("There is no finer scar.")
  tab.click("Another cut")
  expect tab.address().starts_with("/?cut=nick-") and score(tab)[0] == "0"
}

// A test can't make the browser refuse to copy, so site/test/rare-events.py tries that.
test "a join with no letters is shared as two halves with nothing between them" {
  set_time_limit(120s)
  tab = open_page("/?cut=nick-3")
  sew_all(tab, "fa-mi-ne out-cr-op gu--st cr-ue-lty")
  tab.click("Share")
  expect tab.copied() == """
    Words Knit the Cut
    Nick no. 3
    🟨⬜⬜🟨
    🟨⬜⬜🟨
    🟨🟨
    🟨⬜⬜🟨
    My scar: 6 letters. The finest: 6.
    https://page.test/?cut=nick-3
    """
}
