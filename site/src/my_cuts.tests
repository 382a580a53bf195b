import test_tabs { BrowserTab, css, wait }
import ./helpers {
  best, choose_numbered, clock_at, day_summaries, eight, finest_of, listed, miss, nine, open_page,
  open_practice, practice_finest, read_panel, sew_all, sew_elsewhere, sewn_words,
}

with test_tabs

test "neither the practice patch nor a cut that has only had a hint is listed" {
  set_time_limit(120s)
  tab = open_practice()
  sew_all(tab, practice_finest)
  tab.visit("/?cut=nick-12")
  tab.click("Hint")
  expect listed(tab).is_empty() and streaks(tab) == ["0", "0"]
  expect read_panel(tab, ".numbered p")[0].starts_with("None yet.")
}

test "a numbered cut is listed as begun, closed or finest, with its best" {
  set_time_limit(120s)
  tab = open_page("/?cut=nick-8")
  sew_all(tab, "har-n-ess")
  expect listed(tab) == ["Nick no. 8 Begun"]
  sew_all(tab, "re-p-ack hi-ghb-row prof-e-ss hot-hou-se")
  tab.click("Unpick HIGHBROW")
  tab.visit("/?cut=nick-12")
  tab.click("Hint")
  sew_all(tab, eight)
  expect listed(tab) == [
    "Nick no. 12 Finest, 8 letters with help. The finest: 8",
    "Nick no. 8 Closed, 6 letters. The finest: 3",
  ]
}

test "the cut that was last sewn or unpicked is first, and one with nothing left isn't listed" {
  set_time_limit(120s)
  tab = open_page("/?cut=nick-12")
  sew_all(tab, "lev-ita-te hes-i-tate")
  miss(tab, "/?cut=nick-8", other => sew_all(other, "har-n-ess"))
  expect listed(tab) == ["Nick no. 8 Begun", "Nick no. 12 Begun"]
  tab.click("Unpick HESITATE")
  choose_numbered(tab, "Nick no. 8")
  expect tab.address() == "/?cut=nick-8" and sewn_words(tab) == ["harness"]
  tab.click("Hint")
  expect listed(tab) == ["Nick no. 12 Begun", "Nick no. 8 Begun"]
  tab.click("Start over")
  expect listed(tab) == ["Nick no. 12 Begun"]
}

test "a best and a help mark outlast work on 200 other cuts" {
  set_time_limit(120s)
  tab = open_page("/?cut=nick-12")
  sew_all(tab, nine)
  tab.click("Hint")
  sew_elsewhere(tab, 199)
  tab.visit("/?cut=nick-8")
  sew_all(tab, "har-n-ess")

  tab.click("My cuts")
  for _ in 0..2 { tab.scroll_by(css(".numbered ul"), 0.0, 20_000.0) }
  expect tab.texts(css(".numbered .knitted")).last()
    == "Nick no. 12 Closed, 9 letters. The finest: 8"
  tab.click(css(".numbered .knitted", showing: "Nick no. 12"))
  expect sewn_words(tab).is_empty() and best(tab) == "9"
  tab.click("Back to my best")
  expect sewn_words(tab) == ["levitate", "hesitate", "official", "constant"]
  tab.click("Unpick OFFICIAL")
  sew_all(tab, "imp-er-ial")
  expect best(tab) == "8 with help"
}

fn streaks(tab: BrowserTab) -> List<Text> { read_panel(tab, ".streaks dd") }

fn close_cut(tab: BrowserTab, code: Str) {
  tab.visit("/?cut={code}")
  sew_all(tab, finest_of(code).join(" "))
}

test "the streak counts the days whose cut was closed on the day" {
  set_time_limit(5m)
  with Clock = clock_at("2027-01-04T12:00:00Z") {
    tab = open_page("/", zone: "UTC")
    close_cut(tab, "2027-01-04")
    wait(24h)
    close_cut(tab, "2027-01-05")
    wait(48h)
    for code in ["2027-01-07", "2027-01-06", "2027-01-08"] { close_cut(tab, code) }
    expect streaks(tab) == ["1", "2"]

    // Putting the 8th's words back on the 8th isn't sewing one.
    wait(24h)
    for button in ["Start over", "Undo", "Start over", "Back to my best"] { tab.click(button) }
    expect streaks(tab) == ["1", "2"]
    wait(24h)
    expect streaks(tab) == ["0", "2"]
    tab.click("My cuts")
    expect day_summaries(tab)[2..9].map(summary => Text(summary.cut(',').0))
      == ["Untouched", "Finest", "Finest", "Finest", "Finest", "Finest", "Untouched"]

    tab.visit("/?cut=2027-01-09")
    tab.click("Hint")
    close_cut(tab, "2027-01-09")
    expect streaks(tab) == ["1", "2"]
    tab.click("Start over")
    expect streaks(tab) == ["1", "2"]
  }
}

test "a day is the player's own, and ends at their midnight" {
  set_time_limit(5m)
  with Clock = clock_at("2028-02-28T23:50:00-10:00") {
    tab = open_page("/", zone: "Pacific/Honolulu")
    for days, code in ["2028-02-28", "2028-02-29", "2028-03-01"] {
      close_cut(tab, code)
      expect streaks(tab) == ["{days + 1}", "{days + 1}"]
      wait(24h)
    }

    words = finest_of("2028-03-02")
    tab.visit("/?cut=2028-03-02")
    sew_all(tab, words[0])
    tab.click("My cuts")
    expect tab.texts(css(".streaks dd")) == ["3", "3"]
    wait(20m)
    expect tab.texts(css(".streaks dd")) == ["0", "3"]
    tab.click("Close")
    sew_all(tab, words[1..].join(" "))
    expect best(tab) != "" and streaks(tab) == ["0", "3"]
  }
}

test "a tab that has missed a counted day doesn't undo it" {
  set_time_limit(120s)
  tab = open_page("/?cut=2027-03-01")
  miss(tab, "/", other => {
    close_cut(other, "2027-03-01")
    other.click("Start over")
  })

  tab.click("Hint")
  sew_all(tab, finest_of("2027-03-01")[0])
  tab.reload()
  expect streaks(tab) == ["1", "1"]
}
