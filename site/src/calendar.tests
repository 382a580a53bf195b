import json
import test_tabs { BrowserTab, becomes_true, css }
import ./album { Album }
import ./helpers { best, clock_at, day_button, day_summaries, earlier_work, open_page, sewn_words }
import ./joins { Join }
import ./outcome { Best, Outcome }

with test_tabs

fn month_of(tab: BrowserTab) -> Text { tab.texts(css(".months h3")).join("") }

test "an earlier version's work is all in My cuts, and each cut opens from there" {
  set_time_limit(120s)
  with Clock = clock_at("2027-01-09T12:00:00Z") {
    tab = open_page("/", basket: earlier_work)
    expect not tab.is_visible("Some saved work couldn't be read.")
    tab.click("My cuts")
    expect becomes_true(2s, () => not tab.has_text(css(".my-cuts"), "Being checked"))
    expect day_summaries(tab)[6..9] == ["Finest, 7 letters. The finest: 7", "Begun", "Untouched"]
    expect tab.texts(day_button(7)) == ["7 7/7"]
    expect tab.is_enabled(day_button(9)) and tab.is_disabled(day_button(10))
    expect tab.texts(css(".numbered .knitted")) == ["Nick no. 12 Closed, 9 letters. The finest: 8"]
    expect tab.texts(css(".streaks dd")) == ["0", "0"]

    tab.click(day_button(8))
    expect sewn_words(tab) == ["plant"] and tab.address() == "/?cut=2027-01-08"
    tab.click("My cuts")
    tab.click(css(".numbered .knitted"))
    tab.click("Start over")
    expect tab.address() == "/?cut=nick-12" and best(tab) == "9"
  }
}

test "it opens on the player's own month, and turns to any earlier one but no later" {
  set_time_limit(120s)
  with Clock = clock_at("2028-03-31T20:00:00-10:00") {
    tab = open_page("/", zone: "Pacific/Honolulu")
    tab.click("My cuts")
    expect month_of(tab) == "March 2028" and tab.is_disabled("Next month")
    for (button, month, days) in [
      ("Previous month", "February 2028", 29),
      ("Previous year", "February 2027", 28),
      ("Next month", "March 2027", 31),
      ("Next month", "April 2027", 30),
      ("Next year", "March 2028", 31),
    ] {
      tab.click(button)
      expect month_of(tab) == month and tab.count(css(".days button:enabled")) == days
    }
  }
}

test "each day is under its weekday, wherever the week starts" {
  (language, first) = each(("en-US", "Su"), ("en-GB", "Mo"))
  tab = open_page("/", language: language)
  tab.click("My cuts")
  expect tab.texts(css(".days abbr"))[0] == first

  // 1 March 2027 is a Monday.
  expect tab.bounding_box(day_button(1)).x == tab.bounding_box(css(".days abbr", text: "Mo")).x
}

test "it works by the keyboard alone, whose keys don't reach the patch" {
  set_time_limit(120s)
  tab = open_page("/?cut=practice", basket: earlier_work)
  tab.press_in("My cuts", "enter")
  expect tab.is_focused(day_button(1))
  for (key, month, day) in [
    ("right", "March 2027", 1),
    ("left", "February 2027", 28),
    ("up", "February 2027", 21),
    ("pageup", "January 2027", 21),
    ("down", "January 2027", 28),
    ("pagedown", "February 2027", 28),
    ("down", "March 2027", 1),
  ] {
    tab.press(key)
    expect month_of(tab) == month and tab.is_focused(day_button(day))
  }

  for key in ["d", "escape"] { tab.press(key) }
  expect tab.is_focused("My cuts") and tab.value("Bridging letters") == ""
  for key in ["enter", "tab", "enter"] { tab.press(key) }
  expect tab.address() == "/?cut=nick-12"
  tab.press_in("My cuts", "enter")
  for key in ["left", "enter"] { tab.press(key) }
  expect tab.address() == "/?cut=2027-02-28" and tab.count(css("dialog")) == 0
}

test "the widest entries fit on a phone, either way up, and say that they had help" {
  set_time_limit(120s)
  (width, height) = each((390, 800), (320, 568), (800, 380))
  joins = [Join { left: 0, right: 0, letters: "a".repeat(28) }]
  day = Date.parse("2027-03-28") else panic("that's a date")
  outcomes = [Pattern.daily(day), :numbered(:gash, 999_999)].map(pattern => Outcome {
    pattern,
    best: Best { joins, finest: 20, is_helped: true },
  })

  tab = open_page("/", album: json.encode(Album { outcomes }))
  tab.resize(width, height)
  tab.click("My cuts")
  expect tab.texts(day_button(28)) == ["28 28/20 with help"]
  expect not tab.overflows_horizontally(css(".my-cuts, .swatches, .my-cuts button, .date"))
  box = tab.bounding_box(css(".my-cuts"))
  expect box.x >= 0.0 and box.x + box.width <= F64(width)
  expect box.y >= 0.0 and box.y + box.height <= F64(height)
}
