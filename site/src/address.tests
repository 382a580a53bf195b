import json
import test_tabs { css, role, wait }
import ./basket { Basket }
import ./helpers {
  choose_cut, clock_at, finest_of, message, open_page, open_practice, practice_finest, score,
  sew_all, sew_word, sewn_words, title_of,
}
import ./joins { count_letters }

with test_tabs

test "someone who has closed the practice patch comes back to the day's cut, by their own calendar" {
  tab = open_page("/", zone: "Pacific/Honolulu")
  expect title_of(tab) == "A practice patch"
  sew_all(tab, practice_finest)
  tab.reload()
  expect title_of(tab) == "The cut of 28 February 2027"
}

test "each cut has its own address and its own work, and Back returns to the last" {
  set_time_limit(120s)
  tab = open_practice()
  sew_word(tab, "NEE", "d", "LE")
  tab.press("i")
  choose_cut(tab, "Rent, 9 rows")
  expect tab.address().starts_with("/?cut=rent-") and title_of(tab).starts_with("Rent no. ")
  expect sewn_words(tab).is_empty() and tab.value("Bridging letters") == ""
  expect tab.count(css("select.left option")) == 9
  tab.back()
  expect title_of(tab) == "A practice patch" and sewn_words(tab) == ["needle"]
  choose_cut(tab, "Today's cut")
  expect tab.address() == "/?cut=2027-03-01" and tab.count(css("select.left option")) == 7
}

test "choosing today's cut gives its link, even if it's already showing" {
  set_time_limit(120s)
  tab = open_practice()
  sew_all(tab, practice_finest)
  tab.reload()
  choose_cut(tab, "Today's cut")
  expect tab.address() == "/?cut=2027-03-01"
}

test "after any choice from the menu, the address names the cut that's showing" {
  set_time_limit(120s)
  start = each("/", "/?cut=gash-x", "/?cut=practice")
  has_practiced = each(false, true)
  tab = open_page(start, basket: json.encode(Basket { has_practiced }))
  for item in ["Today's cut", "Yesterday's cut", "The practice patch", "Nick, 5 rows"] {
    tab.visit(start)
    choose_cut(tab, item)
    linked = Pattern.from_code(tab.address().strip_prefix("/?cut=") else "")
    expect linked?.title() == title_of(tab)
  }
}

// What's saved for someone who has played before.
const practiced = `{"pieces":[],"has_practiced":true}`

test "after midnight, Yesterday's cut has the work that was done at the bare address" {
  set_time_limit(120s)
  with Clock = clock_at("2027-01-08T23:50:00-10:00") {
    tab = open_page("/", basket: practiced, zone: "Pacific/Honolulu")
    sew_word(tab, "PL", "", "ANT")
    wait(20m)
    if each(true, false) {
      tab.reload()
      expect title_of(tab) == "The cut of 9 January 2027" and sewn_words(tab).is_empty()
    }

    choose_cut(tab, "Yesterday's cut")
    expect title_of(tab) == "The cut of 8 January 2027" and sewn_words(tab) == ["plant"]
    expect tab.address() == "/?cut=2027-01-08"
  }
}

// In New York, 14 March 2027 has 23 hours, and 7 November has 25.
test "Yesterday's cut is that of the calendar day before the player's own" {
  set_time_limit(120s)
  (zone, now, yesterday) = each(
    ("UTC", "2028-03-01T12:00:00Z", "2028-02-29"),
    ("Asia/Tokyo", "2028-01-01T00:10:00+09:00", "2027-12-31"),
    ("America/New_York", "2027-03-15T00:30:00-04:00", "2027-03-14"),
    ("America/New_York", "2027-11-07T23:30:00-05:00", "2027-11-06"),
  )

  with Clock = clock_at(now) {
    tab = open_page("/", basket: practiced, zone: zone)
    choose_cut(tab, "Yesterday's cut")
    expect tab.address() == "/?cut={yesterday}"
  }
}

test "Yesterday's cut is offered just under Today's, even on a first visit" {
  tab = open_practice()
  tab.click("New cut")
  expect tab.texts(role(:menuitem))[..2] == ["Today's cut", "Yesterday's cut"]
}

test "a link gives the same cut in the browser as it does here" {
  made = Pattern.numbered(:nick, 12).cut()
  tab = open_page("/?cut=nick-12")
  expect tab.texts(css("select.left option")) == made.rows.map(row => row.beginning.upper_ascii())
  expect score(tab)[1] == "{count_letters(made.finest)}"
}

test "a link of each kind gives the beginnings that it always has" {
  set_time_limit(120s)
  (code, beginnings) = each(
    ("2028-02-29", "SI DI TOGE PRE RO IN OUT"),
    ("nick-999999", "DEL DE PE FOR ESCA"),
    ("gash-4821", "COO INQ WO WIN UN PLA REF"),
    ("rent-4821", "REC FR ADA LUSC FU JUNC TEN MI MUM"),
  )

  expect open_page("/?cut={code}").texts(css("select.left option")).join(" ") == beginnings
}

test "a link that was recut for a rude half can be closed, and is the same after a reload" {
  set_time_limit(120s)
  (code, beginnings) = each(
    ("2027-09-29", "MI PERM FORT LI TOP UN OVE"),
    ("2028-11-23", "UP OP OPT PO NU FRE ARCH"),
    ("nick-735", "ROA FO PART TRE TR"),
    ("gash-96", "PER DES DE TR WO SU OUT"),
    ("gash-190", "MAR DEV RU RE DI TA SIT"),
  )

  tab = open_page("/?cut={code}")
  expect tab.texts(css("select.left option")).join(" ") == beginnings
  sew_all(tab, finest_of(code).join(" "))
  description = tab.name_of(css("canvas"))
  tab.reload()
  expect tab.name_of(css("canvas")) == description and message(tab).starts_with("Closed")
}
