import test_tabs
import ./helpers {
  best, listed_numbers, nine, open_page, open_practice, remove_nick, score, sew_all, sewn_words,
  warning,
}

with test_tabs

test "work is kept through a reload" {
  tab = open_practice()
  sew_all(tab, "thr-e-ad sti-t-ch")
  tab.click("Unpick STITCH")
  tab.reload()
  expect sewn_words(tab) == ["thread"] and score(tab) == ["1", "3", "4"]
}

test "work that an earlier version saved comes back" {
  saved = `{"pieces":[{"code":"gash-4821","joins":[{"left":2,"right":2,"letters":"odw"}]},`
    + `{"code":"2027-01-12","joins":[{"left":3,"right":2,"letters":""}]}],"has_practiced":true}`

  tab = open_page("/?cut=gash-4821", basket: saved)
  expect sewn_words(tab) == ["woodworm"]
  tab.visit("/?cut=2027-01-12")
  expect sewn_words(tab) == ["over"]
}

const exact_album = `{"outcomes":[{"pattern":"nick-12","best":{"joins":[`
  + `{"left":0,"right":0,"letters":"ita"},{"left":1,"right":1,"letters":"i"},`
  + `{"left":2,"right":2,"letters":"fic"},{"left":4,"right":3,"letters":"ns"}],`
  + `"finest":8,"is_helped":true},"is_helped":true,"is_counted":false,"seen":"removed",`
  + `"unchecked":[]},{"pattern":"nick-8","is_helped":false,"is_counted":false,"seen":"0n0",`
  + `"unchecked":[]}],"was_damaged":false}`

const exact_basket =
  `{"pieces":[{"code":"nick-8","joins":[{"left":0,"right":0,"letters":"n"}]}],"has_practiced":true}`

test "a hint, a best, a word and a removal are saved as exactly these two texts" {
  set_time_limit(120s)
  tab = open_page("/?cut=nick-12")
  tab.click("Hint")
  sew_all(tab, nine)
  tab.visit("/?cut=nick-8")
  sew_all(tab, "har-n-ess")
  remove_nick(tab, 12)
  expect tab.stored_keys(:local).sorted() == ["album", "basket"]
  expect tab.stored(:local, "album") == exact_album and tab.stored(:local, "basket") == exact_basket
}

test "a new browser that's given those texts has the best, the word and the removal" {
  set_time_limit(120s)
  tab = open_page("/?cut=nick-12", album: exact_album, basket: exact_basket)
  expect sewn_words(tab).is_empty() and best(tab) == "9 with help"
  expect not tab.is_visible(warning) and listed_numbers(tab) == "8"
}
