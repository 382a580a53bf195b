import ./helpers { best_on_nick_12, eleven, nick_12, nine, sewn_on }
import ./joins { Join }
import ./workbox { Saved, Workbox }

test "work from a page with no album is taken in once, and gives a best only if it's closed" {
  (words, letters) = each((nine, some(9)), ("lev-ita-te", none))
  var basket = Basket {}, album = Album {}

  // The page opens such work without the join that the rules refuse.
  basket.keep("nick-12", sewn_on("nick-12", words).joins + [Join { left: 90, right: 90 }])
  basket.keep("tear-1", [Join { left: 0, right: 0 }])
  for _ in 0..2 { take_in(edit album, basket) }
  expect album.outcomes.size == 1

  // Help that comes before the check is still later than the scar.
  album.note(nick_12, sewn_on("nick-12", ""), :helped)
  take_in(edit album, basket)
  [outcome] = album.outcomes else panic("one cut has one outcome")
  expect outcome.best?.letters() == letters and outcome.best?.is_helped != true
  expect outcome.unchecked.is_empty()
}

test "what such a page sews later is taken in too, and what this one sews isn't" {
  var box = Workbox(Saved {})
  box.note(nick_12, sewn_on("nick-12", eleven), :changed)
  var basket = box.basket(), album = box.album
  take_in(edit album, basket)
  expect album.outcomes.size == 1

  album.note(nick_12, sewn_on("nick-12", eleven), :helped)
  basket.keep("nick-12", sewn_on("nick-12", nine).joins)
  take_in(edit album, basket)
  expect best_on_nick_12(album)?.letters() == 9 and best_on_nick_12(album)?.is_helped == true
}

test "a cut that's removed before it's checked still gets its best, and stays removed" {
  var earlier = Basket {}
  earlier.keep("nick-12", sewn_on("nick-12", nine).joins)
  var box = Workbox(Saved { basket: earlier })
  _ = box.look_at(:practice, sewn_on("practice", ""))
  _ = box.remove(nick_12)
  _ = box.look_at(nick_12, sewn_on("nick-12", ""))
  expect best_on_nick_12(box.album)?.letters() == 9
    and box.album.outcomes.all(it => it.is_removed())
}
