import ./helpers { practice_across, practice_finest, sewn_on }
import ./outcome { Outcome }

type Tab = Size where it < 2
type Nick = Size where it < 2
type Words = Size where it < 4

// The rules don't look at which cut a name gives, so the practice patch stands in for each.
const states: List<Mending> = [
  sewn_on("practice", ""),
  sewn_on("practice", "nee-d-le"),
  sewn_on("practice", practice_across),
  sewn_on("practice", practice_finest),
]

type Move = sew(Words) | hint | remove | reload

// Either key may have room without the other.
data Step { tab: Tab, nick: Nick, move: Move, album_fits: Bool, basket_fits: Bool }

fn nick(number: Size) -> Pattern { :numbered(:nick, number) }

fn words_in(basket: Basket, number: Size) -> List<Join> { basket.joins_for(nick(number).code()) }

fn result_in(album: Album, number: Size) -> Outcome {
  album.outcome_of(nick(number), states[0].cut)
}

fn save_to(edit disk: Saved, edit box: Workbox, album_fits: Bool = true, basket_fits: Bool = true) {
  box.save(
    it => {
      if album_fits { disk.album = it }
      album_fits
    },
    it => {
      if basket_fits { disk.basket = it }
      basket_fits
    },
  )
}

// A tab that has just been opened, and has looked at each cut.
fn opened_on(disk: Saved) -> Workbox {
  var box = Workbox(disk)
  for number in 0..2 {
    _ = box.look_at(nick(number), basket.resume(states[0].cut, words_in(disk.basket, number)))
  }

  box
}

fn take_step(edit disk: Saved, edit box: Workbox, step: Step) {
  box.follow(disk)
  pattern = nick(step.nick)
  shown = basket.resume(states[0].cut, words_in(box.basket(), step.nick))
  _ = box.look_at(pattern, shown)
  match step.move {
    :sew(words) => box.note(pattern, states[words], :changed)
    :hint => box.note(pattern, shown, :helped)
    :remove => _ = box.remove(pattern)
    :reload => box = opened_on(disk)
  }

  save_to(edit disk, edit box, album_fits: step.album_fits, basket_fits: step.basket_fits)
}

test "however little is saved, no words that followed a hint come back as unaided" (
  steps: List<Step>,
) {
  var disk = Saved {}, boxes = List.filled(2, Workbox(Saved {}))

  // The words that were sewn on each cut by a tab that knew of no help, and the cuts with a hint.
  var unaided = Set<(Nick, List<Join>)>(), hinted = Set<Nick>()
  for step in steps {
    take_step(edit disk, edit boxes[step.tab], step)
    if step.move == :hint { hinted.add(step.nick) }
    if step.move is :sew(words) and not result_in(boxes[step.tab].album, step.nick).is_helped {
      unaided.add((step.nick, states[words].joins))
    }

    for number in 0..2 {
      words = words_in(disk.basket, number)
      expect words.is_empty()
        or unaided.has((number, words))
        or result_in(disk.album, number).is_helped

      for box in boxes + [opened_on(disk)] {
        best = result_in(box.album, number).best else continue
        expect if best.is_helped { hinted.has(number) } else { unaided.has((number, best.joins)) }
      }
    }
  }
}

fn is_at_least(now: Outcome, was: Outcome) -> Bool {
  (now.is_helped or not was.is_helped)
    and (was.best is none or (now.best?.letters() else 99) <= (was.best?.letters() else 0))
}

test "a move with room saves all of a tab's work, and no save undoes another tab's" (
  steps: List<Step>,
) {
  var disk = Saved {}, boxes = List.filled(2, Workbox(Saved {}))

  // The words that each tab has left on a cut, until they're saved or another tab changes that cut.
  var wanted = List.filled(2, Map<Nick, List<Join>>())
  for step in steps {
    (before, own_before) = (copy disk, copy boxes[step.tab].album)
    take_step(edit disk, edit boxes[step.tab], step)
    boxes[1 - step.tab].follow(disk)
    match step.move {
      :sew(words) => wanted[step.tab][step.nick] = states[words].joins
      :remove => wanted[step.tab][step.nick] = []
      :reload => wanted[step.tab].clear()
      :hint => {}
    }

    has_room = step.album_fits and step.basket_fits
    for number in 0..2 {
      (was, now) = (words_in(before.basket, number), words_in(disk.basket, number))
      own = wanted[step.tab].get(number) else was
      expect now == own or (now == was and not has_room)
      expect is_at_least(result_in(disk.album, number), result_in(before.album, number))
      if has_room and step.move != :reload {
        expect is_at_least(result_in(disk.album, number), result_in(own_before, number))
      }

      (was_removed, is_removed) =
        (before.album.is_removed(nick(number)), disk.album.is_removed(nick(number)))

      if was_removed and now.is_empty() and not wanted[step.tab].has(number) { expect is_removed }
      if now != was or (is_removed and not was_removed) {
        _ = wanted[1 - step.tab].swap_remove(number)
      }

      for at, box in boxes {
        expect words_in(box.basket(), number) == (wanted[at].get(number) else now)
      }
    }

    if has_room { wanted[step.tab].clear() }
  }
}

test "unsaved words aren't lost when another tab's new cut pushes theirs out of the basket" {
  var disk = Saved {}, first = Workbox(Saved {})
  for number in 0..200 { first.note(nick(number), states[1], :changed) }
  save_to(edit disk, edit first)
  first.note(nick(0), states[3], :changed)

  var second = Workbox(disk)
  is_started_over = each(false, true)
  if is_started_over { second.note(nick(0), states[0], :changed) }
  second.note(nick(200), states[1], :changed)
  save_to(edit disk, edit second)
  expect words_in(disk.basket, 0).is_empty()

  first.follow(disk)
  save_to(edit disk, edit first)
  expect words_in(disk.basket, 0) == states[if is_started_over { 0 } else { 3 }].joins
  expect words_in(disk.basket, 200) == states[1].joins and disk.basket.pieces.size == 200
}

test "a tab that waits for room doesn't pile up another's outcomes, or disturb their order" {
  var disk = Saved {}, waiting = Workbox(Saved {}), busy = Workbox(Saved {})
  waiting.note(nick(9), states[3], :changed)
  for words in [1, 0, 1, 2] {
    for number in [3, 1, 2] {
      busy.note(nick(number), states[words], :changed)
      save_to(edit disk, edit busy)
      waiting.follow(disk)
    }
  }

  expect waiting.album.outcomes.map(it => it.pattern) == [3, 1, 2, 9].map(number => nick(number))
}

test "a best that followed an unsaved hint stays with help, once its own tab has taken one too" {
  var disk = Saved {}, waiting = Workbox(Saved {}), busy = Workbox(Saved {})
  waiting.note(nick(0), states[0], :helped)
  for (words, event) in [(2, Event.changed), (2, :helped), (1, :changed)] {
    busy.note(nick(0), states[words], event)
    save_to(edit disk, edit busy)
    waiting.follow(disk)
    expect result_in(waiting.album, 0).best?.is_helped == true
  }
}
