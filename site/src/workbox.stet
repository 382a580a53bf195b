// A tab's work, beside what the browser has saved. They only differ once a save has failed.
import ./album { Album, Event }
import ./basket { Basket, Piece }
import ./joins { Join }
import ./mending { Mending }
import ./pattern { Pattern }
import ./outcome { Outcome }

pub data Saved { album: Album = Album {}, basket: Basket = Basket {} }

// How a tab has left one cut. After a removal's Undo, it has the `place` that it had in the basket.
type Change { pattern: Pattern, joins: List<Join>, is_removed: Bool = false, place: Size? = none }
  claim if @is_removed { @joins.is_empty() }

pub type Workbox {
  // What this tab last read or wrote.
  pub readonly saved: Saved,
  pub readonly album: Album,
  // The last change to each cut that isn't saved in full, the oldest first.
  changes: List<Change> = [],
  has_practiced: Bool = false,
}

pub fn Workbox.new(saved: Saved) -> Workbox { Workbox { saved, album: saved.album } }

pub fn Workbox.basket(self) -> Basket { @basket_after(@changes) }

fn Workbox.basket_after(self, changes: [Change]) -> Basket {
  // A cut that this tab hasn't changed keeps the words that are saved, until the basket is full.
  claim every piece in @saved.basket.pieces {
    result.pieces.has(piece)
      or @saved.basket.pieces.size + changes.size > 200
      or any it in changes { it.pattern.code() == piece.code }
  }

  claim every piece in result.pieces { @saved.basket.pieces.has(piece) or is_from(piece, changes) }

  var work = Basket {
    ..@saved.basket,
    has_practiced: @saved.basket.has_practiced or @has_practiced,
  }

  for at, change in changes {
    invariant work.pieces.size <= @saved.basket.pieces.size + at
    invariant every piece in @saved.basket.pieces {
      work.pieces.has(piece)
        or @saved.basket.pieces.size + changes.size > 200
        or any it in changes { it.pattern.code() == piece.code }
    }

    if change.place is some(place) {
      work.put_back(change.pattern.code(), change.joins, place)
    } else {
      work.keep(change.pattern.code(), change.joins)
    }
  }

  work
}

spec fn is_from(piece: Piece, changes: [Change]) -> Bool {
  any it in changes { it.pattern.code() == piece.code and not it.joins.is_empty() }
}

// `mending` is how the cut stands after the event.
pub fn Workbox.note(edit self, pattern: Pattern, mending: Mending, event: Event) {
  @album.note(pattern, mending, event)
  if not event.is_work() { return }
  if mending.is_closed() or pattern != :practice { @has_practiced = true }
  @record(Change { pattern, joins: mending.joins, is_removed: @album.is_removed(pattern) })
}

// Returns the place that the cut had in the basket, for `put_back`.
pub fn Workbox.remove(edit self, pattern: Pattern) -> Size {
  var work = @basket()
  place = work.remove(pattern.code())
  @album.remove(pattern)
  @record(Change { pattern, joins: [], is_removed: true })
  place
}

pub fn Workbox.put_back(edit self, pattern: Pattern, joins: [Join], place: Size) {
  @album.put_back(pattern, joins)
  @record(Change { pattern, joins: joins.list(), place })
}

fn Workbox.record(edit self, take change: Change) {
  @changes.retain(it => it.pattern != change.pattern)
  @changes.push(change)
}

// Returns whether that changed the album.
pub fn Workbox.look_at(edit self, pattern: Pattern, mending: Mending) -> Bool {
  before = copy @album
  @album.take_in(@basket())
  @album.note(pattern, mending, :opened)
  @album != before
}

// Takes in what's `found` in the browser. Where another tab has changed or removed a cut, what's
// saved for it stands. This tab's other changes go on top, and no result of either is lost.
pub fn Workbox.follow(edit self, take found: Saved) {
  claim @saved == found
  claim if found != old @saved {
    @changes == (old @changes).filter(it => not found.has_changed(it.pattern, old @saved))
  }

  claim if found != old @saved {
    every it in found.album.outcomes { @album.keeps(it) or @album.keeps(it.with_help()) }
  }

  claim if old @album != old @saved.album {
    every it in old @album.outcomes { @album.keeps(it) }
  }

  // A new removal stands, whatever this tab had done to the cut. So does an older one, unless this
  // tab has worked on the cut since.
  claim every pattern: Pattern {
    if found != old @saved and found.album.is_removed(pattern) {
      @album.is_removed(pattern)
        or ((old @saved).album.is_removed(pattern) and any it in @changes { it.pattern == pattern })
    }
  }

  if found == @saved { return }
  @changes = @changes.filter(it => not found.has_changed(it.pattern, @saved))
  @album = if @album == @saved.album {
    found.album
  } else {
    @marked(found.album).merged_with(@album)
  }

  @saved = found
  for change in @changes { change.make_in(edit @album) }
}

fn Change.make_in(self, edit kept: Album) {
  claim every it: Outcome { kept.keeps(it) == (old kept).keeps(it) }
  claim every other: Pattern {
    if other != @pattern { kept.is_removed(other) == (old kept).is_removed(other) }
  }

  if @is_removed { return kept.remove(@pattern) }
  kept.put_back(@pattern, @joins)
  if @place is none { kept.list_first(@pattern) }
}

// No other tab knows of a hint that this one couldn't save, so its later bests are marked here,
// and stay marked at each merge after that.
fn Workbox.marked(self, found: Album) -> Album {
  claim every it in found.outcomes { result.keeps(it) or result.keeps(it.with_help()) }
  claim every pattern: Pattern { result.is_removed(pattern) == found.is_removed(pattern) }

  known = Set.of(@album.outcomes)
  outcomes = found.outcomes.map(it => {
    if known.has(it) or @album.has_unaided_match(it) { return it }
    helped = it.with_help()
    if @has_unsaved_help(it.pattern) or @album.keeps(helped) { helped } else { it }
  })

  Album { ..found, outcomes }
}

fn Workbox.has_unsaved_help(self, pattern: Pattern) -> Bool {
  @album.is_helped(pattern) and not @saved.album.is_helped(pattern)
}

fn Saved.has_changed(self, pattern: Pattern, since: Saved) -> Bool {
  if @album.is_removed(pattern) and not since.album.is_removed(pattern) { return true }
  @basket.joins_for(pattern.code()) != since.basket.joins_for(pattern.code())
    and not @has_forgotten(pattern)
}

// A full basket forgets its oldest cut, though nobody has unpicked the words that the album saw.
fn Saved.has_forgotten(self, pattern: Pattern) -> Bool {
  @basket.is_full()
    and @basket.joins_for(pattern.code()).is_empty()
    and @album.outcomes.last_where(it => it.pattern == pattern) is some(last)
    and not last.seen.is_empty()
    and not last.is_removed()
}

// Saves all that there's room for. Each `write` returns whether it worked.
pub fn Workbox.save(edit self, write_album: fn(Album) -> Bool, write_basket: fn(Basket) -> Bool) {
  // Words are never saved without their cut's help mark, or they would come back as unaided.
  claim every piece in @saved.basket.pieces {
    (old @saved).basket.pieces.has(piece) or any it in old @changes {
      it.pattern.code() == piece.code
        and if @album.is_helped(it.pattern) { @saved.album.is_helped(it.pattern) }
    }
  }

  // A removed cut's words go first. That makes room, and another tab could take them for new work.
  cleared = @basket_after(@changes.filter(it => it.is_removed))
  if cleared.pieces != @saved.basket.pieces and write_basket(cleared) { @saved.basket = cleared }

  // The album goes before any new words, so that no other tab finds work that it doesn't know of.
  is_album_saved = write_album(@album)
  if is_album_saved { @saved.album = @album }
  if @changes.is_empty() { return }

  work = @basket_after(@changes.filter(it => not @has_unsaved_help(it.pattern)))
  if not write_basket(work) { return }
  @saved.basket = work
  if is_album_saved { @changes.clear() }
}
