// A tab's work, beside what the browser has saved. They only differ once a save has failed.
import ./album { Album, Event }
import ./basket { Basket, Piece }
import ./change { Change }
import ./joins { Join }
import ./mending { Mending }
import ./merge { keeps, merged, with_help }
import ./older_work
import ./pattern { Pattern }

pub data Saved { album: Album = Album {}, basket: Basket = Basket {} }

pub type Workbox {
  // What this tab last read or wrote.
  pub readonly saved: Saved,
  pub readonly album: Album,
  // The last change to each cut that isn't saved in full, the oldest first.
  changes: List<Change> = [],
  has_practiced: Bool = false,
}

pub fn Workbox.new(saved: Saved) -> Workbox { Workbox { saved, album: saved.album } }

pub fn Workbox.basket(self) -> Basket { @basket_after(@changes) }

fn Workbox.basket_after(self, changes: [Change]) -> Basket {
  // A cut that this tab hasn't changed keeps the words that are saved, until the basket is full.
  claim every piece in @saved.basket.pieces {
    result.pieces.has(piece)
      or @saved.basket.pieces.size + changes.size > 200
      or any it in changes { it.pattern.code() == piece.code }
  }

  claim every piece in result.pieces { @saved.basket.pieces.has(piece) or is_from(piece, changes) }
  claim result.has_practiced == (@saved.basket.has_practiced or @has_practiced)

  // Each cut has the words of its last change. Only a full basket forgets any, and not the newest.
  spec fits = @saved.basket.pieces.size + changes.count(it => not it.joins().is_empty()) <= 200
  claim if changes.last() is some(last) { result.words_of(last.pattern.code()) == last.joins() }
  claim every code: Text {
    if fits {
      result.words_of(code) == (last_to(code, changes)?.joins() else @saved.basket.words_of(code))
    }
  }

  claim if fits and changes is [only] and only.kind == :removed {
    result.pieces == @saved.basket.pieces.filter(piece => piece.code != only.pattern.code())
  }

  var basket = Basket {
    ..@saved.basket,
    has_practiced: @saved.basket.has_practiced or @has_practiced,
  }

  for at, change in changes {
    invariant basket.pieces.size
      <= @saved.basket.pieces.size + changes[..at].count(it => not it.joins().is_empty())
    invariant every code: Text {
      if fits {
        basket.words_of(code)
          == (last_to(code, changes[..at])?.joins() else @saved.basket.words_of(code))
      }
    }

    invariant every piece in @saved.basket.pieces {
      basket.pieces.has(piece)
        or @saved.basket.pieces.size + changes.size > 200
        or any it in changes { it.pattern.code() == piece.code }
    }

    change.make_in_basket(edit basket)
  }

  basket
}

spec fn last_to(code: Str, changes: [Change]) -> Change? {
  changes.last_where(it => it.pattern.code() == code)
}

spec fn is_from(piece: Piece, changes: [Change]) -> Bool {
  any it in changes {
    it.pattern.code() == piece.code and not it.joins().is_empty()
  }
}

// `mending` is how the cut stands after the event.
pub fn Workbox.note(edit self, pattern: Pattern, mending: Mending, event: Event) {
  spec is_sewn_on = event.is_work() and not mending.joins.is_empty()
  claim if event.is_work() { @basket().joins_for(pattern.code()) == mending.joins }
  claim if is_sewn_on { @album.outcomes.last()?.pattern == pattern }
  claim album.others(@album.outcomes, pattern) == album.others(old @album.outcomes, pattern)

  // A removed cut has no words, so it stays removed until some are put on it.
  claim @album.is_removed(pattern) == ((old @album).is_removed(pattern) and not is_sewn_on)
  claim every other: Pattern {
    if other != pattern { @album.is_removed(other) == (old @album).is_removed(other) }
  }

  @album.note(pattern, mending, event)
  if not event.is_work() { return }
  if mending.is_closed() or pattern != :practice { @has_practiced = true }

  // A tab that has missed a removal can still start the cut over, which changes no words.
  is_still_removed = mending.joins.is_empty() and @album.is_removed(pattern)
  @make(Change { pattern, kind: if is_still_removed { :removed } else { :worked(mending.joins) } })
}

// Returns the place that the cut had in the basket, for `put_back`.
pub fn Workbox.remove(edit self, pattern: Pattern) -> Size {
  claim @basket().joins_for(pattern.code()).is_empty()
  claim @basket().has_practiced == (old self).basket().has_practiced
  claim every other: Text {
    if other != pattern.code() and (old self).most_cuts() <= 200 {
      @basket().joins_for(other) == (old self).basket().joins_for(other)
    }
  }

  claim if (old @changes).is_empty()
      and (old self).most_cuts() <= 200
      and @basket() returns basket {
    basket.pieces == @saved.basket.pieces.filter(piece => piece.code != pattern.code())
  }

  claim @album.is_removed(pattern) == any it in @album.outcomes { it.pattern == pattern }
  claim album.differ_only_in_seen(@album.outcomes, old @album.outcomes, pattern)

  place = @basket().place_of(pattern.code())
  @make(Change { pattern, kind: :removed })
  place
}

pub fn Workbox.put_back(edit self, pattern: Pattern, joins: [Join], place: Size) {
  claim @basket().joins_for(pattern.code()) == joins and not @album.is_removed(pattern)
  claim every other: Text {
    if other != pattern.code() and (old self).most_cuts() < 200 {
      @basket().joins_for(other) == (old self).basket().joins_for(other)
    }
  }

  claim album.differ_only_in_seen(@album.outcomes, old @album.outcomes, pattern)

  @make(Change { pattern, kind: :put_back(joins.list(), place) })
}

// The basket forgets no cut while this is 200 or less.
spec fn Workbox.most_cuts(self) -> Int { @saved.basket.pieces.size + @changes.size }

// The album takes a change at once, and `basket` works it in whenever that's asked for.
fn Workbox.make(edit self, take change: Change) {
  change.make_in_album(edit @album)
  @changes.retain(it => it.pattern != change.pattern)
  @changes.push(change)
}

// Returns whether that changed the album.
pub fn Workbox.look_at(edit self, pattern: Pattern, mending: Mending) -> Bool {
  before = copy @album
  older_work.take_in(edit @album, @basket())
  @album.note(pattern, mending, :opened)
  @album != before
}

// Takes in what's `found` in the browser. Where another tab has changed or removed a cut, what's
// saved for it stands. This tab's other changes go on top, and no result of either is lost.
pub fn Workbox.follow(edit self, take found: Saved) {
  claim @saved == found
  claim if found != old @saved {
    @changes == (old @changes).filter(it => not found.has_changed(it.pattern, old @saved))
  }

  claim if found != old @saved {
    every it in found.album.outcomes { keeps(@album, it) or keeps(@album, with_help(it)) }
  }

  claim if old @album != old @saved.album {
    every it in old @album.outcomes { keeps(@album, it) }
  }

  // A new removal stands, whatever this tab had done to the cut. So does an older one, unless this
  // tab has worked on the cut since.
  claim every pattern: Pattern {
    if found != old @saved and found.album.is_removed(pattern) {
      @album.is_removed(pattern)
        or ((old @saved).album.is_removed(pattern) and any it in @changes { it.pattern == pattern })
    }
  }

  if found == @saved { return }
  @changes = @changes.filter(it => not found.has_changed(it.pattern, @saved))
  @album = if @album == @saved.album {
    found.album
  } else {
    merged(found.album, @album, it => @has_unsaved_help(it))
  }

  @saved = found
  for change in @changes { change.make_in_album(edit @album) }
}

fn Workbox.has_unsaved_help(self, pattern: Pattern) -> Bool {
  @album.is_helped(pattern) and not @saved.album.is_helped(pattern)
}

fn Saved.has_changed(self, pattern: Pattern, since: Saved) -> Bool {
  if @album.is_removed(pattern) and not since.album.is_removed(pattern) { return true }
  @basket.joins_for(pattern.code()) != since.basket.joins_for(pattern.code())
    and not @has_forgotten(pattern)
}

// A full basket forgets its oldest cut, though nobody has unpicked the words that the album saw.
fn Saved.has_forgotten(self, pattern: Pattern) -> Bool {
  @basket.is_full()
    and @basket.joins_for(pattern.code()).is_empty()
    and @album.last_seen(pattern) is :words(_)
}

// Saves all that there's room for. Each `write` returns whether it worked.
pub fn Workbox.save(edit self, write_album: fn(Album) -> Bool, write_basket: fn(Basket) -> Bool) {
  // Words are never saved without their cut's help mark, or they would come back as unaided.
  claim every piece in @saved.basket.pieces {
    (old @saved).basket.pieces.has(piece) or any it in old @changes {
      it.pattern.code() == piece.code
        and if @album.is_helped(it.pattern) { @saved.album.is_helped(it.pattern) }
    }
  }

  // A removed cut's words go first. That makes room, and another tab could take them for new work.
  cleared = @basket_after(@changes.filter(it => it.kind == :removed))
  if cleared.pieces != @saved.basket.pieces and write_basket(cleared) { @saved.basket = cleared }

  // The album goes before any new words, so that no other tab finds work that it doesn't know of.
  is_album_saved = write_album(@album)
  if is_album_saved { @saved.album = @album }
  if @changes.is_empty() { return }

  basket = @basket_after(@changes.filter(it => not @has_unsaved_help(it.pattern)))
  if not write_basket(basket) { return }
  @saved.basket = basket
  if is_album_saved { @changes.clear() }
}
