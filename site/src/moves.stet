// Every move that the player can make. To add one, call `begin_move` before you look at the sewn
// words, change them with game.stet, and then call `end_move`.
import ./album { Event }
import ./checking
import ./dates
import ./entry
import ./follow
import ./game
import ./joins { Join }
import ./pattern { Pattern }
import ./saves
import ./undo { Offer }

// A move may come to nothing, and it still saves what there was no room for before.
fn begin_move() {
  follow.other_tabs()
  saves.try_again()
}

// Saves the words on the patch. Any Undo that's on offer would now throw away newer work.
fn end_move(event: Event = :changed) {
  undo.withdraw()
  saves.note(game.pattern, game.mending, event)
}

pub fn sew() {
  pair = game.held else return
  join = Join { left: pair.left, right: pair.right, letters: game.draft }
  begin_move()
  if game.add_word(join) { end_move(event: :sewn(dates.today())) }
}

pub fn unpick(join: Join) {
  begin_move()
  if not game.mending.joins.has(join) { return }
  game.take_out_word(join)
  end_move()
}

pub fn start_over() {
  begin_move()
  replace_with_undo([], "Every word was unpicked.")
}

pub fn go_back_to_best() {
  begin_move()
  joins = game.best?.joins else return
  if joins != game.mending.joins { replace_with_undo(joins, "Your best is sewn again.") }
}

fn replace_with_undo(joins: List<Join>, notice: Str) {
  before = copy game.mending.joins
  game.replace_words(joins)
  end_move()
  undo.offer(notice, Offer { pattern: game.pattern, before, after: joins })
}

// Takes a cut off the list in My cuts, and unpicks all of its words. It needn't be the cut on the
// patch, so `saves.remove` takes the place of `end_move`.
pub fn remove(chosen: Pattern) {
  begin_move()
  checking.check_album()
  listed = entry.numbered(entry.entries_of(saves.album, saves.basket))
  if not listed.any(each => each.pattern == chosen) { return }

  before = saves.basket.joins_for(chosen.code())
  place = saves.remove(chosen)
  if chosen == game.pattern { game.replace_words([]) }
  removal = Offer { pattern: chosen, before, after: [], removed_from: place }
  undo.offer("{chosen.title()} was removed.", removal)
}

// What a press of Undo does.
pub fn take_back(offer: Offer) {
  begin_move()
  if offer.has_newer_work() { return }
  if offer.removed_from is some(place) {
    saves.put_back(offer.pattern, offer.before, place)
    if offer.pattern == game.pattern { game.replace_words(offer.before) }
  } else {
    game.replace_words(offer.before)
    end_move()
  }
}

// Help changes no words, so it leaves Undo on offer. It always ends in a save, so it has no need of
// the one in `begin_move`. But another tab's scar has to reach the album before the help mark does.
pub fn take_help() {
  follow.other_tabs()
  saves.note(game.pattern, game.mending, :helped)
}
