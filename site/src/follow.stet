// Keeping the patch in step with other tabs' saves, and with the address.
import router
import storage
import ./address
import ./checking
import ./game
import ./saves
import ./undo

live album_news = storage.watch(saves.album_key, on.outside_change: other_tabs())
live basket_news = storage.watch(saves.basket_key, on.outside_change: other_tabs())

// A tab that was frozen, or in the back/forward cache, may have missed another's saves. So call
// this before anything that saves, or that needs the newest work. `begin_move` does.
pub fn other_tabs() {
  if not saves.read_again() { return }
  undo.withdraw_if_overtaken()
  joins = saves.basket.joins_for(game.pattern.code())
  if joins != game.mending.joins { game.replace_words(joins) }
  checking.check_album()
}

task follow_address {
  restart on router.url

  other_tabs()
  if address.wanted != game.pattern {
    undo.withdraw()
    game.open(address.wanted)
  }

  checking.check_album()
}
