// The one Undo that's on offer, after Start over, "Back to my best" or a removal.
import widgets/toasts
import ./joins { Join }
import ./moves
import ./pattern { Pattern }
import ./saves

// A cut's words before and after the move. A removal also has the place that it left in the basket.
pub data Offer {
  pattern: Pattern,
  before: List<Join>,
  after: List<Join>,
  removed_from: Size? = none,
}

var last_offer: Offer? = none

pub action offer(notice: Text, offered: Offer) {
  restart if running

  @last_offer = offered
  if await toasts.show_with_button(notice, "Undo") { moves.take_back(offered) }
}

pub fn withdraw() { offer.stop() }

pub fn withdraw_if_overtaken() {
  if @last_offer is some(last) and last.has_newer_work() { withdraw() }
}

// Whether the cut's words have changed since the move, so that Undo would throw that work away.
pub fn Offer.has_newer_work(self) -> Bool { saves.basket.joins_for(@pattern.code()) != @after }
