// What a drag or a tap on the patch does.
import ./game
import ./joins { Join }
import ./mending { Half }
import ./moves

// The sewn word that the last tap on the patch was on.
var tapped_word: Join? = none

pub fn drag_to(x: F64, y: F64) {
  var hand = game.grip else return
  hand.move_to(x, y)
  if not game.is_closed and hand.pair(game.mending) is some(pair) { game.hold(pair) }
  game.take_hold(hand)
}

pub fn let_go(is_second: Bool) {
  hand = game.grip else return
  game.take_hold(none)
  if hand.has_moved { return }

  // The first of a double tap can bring another word under the second.
  word = if hand.tapped is some(half) { game.mending.join_at(half) } else { none }
  if is_second and word is not none and word != @tapped_word { return }
  @tapped_word = word

  if hand.tapped is some(half) { tap(half) } else { game.settle_on_pair() }
}

// Choosing a half from one of the needle's lists is the same as a tap on it.
pub fn tap(half: Half) {
  if game.mending.join_at(half) is some(join) { moves.unpick(join) } else { game.choose(half) }
}
