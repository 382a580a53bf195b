// What a drag or a tap on the patch does.
import ./game
import ./mending { Half }
import ./moves
import ./presses

pub fn drag_to(x: F64, y: F64) {
  var hand = game.grip else return
  hand.move_to(x, y)
  if not game.is_closed and hand.pair(game.mending) is some(pair) { game.hold(pair) }
  game.take_hold(hand)
}

pub fn let_go() {
  hand = game.grip else return
  game.take_hold(none)
  if hand.has_moved { return }
  if not presses.may_tap(hand.tapped_word(game.mending)) { return }
  if hand.tapped is some(half) { tap(half) } else { game.settle_on_pair() }
}

// Choosing a half from one of the needle's lists is the same as a tap on it.
pub fn tap(half: Half) {
  if game.mending.join_at(half) is some(join) { moves.unpick(join) } else { game.choose(half) }
}
