// What a press of Hint does.
import ./advice
import ./game
import ./hint
import ./moves

pub fn give_hint() {
  moves.take_help()
  game.say(match hint.next(game.mending) else return {
    :unpick(join) => advice.try_unpicking(game.mending, join)
    :sew(join) => if game.hold_hint(join) {
      advice.try_word(game.mending, join)
    } else {
      advice.try_pair(game.mending, join)
    }
  })
}
