// The state of play, and everything that the player can do to it.
import ./advice { Message }
import ./aim { Aim }
import ./joins { Join }
import ./mending { Half, Mending, Side }
import ./pattern { Pattern }
import ./scene { Scene }

// The longest listed word has nine letters, and its two halves have at least four of them.
pub const longest_bridge = 5

pub var pattern = Pattern.practice
pub var mending = Mending(@pattern.cut())

// The pair that's being held together, and the letters that have been typed between them.
pub var held: Aim? = aim.next_loose(@mending, 0)
pub var draft = ""

// The reply to what the player last did, if that needed one.
var reply: Message? = none

pub live message = @reply else advice.overview(@mending, @held)
pub live scene = Scene { mending: @mending, held: @held, draft: @draft }
pub live is_closed = @mending.is_closed()

fn hold(pair: Aim?) {
  if pair != @held { @draft = "" }
  @held = pair
  @reply = none
}

// Choosing a half that's joined unpicks its word.
pub fn choose(half: Half) {
  if @mending.join_at(half) is some(join) { return unpick(join) }
  pair = if @is_closed { none } else { aim.choosing(@mending, @held, half) }
  if pair is none {
    if not @is_closed { @reply = advice.out_of_reach(@mending, half) }
    return
  }

  hold(pair)
}

pub fn step(side: Side, by: Int) {
  pair = @held else return
  hold(match side {
    :left => aim.step_beginning(@mending, pair, by)
    :right => aim.step_ending(@mending, pair, by)
  })
}

pub fn write(text: Str) {
  if @held is none { return }
  letters = text.lower_ascii().bytes.filter(byte => byte is 'a'..='z')
  @draft = letters.first_items(longest_bridge).utf8_lossy()
  @reply = none
}

pub fn erase() { write(@draft[..max(@draft.size - 1, 0)]) }

pub fn sew() {
  pair = @held else return
  join = Join { left: pair.left, right: pair.right, letters: @draft }

  // A pair is only held if it can meet, so its spelling is all that can be refused.
  @mending.sew(join) catch _ {
    @reply = advice.not_a_word(@mending, join)
    return
  }

  hold(aim.next_loose(@mending, pair.left))
}

// The letters are left in the needle, so that a word unpicked by mistake is easily sewn again.
pub fn unpick(join: Join) {
  @mending.unpick(join.left)
  hold(Aim { left: join.left, right: join.right })
  @draft = join.letters
}
