// The state of play, and everything that the player can do to it.
import ./advice { Message }
import ./aim { Aim }
import ./grip { Grip }
import ./hint
import ./joins { Join, count_letters }
import ./mending { Half, Mending, Side }
import ./pattern { Pattern }
import ./scene { Scene }

// The longest listed word has nine letters, and its two halves have at least four of them.
pub const longest_bridge = 5

pub var pattern = Pattern.practice
pub var mending = Mending(@pattern.cut())

// The pair that's being held together, and the letters that have been typed between them.
pub var held: Aim? = aim.next_loose(@mending, 0)
pub var draft = ""

// The half that was just chosen, while it waits for a partner to be chosen too.
var first_choice: Half? = none

// The half that the pointer is pressing or dragging.
var grip: Grip? = none

// The join that the last hint pointed to, so that the next can spell it out.
var hinted: Join? = none

// The reply to what the player last did, if that needed one.
var reply: Message? = none

pub live message = @reply else advice.overview(@mending, @held)
pub live scene = Scene { mending: @mending, held: @held, draft: @draft, grip: @grip }
pub live is_closed = @mending.is_closed()
pub live is_finest = @is_closed and @mending.scar() == count_letters(@mending.cut.finest)

// Choosing a pair in any way but by hand ends a drag, whose half may no longer be free.
fn hold(pair: Aim?, by_hand: Bool = false) {
  if not by_hand { @grip = none }
  if pair != @held { @draft = "" }
  @held = pair
  @first_choice = none
  @reply = none
}

// An ending goes with the beginning that's held, and a beginning with an ending that was chosen
// just before it. Choosing a half that's joined unpicks its word.
pub fn choose(half: Half) {
  if @mending.join_at(half) is some(join) { return unpick(join) }
  if @is_closed { return }

  is_second = @first_choice?.side == half.side.opposite()
  partner = if half.side == :right { @held?.half(:left) } else { @first_choice }
  pair = aim.choosing(@mending, half, partner) else {
    @reply = advice.out_of_reach(@mending, half)
    return
  }

  is_complete = is_second and pair.half(half.side.opposite()) == partner
  hold(pair)
  if not is_complete { @first_choice = half }
}

pub fn step(side: Side, by: Int) {
  pair = @held else return
  hold(match side {
    :left => aim.step_beginning(@mending, pair, by)
    :right => aim.step_ending(@mending, pair, by)
  })
}

pub fn write(text: Str) {
  if @held is none { return }
  letters = text.lower_ascii().bytes.filter(byte => byte is 'a'..='z')
  @draft = letters.first_items(longest_bridge).utf8_lossy()
  @reply = none
}

pub fn erase() { write(@draft[..max(@draft.size - 1, 0)]) }

pub fn sew() {
  pair = @held else return
  join = Join { left: pair.left, right: pair.right, letters: @draft }

  // A pair is only held if it can meet, so its spelling is all that can be refused.
  @mending.sew(join) catch _ {
    @reply = advice.not_a_word(@mending, join)
    return
  }

  hold(aim.next_loose(@mending, pair.left))
}

// The letters are left in the needle, so that a word unpicked by mistake is easily sewn again.
pub fn unpick(join: Join) {
  @mending.unpick(join.left)
  hold(Aim { left: join.left, right: join.right })
  @draft = join.letters
}

pub fn take_hold(grip: Grip?) { @grip = grip }

pub fn drag_to(x: F64, y: F64) {
  edit hand = @grip else return
  hand.move_to(x, y)
  if hand.pair(@mending) is some(pair) { hold(pair, by_hand: true) }
}

pub fn let_go() {
  hand = @grip.take() else return
  if not hand.has_moved { choose(hand.half) }
}

pub fn give_hint() {
  match hint.next(@mending) else return {
    :unpick(join) => @reply = advice.try_unpicking(@mending, join)
    :sew(join) => {
      hold(Aim { left: join.left, right: join.right })
      is_repeat = @hinted == join
      @hinted = join
      @draft = if is_repeat { join.letters } else { "" }
      @reply = if is_repeat { advice.try_word(@mending, join) } else { advice.try_pair(@mending, join) }
    }
  }
}
