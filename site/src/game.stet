// The cut that's on the patch, and what's in the needle. Nothing here saves: moves.stet does that.
import ./address
import ./advice { Message }
import ./aim { Aim }
import ./basket
import ./cut { Cut }
import ./grip { Grip }
import ./joins { Join }
import ./mending { Half, Mending, Side }
import ./pattern { Pattern }
import ./saves
import ./scene { Scene }

// The longest listed word has nine letters, and its two halves have at least four of them.
pub const longest_bridge = 5

pub var pattern = address.wanted
pub var mending = basket.resume(@pattern.cut(), saves.basket.joins_for(@pattern.code()))

// The pair that's being held together, and the letters that have been typed between them.
pub var held: Aim? = aim.next_loose(@mending, 0)
pub var draft = ""

// The half that was just chosen, while it waits for a partner to be chosen too.
var first_choice: Half? = none

// The half that the pointer is pressing or dragging.
pub var grip: Grip? = none

// The join that the last hint pointed to, so that the next can spell it out.
var hinted: Join? = none

// The reply to what the player last did, if that needed one.
var reply: Message? = none

pub live message = @reply else advice.overview(@pattern, @mending, @held)
pub live scene = Scene { mending: @mending, held: @held, draft: @draft, grip: @grip }
pub live is_closed = @mending.is_closed()
pub live is_finest = @mending.is_finest()
pub live best = saves.album.outcome_of(@pattern, @mending.cut).best

// The needle only holds a pair that a word can still join, and a closed cut has no needle.
tested claim if @held is some(pair) { aim.open_pairs(@mending).has(pair) and not @is_closed }

// This ends any drag, whose half may no longer be free.
pub fn hold(pair: Aim?) {
  @grip = none
  if pair != @held { @draft = "" }
  @held = pair
  @first_choice = none
  @reply = none
}

// Holds a half that isn't joined, with a partner.
pub fn choose(half: Half) {
  if @is_closed { return }

  pair = aim.after_choosing(@mending, @held, @first_choice, half) else {
    @reply = advice.out_of_reach(@mending, half)
    return
  }

  // A pair that still has letters was settled before they were typed, so this starts a new one.
  completes_pair = pair.half(half.side.opposite()) == @first_choice
  hold(pair)
  if not completes_pair or not @draft.is_empty() { @first_choice = half }
}

// Keeps the held pair, so that the next half to be chosen starts a new one.
pub fn settle_on_pair() { @first_choice = none }

pub fn step(side: Side, by: Int) {
  pair = @held else return
  hold(match side {
    :left => aim.step_beginning(@mending, pair, by)
    :right => aim.step_ending(@mending, pair, by)
  })
}

pub fn write(text: Str) {
  if @held is none { return }
  letters = text.lower_ascii().bytes.filter(byte => byte is 'a'..='z')
  @draft = letters.first_items(longest_bridge).utf8_lossy()
  @reply = none
}

pub fn erase() { write(@draft[..max(@draft.size - 1, 0)]) }

pub fn take_hold(grip: Grip?) { @grip = grip }

// Holds the pair of a hint. If the last hint was the same, it types the letters too, and says so.
pub fn hold_hint(join: Join) -> Bool {
  hold(Aim { left: join.left, right: join.right })
  is_repeat = @hinted == join
  @hinted = join
  @draft = if is_repeat { join.letters } else { "" }
  is_repeat
}

pub fn say(reply: Message) { @reply = reply }

// Returns false if the join is refused.
pub fn add_word(join: Join) -> Bool {
  if @is_closed { return false }

  // A pair is only held if it can meet, so any other refusal is for a word that has just appeared.
  @mending.sew(join) catch refusal {
    if refusal == :not_a_word { @reply = advice.not_a_word(@mending, join) }
    return false
  }

  hold(aim.next_loose(@mending, join.left))
  true
}

// The letters are left in the needle, so that a word unpicked by mistake is easily sewn again.
pub fn take_out_word(join: Join) {
  @mending.unpick(join.left)

  // Two whole halves didn't need their join, so the cut may still be closed.
  hold(if @is_closed { none } else { Aim { left: join.left, right: join.right } })
  write(join.letters)
}

pub fn replace_words(joins: [Join]) { resume(@mending.cut, joins) }

pub fn open(next: Pattern) {
  @pattern = next
  resume(next.cut(), saves.basket.joins_for(next.code()))
}

fn resume(take cut: Cut, joins: [Join]) {
  @mending = basket.resume(cut, joins)
  @hinted = none
  hold(aim.next_loose(@mending, 0))
  @draft = ""
}
