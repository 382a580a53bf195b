// The state of play, and everything that the player can do to it.
import router
import storage
import worker
import widgets/toasts
import ./address
import ./advice { Message }
import ./aim { Aim }
import ./album { Event }
import ./basket
import ./cut { Cut }
import ./dates
import ./entry
import ./grip { Grip }
import ./joins { Join }
import ./mending { Half, Mending, Side }
import ./pattern { Pattern }
import ./saves
import ./scene { Scene }

// The longest listed word has nine letters, and its two halves have at least four of them.
pub const longest_bridge = 5

live album_news = storage.watch(saves.album_key, on.outside_change: catch_up())
live basket_news = storage.watch(saves.basket_key, on.outside_change: catch_up())

pub var pattern = address.wanted
pub var mending = basket.resume(@pattern.cut(), saves.basket.joins_for(@pattern.code()))

// The pair that's being held together, and the letters that have been typed between them.
pub var held: Aim? = aim.next_loose(@mending, 0)
pub var draft = ""

// The half that was just chosen, while it waits for a partner to be chosen too.
var first_choice: Half? = none

// The half that the pointer is pressing or dragging.
pub var grip: Grip? = none

// The join that the last hint pointed to, so that the next can spell it out.
var hinted: Join? = none

// The reply to what the player last did, if that needed one.
var reply: Message? = none

// A change to all of one cut's words. A removal also has the place that it left in the basket.
data Change { pattern: Pattern, before: List<Join>, after: List<Join>, removed_from: Size? = none }

// The last change for which Undo was offered.
var undoable: Change? = none

pub live message = @reply else advice.overview(@pattern, @mending, @held)
pub live scene = Scene { mending: @mending, held: @held, draft: @draft, grip: @grip }
pub live is_closed = @mending.is_closed()
pub live is_finest = @mending.is_finest()
pub live best = saves.album.outcome_of(@pattern, @mending.cut).best

// The needle only holds a pair that a word can still join, and a closed cut has no needle.
tested claim if @held is some(pair) { aim.open_pairs(@mending).has(pair) and not @is_closed }

// This ends any drag, whose half may no longer be free.
pub fn hold(pair: Aim?) {
  @grip = none
  if pair != @held { @draft = "" }
  @held = pair
  @first_choice = none
  @reply = none
}

// Holds a half that isn't joined, with a partner.
pub fn choose(half: Half) {
  if @is_closed { return }

  pair = aim.after_choosing(@mending, @held, @first_choice, half) else {
    @reply = advice.out_of_reach(@mending, half)
    return
  }

  // A pair that still has letters was settled before they were typed, so this starts a new one.
  completes_pair = pair.half(half.side.opposite()) == @first_choice
  hold(pair)
  if not completes_pair or not @draft.is_empty() { @first_choice = half }
}

// Keeps the held pair, so that the next half to be chosen starts a new one.
pub fn settle_on_pair() { @first_choice = none }

pub fn step(side: Side, by: Int) {
  pair = @held else return
  hold(match side {
    :left => aim.step_beginning(@mending, pair, by)
    :right => aim.step_ending(@mending, pair, by)
  })
}

pub fn write(text: Str) {
  if @held is none { return }
  letters = text.lower_ascii().bytes.filter(byte => byte is 'a'..='z')
  @draft = letters.first_items(longest_bridge).utf8_lossy()
  @reply = none
}

pub fn erase() { write(@draft[..max(@draft.size - 1, 0)]) }

pub fn sew() {
  pair = @held else return
  join = Join { left: pair.left, right: pair.right, letters: @draft }
  begin_move()
  if @is_closed { return }

  // A pair is only held if it can meet, so any other refusal is for a word that has just appeared.
  @mending.sew(join) catch refusal {
    if refusal == :not_a_word { @reply = advice.not_a_word(@mending, join) }
    return
  }

  hold(aim.next_loose(@mending, pair.left))
  save(:sewn(dates.today()))
}

// The letters are left in the needle, so that a word unpicked by mistake is easily sewn again.
pub fn unpick(join: Join) {
  begin_move()
  if not @mending.joins.has(join) { return }
  @mending.unpick(join.left)

  // Two whole halves didn't need their join, so the cut may still be closed.
  hold(if @is_closed { none } else { Aim { left: join.left, right: join.right } })
  write(join.letters)
  save(:changed)
}

pub fn take_hold(grip: Grip?) { @grip = grip }

// Holds the pair of a hint. If the last hint was the same, it types the letters too, and says so.
pub fn hold_hint(join: Join) -> Bool {
  hold(Aim { left: join.left, right: join.right })
  is_repeat = @hinted == join
  @hinted = join
  @draft = if is_repeat { join.letters } else { "" }
  is_repeat
}

pub fn say(reply: Message) { @reply = reply }

// Any scar that was made before this has to reach the album first.
pub fn take_help() {
  catch_up()
  saves.note(@pattern, @mending, :helped)
}

fn save(event: Event) {
  // Any undo that's on offer would now throw away newer work.
  offer_undo.stop()
  store(event)
}

fn store(event: Event = :changed) { saves.note(@pattern, @mending, event) }

fn resume(take cut: Cut, joins: [Join]) {
  @mending = basket.resume(cut, joins)
  @hinted = none
  hold(aim.next_loose(@mending, 0))
  @draft = ""
}

pub fn start_over() {
  begin_move()
  replace_words([], "Every word was unpicked.")
}

pub fn go_back_to_best() {
  begin_move()
  joins = @best?.joins else return
  if joins != @mending.joins { replace_words(joins, "Your best is sewn again.") }
}

fn replace_words(joins: List<Join>, notice: Str) {
  before = copy @mending.joins
  resume(@mending.cut, joins)
  store()
  offer_undo(notice, Change { pattern: @pattern, before, after: joins })
}

// Takes a cut off the list in My cuts, and unpicks all of its words.
pub fn remove(chosen: Pattern) {
  begin_move()
  update_album()
  listed = entry.numbered(entry.entries_of(saves.album, saves.basket))
  if not listed.any(each => each.pattern == chosen) { return }

  before = saves.basket.joins_for(chosen.code())
  place = saves.remove(chosen)
  if chosen == @pattern { resume(@mending.cut, []) }
  removal = Change { pattern: chosen, before, after: [], removed_from: place }
  offer_undo("{chosen.title()} was removed.", removal)
}

fn put_back(chosen: Pattern, joins: [Join], place: Size) {
  saves.put_back(chosen, joins, place)
  if chosen == @pattern { resume(@mending.cut, joins) }
}

action offer_undo(notice: Text, change: Change) {
  restart if running

  @undoable = change
  if not await toasts.show_with_button(notice, "Undo") { return }
  begin_move()
  if has_newer_work(change) { return }
  if change.removed_from is some(place) { return put_back(change.pattern, change.before, place) }
  resume(@mending.cut, change.before)
  store()
}

fn has_newer_work(change: Change) -> Bool {
  saves.basket.joins_for(change.pattern.code()) != change.after
}

// A tab that was frozen, or in the back/forward cache, may have missed another's saves. A save
// replaces all of a cut's joins, so call this before changing them.
pub fn catch_up() {
  if saves.catch_up() { follow_other_tab() }
}

// Even a move that comes to nothing saves what there was no room for before.
fn begin_move() {
  catch_up()
  saves.try_again()
}

fn follow_other_tab() {
  if @undoable is some(change) and has_newer_work(change) { offer_undo.stop() }
  joins = saves.basket.joins_for(@pattern.code())
  if joins != @mending.joins { resume(@mending.cut, joins) }
  update_album()
}

// Brings all that My cuts shows up to date.
pub fn look_back() {
  catch_up()
  update_album()
}

fn update_album() { saves.look_at(@pattern, @mending) }

live next_unchecked = saves.album.outcomes.last_where(it => not it.unchecked.is_empty())?.pattern

// A full basket's cuts take many seconds to make, so that's done in a worker, the newest first.
task check_older_work {
  restart on @next_unchecked

  older = @next_unchecked else return

  // A hidden tab gets no frames, which leaves the saving to the one that's in use.
  _ = await Window.next_frame()
  cut = (await worker.run(() => older.cut())) else older.cut()
  catch_up()
  saves.look_at(older, Mending(cut))
}

task follow_address {
  restart on router.url

  next = address.wanted
  catch_up()
  if next != @pattern {
    offer_undo.stop()
    @pattern = next
    resume(next.cut(), saves.basket.joins_for(next.code()))
  }

  update_album()
}
