// The state of play, and everything that the player can do to it.
import locale
import router
import storage
import time
import worker
import widgets/toasts
import ./advice { Message }
import ./aim { Aim }
import ./album { Event }
import ./basket
import ./cut { Cut }
import ./entry
import ./grip { Grip }
import ./hint
import ./joins { Join }
import ./mending { Half, Mending, Side }
import ./pattern { Length, Pattern, seed_count }
import ./saves
import ./scene { Scene }

// The longest listed word has nine letters, and its two halves have at least four of them.
pub const longest_bridge = 5

live album_news = storage.watch(saves.album_key, on.outside_change: catch_up())
live basket_news = storage.watch(saves.basket_key, on.outside_change: catch_up())

// The cut for an address that doesn't name one.
var home = if saves.basket.has_practiced { todays_cut() } else { Pattern.practice }
live named = Pattern.from_code(router.query("cut") else "")

pub var pattern = @named else @home
pub var mending = basket.resume(@pattern.cut(), saves.basket.joins_for(@pattern.code()))

// The pair that's being held together, and the letters that have been typed between them.
pub var held: Aim? = aim.next_loose(@mending, 0)
pub var draft = ""

// The half that was just chosen, while it waits for a partner to be chosen too.
var first_choice: Half? = none

// The half that the pointer is pressing or dragging.
var grip: Grip? = none

// The sewn word that the last tap on the patch was on.
var tapped_word: Join? = none

// The join that the last hint pointed to, so that the next can spell it out.
var hinted: Join? = none

// The reply to what the player last did, if that needed one.
var reply: Message? = none

// A change to all of one cut's words. A removal also has the place that it left in the basket.
data Change { pattern: Pattern, before: List<Join>, after: List<Join>, removed_from: Size? = none }

// The last change for which Undo was offered.
var undoable: Change? = none

pub live message = @reply else advice.overview(@pattern, @mending, @held)
pub live scene = Scene { mending: @mending, held: @held, draft: @draft, grip: @grip }
pub live is_closed = @mending.is_closed()
pub live is_finest = @mending.is_finest()
pub live best = saves.album.outcome_of(@pattern, @mending.cut).best

// The needle only holds a pair that a word can still join, and a closed cut has no needle.
tested claim if @held is some(pair) { aim.open_pairs(@mending).has(pair) and not @is_closed }

// Choosing a pair in any way but by hand ends a drag, whose half may no longer be free.
fn hold(pair: Aim?, by_hand: Bool = false) {
  if not by_hand { @grip = none }
  if pair != @held { @draft = "" }
  @held = pair
  @first_choice = none
  @reply = none
}

// Choosing a half that's joined unpicks its word.
pub fn choose(half: Half) {
  if @mending.join_at(half) is some(join) { return unpick(join) }
  if @is_closed { return }

  pair = aim.after_choosing(@mending, @held, @first_choice, half) else {
    @reply = advice.out_of_reach(@mending, half)
    return
  }

  // A pair that still has letters was settled before they were typed, so this starts a new one.
  is_second = pair.half(half.side.opposite()) == @first_choice
  hold(pair)
  if not is_second or not @draft.is_empty() { @first_choice = half }
}

pub fn step(side: Side, by: Int) {
  pair = @held else return
  hold(match side {
    :left => aim.step_beginning(@mending, pair, by)
    :right => aim.step_ending(@mending, pair, by)
  })
}

pub fn write(text: Str) {
  if @held is none { return }
  letters = text.lower_ascii().bytes.filter(byte => byte is 'a'..='z')
  @draft = letters.first_items(longest_bridge).utf8_lossy()
  @reply = none
}

pub fn erase() { write(@draft[..max(@draft.size - 1, 0)]) }

pub fn sew() {
  pair = @held else return
  join = Join { left: pair.left, right: pair.right, letters: @draft }
  begin_move()
  if @is_closed { return }

  // A pair is only held if it can meet, so any other refusal is for a word that has just appeared.
  @mending.sew(join) catch refusal {
    if refusal == :not_a_word { @reply = advice.not_a_word(@mending, join) }
    return
  }

  hold(aim.next_loose(@mending, pair.left))
  save(:sewn(today()))
}

// The letters are left in the needle, so that a word unpicked by mistake is easily sewn again.
pub fn unpick(join: Join) {
  begin_move()
  if not @mending.joins.has(join) { return }
  @mending.unpick(join.left)

  // Two whole halves didn't need their join, so the cut may still be closed.
  hold(if @is_closed { none } else { Aim { left: join.left, right: join.right } })
  write(join.letters)
  save(:changed)
}

pub fn take_hold(grip: Grip?) { @grip = grip }

pub fn drag_to(x: F64, y: F64) {
  edit hand = @grip else return
  hand.move_to(x, y)
  if not @is_closed and hand.pair(@mending) is some(pair) { hold(pair, by_hand: true) }
}

pub fn let_go(is_second: Bool) {
  hand = @grip.take() else return
  if hand.has_moved { return }

  // The first of a double tap can bring another word under the second.
  word = if hand.tapped is some(half) { @mending.join_at(half) } else { none }
  if is_second and word is not none and word != @tapped_word { return }
  @tapped_word = word

  // A tap in the slot settles on the pair, so the next click starts a new one.
  if hand.tapped is some(half) { choose(half) } else { @first_choice = none }
}

// Any scar that was made before this has to reach the album first.
pub fn take_help() {
  catch_up()
  saves.note(@pattern, @mending, :helped)
}

pub fn give_hint() {
  take_help()
  match hint.next(@mending) else return {
    :unpick(join) => @reply = advice.try_unpicking(@mending, join)
    :sew(join) => {
      hold(Aim { left: join.left, right: join.right })
      is_repeat = @hinted == join
      @hinted = join
      @draft = if is_repeat { join.letters } else { "" }
      @reply = if is_repeat {
        advice.try_word(@mending, join)
      } else {
        advice.try_pair(@mending, join)
      }
    }
  }
}

fn save(event: Event) {
  // Any undo that's on offer would now throw away newer work.
  offer_undo.stop()
  store(event)
}

fn store(event: Event = :changed) { saves.note(@pattern, @mending, event) }

fn resume(take cut: Cut, joins: [Join]) {
  @mending = basket.resume(cut, joins)
  @hinted = none
  hold(aim.next_loose(@mending, 0))
  @draft = ""
}

pub fn start_over() {
  begin_move()
  replace_words([], "Every word was unpicked.")
}

pub fn go_back_to_best() {
  begin_move()
  joins = @best?.joins else return
  if joins != @mending.joins { replace_words(joins, "Your best is sewn again.") }
}

fn replace_words(joins: List<Join>, notice: Str) {
  before = copy @mending.joins
  resume(@mending.cut, joins)
  store()
  offer_undo(notice, Change { pattern: @pattern, before, after: joins })
}

// Takes a cut off the list in My cuts, and unpicks all of its words.
pub fn remove(chosen: Pattern) {
  begin_move()
  update_album()
  listed = entry.numbered(entry.entries_of(saves.album, saves.basket))
  if not listed.any(each => each.pattern == chosen) { return }

  before = saves.basket.joins_for(chosen.code())
  place = saves.remove(chosen)
  if chosen == @pattern { resume(@mending.cut, []) }
  removal = Change { pattern: chosen, before, after: [], removed_from: place }
  offer_undo("{chosen.title()} was removed.", removal)
}

fn put_back(chosen: Pattern, joins: [Join], place: Size) {
  saves.put_back(chosen, joins, place)
  if chosen == @pattern { resume(@mending.cut, joins) }
}

action offer_undo(notice: Text, change: Change) {
  restart if running

  @undoable = change
  if not await toasts.show_with_button(notice, "Undo") { return }
  begin_move()
  if has_newer_work(change) { return }
  if change.removed_from is some(place) { return put_back(change.pattern, change.before, place) }
  resume(@mending.cut, change.before)
  store()
}

fn has_newer_work(change: Change) -> Bool {
  saves.basket.joins_for(change.pattern.code()) != change.after
}

// A tab that was frozen, or in the back/forward cache, may have missed another's saves. A save
// replaces all of a cut's joins, so call this before changing them.
pub fn catch_up() {
  if saves.catch_up() { follow_other_tab() }
}

// Even a move that comes to nothing saves what there was no room for before.
fn begin_move() {
  catch_up()
  saves.try_again()
}

fn follow_other_tab() {
  if @undoable is some(change) and has_newer_work(change) { offer_undo.stop() }
  joins = saves.basket.joins_for(@pattern.code())
  if joins != @mending.joins { resume(@mending.cut, joins) }
  update_album()
}

// Brings all that My cuts shows up to date.
pub fn look_back() {
  catch_up()
  update_album()
}

fn update_album() { saves.look_at(@pattern, @mending) }

live next_unchecked = saves.album.outcomes.last_where(it => not it.unchecked.is_empty())?.pattern

// A full basket's cuts take many seconds to make, so that's done in a worker, the newest first.
task check_older_work {
  restart on @next_unchecked

  older = @next_unchecked else return

  // A hidden tab gets no frames, which leaves the saving to the one that's in use.
  _ = await Window.next_frame()
  cut = (await worker.run(() => older.cut())) else older.cut()
  catch_up()
  saves.look_at(older, Mending(cut))
}

// A save writes back only what could be read, so the warning ends with the next one.
task warn_of_damage {
  if saves.was_damaged() {
    toasts.show("Some saved work couldn't be read.", kind: :warning)
  }
}

pub fn today() -> time.Date { locale.local_date(Clock.now()) else time.date(Clock.now()) }

pub fn todays_cut() -> Pattern { :daily(today()) }

pub fn yesterdays_cut() -> Pattern {
  :daily(today().plus_days(-1) else panic("today isn't the first day of year 0"))
}

pub fn random_cut(length: Length) -> Pattern { :numbered(length, Random.below(seed_count)) }

// A cut that's already showing may not be in the address yet.
pub fn go_to(next: Pattern) {
  if next != @named { router.push("?cut={next.code()}") }
}

task follow_address {
  restart on router.url

  if @named is none and router.query("cut") is not none {
    toasts.show("That link doesn't name a cut, so here is another.", kind: :warning)
  }

  next = @named else @home
  catch_up()
  if next != @pattern {
    offer_undo.stop()
    @pattern = next
    resume(next.cut(), saves.basket.joins_for(next.code()))
  }

  update_album()
}
