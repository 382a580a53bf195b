// The outcome of every cut that has been played. Unlike the basket, it forgets none.
import json { Json, RawJson }
import time
import ./basket { Basket }
import ./cut { Cut }
import ./joins { count_letters }
import ./mending { Mending }
import ./outcome { Best, Outcome, gist }
import ./pattern { Pattern }

// The cut that was sewn or unpicked last is at the end. The page saves the album by itself at
// times, so `was_damaged` is saved too, and lasts until the player changes some sewn words.
pub data Album { outcomes: List<Outcome> = [], was_damaged: Bool = false }
Album is Json

// What has just happened to a cut. It's `changed` if its words have, in any way but by sewing one.
pub type Event = opened | helped | changed | sewn(today: time.Date)

fn Event.is_work(self) -> Bool { self is :changed | :sewn(_) }

// What's known of a cut, without any best that doesn't close it. A cut has several outcomes after
// `take_in`, or if damage gives it another's, and none of them may hide the rest.
pub fn Album.outcome_of(self, pattern: Pattern, cut: Cut) -> Outcome {
  found = @outcomes.filter(it => it.pattern == pattern)
  bests = found
    .filter_map(it => it.best)
    .filter(best => best.closes(cut))
    .map(best => Best { ..best, finest: count_letters(cut.finest) })

  var outcome = Outcome {
    pattern,
    best: bests.min_by(best => best.letters()),
    is_helped: found.any(it => it.is_helped),
    is_counted: found.any(it => it.is_counted),
    seen: found.last()?.seen else "",
  }

  for each in found {
    if not each.unchecked.is_empty() { outcome.offer(basket.resume(copy cut, each.unchecked)) }
  }

  outcome
}

// Copies any work that was saved by a page with no album, before the basket can forget it. Such a
// page may still be open in another tab, so this isn't done just once.
pub fn Album.take_in(edit self, work: Basket) {
  claim @outcomes.starts_with(old @outcomes)

  seen = Map.of(@outcomes, it => (it.pattern, it.seen))
  for piece in work.pieces {
    pattern = Pattern.from_code(piece.code) else continue
    joins = work.joins_for(pattern.code())
    if joins.is_empty() or seen.get(pattern) == gist(joins) { continue }
    @outcomes.push(Outcome { pattern, seen: gist(joins), unchecked: joins })
  }
}

// `mending` is how the cut stands after the event.
pub fn Album.note(edit self, pattern: Pattern, mending: Mending, event: Event) {
  var outcome = @outcome_of(pattern, mending.cut)
  outcome.offer(mending)
  if event == :helped { outcome.is_helped = true }
  if event is :sewn(today) and pattern == :daily(today) and mending.is_closed() {
    outcome.is_counted = true
  }

  if event.is_work() {
    outcome.seen = gist(mending.joins)
    @was_damaged = false
  }

  place = @outcomes.find_last_where(it => it.pattern == pattern)
  if place is none and outcome == (Outcome { pattern }) { return }
  @put(outcome, if event.is_work() { @outcomes.size } else { place else @outcomes.size })
}

// The number of each day that counts.
pub fn Album.counted_days(self) -> Set<Int> {
  Set.of(@outcomes.filter_map(it => {
    if it.is_counted and it.pattern is :daily(day) { Int(day.day_number()) } else { none }
  }))
}

// Replaces all that there is for this cut, just before the outcome that's `at` this place.
fn Album.put(edit self, outcome: Outcome, at: Size) {
  require at <= @outcomes.size

  earlier = @outcomes[..at].filter(it => it.pattern != outcome.pattern)
  later = @outcomes[at..].filter(it => it.pattern != outcome.pattern)
  @outcomes = earlier + [outcome] + later
}

// All that can be read of saved text. The first try is strict, so that a field whose name is
// damaged isn't lost with no warning.
pub fn read(text: Str) -> Album? {
  json.decode_strict<Album>(text) catch _ {
    Album {
      outcomes: entries_in(text).filter_map(entry => json.try_decode<Outcome>(entry)),
      was_damaged: true,
    }
  }
}

data Entries is Json { outcomes: List<RawJson> }

const entry_start = `{"pattern"`

// Each outcome's own text. They can be told apart even if the whole is no longer JSON.
fn entries_in(text: Str) -> List<Text> {
  if json.try_decode<Entries>(text) is some(entries) {
    return entries.outcomes.map(entry => Text(entry.text()))
  }

  text.split_text(entry_start).list().filter_map(rest => up_to_closing_brace(entry_start + rest))
}

// No code or word has a brace in it, so they can simply be counted.
fn up_to_closing_brace(text: Str) -> Text? {
  var depth = 0
  for at, byte in text.bytes {
    if byte == '{' { depth += 1 }
    if byte == '}' { depth -= 1 }
    if depth == 0 { return text.first_bytes(at + 1) }
  }

  none
}
