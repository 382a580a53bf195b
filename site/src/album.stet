// The outcome of every cut that has been played. Unlike the basket, it forgets none.
import json { Json, RawJson }
import ./cut { Cut }
import ./joins { count_letters }
import ./mending { Mending }
import ./outcome { Best, Outcome }
import ./pattern { Pattern }

// The cut that was sewn or unpicked last is at the end. The page saves the album by itself at
// times, so `was_damaged` is saved too, and lasts until the player changes some sewn words.
pub data Album { outcomes: List<Outcome> = [], was_damaged: Bool = false }
Album is Json

// What has just happened to a cut. It's `changed` if its sewn words have.
pub type Event = opened | helped | changed

// What's known of a cut, without any best that doesn't close it. Damage can give another cut's
// outcome this one's name, and that mustn't hide the real one.
pub fn Album.outcome_of(self, pattern: Pattern, cut: Cut) -> Outcome {
  found = @outcomes.filter(it => it.pattern == pattern)
  bests = found
    .filter_map(it => it.best)
    .filter(best => best.closes(cut))
    .map(best => Best { ..best, finest: count_letters(cut.finest) })

  Outcome {
    pattern,
    best: bests.min_by(best => best.letters()),
    is_helped: found.any(it => it.is_helped),
  }
}

// `mending` is how the cut stands after the event.
pub fn Album.note(edit self, pattern: Pattern, mending: Mending, event: Event) {
  var outcome = @outcome_of(pattern, mending.cut)
  outcome.offer(mending)
  if event == :helped { outcome.is_helped = true }
  if event == :changed { @was_damaged = false }

  place = @outcomes.find_last_where(it => it.pattern == pattern)
  if place is none and outcome == (Outcome { pattern }) and event == :opened { return }
  @put(outcome, if event is :opened | :helped { place else @outcomes.size } else { @outcomes.size })
}

// Replaces all that there is for this cut, just before the outcome that's `at` this place.
fn Album.put(edit self, outcome: Outcome, at: Size) {
  require at <= @outcomes.size

  earlier = @outcomes[..at].filter(it => it.pattern != outcome.pattern)
  later = @outcomes[at..].filter(it => it.pattern != outcome.pattern)
  @outcomes = earlier + [outcome] + later
}

// All that can be read of saved text. The first try is strict, so that a field whose name is
// damaged isn't lost with no warning.
pub fn read(text: Str) -> Album? {
  json.decode_strict<Album>(text) catch _ {
    Album {
      outcomes: entries_in(text).filter_map(entry => json.try_decode<Outcome>(entry)),
      was_damaged: true,
    }
  }
}

data Entries is Json { outcomes: List<RawJson> }

const entry_start = `{"pattern"`

// Each outcome's own text. They can be told apart even if the whole is no longer JSON.
fn entries_in(text: Str) -> List<Text> {
  if json.try_decode<Entries>(text) is some(entries) {
    return entries.outcomes.map(entry => Text(entry.text()))
  }

  text.split_text(entry_start).list().filter_map(rest => up_to_closing_brace(entry_start + rest))
}

// No code or word has a brace in it, so they can simply be counted.
fn up_to_closing_brace(text: Str) -> Text? {
  var depth = 0
  for at, byte in text.bytes {
    if byte == '{' { depth += 1 }
    if byte == '}' { depth -= 1 }
    if depth == 0 { return text.first_bytes(at + 1) }
  }

  none
}
