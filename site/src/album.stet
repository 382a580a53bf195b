// The outcome of every cut that has been played, and how a move is recorded there. Unlike the
// basket, it forgets none.
import json { Json }
import time
import ./basket
import ./cut { Cut }
import ./joins { Join, count_letters, letters_in }
import ./mending { Mending }
import ./outcome { Best, Outcome }
import ./pattern { Pattern }
import ./seen { Seen }

// The cut that was sewn or unpicked last is at the end. The page saves the album by itself at
// times, so `was_damaged` is saved too, and lasts until the player changes some sewn words.
pub data Album { outcomes: List<Outcome> = [], was_damaged: Bool = false }
Album is Json

// What has just happened to a cut. It's `changed` if its words have, in any way but by sewing one.
pub type Event = opened | helped | changed | sewn(today: time.Date)

pub fn Event.is_work(self) -> Bool { self is :changed | :sewn(_) }

fn Event.sews_on(self, mending: Mending) -> Bool { @is_work() and not mending.joins.is_empty() }

// If a cut has several outcomes, this goes by the last.
pub fn Album.last_seen(self, pattern: Pattern) -> Seen {
  @outcomes.last_where(it => it.pattern == pattern)?.last_seen() else :no_words
}

pub fn Album.is_removed(self, pattern: Pattern) -> Bool { @last_seen(pattern) == :removed }

// What's known of a cut, without any best that doesn't close it. A cut has several outcomes after
// a merge, once older work is taken in, or if damage gives it another's. None may hide the rest.
pub fn Album.outcome_of(self, pattern: Pattern, cut: Cut) -> Outcome {
  claim result.pattern == pattern and result.unchecked.is_empty()
  claim result.is_removed() == @is_removed(pattern)
  claim result.is_helped == any it in @outcomes { it.pattern == pattern and it.is_helped }
  claim result.is_counted == any it in @outcomes { it.pattern == pattern and it.is_counted }
  claim if result.best is some(best) {
    cut.gap.is_closed_by(best.joins) and best.finest == letters_in(cut.finest)
  }

  // No scar that closes the cut is lost for a worse one.
  claim every it in @outcomes {
    if it.pattern == pattern and it.best is some(best) and cut.gap.is_closed_by(best.joins) {
      result.is_as_fine_as(best.joins)
    }
  }

  claim every it in @outcomes {
    if it.pattern == pattern
        and not it.unchecked.is_empty()
        and cut.gap.is_closed_by(it.unchecked) {
      result.is_as_fine_as(it.unchecked)
    }
  }

  // None is invented, and none sheds its help.
  claim if result.best is some(best) {
    any it in @outcomes {
      it.pattern == pattern and comes_from(best, it, result.is_helped)
    }
  }

  found = @outcomes.filter(it => it.pattern == pattern)
  var outcome = Outcome {
    pattern,
    best: finest_saved(found, cut),
    is_helped: found.any(it => it.is_helped),
    is_counted: found.any(it => it.is_counted),
    seen: found.last()?.seen else Seen.no_words.text(),
  }

  for at, each in found {
    invariant every it in found[..at] {
      if not it.unchecked.is_empty() and cut.gap.is_closed_by(it.unchecked) {
        outcome.is_as_fine_as(it.unchecked)
      }
    }

    // Whichever best is ahead so far came from one of this cut's outcomes.
    invariant if outcome.best is some(best) {
      any it in found { comes_from(best, it, outcome.is_helped) }
    }

    if not each.unchecked.is_empty() { outcome.offer(basket.resume(copy cut, each.unchecked)) }
  }

  outcome
}

fn finest_saved(outcomes: [Outcome], cut: Cut) -> Best? {
  claim every it in outcomes {
    if it.best is some(saved) and cut.gap.is_closed_by(saved.joins) {
      result is some(best) and letters_in(best.joins) <= letters_in(saved.joins)
    }
  }

  claim if result is some(best) {
    cut.gap.is_closed_by(best.joins)
      and best.finest == letters_in(cut.finest)
      and any it in outcomes {
        it.best is some(saved) and saved.joins == best.joins and saved.is_helped == best.is_helped
      }
  }

  closing = outcomes.filter_map(it => it.best).filter(best => best.closes(cut))
  best = try closing.min_by(it => it.letters())
  Best { ..best, finest: count_letters(cut.finest) }
}

spec fn comes_from(best: Best, source: Outcome, is_helped: Bool) -> Bool {
  (source.best is some(saved) and saved.joins == best.joins and saved.is_helped == best.is_helped)
    or (best.is_helped == is_helped and every join in best.joins { source.unchecked.has(join) })
}

// The list in My cuts starts from the end.
pub fn Album.list_first(edit self, pattern: Pattern) {
  claim others(@outcomes, pattern) == others(old @outcomes, pattern)
  claim every it: Pattern { @is_removed(it) == (old self).is_removed(it) }

  own = @outcomes.filter(it => it.pattern == pattern)
  @outcomes.retain(it => it.pattern != pattern)
  @outcomes.append(own)
}

// Records what an event does to a cut's best, its help mark and its day. `mending` is how the cut
// stands after it. What it does to the words and the list is a `Change`, which is made next.
pub fn Album.note(edit self, pattern: Pattern, mending: Mending, event: Event) {
  spec before = (old self).outcome_of(pattern, mending.cut)
  spec is_closed = mending.cut.gap.is_closed_by(mending.joins)
  spec is_new_best = is_closed and not before.is_as_fine_as(mending.joins)
  spec is_on_the_day = event is :sewn(today) and pattern == :daily(today)
  spec is_helped = before.is_helped or event == :helped
  spec is_counted = before.is_counted or (is_closed and is_on_the_day)
  spec best = if is_new_best {
    some(Best {
      joins: mending.joins,
      finest: count_letters(mending.cut.finest),
      is_helped: before.is_helped,
    })
  } else {
    before.best
  }

  claim every it in @outcomes {
    if it.pattern == pattern {
      it.best == best
        and it.is_helped == is_helped
        and it.is_counted == is_counted
        and it.unchecked.is_empty()
    }
  }

  claim if best is not none or is_helped or is_counted or event.sews_on(mending) {
    any it in @outcomes { it.pattern == pattern }
  }

  // Every other cut's outcome stays, in its order.
  claim others(@outcomes, pattern) == others(old @outcomes, pattern)
  claim every other: Pattern { @is_removed(other) == (old self).is_removed(other) }

  // Whatever happens, no cut loses its help mark, its day or its scar.
  claim every was in old @outcomes {
    any now in @outcomes {
      now.pattern == was.pattern
        and (now.is_helped or not was.is_helped)
        and (now.is_counted or not was.is_counted)
        and if was.best is some(scar) and mending.cut.gap.is_closed_by(scar.joins) {
          now.is_as_fine_as(scar.joins)
        }
    }
  }

  var outcome = @outcome_of(pattern, mending.cut)
  outcome.offer(mending)
  if event == :helped { outcome.is_helped = true }
  if event is :sewn(today) and pattern == :daily(today) and mending.is_closed() {
    outcome.is_counted = true
  }

  // A cut that has only been looked at gets no outcome.
  place = @outcomes.find_last_where(it => it.pattern == pattern)
  if place is none and outcome == (Outcome { pattern }) and not event.sews_on(mending) { return }
  @put(outcome, place else @outcomes.size)
}

// Takes a cut off the list. Its result stays, and so does its place among the others.
pub fn Album.remove(edit self, pattern: Pattern) {
  claim @is_removed(pattern) == any it in @outcomes { it.pattern == pattern }
  claim differ_only_in_seen(@outcomes, old @outcomes, pattern)
  claim others(@outcomes, pattern) == others(old @outcomes, pattern)

  @set_seen(pattern, :removed)
}

// Tells the album which joins the basket now has for a cut. That ends any removal.
pub fn Album.see_words(edit self, pattern: Pattern, joins: [Join]) {
  claim not @is_removed(pattern)
  claim differ_only_in_seen(@outcomes, old @outcomes, pattern)
  claim others(@outcomes, pattern) == others(old @outcomes, pattern)

  @set_seen(pattern, Seen.of(joins))
}

// Every outcome is where it was, with its best, its help mark and its day, and only this cut's
// have changed at all.
pub spec fn differ_only_in_seen(now: [Outcome], was: [Outcome], pattern: Pattern) -> Bool {
  now.size == was.size and every at, it in was {
    now[at] == if it.pattern == pattern { Outcome { ..it, seen: now[at].seen } } else { it }
  }
}

fn Album.set_seen(edit self, pattern: Pattern, seen: Seen) {
  for edit it in @outcomes {
    if it.pattern == pattern { it.seen = seen.text() }
  }

  @was_damaged = false
}

pub fn Album.is_helped(self, pattern: Pattern) -> Bool {
  @outcomes.any(it => it.pattern == pattern and it.is_helped)
}

// The number of each day that counts.
pub fn Album.counted_days(self) -> Set<Int> {
  claim every number: Int {
    result.has(number) == any it in @outcomes {
      it.is_counted and it.pattern is :daily(day) and day.day_number() == number
    }
  }

  Set.of(@outcomes.filter_map(it => {
    if it.is_counted and it.pattern is :daily(day) { Int(day.day_number()) } else { none }
  }))
}

// Replaces all that there is for this cut, just before the outcome that's `at` this place.
fn Album.put(edit self, outcome: Outcome, at: Size) {
  require at <= @outcomes.size
  claim others(@outcomes, outcome.pattern) == others(old @outcomes, outcome.pattern)
  claim every it: Outcome {
    @outcomes.has(it)
      == (it == outcome or (it.pattern != outcome.pattern and (old @outcomes).has(it)))
  }

  earlier = @outcomes[..at].filter(it => it.pattern != outcome.pattern)
  later = @outcomes[at..].filter(it => it.pattern != outcome.pattern)
  @outcomes = earlier + [outcome] + later
}

pub spec fn others(outcomes: [Outcome], pattern: Pattern) -> [Outcome] {
  outcomes.filter(it => it.pattern != pattern)
}
