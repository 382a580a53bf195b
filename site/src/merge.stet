// Merging a tab's `own` album, which it couldn't save, with the one that's `found` in the browser.
//
// - Bests, help marks and counted days from both are kept.
// - Other tabs don't know of a hint that isn't saved. So the tab that has the hint counts any new
//   best that they save for that cut meanwhile as with help.
// - Each cut that's found keeps its place in the list, and is removed just if it was.
import ./album { Album }
import ./outcome { Best, Outcome }
import ./pattern { Pattern }

pub fn merged(found: Album, own: Album, has_unsaved_help: fn(Pattern) -> Bool) -> Album {
  with_results_of(marked(found, own, has_unsaved_help), own)
}

// What's found, with help on each best that came after a hint that this tab couldn't save.
fn marked(found: Album, own: Album, has_unsaved_help: fn(Pattern) -> Bool) -> Album {
  claim every it in found.outcomes { keeps(result, it) or keeps(result, with_help(it)) }
  claim every pattern: Pattern { result.is_removed(pattern) == found.is_removed(pattern) }

  // Nearly every outcome is in both albums, and this spares a search for each of those.
  known = Set.of(own.outcomes)
  outcomes = found.outcomes.map(it => {
    if known.has(it) or not is_new_best(it, own) { return it }

    // The hint stops counting as unsaved if the other tab takes one too, but the best stays marked.
    was_marked_before = keeps(own, with_help(it))
    if has_unsaved_help(it.pattern) or was_marked_before { with_help(it) } else { it }
  })

  Album { ..found, outcomes }
}

// Whether it has a best that beats every unaided one that this tab knows of, from before its hint.
fn is_new_best(found: Outcome, own: Album) -> Bool {
  rival = found.best else return false
  not own.outcomes.any(it => {
    it.pattern == found.pattern
      and it.best is some(best)
      and not best.is_helped
      and best.letters() <= rival.letters()
  })
}

// The same outcome, with any best counted as made with help.
pub fn with_help(outcome: Outcome) -> Outcome {
  Outcome { ..outcome, best: outcome.best.map(best => Best { ..best, is_helped: true }) }
}

// What's found, with each of this tab's results that it doesn't keep already.
fn with_results_of(found: Album, own: Album) -> Album {
  claim every it in found.outcomes { keeps(result, it) }
  claim every it in own.outcomes { keeps(result, it) }
  claim every it in result.outcomes { keeps(found, it) or keeps(own, it) }
  claim every it in found.outcomes {
    result.is_removed(it.pattern) == found.is_removed(it.pattern)
  }

  known = Set.of(found.outcomes)
  var both = found
  for it in own.outcomes {
    if not known.has(it) and not keeps(both, it) { add(edit both.outcomes, it) }
  }

  both
}

// It goes just after the cut's last outcome, or in its place, so the list doesn't change.
fn add(edit outcomes: List<Outcome>, outcome: Outcome) {
  at = outcomes.find_last_where(it => it.pattern == outcome.pattern)
    else return outcomes.push(outcome)

  added = Outcome { ..outcome, seen: outcomes[at].seen }
  if covers(added, outcomes[at]) { outcomes[at] = added } else { outcomes.insert(at + 1, added) }
}

// Whether the album has all of this outcome's result, so that nothing is lost if that's dropped.
pub fn keeps(album: Album, outcome: Outcome) -> Bool {
  // The claims on merging rest on this, so it mustn't pass over a best, a help mark or a day.
  claim if result and outcome.best is not none {
    any it in album.outcomes { it.pattern == outcome.pattern and it.best == outcome.best }
  }

  claim if result and outcome.is_helped { album.is_helped(outcome.pattern) }
  claim if result and outcome.is_counted {
    any it in album.outcomes { it.pattern == outcome.pattern and it.is_counted }
  }

  album.outcomes.any(it => covers(it, outcome))
}

fn covers(fuller: Outcome, other: Outcome) -> Bool {
  fuller.pattern == other.pattern
    and (other.best is none or fuller.best == other.best)
    and (fuller.is_helped or not other.is_helped)
    and (fuller.is_counted or not other.is_counted)
    and (other.unchecked.is_empty() or fuller.unchecked == other.unchecked)
}
