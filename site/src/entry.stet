// What My cuts says of each cut. It makes none of them, which would be far too slow.
import ./advice
import ./album { Album }
import ./basket { Basket }
import ./outcome { Best }
import ./pattern { Pattern }

// A cut is `unchecked` only for a while, if it was sewn before the page had an album.
pub table Mark | label: Str {
  untouched    | "Untouched"
  begun        | "Begun"
  unchecked    | "Being checked"
  closed       | "Closed"
  finest       | "Finest"
}

pub data Entry {
  key pattern: Pattern,
  best: Best? = none,
  has_words: Bool = false,
  is_unchecked: Bool = false,
  is_removed: Bool = false,
}

pub fn Entry.mark(self) -> Mark {
  if @best is some(best) {
    return if best.letters() == best.finest { :finest } else { :closed }
  }

  if @is_unchecked { return :unchecked }
  if @has_words { :begun } else { :untouched }
}

// Such as "Closed, 9 letters with help. The finest: 8".
pub fn Entry.summary(self) -> Text {
  best = @best else return @mark().label
  help = if best.is_helped { " with help" } else { "" }
  "{@mark().label}, {advice.letters(best.letters())}{help}. The finest: {best.finest}"
}

// An entry for each cut in the album. The one that was sewn or unpicked last comes first.
pub fn entries_of(album: Album, basket: Basket) -> Map<Pattern, Entry> {
  // Each best is shown for its own cut, just as it was saved, and no cut with a best goes without.
  claim every pattern, entry in result {
    entry.pattern == pattern
      and if entry.best is not none {
        any it in album.outcomes { it.pattern == pattern and it.best == entry.best }
      }
  }

  claim every it in album.outcomes {
    result.get(it.pattern) is some(entry) and (it.best is none or entry.best is not none)
  }

  claim every pattern, entry in result { entry.is_removed == album.is_removed(pattern) }

  // They're in the order of each cut's last outcome, which a removal and its Undo leave in place.
  claim is_newest_first(result.keys(), album)

  begun = Set.of(basket.pieces.filter(piece => not piece.joins.is_empty()).map(piece => piece.code))
  var entries = Map<Pattern, Entry>()
  for at, outcome in reverse album.outcomes {
    invariant every pattern: Pattern { entries.has(pattern) == (last_place(album, pattern) >= at) }
    invariant is_newest_first(entries.keys(), album)
    invariant every it in album.outcomes[at..] {
      entries.get(it.pattern) is some(entry) and (it.best is none or entry.best is not none)
    }

    blank = Entry {
      pattern: outcome.pattern,
      has_words: begun.has(outcome.pattern.code()),
      is_removed: outcome.is_removed(),
    }

    edit entry = entries.get_or_insert(outcome.pattern, blank)
    if outcome.best is some(best)
        and best.letters() <= (entry.best?.letters() else best.letters()) {
      entry.best = best
    }

    if not outcome.unchecked.is_empty() { entry.is_unchecked = true }
  }

  entries
}

spec fn is_newest_first(cuts: [Pattern], album: Album) -> Bool {
  every later in 0..cuts.size {
    every earlier in 0..later {
      last_place(album, cuts[earlier]) > last_place(album, cuts[later])
    }
  }
}

spec fn last_place(album: Album, pattern: Pattern) -> Int {
  album.outcomes.find_last_where(it => it.pattern == pattern) else -1
}

pub fn numbered(entries: Map<Pattern, Entry>) -> List<Entry> {
  entries.values().filter(entry => {
    entry.pattern is :numbered(_, _) and entry.mark() != :untouched and not entry.is_removed
  })
}

// A removed cut is never listed, whatever its best, and no other with a best is left out.
pub proof fn lists_what_is_not_removed(album: Album, basket: Basket) {
  spec listed = numbered(entries_of(album, basket))
  claim is_newest_first(listed.map(entry => entry.pattern), album)
  claim every entry in listed { not album.is_removed(entry.pattern) }
  claim every it in album.outcomes {
    if it.pattern is :numbered(_, _) and it.best is not none and not album.is_removed(it.pattern) {
      any entry in listed { entry.pattern == it.pattern }
    }
  }
}

// The cut that came next after `gone` in the list as it was `shown`, or else the one before it.
// Another tab may have changed the list since, so this only gives one that's still `listed`.
pub fn nearest_to(gone: Pattern, shown: [Pattern], listed: [Pattern]) -> Pattern? {
  at = shown.find(gone) else 0
  shown[at..].first_where(it => listed.has(it))
    else shown[..at].last_where(it => listed.has(it))
    else listed.first()
}
