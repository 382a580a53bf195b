// What's remembered of one cut for good, however its sewn words change.
import json { Json }
import ./basket
import ./cut { Cut }
import ./joins { Join, count_letters, letters_in }
import ./mending { Mending }
import ./pattern { Pattern }
import ./seen { Seen }

// `finest` is the size of the cut's finest scar. It's saved too, since making a cut is slow.
pub data Best { joins: List<Join>, finest: Int, is_helped: Bool }
Best is Json

pub data Outcome {
  pattern: Pattern,
  best: Best? = none,
  is_helped: Bool = false,
  // Whether it's a daily cut, and sewing a word closed it on its own date.
  is_counted: Bool = false,
  // A `Seen`, as it's saved. Read it with `last_seen`.
  seen: Text = "",
  // Joins that a page with no album saved, until the cut has been made to see if they close it.
  unchecked: List<Join> = [],
}

Outcome is Json

pub fn Outcome.last_seen(self) -> Seen { Seen.from_text(@seen) }

pub fn Outcome.is_removed(self) -> Bool { @last_seen() == :removed }

pub fn Best.letters(self) -> Int { count_letters(@joins) }

pub fn Best.closes(self, cut: Cut) -> Bool {
  claim result == cut.gap.is_closed_by(@joins)

  mending = basket.resume(cut, @joins)
  mending.joins == @joins and mending.is_closed()
}

// Whether there's a best, with no more letters than these joins.
pub spec fn Outcome.is_as_fine_as(self, joins: [Join]) -> Bool {
  @best is some(best) and letters_in(best.joins) <= letters_in(joins)
}

// Takes the sewn words as the best, if they close the cut and beat the best so far.
pub fn Outcome.offer(edit self, mending: Mending) {
  spec is_better =
    mending.cut.gap.is_closed_by(mending.joins) and not (old self).is_as_fine_as(mending.joins)
  claim if is_better { @best?.joins == mending.joins } else { @best == old @best }
  claim if is_better {
    @best?.is_helped == @is_helped and @best?.finest == letters_in(mending.cut.finest)
  }

  claim self == Outcome { ..old self, best: @best }

  if not mending.is_closed() { return }
  if @best is some(best) and best.letters() <= mending.scar() { return }
  @best = Best {
    joins: mending.joins,
    finest: count_letters(mending.cut.finest),
    is_helped: @is_helped,
  }
}
