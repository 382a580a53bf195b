// What a tab can do to one cut's words, and what that does to the album and to the basket. A change
// is made in the same way at first, and again on top of another tab's work if it isn't saved yet.
import ./album { Album, others }
import ./basket { Basket }
import ./joins { Join }
import ./merge { keeps }
import ./outcome { Outcome }
import ./pattern { Pattern }

pub type Kind =
  // Words were sewn, unpicked or replaced, which left these. The cut is then the newest.
  | worked(joins: List<Join>)
  // The cut was taken off the list, and has no words.
  | removed
  // A removal was undone. The cut has its words again, at the place that it had in the basket.
  | put_back(joins: List<Join>, place: Size)

pub data Change { pattern: Pattern, kind: Kind }

// The words that the cut is left with.
pub fn Change.joins(self) -> List<Join> {
  match @kind {
    :worked(joins) | :put_back(joins, _) => joins
    :removed => []
  }
}

pub fn Change.make_in_album(self, edit album: Album) {
  claim every it: Outcome { keeps(album, it) == keeps(old album, it) }
  claim others(album.outcomes, @pattern) == others((old album).outcomes, @pattern)
  claim album.is_removed(@pattern)
    == (@kind == :removed and any it in album.outcomes { it.pattern == @pattern })
  claim every other: Pattern {
    if other != @pattern { album.is_removed(other) == (old album).is_removed(other) }
  }

  match @kind {
    :worked(joins) => {
      album.see_words(@pattern, joins)
      album.list_first(@pattern)
    }
    :removed => album.remove(@pattern)
    :put_back(joins, _) => album.see_words(@pattern, joins)
  }
}

pub fn Change.make_in_basket(self, edit basket: Basket) {
  match @kind {
    :worked(joins) => basket.keep(@pattern.code(), joins)
    :removed => basket.keep(@pattern.code(), [])
    :put_back(joins, place) => basket.put_back(@pattern.code(), joins, place)
  }
}
