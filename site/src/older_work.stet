// Work that was saved by a page with no album. Its words are in the basket, but it has no outcome.
import ./album { Album }
import ./basket { Basket }
import ./outcome { Outcome }
import ./pattern { Pattern }
import ./seen { Seen }

// Copies any such work into the album as unchecked, before the basket can forget it. Such a page
// may still be open in another tab, so this isn't done just once.
pub fn take_in(edit album: Album, basket: Basket) {
  claim album.outcomes.starts_with((old album).outcomes)
  claim every pattern: Pattern {
    if basket.joins_for(pattern.code()).is_empty() {
      album.is_removed(pattern) == (old album).is_removed(pattern)
    }
  }

  seen = Map.of(album.outcomes, it => (it.pattern, it.last_seen()))
  for piece in basket.pieces {
    pattern = Pattern.from_code(piece.code) else continue
    joins = basket.joins_for(pattern.code())
    if joins.is_empty() or seen.get(pattern) == Seen.of(joins) { continue }
    album.outcomes.push(Outcome { pattern, seen: Seen.of(joins).text(), unchecked: joins })
  }
}
