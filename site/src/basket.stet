// The work that's kept in the browser between visits.
import json { Json }
import ./cut { Cut }
import ./joins { Join }
import ./mending { Mending }

// Older work than this is forgotten, so that the basket doesn't grow forever.
const most_pieces = 200

pub data Piece { code: Text, joins: List<Join> }

// The piece that was worked on last is at the end.
pub data Basket { pieces: List<Piece> = [], has_practiced: Bool = false }
Basket is Json

pub fn Basket.keep(edit self, code: Str, joins: [Join]) {
  @pieces.retain(piece => piece.code != code)
  if not joins.is_empty() { @pieces.push(Piece { code, joins: joins.list() }) }
  if @pieces.size > most_pieces { @pieces.remove_range(0, @pieces.size - most_pieces) }
}

pub fn Basket.joins_for(self, code: Str) -> List<Join> {
  @pieces.first_where(piece => piece.code == code)?.joins else []
}

// Saved joins are sewn afresh, so one that the rules don't allow is left out.
pub fn resume(take cut: Cut, joins: [Join]) -> Mending {
  var mending = Mending(cut)
  for join in joins {
    mending.sew(join) catch _ { continue }
  }

  mending
}
