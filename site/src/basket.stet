// The work that's kept in the browser between visits.
import json { Json }
import ./cut { Cut }
import ./joins { Join, are_in_order }
import ./mending { Mending }

// Older work than this is forgotten, so that the basket doesn't grow forever.
const most_pieces = 200

pub data Piece { code: Text, joins: List<Join> }

// The piece that was worked on last is at the end.
pub data Basket { pieces: List<Piece> = [], has_practiced: Bool = false }
Basket is Json

pub fn Basket.keep(edit self, code: Str, joins: [Join]) {
  claim @joins_for(code) == joins
  claim @pieces.size <= 200 and @has_practiced == old @has_practiced

  // The basket holds the last 200 cuts that were worked on and have any joins, in that order.
  spec others = (old @pieces).filter(piece => piece.code != code)
  spec room = if joins.is_empty() { 200 } else { 199 }
  spec kept = others[max(others.size - room, 0)..]
  claim @pieces.size == kept.size + 200 - room and @pieces[..kept.size] == kept

  // Work on one cut never changes another's, unless the basket is full.
  claim every other: Text {
    if other != code and others.size < 200 { @joins_for(other) == (old self).joins_for(other) }
  }

  @pieces.retain(piece => piece.code != code)
  if not joins.is_empty() { @pieces.push(Piece { code, joins: joins.list() }) }
  if @pieces.size > most_pieces { @pieces.remove_range(0, @pieces.size - most_pieces) }
}

pub fn Basket.joins_for(self, code: Str) -> List<Join> {
  // A cut never gets another's joins.
  claim if @pieces.any(piece => piece.code == code) {
    any piece in @pieces { piece.code == code and piece.joins == result }
  } else {
    result.is_empty()
  }

  @pieces.first_where(piece => piece.code == code)?.joins else []
}

// All that can be read of saved text, or none if it can't be told apart into cuts.
pub fn read(text: Str) -> Basket? { json.try_decode<Basket>(text) }

// Saved joins are sewn afresh, so one that the rules don't allow is left out.
pub fn resume(take cut: Cut, joins: [Join]) -> Mending {
  claim never panics
  claim result.cut == cut and every join in result.joins { joins.has(join) }

  // Joins that were sewn on this cut all come back.
  claim if are_in_order(joins) and every join in joins { cut.gap.choices.has(join) } {
    result.joins == joins
  }

  // One bad join doesn't cost the others. An allowed one is only lost if a kept one is in its way.
  claim every join in joins {
    if cut.gap.choices.has(join) {
      any kept in result.joins { not kept.is_clear_of(join) }
    }
  }

  var mending = Mending(cut)
  for join in joins {
    mending.sew(join) catch _ { continue }
  }

  mending
}

// Once `keep` has put a player's joins in the basket, they all come back from the text that's
// saved.
pub proof fn work_comes_back(basket: Basket, code: Str, sewn: Mending) {
  require basket.joins_for(code) == sewn.joins
  claim json.try_decode<Basket>(json.encode(basket)) == basket
  claim resume(sewn.cut, basket.joins_for(code)) == sewn
}
