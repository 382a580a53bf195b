// The work that's kept in the browser between visits.
import json { Json, RawJson }
import ./cut { Cut }
import ./joins { Join, are_in_order }
import ./mending { Mending }

// Older work than this is forgotten, so that the basket doesn't grow forever.
const most_pieces = 200

pub data Piece { code: Text, joins: List<Join> }

// The piece that was worked on last is at the end.
pub data Basket { pieces: List<Piece> = [], has_practiced: Bool = false }
Basket is Json

pub fn Basket.is_full(self) -> Bool { @pieces.size >= most_pieces }

pub fn Basket.keep(edit self, code: Str, joins: [Join]) {
  claim @words_of(code) == joins
  claim @pieces.size <= 200 and @has_practiced == old @has_practiced

  // The basket holds the last 200 cuts that were worked on and have any joins, in that order.
  spec others = (old @pieces).filter(piece => piece.code != code)
  spec room = if joins.is_empty() { 200 } else { 199 }
  spec kept = others[max(others.size - room, 0)..]
  claim @pieces.size == kept.size + 200 - room and @pieces[..kept.size] == kept

  // Work on one cut never changes another's, unless the basket is full.
  claim every other: Text {
    if other != code and others.size <= room { @words_of(other) == (old self).words_of(other) }
  }

  @pieces.retain(piece => piece.code != code)
  if not joins.is_empty() { @pieces.push(Piece { code, joins: joins.list() }) }
  if @pieces.size > most_pieces { @pieces.remove_range(0, @pieces.size - most_pieces) }
  prove every other: Text {
    if other != code {
      others.flat_map(piece => piece.joins_on(other))
        == (old @pieces).flat_map(piece => piece.joins_on(other))
    }
  } by {
    if other != code {
      filter_flat_map(old @pieces, piece => piece.code != code, piece => piece.joins_on(other))
    }
  }
}

// Where a cut is among the others, for `put_back`. One with no joins needs no place.
pub fn Basket.place_of(self, code: Str) -> Size {
  @pieces.find_where(piece => piece.code == code) else 0
}

// Undoes a removal. The cut goes back to its place, so that no newer work is forgotten before it.
pub fn Basket.put_back(edit self, code: Str, joins: [Join], place: Size) {
  claim @words_of(code) == joins and @pieces.size <= 200
  claim every other: Text {
    if other != code and old @pieces.size < 200 { @words_of(other) == (old self).words_of(other) }
  }

  @keep(code, joins)
  if joins.is_empty() { return }
  spec kept = @pieces
  piece = @pieces.pop() else panic("the piece was just kept")
  at = min(place, @pieces.size)
  prove kept == @pieces[..at] + @pieces[at..] + [piece]
  proof moving_keeps_other_joins(@pieces[..at], @pieces[at..], piece)
  @pieces = @pieces[..at] + [piece] + @pieces[at..]
}

proof fn moving_keeps_other_joins(before: [Piece], after: [Piece], moved: Piece) {
  claim every other: Text {
    if other != moved.code {
      (before + [moved] + after).flat_map(piece => piece.joins_on(other))
        == (before + after + [moved]).flat_map(piece => piece.joins_on(other))
    }
  }
}

pub fn Basket.joins_for(self, code: Str) -> List<Join> {
  claim result == @words_of(code)

  // A cut never gets another's joins.
  claim every join: Join {
    result.has(join) == any piece in @pieces { piece.code == code and piece.joins.has(join) }
  }

  claim every piece in @pieces {
    if piece.code == code and @pieces.count(other => other.code == code) == 1 {
      result == piece.joins
    }
  }

  proof filter_flat_map(@pieces, piece => piece.code == code, piece => piece.joins_on(code))

  // Damage can turn another entry's code into this one, and that mustn't hide the real entry.
  @pieces.flat_map(piece => piece.joins_on(code))
}

// Unlike `joins_for`, this has an answer for any basket, so a proof can follow it through a loop.
pub spec fn Basket.words_of(self, code: Str) -> [Join] {
  @pieces.flat_map(piece => piece.joins_on(code))
}

fn Piece.joins_on(self, code: Str) -> List<Join> {
  if @code == code { @joins } else { [] }
}

// Saved text as far as it can be told apart, with each cut's entry and each join still unread.
data Entries is Json { pieces: List<RawJson> }
data Entry is Json { code: Text, joins: List<RawJson> }
data Progress is Json { has_practiced: Bool = false }

// All that can be read of saved text, or none if it can't be told apart into cuts. The first
// try is strict, so that a list of cuts whose name is damaged doesn't pass for an empty basket.
pub fn read(text: Str) -> Basket? {
  json.decode_strict<Basket>(text) catch _ { salvage(text) }
}

// Whether `read` had to leave anything out. An extra field isn't damage, since a later version may
// have saved it.
pub fn is_damaged(text: Str) -> Bool { read(text) is none or json.try_decode<Basket>(text) is none }

fn salvage(text: Str) -> Basket? {
  claim (result is none) == (json.try_decode<Entries>(text) is none)

  // Every join that can be read is kept for its cut, whatever the rest of the text holds.
  claim if json.try_decode<Entries>(text) is some(entries) and result is some(basket) {
    every raw in entries.pieces {
      if json.try_decode<Entry>(raw.text()) is some(entry) {
        every part in entry.joins {
          if json.try_decode<Join>(part.text()) is some(join) {
            basket.joins_for(entry.code).has(join)
          }
        }
      }
    }
  }

  // None is invented, or moved to another cut.
  claim if json.try_decode<Entries>(text) is some(entries) and result is some(basket) {
    every piece in basket.pieces {
      any raw in entries.pieces {
        json.try_decode<Entry>(raw.text()) is some(entry)
          and entry.code == piece.code
          and every join in piece.joins {
            any part in entry.joins { json.try_decode<Join>(part.text()) == join }
          }
      }
    }
  }

  entries = try json.try_decode<Entries>(text)
  Basket {
    pieces: entries.pieces.filter_map(entry => salvage_piece(entry.text())),
    has_practiced: json.try_decode<Progress>(text)?.has_practiced else false,
  }
}

fn salvage_piece(text: Str) -> Piece? {
  entry = try json.try_decode<Entry>(text)
  joins = entry.joins.filter_map(join => json.try_decode<Join>(join.text()))
  if joins.is_empty() { none } else { Piece { code: entry.code, joins } }
}

// Saved joins are sewn afresh, so one that the rules don't allow is left out.
pub fn resume(take cut: Cut, joins: [Join]) -> Mending {
  claim never panics
  claim result.cut == cut and every join in result.joins { joins.has(join) }

  // Joins that were sewn on this cut all come back.
  claim if are_in_order(joins) and every join in joins { cut.gap.choices.has(join) } {
    result.joins == joins
  }

  // One bad join doesn't cost the others. An allowed one is only lost if a kept one is in its way.
  claim every join in joins {
    if cut.gap.choices.has(join) {
      any kept in result.joins { not kept.is_clear_of(join) }
    }
  }

  var mending = Mending(cut)
  for join in joins {
    mending.sew(join) catch _ { continue }
  }

  mending
}

// Once `keep` has put a player's joins in the basket, they all come back from the text that's
// saved.
pub proof fn work_comes_back(basket: Basket, code: Str, sewn: Mending) {
  require basket.joins_for(code) == sewn.joins
  claim read(json.encode(basket)) == basket and not is_damaged(json.encode(basket))
  claim resume(sewn.cut, basket.joins_for(code)) == sewn
}
