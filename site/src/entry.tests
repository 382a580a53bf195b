import ./album { Event }
import ./helpers { practice_finest, sewn_on }
import ./joins { Join }
import ./mending { Mending }
import ./workbox { Saved, Workbox }

fn nicks(numbers: [u8]) -> List<Pattern> { numbers.map(number => Pattern.numbered(:nick, number)) }

fn nearest_nick(gone: u8, shown: [u8], listed: [u8]) -> Text? {
  nearest_to(:numbered(:nick, gone), nicks(shown), nicks(listed))?.code()
}

test nearest_nick {
  2, [1, 2, 3, 4], [1, 3, 4] => "nick-3"
  3, [1, 2, 3], [1, 2]       => "nick-2"
  1, [1], []                 => none
  2, [1, 2, 3, 4], [9, 1, 4] => "nick-4"
  1, [1], [9]                => "nick-9"
}

type Nick = Int where 0 <= it < 3

type Move =
  | sew(Nick)
  | close(Nick)
  | start_over(Nick)
  | open(Nick)
  | hint(Nick)
  | remove(Nick)
  | undo

// The rules don't look at which cut a name gives, so the practice patch stands in for each.
const states: List<Mending> = [
  sewn_on("practice", ""),
  sewn_on("practice", "nee-d-le"),
  sewn_on("practice", practice_finest),
]

// `words` is a place in `states`.
data ModelCut { words: Size = 0, has_best: Bool = false, is_removed: Bool = false }

fn ModelCut.is_listed(self) -> Bool { not @is_removed and (@words > 0 or @has_best) }

test "the list, the words and the bests follow a plain model through any moves" (
  moves: List<(Move, Bool)>,
) {
  var box = Workbox(Saved {})
  var model = List.filled(3, ModelCut {}), order = List<Nick>()
  var undo: (Nick, ModelCut, List<Join>, Size)? = none
  for (move, has_room) in moves {
    match move {
      :sew(nick) | :close(nick) | :start_over(nick) => {
        words = match move {
          :sew(_) => 1
          :close(_) => 2
          else => 0
        }

        // Only a tab that has missed a removal can start over with nothing sewn.
        is_change = words != model[nick].words
        if not is_change and not model[nick].is_removed { continue }
        box.note(:numbered(:nick, nick), states[words], :changed)
        if is_change {
          model[nick] = ModelCut { words, has_best: model[nick].has_best or words == 2 }
          order = [nick] + order.filter(it => it != nick)
          undo = none
        }
      }
      :open(nick) | :hint(nick) => {
        event: Event = if move is :open(_) { :opened } else { :helped }
        box.note(:numbered(:nick, nick), states[model[nick].words], event)
      }
      :remove(nick) => if model[nick].is_listed() {
        joins = box.basket().joins_for("nick-{nick}")
        undo = (nick, model[nick], joins, box.remove(:numbered(:nick, nick)))
        model[nick] = ModelCut { has_best: model[nick].has_best, is_removed: true }
      }
      :undo => if undo.take() is some((nick, before, joins, place)) {
        box.put_back(:numbered(:nick, nick), joins, place)
        model[nick] = before
      }
    }

    box.save(_ => has_room, _ => has_room)
    _ = box.look_at(:practice, states[0])
    basket = box.basket()
    expect numbered(entries_of(box.album, basket))
        .map(it => (it.pattern.code(), it.best is not none))
      == order.filter(it => model[it].is_listed()).map(it => ("nick-{it}", model[it].has_best))
    for nick, cut in model {
      expect basket.joins_for("nick-{nick}") == states[cut.words].joins
    }
  }
}
