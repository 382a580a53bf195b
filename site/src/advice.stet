// What the page says to the player.
import ./aim { Aim }
import ./joins { Join, count_letters, letters_in }
import ./mending { Half, Mending, Side }
import ./pattern { Pattern }

pub type Tone = plain | good | trouble
pub data Message { text: Text, tone: Tone = :plain }

pub fn letters(count: Int) -> Text { count.with_noun("letter", "letters") }

// Words are knitted in capitals, so they're quoted in capitals too.
pub fn name_of(mending: Mending, half: Half) -> Text { mending.text(half).upper_ascii() }
pub fn word_of(mending: Mending, join: Join) -> Text { mending.cut.word(join).upper_ascii() }

// A word can be sewn in two places, and then its halves tell them apart.
pub fn sewn_name_of(mending: Mending, join: Join) -> Text {
  word = word_of(mending, join)
  if mending.joins.all(other => other == join or word_of(mending, other) != word) { return word }
  beginning = name_of(mending, Half { side: :left, row: join.left })
  ending = name_of(mending, Half { side: :right, row: join.right })
  "{word}, from {beginning} to {ending}"
}

// How things stand, for when there's nothing more pressing to say.
pub fn overview(pattern: Pattern, mending: Mending, aim: Aim?) -> Message {
  // The page warns of a dead end at once, and never while the cut can still be closed.
  claim (result.tone == :trouble) == not any finish: List<Join> { mending.is_finished_by(finish) }
  claim (result.tone == :good) == mending.cut.gap.is_closed_by(mending.joins)

  if mending.is_closed() { return verdict(mending) }
  if mending.best_finish() is none { return dead_end(mending) }
  pair = aim else return Message { text: "Choose a beginning and an ending." }
  if pattern == :practice and lesson(pair, can_join_thread(mending)) is some(text) {
    return Message { text }
  }

  (beginning, ending) = (name_of(mending, pair.half(:left)), name_of(mending, pair.half(:right)))
  Message { text: "Type the letters that join {beginning} to {ending}, or follow another strand." }
}

// The practice patch teaches one thing with each of these pairs.
table lesson(pair: Aim, can_slide: Bool) -> Str? {
  Aim { left: 0, right: 0 } | _    => "A cut has split these words. Type the letter that NEE…LE has lost, and sew it."
  Aim { left: 1, right: 1 } | true => "THR…LED needs two letters. For a finer scar, drag AD up to meet THR."
  Aim { left: 1, right: 2 } | _    => "One letter joins THR to AD. LED and OVER are whole words, so they can be left."
  _                         | _    => none
}

fn can_join_thread(mending: Mending) -> Bool {
  aim.open_pairs(mending).has(Aim { left: 1, right: 2 })
}

fn verdict(mending: Mending) -> Message {
  proved require mending.cut.gap.is_closed_by(mending.joins)
  claim result.text.ends_with("There is no finer scar.") == every rival: List<Join> {
    if mending.cut.gap.is_closed_by(rival) { letters_in(mending.joins) <= letters_in(rival) }
  }

  spare = mending.scar() - count_letters(mending.cut.finest)
  text = if spare == 0 {
    "Closed with {letters(mending.scar())}. There is no finer scar."
  } else {
    "Closed with {letters(mending.scar())}. Unpick and sew again, and you could save {spare}."
  }

  Message { text, tone: :good }
}

fn dead_end(mending: Mending) -> Message {
  stranded = mending.stranded_halves().map(half => name_of(mending, half))
  problem = if stranded.is_empty() {
    "The broken halves can't all be joined now."
  } else {
    "Nothing can reach {stranded.join(" or ")} now."
  }

  Message { text: "{problem} Unpick a word to make room.", tone: :trouble }
}

pub fn not_a_word(mending: Mending, join: Join) -> Message {
  Message { text: "{word_of(mending, join)} isn't in the list.", tone: :trouble }
}

pub fn out_of_reach(mending: Mending, half: Half) -> Message {
  rest = if mending.is_broken(half) {
    "Unpick a word to make room."
  } else {
    "It's whole, so it can stay."
  }

  Message { text: "Nothing can reach {name_of(mending, half)} now. {rest}" }
}

pub fn try_pair(mending: Mending, join: Join) -> Message {
  beginning = name_of(mending, Half { side: :left, row: join.left })
  ending = name_of(mending, Half { side: :right, row: join.right })
  need = if join.letters.is_empty() { "no letters at all" } else { letters(join.letters.size) }
  Message { text: "Try {beginning} and {ending}, with {need}.", tone: :good }
}

pub fn try_word(mending: Mending, join: Join) -> Message {
  Message { text: "Try {word_of(mending, join)}.", tone: :good }
}

pub fn try_unpicking(mending: Mending, join: Join) -> Message {
  Message {
    text: "Unpick {sewn_name_of(mending, join)}. There's a finer way without it.",
    tone: :good,
  }
}

// A result to send to a friend. It shows the shape of the scar, and none of its words.
pub fn summary(title: Str, mending: Mending, is_helped: Bool, link: Str) -> Text {
  claim if is_helped { result.ends_with("\nWith help.\n" + link) }

  var lines: List<Text> = ["Words Knit the Cut", title]
  for join in mending.joins { lines.push("🟨{"⬜".repeat(join.letters.size)}🟨") }
  lines.push("My scar: {letters(mending.scar())}. The finest: {count_letters(mending.cut.finest)}.")
  if is_helped { lines.push("With help.") }
  lines.push(link)
  lines.join("\n")
}

// The patch in words, for someone who can't see the canvas.
pub fn description(mending: Mending) -> Text {
  "A knitted patch. Beginnings: {edge_of(mending, :left)}. Endings: {edge_of(mending, :right)}."
}

fn edge_of(mending: Mending, side: Side) -> Text {
  List
    .filled_by(mending.cut.rows.size, row => {
      half = Half { side, row }
      state = if mending.join_at(half) is not none {
        "joined"
      } else if mending.is_broken(half) {
        "broken"
      } else {
        "whole"
      }

      "{name_of(mending, half)} {state}"
    })
    .join(", ")
}
