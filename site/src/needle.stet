// The form under the patch, where a join is spelled out.
import icons { Icon }
import widgets/shortcuts { Command }
import ./advice
import ./aim { Aim }
import ./game
import ./gestures
import ./hinting
import ./keypad
import ./mending { Half, Side }
import ./moves

pub const field_id = "letters"

pub data Step { side: Side, by: Int }

// A `shortcuts.Listener` would leave these keys to the field, so `steer` looks them up itself.
pub const commands: List<Command<Step>> = [
  Command { id: Step { side: :left, by: -1 }, label: "The beginning above", keys: "up" },
  Command { id: Step { side: :left, by: 1 }, label: "The beginning below", keys: "down" },
  Command { id: Step { side: :right, by: -1 }, label: "Slide to the ending above", keys: "left" },
  Command { id: Step { side: :right, by: 1 }, label: "Slide to the ending below", keys: "right" },
]

pub view Needle(pair: Aim) {
  live beginnings = Set.of(aim.open_pairs(game.mending).map(each => each.left)).keys()
  live endings = aim.pairs_with(game.mending, pair.half(:left)).map(each => each.right)

  <form class="needle" on.submit={moves.sew()}>
    <div class="word">
      <HalfPicker label="Beginning" chosen={pair.half(:left)} rows={@beginnings}/>
      <input
        id={field_id}
        aria-label="Bridging letters"
        placeholder="···"
        autofocus
        inputmode={if keypad.is_wanted { "none" } else { "text" }}
        autocomplete="off"
        autocapitalize="none"
        spellcheck="false"
        value={game.draft}
        on.input={game.write(value)}
        on.keydown={steer(event)}
      />
      <HalfPicker label="Ending" chosen={pair.half(:right)} rows={@endings}/>
    </div>
    <button class="primary">"Sew"</button>
    <HintButton/>
  </form>
}

pub view HintButton() {
  <button
    type="button"
    class="hint"
    aria-label="Hint"
    on.click={
      hinting.give_hint()
      Window.focus(field_id)
    }
  >
    <Icon name={icons.lightbulb}/>
    <span class="wide-only">"Hint"</span>
  </button>
}

view HalfPicker(label: Str, chosen: Half, rows: [Size]) {
  <select
    aria-label={label}
    class={chosen.side.name}
    value={Int(chosen.row)}
    on.change={gestures.tap(Half { side: chosen.side, row: value })}
    on.keydown={spell(event)}
  >
    for row in rows {
      <option value="{row}">{advice.name_of(game.mending, Half { side: chosen.side, row })}</option>
    }
  </select>
}

// Handles a key that's pressed outside any field, so that typing works wherever the focus is.
pub fn press(event: KeyEvent) {
  if event.in_text_field { return }
  if event.key == "Enter" and event.target_is_self { return moves.sew() }
  steer(event)
  spell(event)
}

fn steer(event: KeyEvent) {
  command = commands.first_where(each => each.keys == shortcuts.keys_of(event)) else return
  if takes(event) { game.step(command.id.side, command.id.by) }
}

fn spell(event: KeyEvent) {
  is_letter = event.key.size == 1 and event.key[0] is 'a'..='z' | 'A'..='Z'
  if is_letter and takes(event) { game.write(game.draft + event.key) }
  if event.key == "Backspace" and takes(event) { game.erase() }
}

// Keeps a key from the browser and moves the focus to the field, unless the key isn't for us.
fn takes(event: KeyEvent) -> Bool {
  if event.ctrl or event.meta or event.alt or game.held is none { return false }
  event.prevent_default()
  Window.focus(field_id)
  true
}
