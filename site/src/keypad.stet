// Letter keys for a touch screen, whose own keyboard would cover the patch.
import icons { Icon }
import ./game

const key_rows: List<Text> = ["qwertyuiop", "asdfghjkl", "zxcvbnm"]

pub var is_wanted = Window.matches_media("(hover: none) and (pointer: coarse)")

pub view Keypad() {
  <fieldset class="keypad" aria-label="Letter keys" disabled={game.held is none}>
    for number, row in key_rows key number {
      <div>
        for letter in row.chars {
          <button type="button" on.click={game.write("{game.draft}{letter}")}>"{letter}"</button>
        }
        if number == key_rows.size - 1 {
          <button type="button" class="erase" aria-label="Erase" on.click={game.erase()}>
            <Icon name={icons.delete}/>
          </button>
        }
      </div>
    }
  </fieldset>
}
