// Presses that land on something that they weren't aimed at.
import browser

// Where a pointer went down in the window, and the control that was there, if any.
data Press { x: F64, y: F64, is_on_patch: Bool, control: browser.Element? }

// This lasts until the press's click.
var current: Press? = none

// These hear each event before its target does, even in a dialog.
pub fn watch() {
  window.on_pointerdown(event => begin(event), capture: true)
  window.on_mousedown(event => drop_if_stray(event), capture: true)
  window.on_click(event => {
    drop_if_stray(event)
    @current = none
  }, capture: true)
}

fn begin(event: browser.PointerEvent) {
  if not event.is_primary { return }
  (x, y) = (event.client_x, event.client_y)
  @current = Press { x, y, is_on_patch: is_on_patch(event), control: control_at(x, y) }
}

// A tap's mousedown and click go to whatever is there once the finger has lifted. A click that
// comes from a key has no `detail`.
fn drop_if_stray(event: MouseEvent) {
  press = @current else return
  if event.detail == 0 or is_on_patch(event) { return }
  if press.is_on_patch or control_at(press.x, press.y) != press.control {
    event.prevent_default()
    event.stop_propagation()
  }
}

fn is_on_patch(event: MouseEvent) -> Bool { event.target?.as<HTMLCanvasElement>() is not none }

fn control_at(x: F64, y: F64) -> browser.Element? {
  document.element_from_point(x, y)?.closest("button, select, input, summary")
}
