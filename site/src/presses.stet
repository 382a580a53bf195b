// Presses that land on something that they weren't aimed at. Stet drops a double press that passes
// from one control to another, but the patch isn't one.
import browser

// A press is the second of a double if it's this near the first, in milliseconds and pixels.
const double_time = 500.0
const double_reach = 30.0

// Where a pointer went down in the window, and the control that was there, if any.
data Press {
  x: F64,
  y: F64,
  is_on_patch: Bool,
  control: browser.Element?,
  is_dropped: Bool = false,
  is_anywhere: Bool = false,
}

// This lasts until the press's click.
var current: Press? = none

// The last press that wasn't dropped or a drag, and when it was let go.
var previous: (Press, F64)? = none

// These hear each event before its target does, even in a dialog or in one of Stet's notices.
pub fn watch() {
  window.on_pointerdown(event => @current = press_of(event), capture: true)
  window.on_pointerup(event => note_release(event), capture: true)
  window.on_change(event => note_choice(event), capture: true)
  window.on_mousedown(event => drop_if_stray(event), capture: true)
  window.on_click(event => {
    drop_if_stray(event)
    @current = none
  }, capture: true)
}

fn press_of(event: MouseEvent) -> Press {
  (x, y) = (event.client_x, event.client_y)
  Press { x, y, is_on_patch: is_on_patch(event), control: control_at(x, y) }
}

fn note_release(event: MouseEvent) {
  press = @current else return
  if not press.is_dropped and press.is_near(event.client_x, event.client_y) {
    @previous = (press, window.performance.now())
  }
}

// The browser draws an open list over the patch, and doesn't say where that was pressed.
fn note_choice(event: Event) {
  opener = @current else @previous?.0 else return
  if event.target?.as<HTMLSelectElement>() is some(list) and opener.control == list {
    @previous = (Press { ..opener, is_anywhere: true }, window.performance.now())
  }
}

// A tap's mousedown and click go to whatever is there once the finger has lifted. A click that
// comes from a key has no `detail`.
fn drop_if_stray(event: MouseEvent) {
  press = @current else return
  has_changed =
    press.is_on_patch != is_on_patch(event) or control_at(press.x, press.y) != press.control

  if event.detail > 0 and (press.is_dropped or has_changed) {
    event.prevent_default()
    event.stop_propagation()
  }
}

fn is_on_patch(event: MouseEvent) -> Bool { event.target?.as<HTMLCanvasElement>() is not none }

fn control_at(x: F64, y: F64) -> browser.Element? {
  document.element_from_point(x, y)?.closest("button, select, input, summary")
}

// `watch` can't do this, since only the events of the page's own handlers keep to a test's clock.
pub fn check_double(event: PointerEvent) {
  is_crossing = crosses_edge(event)
  if edit @current is some(press) { press.is_dropped = is_crossing }
}

pub fn is_second(event: PointerEvent) -> Bool { first_of(event) is not none }

// Whether this is the second of a double press that has passed onto the patch, or off it.
pub fn crosses_edge(event: PointerEvent) -> Bool {
  first_of(event) is some(first) and first.is_on_patch != @current?.is_on_patch
}

fn first_of(event: PointerEvent) -> Press? {
  (press, ended) = try @previous
  is_soon = event.time_stamp - ended <= double_time
  if is_soon and press.is_near(event.client_x, event.client_y) { press } else { none }
}

fn Press.is_near(self, x: F64, y: F64) -> Bool {
  @is_anywhere or (x - @x).hypot(y - @y) <= double_reach
}
