// Presses that land on something that they weren't aimed at. The whole rule is in this file:
//
// 1. A tap acts only on what was there when the finger came down.
// 2. A press is the second of a double if it's near the last one, in place and in time.
// 3. If just one of the two is on the patch, the second does nothing. Stet itself drops a double
//    press that passes from one control to another, but the patch isn't one.
// 4. If both are on the patch, the second unpicks no word but the one that the first was on.
//
// `Main` hears every press, and drops the click of one that breaks rule 1 or 3. The patch doesn't
// wait for a click, so it asks `may_grip` for rule 3, and `may_tap` for rule 4.
import browser
import ./joins { Join }

// How near the second of a double is to the first, in milliseconds and pixels.
const double_time = 500.0
const double_reach = 30.0

// A press is `crossing` if it's the second of a double that has passed onto the patch, or off it.
type Kind = single | second | crossing

// Where a pointer went down in the window, and the control that was there, if any.
data Press { x: F64, y: F64, is_on_patch: Bool, control: browser.Element?, kind: Kind = :single }

// A press that has been let go. The browser draws an open list over the patch, and doesn't say
// where that was pressed. So for a choice from one, this has the press that opened the list.
data Release { press: Press, time: F64, is_list_choice: Bool = false }

// This lasts until the press's click.
var current: Press? = none

// The last press that could be the first of a double, which a dropped press or a drag can't be.
var previous: Release? = none

// The kind of the press that has hold of the patch. Another finger may have replaced `current`.
var grip_kind = Kind.single

// The sewn word that the last tap on the patch was on.
var tapped_word: Join? = none

// The page's <main>. `watch` can't tell a press's kind, since only the events of the page's own
// handlers keep to a test's clock.
pub view Main(children: view(), ...main) {
  <main ... on.mount={watch()} on.pointerdown={note_kind(event)}>children()</main>
}

// Whether this press may take hold of the patch.
pub fn may_grip(event: PointerEvent) -> Bool {
  kind = kind_of(event)
  if kind == :crossing { return false }
  @grip_kind = kind
  true
}

// Whether the press that has hold of the patch may end as a tap, on this sewn word or on none. The
// first of a double tap can bring another word under the second.
pub fn may_tap(word: Join?) -> Bool {
  if @grip_kind == :second and word is not none and word != @tapped_word { return false }
  @tapped_word = word
  true
}

fn kind_of(event: PointerEvent) -> Kind {
  first = @previous else return :single
  is_soon = event.time_stamp - first.time <= double_time
  is_near = first.is_list_choice or first.press.is_near(event.client_x, event.client_y)
  if not is_soon or not is_near { return :single }
  if first.press.is_on_patch == @current?.is_on_patch { :second } else { :crossing }
}

fn Press.is_near(self, x: F64, y: F64) -> Bool { (x - @x).hypot(y - @y) <= double_reach }

// These hear each event before its target does, even in a dialog or in one of Stet's notices.
fn watch() {
  window.on_pointerdown(event => note_press(event), capture: true)
  window.on_pointerup(event => note_release(event), capture: true)
  window.on_change(event => note_choice(event), capture: true)
  window.on_mousedown(event => drop_if_stray(event), capture: true)
  window.on_click(event => {
    drop_if_stray(event)
    @current = none
  }, capture: true)
}

fn note_press(event: MouseEvent) {
  (x, y) = (event.client_x, event.client_y)
  @current = Press { x, y, is_on_patch: is_on_patch(event), control: control_at(x, y) }
}

fn note_kind(event: PointerEvent) {
  kind = kind_of(event)
  if edit @current is some(press) { press.kind = kind }
}

fn note_release(event: MouseEvent) {
  press = @current else return
  if press.kind != :crossing and press.is_near(event.client_x, event.client_y) {
    @previous = Release { press, time: window.performance.now() }
  }
}

fn note_choice(event: Event) {
  opener = @current else @previous?.press else return
  if event.target?.as<HTMLSelectElement>() is some(list) and opener.control == list {
    @previous = Release { press: opener, time: window.performance.now(), is_list_choice: true }
  }
}

// A tap's mousedown and click go to whatever is there once the finger has lifted. A click that
// comes from a key has no `detail`.
fn drop_if_stray(event: MouseEvent) {
  press = @current else return
  has_changed =
    press.is_on_patch != is_on_patch(event) or control_at(press.x, press.y) != press.control

  if event.detail > 0 and (has_changed or press.kind == :crossing) {
    event.prevent_default()
    event.stop_propagation()
  }
}

fn is_on_patch(event: MouseEvent) -> Bool { event.target?.as<HTMLCanvasElement>() is not none }

fn control_at(x: F64, y: F64) -> browser.Element? {
  document.element_from_point(x, y)?.closest("button, select, input, summary")
}
