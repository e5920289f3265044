// The first half of a double click or tap may close a menu or a dialog, and then the second half
// lands on whatever lay behind. This tells it from a separate press, and keeps it from the buttons,
// switches and sliders. Whatever is dragged takes hold by a Grip, which asks here.
import browser

// A pointer's events don't count its clicks, so a double press is known by its time and its place.
const longest_gap_ms = 500
const farthest_pixels = 30

// What's being pressed, and what was pressed last and how that ended. A dropped press doesn't
// count.
var pressing: Element? = none
var last_press: (Element, PointerEvent)? = none
var is_dropping = false

// The times are the events' own, since a new sheet or a lesson keeps the page busy for a while.
pub fn is_second_half(event: PointerEvent) -> Bool {
  (pressed, first) = @last_press else return false
  not pressed.is_connected
    and event.time_stamp - first.time_stamp <= longest_gap_ms
    and (event.client_x - first.client_x).hypot(event.client_y - first.client_y) <= farthest_pixels
}

pub fn note_press(event: PointerEvent) {
  if is_second_half(event) { (@pressing, @is_dropping) = (none, true) }
}

pub fn note_release(event: PointerEvent) {
  if @pressing.take() is some(pressed) { @last_press = (pressed, event) }
}

pub fn note_key(event: KeyEvent) {
  if not event.repeat { (@last_press, @is_dropping) = (none, false) }
}

task listen {
  // A press in a dialog doesn't bubble out of it, so it's heard on its way in.
  window.on_pointerdown(event => begin_press(event.target_element), capture: true)

  // The browser's own controls go by these events. A touch that's prevented sends no click.
  window.on_mousedown(event => drop(event, is_last: false), capture: true)
  window.on_click(event => drop(event, is_last: true), capture: true)
  window.on_touchstart(event => drop(event, is_last: true), capture: true, passive: false)
  await until false
}

// A dialog's button may go, as Discard does, and leave the dialog open.
fn begin_press(target: Element?) {
  (@pressing, @is_dropping) = (target?.closest("dialog") else target, false)
}

fn drop(event: Event, is_last: Bool) {
  if not @is_dropping { return }
  event.prevent_default()
  event.stop_immediate_propagation()
  @is_dropping = not is_last
}
