// The first half of a double click or tap may close a menu or a dialog, and then the second half
// lands on whatever lay behind. This tells it from a separate press, and keeps it from the buttons,
// switches and sliders. Whatever is dragged takes hold by a grip, which asks here.
//
// Each press is heard twice, since neither way of hearing it is enough. A press in a dialog doesn't
// bubble out to Page's handlers, so only the window's listener knows what every press was on. But
// that gets the browser's own event, whose time doesn't follow a test's clock. Page gets Stet's, as
// a grip does, so the two judge a press alike. It all happens in this order:
//
// 1. The window hears the press on its way in, and `begin_press` takes it for one that counts.
// 2. Page hears it on its way out, and `judge_press` may overrule that, so it has to come later.
// 3. If it did, `drop` stops the events that the browser makes of the press.
// 4. Page hears the release, which does bubble out of a dialog, and `note_release` remembers it.
import browser

// A pointer's events don't count its clicks, so a double press is known by its time and its place.
const longest_gap_ms = 500
const farthest_pixels = 30

// What's being pressed, and what was pressed last and how that ended. A dropped press doesn't
// count.
var pressing: Element? = none
var last_press: (Element, PointerEvent)? = none
var is_dropping = false

// The times are the events' own, since a new sheet or a lesson keeps the page busy for a while.
pub fn is_second_half(event: PointerEvent) -> Bool {
  (pressed, first) = @last_press else return false
  not pressed.is_connected
    and event.time_stamp - first.time_stamp <= longest_gap_ms
    and (event.client_x - first.client_x).hypot(event.client_y - first.client_y) <= farthest_pixels
}

task listen {
  window.on_pointerdown(event => begin_press(event.target_element), capture: true)

  // The browser's own controls go by these events. A touch that's prevented sends no click.
  window.on_mousedown(event => drop(event, is_last: false), capture: true)
  window.on_click(event => drop(event, is_last: true), capture: true)
  window.on_touchstart(event => drop(event, is_last: true), capture: true, passive: false)
  await until false
}

// A dialog's button may go, as Discard does, and leave the dialog open.
fn begin_press(target: Element?) {
  (@pressing, @is_dropping) = (target?.closest("dialog") else target, false)
}

pub fn judge_press(event: PointerEvent) {
  if is_second_half(event) { (@pressing, @is_dropping) = (none, true) }
}

fn drop(event: Event, is_last: Bool) {
  if not @is_dropping { return }
  event.prevent_default()
  event.stop_immediate_propagation()
  @is_dropping = not is_last
}

pub fn note_release(event: PointerEvent) {
  if @pressing.take() is some(pressed) { @last_press = (pressed, event) }
}

pub fn note_key(event: KeyEvent) {
  if not event.repeat { (@last_press, @is_dropping) = (none, false) }
}
