// Which pointer is dragging something. A second finger, a resting palm or another button is
// ignored, and so is the rest of a double click that closed a menu or a dialog.
import ./double_press { is_second_half }

pub type Grip { pointer: Int? = none }

pub fn Grip.new() -> Grip { Grip {} }

pub fn Grip.is_held(self) -> Bool { @pointer is not none }

pub fn Grip.is_held_by(self, event: PointerEvent) -> Bool { @pointer == event.id }

// Returns whether this press took hold.
pub fn Grip.press(edit self, event: PointerEvent) -> Bool {
  if @is_held() or event.button != 0 or is_second_half(event) { return false }
  @pointer = event.id
  true
}

// Returns whether this was the pointer that had hold.
pub fn Grip.release(edit self, event: PointerEvent) -> Bool {
  if not @is_held_by(event) { return false }
  @pointer = none
  true
}
