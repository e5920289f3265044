// What has hold of the sheet, the bead or a slider. Each has a grip, which lets go when a dialog
// opens.
import ../state/dialogs
import ./double_press { is_second_half }

// What the page has `let_go` is there for the taking, though its last holder may still be down.
pub type Hold = free | by_pointer(id: Int) | by_key | let_go

pub helper new_grip() {
  pub var hold = Hold.free
  pub live is_held = @hold is :by_pointer(_) | :by_key

  // A pointer that has hold goes on being heard, even from behind a dialog.
  task let_go_for_dialog {
    run while dialogs.is_open

    let_go()
  }

  pub fn let_go() {
    if @is_held { @hold = :let_go }
  }

  pub fn is_held_by(event: PointerEvent) -> Bool { @hold == :by_pointer(event.id) }

  // Returns whether this press took hold. A second finger, a resting palm or another button
  // doesn't, and nor does the rest of a double click that closed a menu or a dialog.
  pub fn press(event: PointerEvent) -> Bool {
    if @is_held or event.button != 0 or is_second_half(event) { return false }
    @hold = :by_pointer(event.id)
    true
  }

  // Returns whether this was the pointer that had hold.
  pub fn release(event: PointerEvent) -> Bool {
    if not is_held_by(event) { return false }
    @hold = :free
    true
  }

  // For a key, or for a control where the browser decides what has hold.
  pub fn set(hold: Hold) { @hold = hold }
}
