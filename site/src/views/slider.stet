// The browser's own slider, but one that's let go when a dialog opens.
import browser
import ./grip { new_grip }

// A pointer that lifts behind a dialog may never be heard, so the slider would stay let go and undo
// what these keys do. They take hold afresh. No other key may, since the pointer may still be down.
const slider_keys: List<Text> = [
  "ArrowLeft", "ArrowRight", "ArrowUp", "ArrowDown", "PageUp", "PageDown", "Home", "End",
]

pub view Slider(label: Str, low: Int, high: Int, setting: Int, on.slide: Int) {
  live grip = new_grip()

  // The browser goes on dragging a slider that has been let go, so its thumb is put back. Disabling
  // it would stop that too, but it would then not get the focus back from the dialog.
  fn put_back(handle: EventHandle) {
    if browser.event_of(handle)?.target?.as<HTMLInputElement>() is some(slider) {
      slider.value = "{setting}"
    }
  }

  <label>
    {label}
    <input
      type="range"
      min={low}
      max={high}
      value={setting}
      on.pointerdown={@grip.set(:by_pointer(event.id))}
      on.pointerup={@grip.set(:free)}
      on.keydown={if slider_keys.has(event.key) { @grip.set(:by_key) }}
      on.input={if @grip.hold == :let_go { put_back(event.handle) } else { on.slide(value) }}
    />
  </label>
}
