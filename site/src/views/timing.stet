// The controls for practicing timing, which stay beside the sheet in any window.
import icons { Icon }
import ../easel

pub view Timing() {
  <section class="timing" aria-label="Timing">
    <div class="buttons">
      <button aria-pressed={easel.is_paused} on.click={easel.toggle_pause()}>
        <Icon name={icons.pause}/>"Pause"
      </button>
    </div>
    <div class="damp-switch">
      <span class="muted">"The damp:"</span>
      <label>
        <input
          type="checkbox"
          role="switch"
          checked={easel.shows_dampness}
          on.change={easel.show_dampness(checked)}
        />
        "Show it on the sheet"
      </label>
    </div>
  </section>
}
