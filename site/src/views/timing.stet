// The controls for practicing timing, which stay beside the sheet in any window.
import icons { Icon }
import ../state/device
import ../state/easel
import ../state/frames
import ../state/moment

pub view Timing() {
  <section class="timing" aria-label="Timing">
    <div class="buttons">
      <button disabled={device.has_gpu != true} on.click={moment.keep()}>
        <Icon name={icons.bookmark}/>"Keep this moment"
      </button>
      <button disabled={moment.kept is none} on.click={moment.go_back()}>
        <Icon name={icons.undo_2}/>"Go back"
      </button>
      <button disabled={moment.kept is none} on.click={moment.compare()}>
        <Icon name={icons.columns_2}/>"Compare"
      </button>
      <button aria-pressed={easel.is_paused} on.click={easel.toggle_pause()}>
        <Icon name={icons.pause}/>"Pause"
      </button>
      <label>
        <input
          type="checkbox"
          role="switch"
          checked={moment.keeps_brush}
          on.change={moment.set_keeping_brush(checked)}
        />
        "Keep my brush"
      </label>
    </div>
    <Clock/>
    <div class="damp-switch">
      <span class="muted">"The damp:"</span>
      <label>
        <input
          type="checkbox"
          role="switch"
          checked={frames.shows_dampness}
          on.change={frames.show_dampness(checked)}
        />
        "Show it on the sheet"
      </label>
    </div>
  </section>
}

view Clock() {
  live number = moment.kept?.present
  live tenths = easel.world?.clock()

  <p class="clock">
    if @number is some(number) and @tenths is some(tenths) {
      <span id="try">"Try {number}"</span>
      <b id="clock" role="timer" aria-label="Time since the moment">{seconds(tenths)}</b>
    }
  </p>
}

pub fn seconds(tenths: Int) -> Text { "{tenths / 10}.{tenths % 10} s" }
