// The canvas that the person paints on, with a pointer or with the keys.
import browser
import shading { Vec2, vec2 }
import ../state/aiming
import ../state/device
import ../state/easel
import ../state/frames
import ./grip { new_grip }

// How many points an arrow key moves the tool, without Shift and with it.
const stride = 10
const fine_stride = 2

pub view Sheet() {
  // Whichever of a pointer and Space has the tool down keeps it, and the other is ignored.
  live grip = new_grip()
  live is_space_down = @grip.hold == :by_key

  // A stroke can also be ended with no dialog, as by a pause, or by the GPU's going or coming.
  task let_go_of_ended_stroke {
    restart on easel.strokes_ended, device.has_gpu == true

    @grip.let_go()
  }

  fn press(event: PointerEvent) {
    if @grip.press(event) { aiming.point(event, true) }
  }

  fn follow(event: PointerEvent) {
    if not @grip.is_held or @grip.is_held_by(event) { aiming.point(event, @grip.is_held) }
  }

  fn release(event: PointerEvent) {
    if @grip.release(event) { aiming.point(event, false) }
  }

  fn press_key(event: KeyEvent) {
    if event.ctrl or event.alt or event.meta { return }
    heading = heading_for(event.key) else return
    event.prevent_default()
    if @grip.hold is :by_pointer(_) { return }
    if event.key == " " and not event.repeat { @grip.set(:by_key) }
    aiming.nudge(heading * if event.shift { fine_stride } else { stride }, @is_space_down)
  }

  fn release_space() {
    if not @is_space_down { return }
    @grip.set(:free)
    aiming.nudge(Vec2.zero(), false)
  }

  fn cancel(event: PointerEvent) {
    if @grip.is_held_by(event) { easel.cut_tap_short() }
    release(event)
  }

  fn lose_focus() {
    if @is_space_down { easel.cut_tap_short() }
    release_space()
  }

  <canvas
    id="sheet"
    role="application"
    aria-label="A sheet of watercolor paper, taped to a board. To paint, drag across it, or hold Space and press the arrow keys."
    tabindex="0"
    on.mount={frames.draw_on(element)}
    on.pointerdown={press(event)}
    on.pointermove={follow(event)}
    on.pointerup={release(event)}
    on.pointercancel={cancel(event)}
    on.keydown={press_key(event)}
    on.keyup={if event.key == " " { release_space() }}
    on.blur={lose_focus()}
  ></canvas>
  if device.has_gpu == false {
    <p class="alert warning" role="alert">"This page needs WebGPU."</p>
  }
}

fn heading_for(key: Str) -> Vec2? {
  match key {
    "ArrowLeft" => vec2(-1, 0)
    "ArrowRight" => vec2(1, 0)
    "ArrowUp" => vec2(0, -1)
    "ArrowDown" => vec2(0, 1)
    " " => Vec2.zero()
    else => none
  }
}
