// The canvas that the person paints on, with a pointer or with the keys.
import browser
import shading { Vec2, vec2 }
import ../state/aiming
import ../state/device
import ../state/easel
import ../state/frames
import ./grip { Grip }

// How many points an arrow key moves the tool, without Shift and with it.
const stride = 10
const fine_stride = 2

pub view Sheet() {
  // Whichever of these has the tool down keeps it, and the other is ignored.
  var grip = Grip()
  var is_space_down = false

  // A stroke that the page has ended is over, even if the tool is still held afterward.
  task let_go {
    restart on aiming.takes_strokes, easel.strokes_ended

    (@grip, @is_space_down) = (Grip(), false)
  }

  fn press(event: PointerEvent) {
    if not @is_space_down and @grip.press(event) { aiming.point(event, true) }
  }

  fn follow(event: PointerEvent) {
    is_free = not @grip.is_held() and not @is_space_down
    if is_free or @grip.is_held_by(event) { aiming.point(event, not is_free) }
  }

  fn release(event: PointerEvent) {
    if @grip.release(event) { aiming.point(event, false) }
  }

  fn press_key(event: KeyEvent) {
    if event.ctrl or event.alt or event.meta { return }
    heading = heading_for(event.key) else return
    event.prevent_default()
    if @grip.is_held() { return }
    if event.key == " " and not event.repeat { @is_space_down = true }
    aiming.nudge(heading * if event.shift { fine_stride } else { stride }, @is_space_down)
  }

  fn release_space() {
    if replace(edit @is_space_down, false) { aiming.nudge(Vec2.zero(), false) }
  }

  fn cancel(event: PointerEvent) {
    if @grip.is_held_by(event) { easel.cut_tap_short() }
    release(event)
  }

  fn lose_focus() {
    if @is_space_down { easel.cut_tap_short() }
    release_space()
  }

  <canvas
    id="sheet"
    role="application"
    aria-label="A sheet of watercolor paper, taped to a board. To paint, drag across it, or hold Space and press the arrow keys."
    tabindex="0"
    on.mount={frames.draw_on(element)}
    on.pointerdown={press(event)}
    on.pointermove={follow(event)}
    on.pointerup={release(event)}
    on.pointercancel={cancel(event)}
    on.keydown={press_key(event)}
    on.keyup={if event.key == " " { release_space() }}
    on.blur={lose_focus()}
  ></canvas>
  if device.has_gpu == false {
    <p class="alert warning" role="alert">"This page needs WebGPU."</p>
  }
}

fn heading_for(key: Str) -> Vec2? {
  match key {
    "ArrowLeft" => vec2(-1, 0)
    "ArrowRight" => vec2(1, 0)
    "ArrowUp" => vec2(0, -1)
    "ArrowDown" => vec2(0, 1)
    " " => Vec2.zero()
    else => none
  }
}
