// The canvas that the person paints on.
import browser
import ../easel
import ./grip { Grip }

pub view Sheet() {
  var grip = Grip()

  fn follow(event: PointerEvent) {
    if @grip.is_held_by(event) or not @grip.is_held() { easel.point(event, @grip.is_held()) }
  }

  fn release(event: PointerEvent) {
    if @grip.release(event) { easel.point(event, false) }
  }

  <canvas
    id="sheet"
    role="img"
    aria-label="A sheet of watercolor paper, taped to a board. Drag across it to paint."
    on.mount={easel.draw_on(element)}
    on.pointerdown={if @grip.press(event) { easel.point(event, true) }}
    on.pointermove={follow(event)}
    on.pointerup={release(event)}
    on.pointercancel={release(event)}
  ></canvas>
  if easel.has_gpu == false {
    <p class="alert warning" role="alert">"This page needs WebGPU."</p>
  }
}
