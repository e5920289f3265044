// The canvas that the person paints on.
import browser
import ../easel

pub view Sheet() {
  // This is the pointer that's painting. A second finger or a resting palm is ignored.
  var held: Int? = none

  fn press(event: PointerEvent) {
    if @held is not none or event.button != 0 { return }
    @held = event.id
    easel.point(event, true)
  }

  fn release(event: PointerEvent) {
    if @held != event.id { return }
    @held = none
    easel.point(event, false)
  }

  <canvas
    id="sheet"
    role="img"
    aria-label="A sheet of watercolor paper, taped to a board. Drag across it to paint."
    on.mount={easel.draw_on(element)}
    on.pointerdown={press(event)}
    on.pointermove={if (@held else event.id) == event.id { easel.point(event, @held is not none) }}
    on.pointerup={release(event)}
    on.pointercancel={release(event)}
  ></canvas>
  if easel.has_gpu == false {
    <p class="alert warning" role="alert">"This page needs WebGPU."</p>
  }
}
