// A bead in a dish, which is dragged toward the side of the board that should be lowest.
import shading { Vec2, vec2 }
import ../physics/painting { steepest_degrees }
import ./grip { new_grip }

const notches_to_the_rim = 4

// A key goes from notch to notch, so it can't step over level, wherever the bead began.
fn nudged(slope: F32, notches: F32) -> F32 {
  ((slope * notches_to_the_rim).round() + notches) / notches_to_the_rim
}

pub view TiltPad(tilt: Vec2, on.tilt: Vec2) {
  live grip = new_grip()

  fn drag(event: PointerEvent) {
    across = vec2(F32(event.x / event.width), F32(event.y / event.height))
    if @grip.is_held_by(event) { on.tilt((across - 0.5) * 2.5) }
  }

  <div class="tilt">
    <svg
      viewBox="-50 -50 100 100"
      role="application"
      aria-label="Tilt the board, with the arrow keys"
      data-tip="Drag the bead the way that water should run, or use the arrow keys"
      tabindex="0"
      on.pointerdown={if @grip.press(event) { drag(event) }}
      on.pointermove={drag(event)}
      on.pointerup={_ = @grip.release(event)}
      on.pointercancel={_ = @grip.release(event)}
      on.keydown.left.prevent={on.tilt(vec2(nudged(tilt.x, -1), tilt.y))}
      on.keydown.right.prevent={on.tilt(vec2(nudged(tilt.x, 1), tilt.y))}
      on.keydown.up.prevent={on.tilt(vec2(tilt.x, nudged(tilt.y, -1)))}
      on.keydown.down.prevent={on.tilt(vec2(tilt.x, nudged(tilt.y, 1)))}
    >
      <circle class="dish" r="48"/>
      <circle class="dish" r="13"/>
      <circle class="bead" cx={F64(tilt.x) * 40} cy={F64(tilt.y) * 40} r="10"/>
    </svg>
    <span id="tilt">
      if tilt == Vec2.zero() {
        "Level"
      } else {
        "Tilt {(tilt.length() * steepest_degrees).to_fixed(0)}°"
      }
    </span>
  </div>
}
